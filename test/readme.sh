#!/bin/sh
# Runs the README's examples in an empty project, as a user would. It runs in the package's folder.
set -eu

package=$PWD
project=$(mktemp -d)
trap 'rm -rf "$project"' EXIT

# Takes a language and a number, and prints that block of the README, counting from 1.
block() {
  awk -v fence="\`\`\`$1" -v wanted="$2" '
    $0 == "```" { inside = 0 }
    inside { print }
    $0 == fence && ++seen == wanted { inside = 1 }
  ' "$package/README.md"
}

# Runs main.stet with each new gateway logging its key, and fails if two of them share one.
check_keys() {
  sed -E 's/Gateway(<[^(]*>)\.new\(/logged_gateway\1(/g' main.stet > logged.stet
  cat >> logged.stet <<'PROGRAM'

fn logged_gateway<Packet: Owned>(config: Config, key: [u8; 16]) -> Gateway<Packet> {
  Console.print("gateway key {key.map(byte => Int(byte))}")
  Gateway<Packet>.new(config, key)
}
PROGRAM
  stet run logged.stet > logged
  grep '^gateway key ' logged > keys
  if sort keys | uniq -d | grep . >&2; then
    echo "two gateways in one of the README's examples have this key" >&2
    exit 1
  fi
}

cd "$project"
cp "$package/package.stet" .
stet add "$package" net/red

# The first example draws its own key, so what it prints varies.
block stet 1 > main.stet
stet run main.stet > /dev/null

block stet 2 > main.stet
stet run main.stet > printed
block text 1 | diff - printed >&2
check_keys

block stet 3 > main.stet
stet run main.stet > printed
block text 2 | diff - printed >&2
