#!/bin/sh
# Runs the README's examples in an empty project, as a user would. It runs in the package's folder.
set -eu

package=$PWD
project=$(mktemp -d)
trap 'rm -rf "$project"' EXIT

# Runs main.stet with each new gateway logging its key, and fails if two of them share one.
check_keys() {
  sed -E 's/Gateway(<[^(]*>)\.new\(/logged_gateway\1(/g' main.stet > logged.stet
  cat >> logged.stet <<'PROGRAM'

fn logged_gateway<Packet: Owned>(config: Config, key: [u8; 16]) -> Gateway<Packet> {
  Console.print("gateway key {key.map(byte => Int(byte))}")
  Gateway<Packet>.new(config, key)
}
PROGRAM
  stet run logged.stet > logged
  grep '^gateway key ' logged > keys
  if sort keys | uniq -d | grep . >&2; then
    echo "two gateways in one of the README's examples have this key" >&2
    exit 1
  fi
}

cd "$project"
cp "$package/package.stet" .
stet add "$package" net/red

# Writes each example to N.example, and the text block that follows it to N.expected.
awk '
  $0 == "```" { file = "" }
  file { print > file }
  $0 == "```stet" { file = (++count) ".example" }
  $0 == "```text" { file = count ".expected" }
' "$package/README.md"

for example in *.example; do
  cp "$example" main.stet
  stet run main.stet > printed

  # The first example draws its own key, so what it prints varies.
  if [ "$example" != 1.example ]; then diff "${example%.example}.expected" printed >&2; fi
  check_keys
done
