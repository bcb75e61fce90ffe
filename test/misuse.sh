#!/bin/sh
# Adds the package to an empty project, and checks what its user can't do: learn the key, try a
# packet on a copy of a gateway, or change a gateway's state behind its back. It runs in the
# package's folder.
set -eu

package=$PWD
project=$(mktemp -d)
trap 'rm -rf "$project"' EXIT

# A new call that hands the key out would have a name that the lines below don't know.
signatures=$(stet doc red.stet --quiet)
if echo "$signatures" | grep -E -- '->.*(SecretKey|\[u8; 16\])|edit \w+: SecretKey'; then
  echo "that call gives out a key" >&2
  exit 1
fi

cd "$project"
cp "$package/package.stet" .
stet add "$package" net/red

check() {
  cat > main.stet <<PROGRAM
import json
import net/red { Average, Config, Gateway }
import net/red/decision

fn main() {
  config = Config { capacity: 30, min_threshold: 5, max_threshold: 15 }
  var gateway = Gateway<Int>.new(config, [7; 16])
  _ = gateway.offer(1, 1)
  $1
}
PROGRAM
  stet check main.stet > report 2>&1
}

# Takes the error that's expected, and a line of a user's program.
refused() {
  if check "$2" || ! grep -q "error: $1:" report; then
    cat report >&2
    echo "expected the error $1 for: $2" >&2
    exit 1
  fi
}

check '_ = (gateway.config, gateway.average, gateway.since_drop)' || { cat report >&2; exit 1; }

refused private-field '_ = gateway.key'
refused not-printable 'Console.print("{gateway}")'
refused unmet-trait '_ = json.encode(gateway)'
refused not-comparable '_ = gateway == gateway'
refused not-listed '_ = decision.chance([7; 16], 1)'

refused unmet-trait 'var trial = copy gateway; _ = trial.offer(2, 2); _ = gateway.offer(2, 2)'

refused private-field '_ = gateway.packets.size'
refused private-field 'gateway.config.capacity = 0'
refused private-field 'gateway.average = Average.whole(99)'
refused private-field 'gateway.since_drop = 0'
