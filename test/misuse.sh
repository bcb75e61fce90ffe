#!/bin/sh
# Adds the package to an empty project, and checks what its user can't do: learn the key, try a
# packet on a copy of a gateway, or change a gateway's state behind its back. It runs in the
# package's folder.
set -eu
. test/project.sh

# Anything that's given a gateway could leak its key or its chances, under any name and as any type.
# So this lists all that a user can do with one, and `unique` rules out every way to copy it. Before
# you add a line, make sure that it tells nothing of a packet that hasn't been offered.
cat > "$scratch/allowed" <<'INTERFACE'
pub unique type Gateway<Packet: Owned> {
  pub readonly config: Config,
  pub readonly average: Average,
  pub readonly since_drop: Size,
pub fn Gateway.new(config: Config, key: SecretKey) -> Gateway<Packet> fails ConfigError
pub fn Gateway.reconfigure(edit self, config: Config) fails ConfigError | CapacityError
pub fn Gateway.length(self) -> u32
pub fn Gateway.offer(edit self, sequence: u64, take packet: Packet, ecn: Ecn = :plain) -> (Decision, Packet?)
pub fn Gateway.dequeue(edit self) -> Packet?
pub fn Gateway.dequeue_with_ecn(edit self) -> (Packet, Ecn)?
pub fn Gateway.idle(edit self, slots: u64) require slots == 0 or @length() == 0
pub data Decision { sequence: u64, verdict: Verdict, average: Average, probability: Fraction }
INTERFACE
stet doc red.stet | sed 's| *//.*||' | grep -E 'Gateway|^  pub |data Decision' |
  diff "$scratch/allowed" - >&2

enter_new_project user "$package"

check() {
  cat > main.stet <<PROGRAM
import json
import net/red { Average, Config, Gateway }
import net/red/decision

fn main() {
  config = Config { capacity: 30, min_threshold: 5, max_threshold: 15 }
  var gateway = Gateway<Int>.new(config, [7; 16])
  _ = gateway.offer(1, 1)
  $1
}
PROGRAM
  stet check main.stet > report 2>&1
}

# Takes the error that's expected, and a line of a user's program.
refused() {
  if check "$2" || ! grep -q "error: $1:" report; then
    cat report >&2
    echo "expected the error $1 for: $2" >&2
    exit 1
  fi
}

check '_ = (gateway.config, gateway.average, gateway.since_drop)' || { cat report >&2; exit 1; }

refused private-field '_ = gateway.key'
refused not-printable 'Console.print("{gateway}")'
refused unmet-trait '_ = json.encode(gateway)'
refused not-comparable '_ = gateway == gateway'
refused not-listed '_ = decision.chance([7; 16], 1)'

refused unmet-trait 'var trial = copy gateway; _ = trial.offer(2, 2); _ = gateway.offer(2, 2)'

refused private-field '_ = gateway.packets.size'
refused private-field 'gateway.config.capacity = 0'
refused private-field 'gateway.average = Average.whole(99)'
refused private-field 'gateway.since_drop = 0'
