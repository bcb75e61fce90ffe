#!/bin/sh
# Runs the examples of README.md and EXAMPLES.md in an empty project, as a user would. It runs in
# the package's folder.
set -eu
. test/project.sh

# Writes each example to N.example. Of the console block that follows it, the commands go to
# N.commands, and what they print to N.expected.
cd "$scratch"
awk '
  $0 == "```" { file = "" }
  file ~ /expected/ && substr($0, 1, 2) == "$ " { print substr($0, 3) > (count ".commands"); next }
  file { print > file }
  $0 == "```stet" { file = (++count) ".example" }
  $0 == "```console" { file = count ".expected" }
' "$package/README.md" "$package/EXAMPLES.md"

# Each example's commands have to print what's shown.
enter_new_project outputs "$package"
for example in "$scratch"/*.example; do
  cp "$example" main.stet
  sh -e "${example%.example}.commands" > printed
  diff "${example%.example}.expected" printed >&2
done

# Users copy examples, so none may give two gateways one key. A gateway never gives out its key, so
# the examples run again, unchanged, on a copy of the package whose `new` logs it.
logging=$scratch/logging
mkdir "$logging"
cp -R "$package"/*.stet "$package/proofs" "$logging"
sed 's/pub fn Gateway.new(/fn Gateway.unlogged(/' "$package/red.stet" > "$logging/red.stet"
cat >> "$logging/red.stet" <<'PROGRAM'

pub fn Gateway.new(config: Config, key: SecretKey) -> Gateway<Packet> fails ConfigError {
  Log.line("gateway key {key.map(byte => Int(byte))}")
  Gateway<Packet>.unlogged(config, key)
}
PROGRAM

enter_new_project keys "$logging"
echo "  may use Log" >> package.stet
for example in "$scratch"/*.example; do
  cp "$example" main.stet
  stet run main.stet > printed 2> logged || { cat logged >&2; exit 1; }
  grep 'gateway key ' logged > keys
  if sort keys | uniq -d | grep . >&2; then
    echo "two gateways have this key, in example $(basename "$example" .example)" >&2
    exit 1
  fi
done
