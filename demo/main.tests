import sha256
import system { FakeEnv, FakeLog, FakeStdout }

const sample_key = "000102030405060708090a0b0c0d0e0f"

data Run { code: u8, output: Text, log: List<Text> }

fn run(arguments: List<Text>) -> Run {
  var stdout = FakeStdout.new(), log = FakeLog.new()
  env = FakeEnv { arguments, trusts_arguments: true }
  code = with Console = edit stdout, Log = edit log, Env = env { main() }
  Run { code, output: stdout.out.utf8_lossy(), log: log.lines }
}

// Counts the rows that have this verdict, for the senders from `first` to `last`.
fn Run.count(self, verdict: Str, first: Int = 0, last: Int = 7) -> Int {
  @output.lines().count(row => {
    row.ends_with(",{verdict}")
      and row.split(',').get(1)?.to_int() is some(n)
      and first <= n <= last
  })
}

fn Run.row_count(self) -> Int { @output.lines().size - 1 }

test "the same key replays the run, and another key doesn't" {
  first = run([sample_key])
  expect first.code == 0
  expect run([sample_key]) == first
  expect run(["100102030405060708090a0b0c0d0e0f"]).output != first.output
}

test "a key in capitals is the same key, and is logged in small letters" {
  capitals = run(["000102030405060708090A0B0C0D0E0F"])
  expect capitals.log == ["key {sample_key}"]
  expect capitals == run([sample_key]) and capitals.row_count() == 17_826
}

test "with no key it draws a new one, and logs one that replays the run" {
  marking = each(false, true)
  flags: List<Text> = if marking { ["--ecn", "3"] } else { [] }
  first = run(flags)
  expect first.code == 0 and (first.count("marked") > 0) == marking
  expect run(flags).log != first.log
  expect run(flags + [first.log[0].trim_prefix("key ")]) == first
}

test "early drops alone keep the queue from filling" {
  rows = simulate_link(Options { key: [7; 16] })
  expect rows.any(row => row.ends_with("early_drop"))
  expect not rows.any(row => row.ends_with("forced_drop") or row.ends_with("full"))
}

test "with every sender capable, nothing is dropped" {
  all = run(["--ecn", "8", sample_key])
  expect all.code == 0
  expect all.output.lines()[0] == "slot,sender,sequence,length,average,probability,verdict"
  expect all.count("admitted") == 15_459 and all.count("marked") == 278
  expect all.row_count() == 15_459 + 278
}

test "on mixed traffic, the capable senders get marks and the others get drops" {
  half = run(["--ecn", "4", sample_key])
  expect half.count("admitted") == 16_374
  expect half.count("marked", 0, 3) == 156 and half.count("early_drop", 4, 7) == 89
  expect half.row_count() == 16_374 + 156 + 89
}

// The digest is of what the demo printed before there was marking.
test "with no capable sender, the run is the one without marking" {
  plain = run(["--ecn", "0", sample_key])
  expect plain == run([sample_key])
  expect plain.count("admitted") == 17_616 and plain.count("early_drop") == 210
  expect codec.hex(sha256.sha256(plain.output))
    == "70218ef93c9a88c7634d55635021634a227f9b6dd03fbe53fad0161389d4e967"
}

const bad_arguments: List<List<Text>> = [
  // The key isn't 32 hex digits, or something follows it.
  [""],
  ["0001"],
  ["z00102030405060708090a0b0c0d0e0f"],
  [sample_key, "more"],
  ["--ecn", "4", "0001"],
  ["--ecn", "4", sample_key, "more"],

  // N is missing, bad or misplaced.
  ["--ecn"],
  ["--ecn", "9"],
  ["--ecn", "-1"],
  ["--ecn", "x"],
  ["--ecn", ""],
  ["--ecn", "9", sample_key],
  ["--ecn", sample_key],
  ["--ecn", "00000000000000000000000000000001"],
  ["--ecn", "4", "--ecn", "4"],
  [sample_key, "--ecn", "4"],
]

test "wrong arguments get the usage message, and no run" {
  refused = run(each(bad_arguments))
  expect refused.code == 2 and refused.output == ""
  expect refused.log.size == 1 and refused.log[0].starts_with("usage: demo [--ecn N] [KEY]")
}
