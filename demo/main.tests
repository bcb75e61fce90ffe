import system { FakeEnv, FakeLog, FakeStdout }

data Run { code: u8, output: Text, log: List<Text> }

fn run(arguments: List<Text>) -> Run {
  var stdout = FakeStdout.new(), log = FakeLog.new()
  env = FakeEnv { arguments, trusts_arguments: true }
  code = with Console = edit stdout, Log = edit log, Env = env { main() }
  Run { code, output: stdout.out.utf8_lossy(), log: log.lines }
}

test "the same key replays the run, and another key doesn't" {
  first = run(["000102030405060708090a0b0c0d0e0f"])
  expect first.code == 0
  expect run(["000102030405060708090a0b0c0d0e0f"]) == first
  expect run(["100102030405060708090a0b0c0d0e0f"]).output != first.output
}

test "with no argument it draws a new key, and logs one that replays the run" {
  first = run([])
  expect first.code == 0 and run([]).log != first.log
  expect run([first.log[0].trim_prefix("key ")]) == first
}

test "early drops alone keep the queue from filling" {
  rows = simulate_link([7; 16])
  expect rows.any(row => row.ends_with("early_drop"))
  expect not rows.any(row => row.ends_with("forced_drop") or row.ends_with("full"))
}

test "a key that isn't 32 hex digits is refused" {
  refused = run([each("", "0001", "z00102030405060708090a0b0c0d0e0f")])
  expect refused.code == 2 and refused.output == ""
}

test "a second argument is refused" {
  refused = run(["000102030405060708090a0b0c0d0e0f", "more"])
  expect refused.code == 2 and refused.output == ""
}
