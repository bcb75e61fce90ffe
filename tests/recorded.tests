// Replays runs that were recorded once, by a separate program with its own SipHash and arithmetic.
// If one of these fails, users' recorded experiments no longer replay either. So mend the code, and
// don't record the run again.

import codec
import red { Config, Ecn, Fraction, Gateway, SecretKey }
import sha256

const key: SecretKey = [
  0x8f, 0x3a, 0x61, 0xc2, 0xd7, 0x90, 0x4b, 0xe5, 0x10, 0x6c, 0xf9, 0xa8, 0x23, 0x5e, 0x7d, 0xb4,
]

// Sequence numbers that are this far apart use all 64 bits.
const wide_stride: u64 = 0x9e37_79b9_7f4a_7c15

// The runs were recorded before there was marking. They have to replay with it off, whatever the
// packets' states, and with it on while the packets are plain.
const unmarked_runs: List<(Bool, Ecn)> = [
  (false, :plain),
  (false, :capable),
  (false, :marked),
  (true, :plain),
]

// Before each silence, `arrivals` packets come at three times the link's rate, and the queue
// drains. Returns a row for each decision and each silence, with the numbers in their raw units.
fn transcript(config: Config, stride: u64, arrivals: Int, silences: [u64]) -> Text {
  (marking, ecn) = each(unmarked_runs)
  var gateway = Gateway<Int>.new(Config { ..config, marking }, key), sequence: u64 = 0
  var rows = "sequence,verdict,average,probability\n"
  for slots in silences {
    for n in 0..arrivals {
      decided = gateway.offer(sequence, n, ecn).0
      rows.add("{decided.sequence},{decided.verdict.name},")
      rows.add("{decided.average.units},{decided.probability.units}\n")
      sequence = sequence +% stride
      if n % 3 == 2 { _ = gateway.dequeue() }
    }

    while gateway.dequeue() is not none {}
    gateway.idle(slots)
    rows.add(",idle,{gateway.average.units},\n")
  }

  rows
}

fn digest(rows: Str) -> Text { codec.hex(sha256.sha256(rows)) }

const short_run: [u8] = embed "recorded/short.csv"

test "a short run that meets every verdict but a mark replays, decision by decision" {
  config = Config {
    capacity: 6,
    min_threshold: 2,
    max_threshold: 5,
    max_probability: Fraction.ratio(1, 5),
    weight: Fraction.ratio(1, 7),
  }

  expect transcript(config, wide_stride, 24, [3, 40]) == short_run.utf8_lossy()
}

test "a long run with the default settings replays" {
  config = Config { capacity: 30, min_threshold: 5, max_threshold: 15 }
  rows = transcript(config, 1, 5000, [0, 1, 100, 999, 2001, 5000, 1 << 40, 7])
  expect digest(rows) == "2270eb02af8be0146931ec69871facf05398dd419179188439fd99042b1d239b"
}

test "a run with a long queue, a slow average and long silences replays" {
  config = Config {
    capacity: 20_000,
    min_threshold: 1000,
    max_threshold: 9000,
    max_probability: Fraction.ratio(1, 3),
    weight: Fraction.ratio(1, 30_000),
  }

  rows = transcript(config, wide_stride, 40_000, [2001, 65_537, 999_999, u64.max_value()])
  expect digest(rows) == "d5dea38f6cf1cf23adfea7c4685f92b366275ca77d04a24536264dcfc9abb1d6"
}
