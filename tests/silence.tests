// Short runs that report a silence of no slots. A packet is its own sequence number.

import red { Average, Config, Ecn, Fraction, Gateway, SecretKey, Verdict }
import sim
import tasks

const key: SecretKey = [0, 1, 2, 3, 4, 5, 6, 7, 8, 9, 10, 11, 12, 13, 14, 15]

const config = Config {
  capacity: 10,
  min_threshold: 2,
  max_threshold: 6,
  max_probability: Fraction.ratio(1, 2),
  weight: Fraction.ratio(1, 1),
}

test "a simulator can report its link's idle slots before every arrival" {
  var gateway = Gateway<u64>.new(config, key), now: u64 = 0, silences = List<u64>()
  for n, slot in [u64(0), 5, 5, 5, 20] {
    // The link sends a packet in each slot, for as long as it has one.
    while now < slot and gateway.dequeue() is not none { now += 1 }
    gateway.idle(slot - now)
    silences.push(slot - now)
    now = slot
    expect gateway.offer(u64(n), u64(n)).0.verdict == :admitted
  }

  expect silences == [0, 4, 0, 0, 12]
}

test "silences of no slots alter no decision" {
  reports_silences = each(false, true)
  var gateway = Gateway<u64>.new(config, key), verdicts = List<Verdict>()
  for n in u64(1)..=8 {
    if reports_silences { gateway.idle(0) }
    verdicts.push(gateway.offer(n, n).0.verdict)
  }

  if reports_silences { gateway.idle(0) }
  expect verdicts[..4] == [Verdict.admitted; 4]
  expect verdicts[4..] == [Verdict.early_drop, :early_drop, :admitted, :early_drop]
  expect gateway.average == Average.whole(5) and gateway.since_drop == 0
  for n in [u64(1), 2, 3, 4, 7] { expect gateway.dequeue() == n }
  expect gateway.length() == 0
}

// Returns a gateway in which packets 1 to 5 are waiting, and the last is marked.
fn holding_a_mark() -> Gateway<u64> {
  var gateway = Gateway<u64>.new(Config { ..config, marking: true }, key)
  for n in u64(1)..=4 { expect gateway.offer(n, n, :capable).0.verdict == :admitted }
  expect gateway.offer(5, 5, :capable).0.verdict == :marked
  gateway
}

test "a silence of no slots keeps the waiting packets and their marks" {
  var gateway = holding_a_mark()
  gateway.idle(0)
  expect gateway.length() == 5 and gateway.average == Average.whole(4) and gateway.since_drop == 0
  for n in u64(1)..=4 { expect gateway.dequeue_with_ecn() == (n, Ecn.capable) }
  expect gateway.dequeue_with_ecn() == (u64(5), Ecn.marked)
}

test "any longer silence in its place panics" {
  slots = each(u64(1), 2, 1 << 32, u64.max_value())
  sim.allow_panics(1)
  expect tasks.isolated(() => {
    var gateway = holding_a_mark()
    gateway.idle(slots)
  }) fails tasks.StopReport { .. }
}
