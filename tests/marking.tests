// Short runs with marking, whose every decision is spelled out.

import red { Config, Ecn, Fraction, Gateway, SecretKey, Verdict }

const key: SecretKey = [0, 1, 2, 3, 4, 5, 6, 7, 8, 9, 10, 11, 12, 13, 14, 15]
const second_key: SecretKey = [16, 17, 18, 19, 20, 21, 22, 23, 24, 25, 26, 27, 28, 29, 30, 31]

const config = Config {
  capacity: 10,
  min_threshold: 2,
  max_threshold: 6,
  max_probability: Fraction.ratio(1, 2),
  weight: Fraction.ratio(1, 1),
  marking: true,
}

const mixed: List<Ecn> = [:marked, :plain, :capable, :marked, :marked, :plain]

// An offer's verdict, average and probability, the counter after it, and what it handed back.
// Probabilities such as 1/5 and 3/5 are rounded down to a multiple of 2^-32.
type Row = (Verdict, F64, F64, Int, u64?)

// With these settings, the first four packets are admitted whatever their states.
const first_four: List<Row> = [
  (:admitted, 0.0, 0.0, 1, none),
  (:admitted, 1.0, 0.0, 2, none),
  (:admitted, 2.0, 0.0, 3, none),
  (:admitted, 3.0, 858_993_459.0 / 4_294_967_296.0, 4, none),
]

// Offers a packet in each state. A packet is its own sequence number, counting from 1.
fn offer_all(edit gateway: Gateway<u64>, states: [Ecn]) -> List<Row> {
  var rows = List<Row>()
  for n, ecn in states {
    (decided, refused) = gateway.offer(u64(n + 1), u64(n + 1), ecn)
    average = decided.average.to_float()
    rows.push(
      (decided.verdict, average, decided.probability.to_float(), gateway.since_drop, refused)
    )
  }

  rows
}

fn drain(edit gateway: Gateway<u64>) -> List<(u64, Ecn)> {
  var left = List<(u64, Ecn)>()
  while gateway.dequeue_with_ecn() is some(oldest) { left.push(oldest) }
  left
}

test "capable packets are marked between the thresholds, and dropped at the maximum" {
  var gateway = Gateway<u64>.new(config, key)
  rows = offer_all(edit gateway, [Ecn.capable; 8])
  expect rows[..4] == first_four
  expect rows[4] == (:marked, 4.0, 1.0, 0, none)
  expect rows[5] == (:marked, 5.0, 0.375, 0, none)
  expect rows[6] == (:forced_drop, 6.0, 1.0, 0, some(7))
  expect rows[7] == (:forced_drop, 6.0, 1.0, 0, some(8))
  expect drain(edit gateway)
    == [(1, :capable), (2, :capable), (3, :capable), (4, :capable), (5, :marked), (6, :marked)]
}

test "plain packets are dropped early, and so are capable ones while marking is off" {
  (marking, ecn) = each((true, Ecn.plain), (false, Ecn.capable))
  var gateway = Gateway<u64>.new(Config { ..config, marking }, key)
  rows = offer_all(edit gateway, [ecn; 8])
  expect rows[..4] == first_four
  expect rows[4] == (:early_drop, 4.0, 1.0, 0, some(5))
  expect rows[5] == (:early_drop, 4.0, 0.25, 0, some(6))
  expect rows[6] == (:admitted, 4.0, 0.25, 1, none)
  expect rows[7] == (:early_drop, 5.0, 2_576_980_377.0 / 4_294_967_296.0, 0, some(8))
  expect drain(edit gateway) == [(1, ecn), (2, ecn), (3, ecn), (4, ecn), (7, ecn)]
}

test "a packet that comes marked is admitted or marked again, and leaves marked" {
  var gateway = Gateway<u64>.new(config, key)
  rows = offer_all(edit gateway, mixed)
  expect rows[..4] == first_four
  expect rows[4] == (:marked, 4.0, 1.0, 0, none)
  expect rows[5] == (:early_drop, 5.0, 0.375, 0, some(6))
  expect drain(edit gateway)
    == [(1, :marked), (2, :plain), (3, :capable), (4, :marked), (5, :marked)]
}

test "with marking off, a marked packet is judged as a plain one and keeps its mark" {
  var gateway = Gateway<u64>.new(Config { ..config, marking: false }, key)
  rows = offer_all(edit gateway, mixed)
  expect rows[..4] == first_four
  expect rows[4] == (:early_drop, 4.0, 1.0, 0, some(5))
  expect rows[5] == (:early_drop, 4.0, 0.25, 0, some(6))
  expect drain(edit gateway) == [(1, :marked), (2, :plain), (3, :capable), (4, :marked)]
}

test "an unlucky packet that finds no room is dropped, and not marked" {
  var gateway = Gateway<u64>.new(Config { ..config, capacity: 3 }, key)
  rows = offer_all(edit gateway, [Ecn.capable; 5])
  expect rows[..3] == first_four[..3]
  expect rows[3] == (:full, 3.0, first_four[3].2, 3, some(4))
  expect rows[4] == (:early_drop, 3.0, first_four[3].2, 0, some(5))
  expect gateway.length() == 3
}

test "an unlucky packet that takes the last place is marked" {
  var gateway = Gateway<u64>.new(Config { ..config, capacity: 5 }, key)
  expect offer_all(edit gateway, [Ecn.capable; 5])[4] == (:marked, 4.0, 1.0, 0, none)
}

test "a mark passes through a second gateway that doesn't mark" {
  var first = Gateway<u64>.new(config, key)
  calm = Config { capacity: 10, min_threshold: 8, max_threshold: 9 }
  var second = Gateway<u64>.new(calm, second_key)
  _ = offer_all(edit first, [Ecn.capable; 8])
  for (packet, ecn) in drain(edit first) {
    expect second.offer(packet, packet, ecn).0.verdict == :admitted
  }

  expect drain(edit second)
    == [(1, :capable), (2, :capable), (3, :capable), (4, :capable), (5, :marked), (6, :marked)]
}

test "marking is off by default, and a mark isn't a drop" {
  expect not Config { capacity: 30, min_threshold: 5, max_threshold: 15 }.marking
  expect not Verdict.marked.is_drop()
}
