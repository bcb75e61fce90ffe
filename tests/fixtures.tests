// The keys, settings and helpers that the tests share. Here a packet is its own sequence number.

import red { Config, Ecn, Fraction, Gateway, SecretKey, Verdict }

pub const key: SecretKey = [0, 1, 2, 3, 4, 5, 6, 7, 8, 9, 10, 11, 12, 13, 14, 15]
pub const second_key: SecretKey = [16, 17, 18, 19, 20, 21, 22, 23, 24, 25, 26, 27, 28, 29, 30, 31]

// These settings keep the defaults, so the average takes hundreds of arrivals to move.
pub const typical = Config { capacity: 30, min_threshold: 5, max_threshold: 15 }

// With these, the average is the length that a packet finds, so a few packets cross both
// thresholds.
pub const small = Config {
  capacity: 10,
  min_threshold: 2,
  max_threshold: 6,
  max_probability: Fraction.ratio(1, 2),
  weight: Fraction.ratio(1, 1),
}

pub const small_with_marking = Config { ..small, marking: true }

// Offers packet `n`, and checks that it's handed back exactly when it didn't join the queue.
// Returns the verdict, the average, the probability, and the counter after the offer.
pub fn offer(edit gateway: Gateway<u64>, n: u64, ecn: Ecn = :plain) -> (Verdict, F64, F64, Int) {
  (decided, refused) = gateway.offer(n, n, ecn)
  expect refused == if decided.verdict is :admitted | :marked { none } else { some(n) }
  (decided.verdict, decided.average.to_float(), decided.probability.to_float(), gateway.since_drop)
}

// Returns a gateway under `key` that has admitted packets 1 to `last`, which are all waiting.
pub fn holding(last: u64, config: Config, ecn: Ecn = :plain) -> Gateway<u64> {
  var gateway = Gateway<u64>.new(config, key)
  for n in u64(1)..=last { expect offer(edit gateway, n, ecn).0 == :admitted }
  gateway
}

// Takes every packet out, and returns each with the state that it left in.
pub fn drain(edit gateway: Gateway<u64>) -> List<(u64, Ecn)> {
  var left = List<(u64, Ecn)>()
  while gateway.dequeue_with_ecn() is some(oldest) { left.push(oldest) }
  left
}

// Returns what `drain` would for these packets, if they all left in one state.
pub fn packets(numbers: [u64], ecn: Ecn = :plain) -> List<(u64, Ecn)> { numbers.map(n => (n, ecn)) }
