import ./tests/fixtures { drain, holding, key, offer, packets, small, small_with_marking, typical }

test "settings that make no sense are refused" {
  expect Gateway<Int>.new(
    Config { ..typical, min_threshold: 16 },
    key,
  ) fails :thresholds_out_of_order
  expect Gateway<Int>.new(
    Config { ..typical, weight: Fraction.ratio(0, 1) },
    key,
  ) fails :zero_weight
}

test "a refusal says which setting is wrong" {
  expect "{ConfigError.thresholds_out_of_order}" == "min_threshold is above max_threshold"
  expect "{ConfigError.zero_weight}" == "weight is 0, so the average would never move"
  expect "{CapacityError.below_length}"
    == "capacity is below the number of packets that are waiting"
  expect "{CapacityError.below_average}" == "capacity is below the average queue length"
}

test "packets leave in the order they came" {
  var gateway = Gateway<Text>.new(typical, key)
  for n, name in ["a", "b"] { expect gateway.offer(u64(n), name).1 is none }
  expect gateway.length() == 2 and gateway.since_drop == 2
  expect gateway.dequeue() == "a"
  expect gateway.dequeue() == "b"
  expect gateway.dequeue() is none
}

test "a packet leaves in the state it came in, and is plain unless the offer says otherwise" {
  var gateway = Gateway<Text>.new(typical, key)
  ecn = each(Ecn.all)
  _ = gateway.offer(1, "a", ecn)
  _ = gateway.offer(2, "b", ecn)
  _ = gateway.offer(3, "c")
  expect gateway.dequeue_with_ecn() == ("a", ecn)
  expect gateway.dequeue() == "b"
  expect gateway.dequeue_with_ecn() == ("c", Ecn.plain)
  expect gateway.dequeue_with_ecn() is none
}

test "a burst that fills the queue under a low average is handed back, and not dropped" {
  var gateway = Gateway<Int>.new(typical, key)
  for n in 0..30 { expect gateway.offer(u64(n), n).0.verdict == :admitted }
  before = gateway.average
  (decided, refused) = gateway.offer(30, 30)
  expect decided.verdict == :full and decided.probability.units == 0 and refused == 30
  expect gateway.length() == 30 and gateway.since_drop == 30
  expect gateway.average.units > before.units
}

test "offering a packet again after `full` is a new arrival" {
  var gateway = holding(2, Config { ..small, capacity: 2, weight: Fraction.ratio(1, 2) })
  expect offer(edit gateway, 3) == (:full, 1.25, 0.0, 2)
  expect offer(edit gateway, 3) == (:full, 1.625, 0.0, 2)
  expect gateway.dequeue() == 1
  expect offer(edit gateway, 3) == (:admitted, 1.3125, 0.0, 3)
  expect drain(edit gateway) == packets([2, 3])
}

test "a stalled link ends in forced drops, even with the maximum threshold at the capacity" {
  var gateway = Gateway<Int>.new(Config { capacity: 4, min_threshold: 3, max_threshold: 4 }, key)
  for n in 0..20_000 { _ = gateway.offer(u64(n), n) }
  (decided, refused) = gateway.offer(20_000, -1)
  expect decided.verdict == :forced_drop and refused == -1
  expect decided.average == Average.whole(4) and decided.probability.to_float() == 1.0
  expect gateway.since_drop == 0
}

test "a gateway with no room admits nothing" {
  var gateway = Gateway<Int>.new(Config { ..typical, capacity: 0 }, key)
  expect gateway.offer(1, 1).0.verdict == :full
  expect gateway.average.units == 0
}

test "thresholds above the capacity are never reached" {
  var gateway = holding(3, Config { ..small, capacity: 3, min_threshold: 4 })
  for n in u64(4)..=1000 { expect offer(edit gateway, n) == (:full, 3.0, 0.0, 3) }
}

test "with a maximum probability of 0, nothing is dropped until the maximum threshold" {
  var gateway = Gateway<u64>.new(Config { ..small, max_probability: Fraction.ratio(0, 1) }, key)
  for n in u64(1)..=6 {
    expect offer(edit gateway, n) == (:admitted, F64(n - 1), 0.0, Int(n))
  }

  expect offer(edit gateway, 7) == (:forced_drop, 6.0, 1.0, 0)
}

test "with both thresholds 0, every packet is dropped, whatever its state" {
  config = Config { ..small_with_marking, min_threshold: 0, max_threshold: 0 }
  var gateway = Gateway<u64>.new(config, key)
  for (n, ecn) in [(u64(1), Ecn.plain), (2, :capable), (3, :marked)] {
    expect offer(edit gateway, n, ecn) == (:forced_drop, 0.0, 1.0, 0)
    expect gateway.length() == 0
  }
}

unique type Buffer { bytes: List<u8> }

test "a packet that can't be copied goes through" {
  var gateway = Gateway<Buffer>.new(typical, key)
  _ = gateway.offer(1, Buffer { bytes: [7] })
  _ = gateway.offer(2, Buffer { bytes: [8] }, :marked)
  gateway.reconfigure(Config { ..typical, capacity: 2 })
  expect gateway.dequeue() is some(buffer) and buffer.bytes == [7]
  expect gateway.dequeue_with_ecn() is some((marked, :marked)) and marked.bytes == [8]
}
