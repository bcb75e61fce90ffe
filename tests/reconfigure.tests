// Short runs whose settings change partway through.

import red { Average, CapacityError, Config, ConfigError, Fraction, Gateway }
import ./fixtures { drain, holding, key, offer, packets, small, small_with_marking }

// These thresholds are too high for a short run to reach.
const calm = Config { ..small, min_threshold: 8, max_threshold: 9 }

test "higher thresholds read back at once, and the run carries on under them" {
  var gateway = holding(4, small)
  gateway.reconfigure(calm)
  expect gateway.config == calm
  expect gateway.length() == 4 and gateway.average == Average.whole(3) and gateway.since_drop == 4
  for n in u64(5)..=8 {
    expect offer(edit gateway, n) == (:admitted, F64(n - 1), 0.0, Int(n))
  }
}

test "lower thresholds drop the next arrival, and no packet that's waiting" {
  var gateway = holding(4, small)
  gateway.reconfigure(Config { ..small, min_threshold: 1, max_threshold: 3 })
  expect gateway.since_drop == 4
  expect offer(edit gateway, 5) == (:forced_drop, 4.0, 1.0, 0)
  expect drain(edit gateway) == packets([1, 2, 3, 4])
}

test "a larger capacity makes room in a full queue" {
  var gateway = holding(3, Config { ..calm, capacity: 3 })
  expect offer(edit gateway, 4).0 == :full
  gateway.reconfigure(Config { ..calm, capacity: 5 })
  expect offer(edit gateway, 5).0 == :admitted
  expect offer(edit gateway, 6).0 == :admitted
  expect offer(edit gateway, 7).0 == :full
  expect drain(edit gateway) == packets([1, 2, 3, 5, 6])
}

test "a smaller capacity fills sooner" {
  var gateway = holding(2, calm)
  gateway.reconfigure(Config { ..calm, capacity: 4 })
  expect offer(edit gateway, 3).0 == :admitted
  expect offer(edit gateway, 4).0 == :admitted
  expect offer(edit gateway, 5).0 == :full
}

test "a new weight governs arrivals and silences" {
  var gateway = holding(4, small)
  gateway.reconfigure(Config { ..small, weight: Fraction.ratio(1, 2) })
  expect offer(edit gateway, 5) == (:early_drop, 3.5, 0.75, 0)
  expect drain(edit gateway) == packets([1, 2, 3, 4])
  gateway.idle(1)
  expect gateway.average.to_float() == 1.75
}

test "a new maximum probability governs the next arrival" {
  var gateway = holding(4, small)
  gateway.reconfigure(Config { ..small, max_probability: Fraction.ratio(1, 4) })
  expect offer(edit gateway, 5) == (:early_drop, 4.0, 0.25, 0)
}

test "marking goes on and off, and a mark that's waiting stays" {
  var gateway = holding(4, small, :capable)
  gateway.reconfigure(small_with_marking)
  expect offer(edit gateway, 5, :capable) == (:marked, 4.0, 1.0, 0)
  gateway.reconfigure(small)
  expect offer(edit gateway, 6, :capable) == (:early_drop, 5.0, 0.375, 0)
  expect drain(edit gateway) == packets([1, 2, 3, 4], :capable) + packets([5], :marked)
  expect gateway.length() == 0
}

test "refused changes, and one to the same settings, alter no decision" {
  var gateway = holding(4, small)
  if each(false, true) {
    expect gateway.reconfigure(Config {
      ..small,
      capacity: 20,
      min_threshold: 7,
    }) fails ConfigError.thresholds_out_of_order

    expect gateway.reconfigure(Config {
      ..small,
      weight: Fraction.ratio(0, 1),
    }) fails ConfigError.zero_weight

    expect gateway.config == small
    gateway.reconfigure(small)
  }

  expect offer(edit gateway, 5) == (:early_drop, 4.0, 1.0, 0)
  expect offer(edit gateway, 6) == (:early_drop, 4.0, 0.25, 0)
  expect offer(edit gateway, 7).0 == :admitted
  expect offer(edit gateway, 8).0 == :early_drop
}

test "a capacity below the queue's length is refused until enough packets have left" {
  var gateway = holding(4, small)
  smaller = Config { ..calm, capacity: 3 }
  expect gateway.reconfigure(smaller) fails CapacityError.below_length
  expect gateway.config == small
  expect gateway.length() == 4 and gateway.average == Average.whole(3) and gateway.since_drop == 4

  // Now the length and the average both equal the new capacity.
  expect gateway.dequeue() == 1
  gateway.reconfigure(smaller)
  expect offer(edit gateway, 5) == (:full, 3.0, 0.0, 4)
  expect drain(edit gateway) == packets([2, 3, 4])
}

test "a capacity below the average, by however little, is refused until the average has fallen" {
  var gateway = holding(4, small)
  gateway.reconfigure(Config { ..calm, weight: Fraction { units: 1 } })
  _ = offer(edit gateway, 5)
  _ = drain(edit gateway)
  expect gateway.average.units == Average.whole(3).units + 1

  smaller = Config { ..gateway.config, capacity: 3 }
  expect gateway.reconfigure(smaller) fails CapacityError.below_average
  expect gateway.config.capacity == 10 and gateway.average.units == Average.whole(3).units + 1

  gateway.idle(1)
  gateway.reconfigure(smaller)
  expect gateway.config == smaller
}

test "a change with several faults is refused first for those that a new gateway would name" {
  var gateway = holding(4, small)
  no_room = Config { ..small, capacity: 0 }
  no_weight = Config { ..no_room, weight: Fraction.ratio(0, 1) }
  no_order = Config { ..no_weight, min_threshold: 7 }
  expect Gateway<u64>.new(no_order, key) fails ConfigError.thresholds_out_of_order
  expect gateway.reconfigure(no_order) fails ConfigError.thresholds_out_of_order
  expect gateway.reconfigure(no_weight) fails ConfigError.zero_weight
  expect gateway.reconfigure(no_room) fails CapacityError.below_length
}

test "the capacity can go to its largest, and to 0 once the gateway is at rest" {
  var gateway = holding(4, small)
  gateway.reconfigure(Config { ..calm, capacity: u32.max_value() })
  expect offer(edit gateway, 5).0 == :admitted
  _ = drain(edit gateway)
  gateway.idle(1)
  gateway.reconfigure(Config { ..calm, capacity: 0 })
  expect offer(edit gateway, 6) == (:full, 0.0, 0.0, 5)
}
