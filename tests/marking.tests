// Short runs with marking, whose every decision is spelled out.

import red { Config, Ecn, Gateway, Verdict }
import ./fixtures { drain, holding, key, offer, packets, second_key, small, small_with_marking }

// A probability is rounded down to a multiple of 2^-32.
const one_fifth = 858_993_459.0 / 4_294_967_296.0
const three_fifths = 2_576_980_377.0 / 4_294_967_296.0

test "the first four packets are admitted whatever their states, with marking on or off" {
  var gateway = Gateway<u64>.new(each(small, small_with_marking), key)
  expect offer(edit gateway, 1, each(Ecn.all)) == (:admitted, 0.0, 0.0, 1)
  expect offer(edit gateway, 2, each(Ecn.all)) == (:admitted, 1.0, 0.0, 2)
  expect offer(edit gateway, 3, each(Ecn.all)) == (:admitted, 2.0, 0.0, 3)
  expect offer(edit gateway, 4, each(Ecn.all)) == (:admitted, 3.0, one_fifth, 4)
}

test "capable packets are marked between the thresholds, and dropped at the maximum" {
  var gateway = holding(4, small_with_marking, :capable)
  expect offer(edit gateway, 5, :capable) == (:marked, 4.0, 1.0, 0)
  expect offer(edit gateway, 6, :capable) == (:marked, 5.0, 0.375, 0)
  expect offer(edit gateway, 7, :capable) == (:forced_drop, 6.0, 1.0, 0)
  expect offer(edit gateway, 8, :capable) == (:forced_drop, 6.0, 1.0, 0)
  expect drain(edit gateway) == packets([1, 2, 3, 4], :capable) + packets([5, 6], :marked)
}

test "plain packets are dropped early, and so are capable ones while marking is off" {
  (config, ecn) = each((small_with_marking, Ecn.plain), (small, Ecn.capable))
  var gateway = holding(4, config, ecn)
  expect offer(edit gateway, 5, ecn) == (:early_drop, 4.0, 1.0, 0)
  expect offer(edit gateway, 6, ecn) == (:early_drop, 4.0, 0.25, 0)
  expect offer(edit gateway, 7, ecn) == (:admitted, 4.0, 0.25, 1)
  expect offer(edit gateway, 8, ecn) == (:early_drop, 5.0, three_fifths, 0)
  expect drain(edit gateway) == packets([1, 2, 3, 4, 7], ecn)
}

const mixed: List<(u64, Ecn)> = [(1, :marked), (2, :plain), (3, :capable), (4, :marked)]

test "a packet that comes marked is admitted or marked again, and leaves marked" {
  var gateway = Gateway<u64>.new(small_with_marking, key)
  for (n, ecn) in mixed { expect offer(edit gateway, n, ecn).0 == :admitted }
  expect offer(edit gateway, 5, :marked) == (:marked, 4.0, 1.0, 0)
  expect offer(edit gateway, 6, :plain) == (:early_drop, 5.0, 0.375, 0)
  expect drain(edit gateway) == mixed + packets([5], :marked)
}

test "with marking off, a marked packet is judged as a plain one and keeps its mark" {
  var gateway = Gateway<u64>.new(small, key)
  for (n, ecn) in mixed { expect offer(edit gateway, n, ecn).0 == :admitted }
  expect offer(edit gateway, 5, :marked) == (:early_drop, 4.0, 1.0, 0)
  expect offer(edit gateway, 6, :plain) == (:early_drop, 4.0, 0.25, 0)
  expect drain(edit gateway) == mixed
}

test "an unlucky packet that finds no room is dropped, and not marked" {
  var gateway = Gateway<u64>.new(Config { ..small_with_marking, capacity: 3 }, key)
  for n in u64(1)..=3 {
    expect offer(edit gateway, n, :capable) == (:admitted, F64(n - 1), 0.0, Int(n))
  }

  expect offer(edit gateway, 4, :capable) == (:full, 3.0, one_fifth, 3)
  expect offer(edit gateway, 5, :capable) == (:early_drop, 3.0, one_fifth, 0)
  expect gateway.length() == 3
}

test "an unlucky packet that takes the last place is marked" {
  var gateway = holding(4, Config { ..small_with_marking, capacity: 5 }, :capable)
  expect offer(edit gateway, 5, :capable) == (:marked, 4.0, 1.0, 0)
}

test "a mark passes through a second gateway that doesn't mark" {
  var first = Gateway<u64>.new(small_with_marking, key)
  calm = Config { capacity: 10, min_threshold: 8, max_threshold: 9 }
  var second = Gateway<u64>.new(calm, second_key)
  for n in u64(1)..=8 { _ = offer(edit first, n, :capable) }
  for (n, ecn) in drain(edit first) { expect offer(edit second, n, ecn).0 == :admitted }
  expect drain(edit second) == packets([1, 2, 3, 4], :capable) + packets([5, 6], :marked)
}

test "marking is off by default, and a mark isn't a drop" {
  expect not Config { capacity: 30, min_threshold: 5, max_threshold: 15 }.marking
  expect not Verdict.marked.is_drop()
}
