// Long runs that check what README.md tells a study to do, and what to expect.

import red { Average, CapacityError, Config, Ecn, Fraction, Gateway, SecretKey, Verdict }
import ./fixtures { typical }

// A gateway whose every arrival meets an average of exactly `length`.
type Held { gateway: Gateway<u64>, length: u32 }

fn Held.new(settings: Config, key: SecretKey, length: u32) -> Held {
  var gateway = Gateway<u64>.new(Config { ..settings, weight: Fraction.ratio(1, 1) }, key)

  // No test offers numbers as high as these.
  var filler: u64 = 1 << 63
  while gateway.length() < length {
    _ = gateway.offer(filler, filler)
    filler += 1
  }

  Held { gateway, length }
}

fn Held.offer(edit self, sequence: u64, ecn: Ecn = :plain) -> Verdict {
  decided = @gateway.offer(sequence, sequence, ecn).0
  expect decided.average == Average.whole(@length)
  if @gateway.length() > @length { _ = @gateway.dequeue() }
  decided.verdict
}

// Returns how many of 100,000 packets are marked by the first hop, by the second, and by either.
fn marks_at_two_hops(first_key: SecretKey, second_key: SecretKey) -> (Int, Int, Int) {
  marking = Config { ..typical, max_probability: Fraction.ratio(1, 10), marking: true }
  var first = Held(marking, first_key, 10), second = Held(marking, second_key, 10)
  var by_first = 0, by_second = 0, by_either = 0
  for n in u64(0)..100_000 {
    first_marks = first.offer(n, :capable) == :marked
    second_marks = second.offer(n, :capable) == :marked
    by_first += Int(first_marks)
    by_second += Int(second_marks)
    by_either += Int(first_marks or second_marks)
  }

  (by_first, by_second, by_either)
}

test "two hops with their own keys mark nearly twice as many packets as one" {
  (by_first, by_second, by_either) = marks_at_two_hops(fixtures.key, fixtures.second_key)
  expect 9200 <= by_first <= 9800 and 9200 <= by_second <= 9800
  expect 17_700 <= by_either <= 18_600
}

test "two hops with one key mark no more than one does" {
  (by_first, by_second, by_either) = marks_at_two_hops(fixtures.key, fixtures.key)
  expect 9200 <= by_either <= 9800 and by_first == by_either and by_second == by_either
}

test "just under the maximum threshold, nearly twice max_probability is dropped" {
  wide = Config {
    capacity: 1000,
    min_threshold: 0,
    max_threshold: 1000,
    max_probability: Fraction.ratio(1, 50),
  }

  var held = Held(wide, fixtures.key, 999), drops = 0
  for n in u64(0)..100_000 { drops += Int(held.offer(n).is_drop()) }
  expect 3700 <= drops <= 4100
}

// The formula is exact only where 1 / base is whole. At a base of 0.9 it's 4% too high.
test "all along the ramp, about 2 * base / (1 + base) of packets are dropped or marked" {
  max_probability = Fraction.ratio(1, each(50, 10, 2, 1))
  length = each(u32(7), 10, 14)
  ecn = each(Ecn.plain, :capable)
  var held = Held(Config { ..typical, max_probability, marking: true }, fixtures.key, length)
  var signals = 0
  for n in u64(0)..100_000 { signals += Int(held.offer(n, ecn) is :early_drop | :marked) }

  base = max_probability.to_float() * F64(length - 5) / 10.0
  expected = 100_000.0 * 2.0 * base / (1.0 + base)
  expect (F64(signals) - expected).abs() <= 0.05 * expected
}

// Eight flows take turns to send 20,000 packets each. Returns how many each one loses. `number`
// gives a sequence number for a flow and its count of transmissions.
fn losses_by_flow(key: SecretKey, number: fn(u64, u64) -> u64) -> [Int; 8] {
  var held = Held(Config { ..typical, max_probability: Fraction.ratio(1, 8) }, key, 10)
  var losses = [0; 8]
  for count in u64(0)..20_000 {
    for flow, edit lost in losses { lost += Int(held.offer(number(u64(flow), count)).is_drop()) }
  }

  losses
}

test "identical flows lose equally, with a count for each flow or one for all" {
  key = each(fixtures.key, fixtures.second_key)
  is_per_flow = each(true, false)
  losses = losses_by_flow(key, (flow, count) => if is_per_flow {
    flow * (1 << 32) + count
  } else {
    count * 8 + flow
  })

  expect losses.all(lost => 2150 <= lost <= 2550)
}

test "identical flows that each number their packets from 0 lose unequally" {
  losses = losses_by_flow(fixtures.key, (_, count) => count)
  expect losses.min() == 1854 and losses.max() == 3416
}

// Offers packet `n`, on a link that sends one packet for every `load` that arrive.
fn overload(edit gateway: Gateway<u64>, n: u64, load: u64 = 2) -> Verdict {
  verdict = gateway.offer(n, n).0.verdict
  if n % load == 0 { _ = gateway.dequeue() }
  verdict
}

// Returns a gateway that has been offered packets 1 to 5,000.
fn overloaded(settings: Config, key: SecretKey, load: u64 = 2) -> Gateway<u64> {
  var gateway = Gateway<u64>.new(settings, key)
  for n in u64(1)..=5000 { _ = overload(edit gateway, n, load) }
  gateway
}

// Returns whether the cut was accepted.
fn try_cut(edit gateway: Gateway<u64>, capacity: u32) -> Bool {
  gateway.reconfigure(Config { ..gateway.config, capacity }) catch CapacityError(_) { return false }
  true
}

test "steady overload holds off a cut in capacity" {
  var gateway = overloaded(typical, fixtures.key)
  for n in u64(5001)..=20_000 {
    _ = overload(edit gateway, n)
    expect not try_cut(edit gateway, 10)
  }
}

test "lower thresholds let the cut through, at the price of every arrival" {
  var gateway = overloaded(typical, fixtures.key)
  gateway.reconfigure(Config { ..typical, min_threshold: 2, max_threshold: 5 })
  for n in u64(5001)..=5219 {
    expect overload(edit gateway, n) == :forced_drop
    expect try_cut(edit gateway, 10) == (n == 5219)
  }

  expect gateway.config == Config { capacity: 10, min_threshold: 2, max_threshold: 5 }
  expect gateway.length() == 0 and gateway.average.to_float().to_fixed(2) == "9.99"

  // The average is still above the new maximum threshold.
  expect overload(edit gateway, 5220) == :forced_drop
}

type Few = u32 where it <= 14
type Load = u64 where 1 <= it <= 10
type Samples = u32 where 1 <= it <= 500

test "lower thresholds let a cut through, whatever the load and the weight" (
  key: SecretKey,
  load: Load,
  samples: Samples,
  a: Few,
  b: Few,
  c: Few,
) {
  [low, high, capacity] = [a, b, c].sorted() else panic("three numbers were sorted")
  var gateway = overloaded(Config { ..typical, weight: Fraction.ratio(1, samples) }, key, load)
  gateway.reconfigure(Config { ..gateway.config, min_threshold: low, max_threshold: high })
  for n in u64(5001)..=20_000 {
    _ = overload(edit gateway, n, load)
    if try_cut(edit gateway, capacity) { break }
  }

  expect gateway.config.capacity == capacity
}
