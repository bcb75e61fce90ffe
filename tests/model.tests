// Compares the gateway with a plain version that shares none of its arithmetic.

import ./fixtures { typical }
import red {
  CapacityError, Config, ConfigError, Decision, Ecn, Fraction, Gateway, SecretKey, Verdict,
}
import siphash

const scale: i128 = 1 << 32

type Model {
  config: Config,
  key: SecretKey,
  queue: List<(u64, Ecn)> = [],
  average: i128 = 0,
  since_drop: i128 = 0,
}

fn Model.sample(edit self) {
  weight = i128(@config.weight.units)
  length = i128(@queue.size) * scale
  sum = (scale - weight) * @average + weight * length
  @average = if @average < length { (sum + scale - 1) / scale } else { sum / scale }
}

fn Model.is_at_max(self) -> Bool { @average >= i128(@config.max_threshold) * scale }

fn Model.probability(self) -> i128 {
  low = i128(@config.min_threshold) * scale
  high = i128(@config.max_threshold) * scale
  if @average < low { return 0 }
  if @is_at_max() { return scale }
  base = i128(@config.max_probability.units) * (@average - low) / (high - low)
  left = scale - @since_drop * base
  if left <= 0 { scale } else { min(base * scale / left, scale) }
}

// Returns the verdict and the probability that was used.
fn Model.arrive(edit self, sequence: u64, ecn: Ecn) -> (Verdict, i128) {
  @sample()
  probability = @probability()
  if i128(siphash.siphash(@key, sequence.le_bytes())) < probability * scale {
    @since_drop = 0
    if @is_at_max() { return (:forced_drop, probability) }
    if not @config.marking or ecn == :plain { return (:early_drop, probability) }
    if @queue.size == Int(@config.capacity) { return (:early_drop, probability) }
    @queue.push((sequence, :marked))
    return (:marked, probability)
  }

  if @queue.size == Int(@config.capacity) { return (:full, probability) }
  @queue.push((sequence, ecn))
  @since_drop += 1
  (:admitted, probability)
}

fn Model.leave(edit self) -> (u64, Ecn)? {
  if @queue.is_empty() { none } else { @queue.remove(0) }
}

// Returns the reason, if the change is refused.
fn Model.change(edit self, config: Config) -> Text? {
  if config.min_threshold > config.max_threshold { return "{ConfigError.thresholds_out_of_order}" }
  if config.weight.units == 0 { return "{ConfigError.zero_weight}" }
  if @queue.size > Int(config.capacity) { return "{CapacityError.below_length}" }
  if @average > i128(config.capacity) * scale { return "{CapacityError.below_average}" }
  @config = config
  none
}

fn refusal(edit gateway: Gateway<u64>, config: Config) -> Text? {
  gateway.reconfigure(config) catch e { return "{e}" }
  none
}

// The queues are short and the steps come in runs, so that a few steps cross both thresholds.
type Few = u32 where it <= 12
type Percent = u32 where it <= 100
type Weight = Percent where it > 0

type Step =
  | arrive(first: u64, count: Few)
  | arrive_with_ecn(first: u64, count: Few, ecn: Ecn)
  | leave(count: Few)
  | leave_with_ecn(count: Few)
  | idle(slots: u16)
  | change(capacity: Few, low: Few, high: Few, top: Percent, weight: Percent, marking: Bool)

// Checks what an offer returned against the model's own arrival, and returns the verdict.
fn Model.check(edit self, sequence: u64, ecn: Ecn, offered: (Decision, u64?)) -> Verdict {
  (decided, refused) = offered
  expect (decided.verdict, i128(decided.probability.units)) == @arrive(sequence, ecn)
  expect decided.sequence == sequence and i128(decided.average.units) == @average
  expect refused == if decided.verdict is :admitted | :marked { none } else { some(sequence) }
  decided.verdict
}

fn compare(config: Config, key: SecretKey, steps: [Step]) -> Set<Verdict> {
  var gateway = Gateway<u64>.new(config, key), model = Model { config, key }, seen = Set<Verdict>()
  for step in steps {
    match step {
      :arrive(first, count) => for n in 0..count {
        sequence = first +% u64(n)
        seen.add(model.check(sequence, :plain, gateway.offer(sequence, sequence)))
      }
      :arrive_with_ecn(first, count, ecn) => for n in 0..count {
        sequence = first +% u64(n)
        seen.add(model.check(sequence, ecn, gateway.offer(sequence, sequence, ecn)))
      }
      :leave(count) => for _ in 0..count {
        expect gateway.dequeue() == model.leave().map(oldest => oldest.0)
      }
      :leave_with_ecn(count) => for _ in 0..count {
        expect gateway.dequeue_with_ecn() == model.leave()
      }
      :idle(slots) => if slots == 0 or model.queue.is_empty() {
        gateway.idle(slots)
        for _ in 0..slots { model.sample() }

        // The two round at different points, so the model goes on from the gateway's average.
        expect (i128(gateway.average.units) - model.average).abs() <= i128(slots)
        model.average = i128(gateway.average.units)
      }
      :change(capacity, low, high, top, weight, marking) => {
        next = Config {
          capacity,
          min_threshold: low,
          max_threshold: high,
          max_probability: Fraction.ratio(top, 100),
          weight: Fraction.ratio(weight, 100),
          marking,
        }

        expect refusal(edit gateway, next) == model.change(next)
      }
    }

    expect gateway.config == model.config
    expect gateway.length() <= gateway.config.capacity
    expect model.average <= i128(gateway.config.capacity) * scale
    expect Int(gateway.length()) == model.queue.size
    expect i128(gateway.average.units) == model.average
    expect i128(gateway.since_drop) == model.since_drop
  }

  seen
}

test "the gateway agrees with the model" (
  capacity: Few,
  a: Few,
  b: Few,
  top: Percent,
  weight: Weight,
  key: SecretKey,
  steps: List<Step>,
) {
  config = Config {
    capacity,
    min_threshold: min(a, b),
    max_threshold: max(a, b),
    max_probability: Fraction.ratio(top, 100),
    weight: Fraction.ratio(weight, 100),
    marking: each(false, true),
  }

  _ = compare(config, key, steps)
}

test "they agree through a long run at the default weight, which meets every verdict but a mark" {
  var steps = List<Step>()
  for round in 0..3000 {
    // The link is overloaded for 500 rounds, and then keeps up for 500.
    steps.push(:arrive(u64(round * 6), 6))
    steps.push(:leave(if round / 500 % 2 == 0 { 3 } else { 7 }))
  }

  seen = compare(typical, [42; 16], steps)
  expect seen == Set.of([Verdict.admitted, :early_drop, :forced_drop, :full])
}

test "they agree through a long run of mixed traffic, which meets every verdict" {
  var steps = List<Step>()
  for round in 0..3000 {
    for n, ecn in Ecn.all { steps.push(:arrive_with_ecn(u64(round * 6 + n * 2), 2, ecn)) }
    steps.push(:leave_with_ecn(if round / 500 % 2 == 0 { 3 } else { 7 }))
  }

  config = Config { ..typical, marking: true }
  expect compare(config, [42; 16], steps) == Set.of(Verdict.all)
}

test "they agree through a long run whose settings keep changing, which meets every verdict" {
  var steps = List<Step>()
  for round in u32(0)..3000 {
    // The periods differ, so that each setting goes up and down under every load.
    steps.push(:change(round % 13, round % 5, round % 11, round % 101, round % 37, round % 3 == 0))
    steps.push(:arrive_with_ecn(u64(round * 4), 4, :capable))
    steps.push(:leave_with_ecn(if round / 20 % 2 == 0 { 1 } else { 7 }))
    steps.push(:idle(u16(round % 2)))
  }

  config = Config { capacity: 12, min_threshold: 2, max_threshold: 6 }
  expect compare(config, [42; 16], steps) == Set.of(Verdict.all)
}

test "they agree on silences that leave part of a high average" {
  slots = each(u16(1), 500, 2001, 5000, 65_535)
  config = Config {
    capacity: 12,
    min_threshold: 1,
    max_threshold: 12,
    weight: Fraction.ratio(1, 10_000),
  }

  var steps = List<Step>()
  for round in 0..1000 { steps.push(:arrive(u64(round * 12), 12)) }
  steps.extend([:leave(12), :idle(slots), :arrive(1 << 63, 12)])
  _ = compare(config, [42; 16], steps)
}
