// Compares the gateway with a plain version that shares none of its arithmetic.

import red { CapacityError, Config, ConfigError, Ecn, Fraction, Gateway, SecretKey, Verdict }
import siphash
import ./fixtures { typical }

const scale: i128 = 1 << 32

type Model {
  config: Config,
  key: SecretKey,
  queue: List<(u64, Ecn)> = [],
  average: i128 = 0,
  since_drop: i128 = 0,
}

fn Model.sample(edit self) {
  weight = i128(@config.weight.units)
  length = i128(@queue.size) * scale
  sum = (scale - weight) * @average + weight * length
  @average = if @average < length { (sum + scale - 1) / scale } else { sum / scale }
}

fn Model.is_at_max(self) -> Bool { @average >= i128(@config.max_threshold) * scale }

fn Model.probability(self) -> i128 {
  low = i128(@config.min_threshold) * scale
  high = i128(@config.max_threshold) * scale
  if @average < low { return 0 }
  if @is_at_max() { return scale }
  base = i128(@config.max_probability.units) * (@average - low) / (high - low)
  left = scale - @since_drop * base
  if left <= 0 { scale } else { min(base * scale / left, scale) }
}

// Returns the verdict and the probability that was used.
fn Model.arrive(edit self, sequence: u64, ecn: Ecn) -> (Verdict, i128) {
  @sample()
  probability = @probability()
  if i128(siphash.siphash(@key, sequence.le_bytes())) < probability * scale {
    @since_drop = 0
    if @is_at_max() { return (:forced_drop, probability) }
    if not @config.marking or ecn == :plain { return (:early_drop, probability) }
    if @queue.size == Int(@config.capacity) { return (:early_drop, probability) }
    @queue.push((sequence, :marked))
    return (:marked, probability)
  }

  if @queue.size == Int(@config.capacity) { return (:full, probability) }
  @queue.push((sequence, ecn))
  @since_drop += 1
  (:admitted, probability)
}

fn Model.leave(edit self) -> (u64, Ecn)? {
  if @queue.is_empty() { none } else { @queue.remove(0) }
}

// A change can be refused with either type of failure, and this lets them be compared as values.
type Refusal = bad_config(ConfigError) | bad_capacity(CapacityError)

fn Model.change(edit self, config: Config) -> Refusal? {
  if config.min_threshold > config.max_threshold { return :bad_config(:thresholds_out_of_order) }
  if config.weight.units == 0 { return :bad_config(:zero_weight) }
  if @queue.size > Int(config.capacity) { return :bad_capacity(:below_length) }
  if @average > i128(config.capacity) * scale { return :bad_capacity(:below_average) }
  @config = config
  none
}

fn refusal(edit gateway: Gateway<u64>, config: Config) -> Refusal? {
  gateway.reconfigure(config) catch e {
    match e {
      ConfigError(reason) => return :bad_config(reason)
      CapacityError(reason) => return :bad_capacity(reason)
    }
  }

  none
}

// The queues are short and the steps come in runs, so that a few steps cross both thresholds.
type Few = u32 where it <= 12
type Percent = u32 where it <= 100
type Weight = Percent where it > 0

type Step =
  | arrive(first: u64, count: Few)
  | arrive_with_ecn(first: u64, count: Few, ecn: Ecn)
  | leave(count: Few)
  | leave_with_ecn(count: Few)
  | idle(slots: u16)
  | change(capacity: Few, low: Few, high: Few, top: Percent, weight: Percent, marking: Bool)

fn config_of(
  capacity: Few,
  low: Few,
  high: Few,
  top: Percent,
  weight: Percent,
  marking: Bool,
) -> Config {
  Config {
    capacity,
    min_threshold: low,
    max_threshold: high,
    max_probability: Fraction.ratio(top, 100),
    weight: Fraction.ratio(weight, 100),
    marking,
  }
}

// A gateway and a model that take the same steps, and the verdicts that they've met.
type Pair { gateway: Gateway<u64>, model: Model, seen: Set<Verdict> = Set() }

// Takes a step in both, and checks that they answer alike.
fn Pair.take_step(edit self, step: Step) {
  match step {
    :arrive(first, count) => for n in 0..count { @arrive(first +% u64(n), none) }
    :arrive_with_ecn(first, count, ecn) => for n in 0..count { @arrive(first +% u64(n), ecn) }
    :leave(count) => for _ in 0..count {
      expect @gateway.dequeue() == @model.leave().map(oldest => oldest.0)
    }
    :leave_with_ecn(count) => for _ in 0..count {
      expect @gateway.dequeue_with_ecn() == @model.leave()
    }
    :idle(slots) => if slots == 0 or @model.queue.is_empty() { @idle(slots) }
    :change(capacity, low, high, top, weight, marking) => {
      next = config_of(capacity, low, high, top, weight, marking)
      expect refusal(edit @gateway, next) == @model.change(next)
    }
  }
}

// If `ecn` is none, the gateway's offer leaves it out, which has to mean a plain packet.
fn Pair.arrive(edit self, sequence: u64, ecn: Ecn?) {
  (decided, refused) = match ecn {
    some(state) => @gateway.offer(sequence, sequence, state)
    none => @gateway.offer(sequence, sequence)
  }

  expect (decided.verdict, i128(decided.probability.units))
    == @model.arrive(sequence, ecn else :plain)
  expect decided.sequence == sequence and i128(decided.average.units) == @model.average
  expect refused == if decided.verdict is :admitted | :marked { none } else { some(sequence) }
  @seen.add(decided.verdict)
}

fn Pair.idle(edit self, slots: u16) {
  @gateway.idle(slots)
  for _ in 0..slots { @model.sample() }

  // The two round at different points, so the model goes on from the gateway's average.
  expect (i128(@gateway.average.units) - @model.average).abs() <= i128(slots)
  @model.average = i128(@gateway.average.units)
}

fn Pair.check_state(self) {
  expect @gateway.config == @model.config
  expect @gateway.length() <= @gateway.config.capacity
  expect @model.average <= i128(@gateway.config.capacity) * scale
  expect Int(@gateway.length()) == @model.queue.size
  expect i128(@gateway.average.units) == @model.average
  expect i128(@gateway.since_drop) == @model.since_drop
}

// Returns the verdicts that the run met.
fn compare(config: Config, key: SecretKey, steps: [Step]) -> Set<Verdict> {
  var pair = Pair { gateway: Gateway<u64>.new(config, key), model: Model { config, key } }
  for step in steps {
    pair.take_step(step)
    pair.check_state()
  }

  pair.seen
}

test "the gateway agrees with the model" (
  capacity: Few,
  a: Few,
  b: Few,
  top: Percent,
  weight: Weight,
  key: SecretKey,
  steps: List<Step>,
) {
  config = config_of(capacity, min(a, b), max(a, b), top, weight, marking: each(false, true))
  _ = compare(config, key, steps)
}

test "they agree through a long run at the default weight, which meets every verdict but a mark" {
  var steps = List<Step>()
  for round in 0..3000 {
    // The link is overloaded for 500 rounds, and then keeps up for 500.
    steps.push(:arrive(u64(round * 6), 6))
    steps.push(:leave(if round / 500 % 2 == 0 { 3 } else { 7 }))
  }

  seen = compare(typical, [42; 16], steps)
  expect seen == Set.of([Verdict.admitted, :early_drop, :forced_drop, :full])
}

test "they agree through a long run of mixed traffic, which meets every verdict" {
  var steps = List<Step>()
  for round in 0..3000 {
    for n, ecn in Ecn.all { steps.push(:arrive_with_ecn(u64(round * 6 + n * 2), 2, ecn)) }
    steps.push(:leave_with_ecn(if round / 500 % 2 == 0 { 3 } else { 7 }))
  }

  config = Config { ..typical, marking: true }
  expect compare(config, [42; 16], steps) == Set.of(Verdict.all)
}

test "they agree through a long run whose settings keep changing, which meets every verdict" {
  var steps = List<Step>()
  for round in u32(0)..3000 {
    // The periods differ, so that each setting goes up and down under every load.
    steps.push(:change(round % 13, round % 5, round % 11, round % 101, round % 37, round % 3 == 0))
    steps.push(:arrive_with_ecn(u64(round * 4), 4, :capable))
    steps.push(:leave_with_ecn(if round / 20 % 2 == 0 { 1 } else { 7 }))
    steps.push(:idle(u16(round % 2)))
  }

  config = Config { capacity: 12, min_threshold: 2, max_threshold: 6 }
  expect compare(config, [42; 16], steps) == Set.of(Verdict.all)
}

test "they agree on silences that leave part of a high average" {
  slots = each(u16(1), 500, 2001, 5000, 65_535)
  config = Config {
    capacity: 12,
    min_threshold: 1,
    max_threshold: 12,
    weight: Fraction.ratio(1, 10_000),
  }

  var steps = List<Step>()
  for round in 0..1000 { steps.push(:arrive(u64(round * 12), 12)) }
  steps.extend([:leave(12), :idle(slots), :arrive(1 << 63, 12)])
  _ = compare(config, [42; 16], steps)
}
