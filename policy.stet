// The drop policy: a gateway's settings, and how likely they make a drop or a mark.

import ./fixed { Average, Fraction, one }

// The capacity and the thresholds are numbers of packets. The defaults are Floyd and Jacobson's.
pub data Config {
  capacity: u32,
  min_threshold: u32,
  max_threshold: u32,

  // What the base probability rises toward as the average nears max_threshold. It isn't a ceiling
  // on the rate: at a steady average, about 2 * base / (1 + base) of packets are dropped or marked.
  max_probability: Fraction = Fraction.ratio(1, 50),

  // How much each new sample of the queue's length counts in the average.
  weight: Fraction = Fraction.ratio(1, 500),

  // Whether to mark a packet in place of an early drop, if its sender understands marks.
  marking: Bool = false,
}

// Whether the average has reached the maximum threshold, where every packet is dropped.
internal fn Config.forces_drop(self, average: Average) -> Bool {
  not average.is_below(@max_threshold)
}

// Returns the probability that a packet is dropped, or marked in place of an early drop. Between
// the thresholds it's base / (1 - since_drop * base), which spaces drops and marks out evenly:
// while the average is steady, every gap from 1 to 1 / base packets is equally likely.
pub fn Config.drop_probability(self, average: Average, since_drop: Size) -> Fraction {
  require @min_threshold <= @max_threshold

  claim if @is_below_min(average) { result.units == 0 }
  claim if @has_reached_max(average) { result.units == 1 << 32 }
  claim if not @is_below_min(average) and not @has_reached_max(average) {
    result.units == exact_spread(@exact_base(average), since_drop)
  }

  if average.is_below(@min_threshold) { return Fraction { units: 0 } }
  if @forces_drop(average) { return Fraction { units: one } }

  // The product has 64 bits after the point, and the shift takes it back to 32. Shifting first lets
  // the division be in 64 bits, which is faster, and rounds just as one division by both would.
  excess = average.units - Average.whole(@min_threshold).units
  scaled = (i128(excess) * i128(@max_probability.units)) >> 32
  base = u64(scaled) / u64(@max_threshold - @min_threshold)
  spread(Fraction { units: base }, since_drop)
}

// Returns base / (1 - since_drop * base), or 1 once that would be 1 or more.
fn spread(base: Fraction, since_drop: Size) -> Fraction {
  claim result.units == exact_spread(base.units, since_drop)

  used = i128(since_drop) * i128(base.units)
  if used + i128(base.units) >= i128(one) { return Fraction { units: one } }
  Fraction { units: base.units * one / (one - u64(used)) }
}

// The claims are written in terms of these definitions, whose arithmetic can't overflow. They share
// no helper with the code above, so that one slip can't change both.

pub spec fn Config.is_below_min(self, average: Average) -> Bool {
  average.units < @min_threshold * (1 << 32)
}

pub spec fn Config.has_reached_max(self, average: Average) -> Bool {
  average.units >= @max_threshold * (1 << 32)
}

// max_probability * (average - min_threshold) / (max_threshold - min_threshold), rounded down.
pub spec fn Config.exact_base(self, average: Average) -> Int {
  require @min_threshold < @max_threshold

  excess = average.units - @min_threshold * (1 << 32)
  excess * @max_probability.units / (1 << 32) / (@max_threshold - @min_threshold)
}

pub spec fn exact_spread(base: Int, since_drop: Int) -> Int {
  require 0 <= base

  if (since_drop + 1) * base >= 1 << 32 { return 1 << 32 }
  base * (1 << 32) / ((1 << 32) - since_drop * base)
}

// A higher average, or more packets admitted since the last drop or mark, never lowers the
// probability.
pub proof fn probability_never_falls(
  config: Config,
  lower: Average,
  higher: Average,
  fewer: Size,
  more: Size,
) {
  require config.min_threshold <= config.max_threshold, lower.units <= higher.units, fewer <= more

  claim config.drop_probability(lower, fewer).units <= config.drop_probability(higher, more).units

  if not config.is_below_min(lower) and not config.has_reached_max(higher) {
    spread_never_falls(config.exact_base(lower), config.exact_base(higher), fewer, more)
  }
}

proof fn spread_never_falls(lower: Int, higher: Int, fewer: Int, more: Int) {
  require 0 <= lower <= higher, 0 <= fewer <= more

  claim exact_spread(lower, fewer) <= exact_spread(higher, more)

  if (more + 1) * higher < 1 << 32 {
    quotient_never_falls(
      lower * (1 << 32),
      higher * (1 << 32),
      (1 << 32) - fewer * lower,
      (1 << 32) - more * higher,
    )
  }
}

proof fn quotient_never_falls(top: Int, larger_top: Int, bottom: Int, smaller_bottom: Int) {
  require 0 <= top <= larger_top, 0 < smaller_bottom <= bottom

  claim top / bottom <= larger_top / smaller_bottom
}

// Drops don't come in bursts: short of the maximum threshold, the packet after a drop is at no more
// risk than max_probability.
pub proof fn gentle_after_a_drop(config: Config, average: Average) {
  require config.min_threshold <= config.max_threshold, not config.has_reached_max(average)

  claim config.drop_probability(average, 0).units <= config.max_probability.units
}
