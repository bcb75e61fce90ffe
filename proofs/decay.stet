// Why repeated squaring never gives more than the true power, and loses at most a unit a sample.

part of fixed

// The number of units in 1 for a share, as `mul_high` reads one.
spec fn whole_share() -> Int { 1 << 64 }

// Restates the two bounds below for a share that's in a Fraction's units.
proof fn decay_is_accurate(units: Int, kept: Int, samples: Int) {
  require 0 <= units < 1 << 64, 0 <= kept < 1 << 32, 0 <= samples

  spec decayed = by_squaring(units, kept * (1 << 32), samples)
  spec scale = (1 << 32).power(samples)

  claim decayed * scale <= units * kept.power(samples) <= (decayed + samples) * scale

  never_too_high(units, kept * (1 << 32), samples)
  never_far_too_low(units, kept * (1 << 32), samples)
  power_of_product(kept, 1 << 32, samples)
  power_of_product(1 << 32, 1 << 32, samples)
}

proof fn never_too_high(units: Int, kept: Int, samples: Int) {
  require 0 <= units, 0 <= kept, 0 <= samples
  decreases samples

  claim by_squaring(units, kept, samples) * whole_share().power(samples)
    <= units * kept.power(samples)

  if samples == 0 { return }
  half = samples / 2
  next = if samples % 2 == 1 { units * kept / whole_share() } else { units }
  squared = kept * kept / whole_share()
  decayed = by_squaring(units, kept, samples)
  scale = whole_share().power(half)
  never_too_high(next, squared, half)
  power_of_square(kept, half)
  power_of_sum(whole_share(), half, half)
  power_of_product(squared, whole_share(), half)
  power_grows_with_base(squared * whole_share(), kept * kept, half)
  scale_up(decayed * scale, next * squared.power(half), scale)

  // The bound holds for an even number of samples, which leaves at most one.
  prove decayed * whole_share().power(2 * half) <= next * kept.power(2 * half)
  if samples % 2 == 1 {
    scale_up(next * whole_share(), units * kept, kept.power(2 * half))
  }
}

proof fn never_far_too_low(units: Int, kept: Int, samples: Int) {
  require 0 <= units < whole_share(), 0 <= kept < whole_share(), 0 <= samples
  decreases samples

  claim units * kept.power(samples)
    <= (by_squaring(units, kept, samples) + samples) * whole_share().power(samples)

  if samples == 0 { return }
  half = samples / 2
  next = if samples % 2 == 1 { units * kept / whole_share() } else { units }
  squared = kept * kept / whole_share()
  decayed = by_squaring(units, kept, samples)
  scale = whole_share().power(half)
  never_far_too_low(next, squared, half)
  one_more_unit(next, squared, half)
  power_of_square(kept, half)
  power_of_sum(whole_share(), half, half)
  power_of_product(squared + 1, whole_share(), half)
  power_grows_with_base(kept * kept, (squared + 1) * whole_share(), half)
  scale_up(kept.power(2 * half), (squared + 1).power(half) * scale, next)
  scale_up(next * (squared + 1).power(half), (decayed + 2 * half) * scale, scale)

  // The bound holds for an even number of samples, which leaves at most one.
  prove next * kept.power(2 * half) <= (decayed + 2 * half) * whole_share().power(2 * half)
  if samples % 2 == 1 {
    power_grows_with_base(kept, whole_share(), 2 * half)
    scale_up(units * kept, (next + 1) * whole_share(), kept.power(2 * half))
  }
}

// Raising a share by a unit adds at most a unit to the product, each time that it's applied.
proof fn one_more_unit(units: Int, kept: Int, times: Int) {
  require 0 <= units <= whole_share(), 0 <= kept < whole_share(), 0 <= times
  decreases times

  claim units * (kept + 1).power(times)
    <= units * kept.power(times) + times * whole_share().power(times)

  if times == 0 { return }
  scale = whole_share().power(times - 1)
  one_more_unit(units, kept, times - 1)
  power_grows_with_base(kept, whole_share(), times - 1)
  scale_up(
    units * (kept + 1).power(times - 1),
    units * kept.power(times - 1) + (times - 1) * scale,
    kept + 1,
  )
}

proof fn power_of_square(base: Int, times: Int) {
  require 0 <= times

  claim (base * base).power(times) == base.power(2 * times)

  power_of_product(base, base, times)
  power_of_sum(base, times, times)
}

proof fn scale_up(low: Int, high: Int, factor: Int) {
  require low <= high, 0 <= factor

  claim low * factor <= high * factor
}
