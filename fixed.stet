// Fixed-point numbers with 32 bits after the point, and the moving average that's kept in them.

part proofs/decay

// The number of units in 1.
pub const one: u64 = 1 << 32

// A probability or a weight, from 0 to 1, in units of 2^-32.
pub data Fraction { units: u64 } where units <= one

// Returns the nearest fraction to numerator / denominator, which can't be more than 1.
pub fn Fraction.ratio(numerator: u32, denominator: u32) -> Fraction {
  require 0 < denominator, numerator <= denominator

  claim 2 * (Int(result.units) * denominator - Int(numerator) * (1 << 32)).abs() <= denominator

  Fraction { units: (u64(numerator) * one + u64(denominator) / 2) / u64(denominator) }
}

pub fn Fraction.to_float(self) -> F64 { F64(@units) / F64(one) }

// An average queue length, in units of 2^-32 packets.
pub data Average { units: u64 }

// Returns the average that's exactly a whole number of packets.
pub fn Average.whole(packets: u32) -> Average {
  claim result.units == packets * (1 << 32)

  Average { units: u64(packets) * one }
}

pub fn Average.to_float(self) -> F64 { F64(@units) / F64(one) }

internal fn Average.is_below(self, packets: u32) -> Bool { @units < Average.whole(packets).units }

internal fn Average.is_above(self, packets: u32) -> Bool { @units > Average.whole(packets).units }

// Returns (1 - weight) * self + weight * length, rounded toward the length. Rounding any other way
// would stall the average just short of a steady length, and so short of a threshold that's there.
pub fn Average.with_sample(self, length: u32, weight: Fraction) -> Average {
  require weight.units > 0

  spec target = length * (1 << 32)
  spec exact = ((1 << 32) - weight.units) * @units + weight.units * target

  claim exact - (1 << 32) < result.units * (1 << 32) < exact + (1 << 32)
  claim if @units < target { result.units * (1 << 32) >= exact }
  claim if @units > target { result.units * (1 << 32) <= exact }
  claim if @units < target { @units < result.units <= target }
  claim if @units > target { @units > result.units >= target }
  claim if @units == target { result == self }

  sample = Average.whole(length).units
  kept = kept_share(weight)
  if @units < sample {
    Average { units: sample - (sample - @units).mul_high(kept) }
  } else {
    Average { units: sample + (@units - sample).mul_high(kept) }
  }
}

// Returns self * (1 - weight)^samples, rounded down, which is the effect of that many samples of an
// empty queue. It works by repeated squaring, so a long silence costs at most 64 steps.
pub fn Average.decayed(self, samples: u64, weight: Fraction) -> Average {
  require weight.units > 0

  // The true answer is exact / scale.
  spec exact = @units * ((1 << 32) - Int(weight.units)).power(samples)
  spec scale = (1 << 32).power(samples)

  claim result.units == by_squaring(@units, ((1 << 32) - weight.units) * (1 << 32), samples)
  claim result.units * scale <= exact <= (result.units + samples) * scale
  claim if samples == 0 or @units == 0 { result == self } else { result.units < @units }

  proof decay_is_accurate(@units, (1 << 32) - weight.units, samples)

  var units = @units, kept = kept_share(weight), left = samples
  while left > 0 {
    invariant units <= @units and left <= samples
    invariant if samples > 0 and @units > 0 { left > 0 or units < @units } else { units == @units }
    invariant by_squaring(units, kept, left) == by_squaring(@units, kept_share(weight), samples)
    decreases left

    if left % 2 == 1 { units = units.mul_high(kept) }
    kept = kept.mul_high(kept)
    left /= 2
  }

  Average { units }
}

// units * (kept / 2^64)^samples, by repeated squaring with each product rounded down. Recorded
// experiments depend on just where it rounds, so a more accurate way would stop them from
// replaying.
pub spec fn by_squaring(units: Int, kept: Int, samples: Int) -> Int {
  decreases samples

  if samples <= 0 { return units }
  by_squaring(
    if samples % 2 == 1 { units * kept / (1 << 64) } else { units },
    kept * kept / (1 << 64),
    samples / 2,
  )
}

// Returns 1 - weight in units of 2^-64, so that `mul_high` multiplies by it.
fn kept_share(weight: Fraction) -> u64 {
  require weight.units > 0

  (one - weight.units) * one
}
