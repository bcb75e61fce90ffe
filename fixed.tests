import sim
import tasks

test "a ratio is rounded to the nearest unit" {
  expect Fraction.ratio(0, 7).units == 0
  expect Fraction.ratio(1, 4).to_float() == 0.25
  expect Fraction.ratio(1, 3).units == 1_431_655_765
  expect Fraction.ratio(2, 3).units == 2_863_311_531
  expect Fraction.ratio(1, u32.max_value()).units == 1
  expect Fraction.ratio(u32.max_value(), u32.max_value()).to_float() == 1.0
}

test "a ratio above 1, or with a denominator of 0, panics" {
  (numerator, denominator) = each((u32(3), u32(2)), (u32(1), u32(0)), (u32(0), u32(0)))
  sim.allow_panics(1)
  expect tasks.isolated(() => Fraction.ratio(numerator, denominator)) fails tasks.StopReport { .. }
}

test "a fraction of more than 2^32 units panics" {
  units = each((u64(1) << 32) + 1, u64.max_value())
  sim.allow_panics(1)
  expect tasks.isolated(() => Fraction { units }) fails tasks.StopReport { .. }
}

// Both parts are exact as floats, so their sum is the nearest float to the average.
test "an average is plotted as the nearest float" (packets: u32, part: u32) {
  average = Average { units: (u64(packets) << 32) | u64(part) }
  expect average.to_float() == F64(packets) + F64(part) / 4_294_967_296.0
}

test "a probability is plotted exactly" (probability: Fraction) {
  expect probability.to_float() * 4_294_967_296.0 == F64(probability.units)
}

test "a sample moves the average by its weight" {
  quarter = Fraction.ratio(1, 4)
  expect Average.whole(2).with_sample(8, quarter).to_float() == 3.5
  expect Average.whole(8).with_sample(2, quarter).to_float() == 6.5
}

test "with a weight of 1 the average is the last sample" (average: Average, length: u32) {
  expect average.with_sample(length, Fraction.ratio(1, 1)) == Average.whole(length)
}

test "the average reaches a steady length exactly" {
  (from, to) = each((u32(0), u32.max_value()), (u32.max_value(), u32(0)), (u32(3), u32(4)))
  var average = Average.whole(from)
  for _ in 0..25_000 { average = average.with_sample(to, Fraction.ratio(1, 500)) }
  expect average == Average.whole(to)
}

test "the average follows one that's kept in floats" (lengths: List<u8>) {
  var average = Average.whole(0), expected = 0.0
  for length in lengths {
    average = average.with_sample(length, Fraction.ratio(1, 10))
    expected = 0.9 * expected + 0.1 * F64(length)
    expect (average.to_float() - expected).abs() < 1e-6
  }
}

// Both ways round down, at different points, and each loses at most a unit for each sample.
test "decay matches that many samples of an empty queue" (
  average: Average,
  samples: u8,
  weight: Fraction,
) {
  if weight.units == 0 { return }
  var stepped = average
  for _ in 0..samples { stepped = stepped.with_sample(0, weight) }
  expect (i128(average.decayed(samples, weight).units) - i128(stepped.units)).abs() <= i128(samples)
}

test "decay is exact for halves, and accurate for the smallest weight" {
  expect Average.whole(96).decayed(5, Fraction.ratio(1, 2)) == Average.whole(3)
  slowest = Average.whole(1000).decayed(1 << 32, Fraction { units: 1 })
  expect (slowest.to_float() - 1000.0 * F64(-1).exp()).abs() < 1e-6
}

// A silence of 1 / weight slots leaves about 1/e of the average, so each length has a weight to
// suit.
test "decay follows one that's worked out in floats, for silences of every size" {
  samples = each(u32(3), 97, 2000, 2001, 65_537, 999_999, 1_000_000, 123_456_789, u32.max_value())
  weight = Fraction.ratio(1, samples)
  expected = 1000.0 * (1.0 - weight.to_float()).pow(F64(samples))
  expect (Average.whole(1000).decayed(samples, weight).to_float() - expected).abs() < 1e-6
}

// The proved bound loosens as the silence grows, but the real error doesn't. Each of the 64 steps
// loses a unit at most, and the squares lose under 2^-32 of the average between them.
test "decay stays accurate for any average, weight and silence" (
  average: Average,
  rough_weight: u32,
  stretch: u32,
  any_samples: u64,
) {
  weight = Fraction { units: (u64(rough_weight) >> each(0, 8, 16, 24, 30, 32)) + 1 }

  // Most silences leave nothing, so the first is kept within 32 / weight slots.
  samples = each(u64(stretch) * 32 / weight.units, any_samples)
  expected = F64(average.units) * (1.0 - weight.to_float()).pow(F64(samples))
  error = F64(average.decayed(samples, weight).units) - expected
  expect error.abs() <= 64.0 + F64(average.units) / 4_294_967_296.0
}

test "the longest silence clears the largest average" {
  expect Average.whole(u32.max_value()).decayed(u64.max_value(), Fraction { units: 1 }).units == 0
}
