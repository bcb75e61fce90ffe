const config = Config {
  capacity: 40,
  min_threshold: 4,
  max_threshold: 12,
  max_probability: Fraction.ratio(1, 8),
}

fn just_under(packets: u32) -> Average { Average { units: Average.whole(packets).units - 1 } }

// A run that was recorded with the defaults only replays while they stay the same.
test "the defaults are 1/50 and 1/500, to the nearest unit" {
  defaults = Config { capacity: 30, min_threshold: 5, max_threshold: 15 }
  expect defaults.max_probability.units == 85_899_346
  expect defaults.weight.units == 8_589_935
}

test "the probability at each side of each threshold" {
  expect config.drop_probability(just_under(4), 1 << 56).units == 0
  expect config.drop_probability(Average.whole(4), 1 << 56).units == 0
  expect config.drop_probability(just_under(12), 0).units == Fraction.ratio(1, 8).units - 1
  expect config.drop_probability(Average.whole(12), 0).to_float() == 1.0
}

test "the base probability rises in a straight line" {
  line = [u32(4), 6, 8, 10].map(n => config.drop_probability(Average.whole(n), 0).to_float())
  expect line == [0.0, 1.0 / 32.0, 2.0 / 32.0, 3.0 / 32.0]
}

test "a base of 1/16 grows to certainty by the sixteenth packet" {
  halfway = Average.whole(8)
  expect config.drop_probability(halfway, 8).to_float() == 0.125
  expect config.drop_probability(halfway, 14).to_float() == 0.5
  expect config.drop_probability(halfway, each(15, 16, 17, 1 << 56)).to_float() == 1.0
}

test "equal thresholds make a step" {
  step = Config { ..config, max_threshold: 4 }
  expect step.drop_probability(just_under(4), 9).units == 0
  expect step.drop_probability(Average.whole(4), 0).to_float() == 1.0
}

test "the widest ramp doesn't overflow" {
  widest = Config {
    capacity: u32.max_value(),
    min_threshold: 0,
    max_threshold: u32.max_value(),
    max_probability: Fraction.ratio(1, 1),
  }

  expect widest.drop_probability(just_under(u32.max_value()), 0).units == one - 1
  expect widest.drop_probability(just_under(u32.max_value()), 1 << 56).units == one
}
