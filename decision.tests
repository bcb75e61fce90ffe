import ./tests/fixtures { key }

const config = Config {
  capacity: 40,
  min_threshold: 4,
  max_threshold: 12,
  max_probability: Fraction.ratio(1, 4),
}

// A queue whose length and average agree, so that an arrival doesn't move the average.
fn steady(length: u32, since_drop: Size = 0) -> State {
  State { length, average: Average.whole(length), since_drop }
}

// SipHash-2-4's published vector for the bytes 0 to 7 is 0x93f5f5799a932462.
test "a chance is the top half of the sequence number's SipHash" {
  expect chance(key, 0x0706_0504_0302_0100) == 0x93f5_f579
}

const high_key: SecretKey = [
  0xf0, 0xf1, 0xf2, 0xf3, 0xf4, 0xf5, 0xf6, 0xf7, 0xf8, 0xf9, 0xfa, 0xfb, 0xfc, 0xfd, 0xfe, 0xff,
]

// These come from OpenSSL's SipHash, so they would also show a change in Stet's.
test chance {
  key, 0                          => 0x39d3_851c
  key, 1                          => 0x2b91_b2b0
  key, 0x8000_0000                => 0x0581_99c6
  key, 0x1_0000_0000              => 0x6e5e_ce29
  key, 0x8000_0000_0000_0000      => 0x45f9_3120
  key, 0xffff_ffff_ffff_ffff      => 0x2a68_ff30
  high_key, 0                     => 0xe6dc_3d4a
  high_key, 0xffff_ffff_ffff_ffff => 0x43fb_9df6
}

test "a packet is dropped only if its chance is strictly below the probability" {
  probability = each(u64(0x93f5_f579), u64(0x93f5_f57a))

  // Two thirds of the way up the ramp, the base probability is two thirds of the maximum.
  ramp = Config {
    ..config,
    max_threshold: 7,
    max_probability: Fraction { units: (probability * 3 + 1) / 2 },
  }

  decision = decide(ramp, key, 0x0706_0504_0302_0100, steady(6))
  expect decision.probability.units == probability
  expect decision.verdict.is_drop() == (probability == 0x93f5_f57a)
}

test "outside the thresholds the key and the sequence number don't matter" (
  any_key: SecretKey,
  sequence: u64,
  since_drop: Size,
) {
  expect decide(config, any_key, sequence, steady(3, since_drop)).verdict == :admitted
  expect decide(config, any_key, sequence, steady(12, since_drop)).verdict == :forced_drop
}

test "a full queue drops only what it would have dropped anyway" {
  full = State { length: 40, average: Average.whole(1), since_drop: 100 }
  expect decide(config, key, 1, full).verdict == :full
  expect decide(config, key, 1, State { ..full, average: Average.whole(8) }).verdict == :early_drop
  expect decide(config, key, 1, State { ..full, average: Average.whole(12) }).verdict
    == :forced_drop
}

// The margins in the next two tests are about four standard deviations.
test "at a steady average, gaps of 1 to 1 / base packets are equally common" {
  var gaps = [0; 8], since_drop = 0
  for sequence in 0..36_000 {
    if decide(config, key, u64(sequence), steady(8, since_drop)).verdict.is_drop() {
      gaps[since_drop] += 1
      since_drop = 0
    } else {
      since_drop += 1
    }
  }

  expect gaps.all(count => 880 <= count <= 1120)
}

test "one key's drops say nothing about those of a key that's one bit away" {
  var other = key
  other[each(0, 15)] ^= 1
  var agreed = 0
  for n in 0..10_000 {
    even_odds = steady(8, since_drop: 6)
    if decide(config, key, u64(n), even_odds) == decide(config, other, u64(n), even_odds) {
      agreed += 1
    }
  }

  expect 4800 <= agreed <= 5200
}
