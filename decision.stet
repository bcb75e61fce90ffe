// Decides one packet's fate, from nothing but the settings, the key, its sequence number, its ECN
// state and the queue's state.

import siphash
import ./fixed { Average, Fraction }
import ./policy { Config }

pub type SecretKey = [u8; 16]

// A packet's state for Explicit Congestion Notification.
pub type Ecn =
  | plain
  | capable  // Its sender understands marks.
  | marked   // It's capable, and a gateway has marked it.

pub type Verdict =
  | admitted
  | early_drop   // The average was between the thresholds, and the packet was unlucky.
  | forced_drop  // The average had reached the maximum threshold.
  | full         // The packet wasn't dropped, but the queue had no room for it.
  | marked       // The packet was marked and queued, in place of an early drop.

pub fn Verdict.is_drop(self) -> Bool {
  claim result == (self == :early_drop or self == :forced_drop)

  self is :early_drop | :forced_drop
}

// The average already includes this arrival's sample, and is the one that gave the probability.
pub data Decision { sequence: u64, verdict: Verdict, average: Average, probability: Fraction }

// The queue as an arriving packet finds it.
pub data State { length: u32, average: Average, since_drop: Size }

// `decide` asks this only in the branches that need it, since working it out first is slower.
fn State.is_full(self, config: Config) -> Bool { @length >= config.capacity }

pub fn decide(
  config: Config,
  key: SecretKey,
  sequence: u64,
  state: State,
  ecn: Ecn = :plain,
) -> Decision {
  require config.weight.units > 0, config.min_threshold <= config.max_threshold

  spec is_unlucky = chance(key, sequence) < result.probability.units

  claim result.sequence == sequence
  claim result.average == state.average.with_sample(state.length, config.weight)
  claim result.probability == config.drop_probability(result.average, state.since_drop)
  claim (result.verdict.is_drop() or result.verdict == :marked) == is_unlucky
  claim if is_unlucky and not config.has_reached_max(result.average) {
    (result.verdict == :marked)
      == (config.marking and ecn != :plain and state.length < config.capacity)
  }

  claim (result.verdict == :forced_drop) == config.has_reached_max(result.average)
  claim if not result.verdict.is_drop() {
    (result.verdict == :full) == (state.length >= config.capacity)
  }

  claim never allocates

  average = state.average.with_sample(state.length, config.weight)
  probability = config.drop_probability(average, state.since_drop)

  // The hash is only worked out between the thresholds, where it can change the verdict.
  verdict: Verdict = if config.forces_drop(average) {
    :forced_drop
  } else if probability.units > 0 and chance(key, sequence) < probability.units {
    // A packet with no room can't carry a mark, so only a drop tells its sender of the congestion.
    must_drop = not config.marking or ecn == :plain or state.is_full(config)
    if must_drop { :early_drop } else { :marked }
  } else if state.is_full(config) {
    :full
  } else {
    :admitted
  }

  Decision { sequence, verdict, average, probability }
}

// Marking only ever spares a packet: it gets a plain one's decision, except that an early drop may
// become a mark.
pub proof fn marking_only_spares(
  config: Config,
  key: SecretKey,
  sequence: u64,
  state: State,
  ecn: Ecn,
) {
  require config.weight.units > 0, config.min_threshold <= config.max_threshold

  spec plain = decide(config, key, sequence, state, :plain)
  spec actual = decide(config, key, sequence, state, ecn)

  claim actual == plain
    or (plain.verdict == :early_drop and actual == Decision { ..plain, verdict: :marked })
}

// Returns a packet's draw, from 0 to just under 1 in a Fraction's units. Any change to the hash, or
// to the bytes that it's given, would stop recorded experiments from replaying.
pub fn chance(key: SecretKey, sequence: u64) -> u32 {
  claim result == siphash.siphash_spec(key[..], sequence.le_bytes(), 2, 4) / (1 << 32)

  u32(siphash.siphash(key, sequence.le_bytes()) >> 32)
}
