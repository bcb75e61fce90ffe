// A gateway queue that drops or marks packets early and gently, and whose runs replay exactly.
//
//     config = Config { capacity: 30, min_threshold: 5, max_threshold: 15 }
//     var gateway = Gateway<Text>.new(config, key)
//     (decision, refused) = gateway.offer(1, "hello")
//     next = gateway.dequeue()

pub module

must be proved
must only panic explicitly

import ./decision { State, decide }
import ./fixed
import ./policy

pub type Fraction = fixed.Fraction
pub type Average = fixed.Average
pub type Config = policy.Config
pub type SecretKey = decision.SecretKey
pub type Ecn = decision.Ecn
pub type Verdict = decision.Verdict
pub type Decision = decision.Decision

pub type ConfigError = thresholds_out_of_order | zero_weight

ConfigError is Shown {
  fn text(self) -> Text {
    match self {
      :thresholds_out_of_order => "min_threshold is above max_threshold"
      :zero_weight => "weight is 0, so the average would never move"
    }
  }
}

// Why a running gateway can't take a smaller capacity yet.
pub type CapacityError = below_length | below_average

CapacityError is Shown {
  fn text(self) -> Text {
    match self {
      :below_length => "capacity is below the number of packets that are waiting"
      :below_average => "capacity is below the average queue length"
    }
  }
}

// A first-in, first-out queue of packets of any type, with Random Early Detection at its entrance.
// It can't be copied, since offering a packet to a copy would tell whether it's going to fall.
pub unique type Gateway<Packet: Owned> {
  pub readonly config: Config,
  key: SecretKey,
  packets: Deque<(Packet, Ecn)>,
  pub readonly average: Average,

  // The number of packets admitted since the last drop or `marked` verdict, or since the start.
  pub readonly since_drop: Size,
}
  claim @config.min_threshold <= @config.max_threshold and @config.weight.units > 0
  claim @packets.size <= @config.capacity
  claim 0 <= @average.units <= @config.capacity * (1 << 32)
  claim every method { @key == old @key }
  claim every method except [reconfigure] { @config == old @config }

// Returns an empty gateway. Whoever knows the key can predict its drops, so draw it at random, and
// keep it to replay the run. Give each gateway of a network its own, or they'll all pick on the
// same packets.
pub fn Gateway.new(config: Config, key: SecretKey) -> Gateway<Packet> fails ConfigError {
  claim fails == (config.min_threshold > config.max_threshold or config.weight.units == 0)
  claim if config.min_threshold > config.max_threshold {
    fails ConfigError.thresholds_out_of_order
  } else if config.weight.units == 0 {
    fails ConfigError.zero_weight
  }

  claim if succeeds {
    result.config == config
      and result.key == key
      and result.length() == 0
      and result.average.units == 0
      and result.since_drop == 0
  }

  claim never panics

  check_config(config)
  Gateway { config, key, packets: Deque(), average: Average.whole(0), since_drop: 0 }
}

// Replaces all of the settings, for every later arrival and silence, and changes nothing else. A
// refusal leaves the gateway as it was.
//
// It refuses what `new` does, and also a capacity that's below the queue's length or the average.
// Either would take the average above the capacity. Under steady overload they may never fall, so
// first lower max_threshold to well under the new capacity, and then try after each arrival. That
// works while the link is sending, but drops every arrival until the average is below the
// threshold.
pub fn Gateway.reconfigure(edit self, config: Config) fails ConfigError | CapacityError {
  claim if config.min_threshold > config.max_threshold {
    fails ConfigError.thresholds_out_of_order
  } else if config.weight.units == 0 {
    fails ConfigError.zero_weight
  } else if config.capacity < (old self).length() {
    fails CapacityError.below_length
  } else if config.capacity * (1 << 32) < old @average.units {
    fails CapacityError.below_average
  } else {
    succeeds
  }

  claim if succeeds { identical(self, Gateway { ..old self, config }) }
  claim if fails { identical(self, old self) }
  claim if config == old @config { succeeds and identical(self, old self) }

  check_config(config)
  if config.capacity < @length() { fail CapacityError.below_length }
  if @average.is_above(config.capacity) { fail CapacityError.below_average }
  @config = config
}

fn check_config(config: Config) fails ConfigError {
  if config.min_threshold > config.max_threshold { fail :thresholds_out_of_order }
  if config.weight.units == 0 { fail :zero_weight }
}

// Returns the number of packets that are waiting.
pub fn Gateway.length(self) -> u32 {
  claim result == @packets.size

  u32(@packets.size)
}

// Samples the queue's length into the average, and decides the packet's fate. Returns the decision,
// and the packet itself unless it joined the queue. `ecn` is the state that the packet arrives in.
//
// A sequence number always draws the same chance. So number every transmission afresh, across all
// flows, or an unlucky packet will be just as unlucky each time it's sent again, and flows that
// share numbers will lose unequally. `flow * 2^32 + transmissions` is fair, with each below 2^32.
pub fn Gateway.offer(
  edit self,
  sequence: u64,
  take packet: Packet,
  ecn: Ecn = :plain,
) -> (Decision, Packet?) {
  spec verdict = result.0.verdict
  spec signals_congestion = verdict.is_drop() or verdict == :marked

  claim result.0 == decide(@config, @key, sequence, (old self).state(), ecn)
  claim @average == result.0.average

  claim if @config.is_below_min(@average) { not signals_congestion }
  claim if @config.has_reached_max(@average) { verdict.is_drop() }
  claim if signals_congestion { @since_drop == 0 }
  claim if not signals_congestion { @since_drop == old @since_drop + Int(verdict == :admitted) }
  claim if not verdict.is_drop() {
    (verdict == :full) == ((old self).length() == @config.capacity)
  }

  claim if verdict == :admitted {
    result.1 is none and identical(@waiting(), (old self).waiting() + [(old packet, ecn)])
  } else if verdict == :marked {
    result.1 is none and identical(@waiting(), (old self).waiting() + [(old packet, Ecn.marked)])
  } else {
    identical(result.1, some(old packet)) and identical(@waiting(), (old self).waiting())
  }

  decided = decide(@config, @key, sequence, @state(), ecn)
  @average = decided.average
  match decided.verdict {
    :admitted => {
      @packets.push_back((packet, ecn))
      @since_drop += 1
      return (decided, none)
    }
    :marked => {
      @packets.push_back((packet, :marked))
      @since_drop = 0
      return (decided, none)
    }
    :early_drop | :forced_drop => @since_drop = 0
    :full => {}
  }

  (decided, packet)
}

// Removes and returns the packet that has waited longest, whatever its ECN state.
pub fn Gateway.dequeue(edit self) -> Packet? {
  claim (result is none) == ((old self).length() == 0)
  claim if result is some(packet) {
    identical((old self).waiting(), [(packet, (old self).waiting()[0].1)] + @waiting())
  } else {
    @length() == 0
  }

  claim identical(self, Gateway { ..old self, packets: @packets })

  (packet, _) = try @dequeue_with_ecn()
  packet
}

// Removes and returns the packet that has waited longest, and the state to offer it in at the next
// gateway. Only arrivals sample the queue's length, so this leaves the average alone.
pub fn Gateway.dequeue_with_ecn(edit self) -> (Packet, Ecn)? {
  claim (result is none) == ((old self).length() == 0)
  claim if result is some(oldest) {
    identical((old self).waiting(), [oldest] + @waiting())
  } else {
    @length() == 0
  }

  claim identical(self, Gateway { ..old self, packets: @packets })

  @packets.pop_front()
}

// Tells the gateway that its link stood idle for long enough to send `slots` packets, and lowers
// the average as that many samples of an empty queue would. Without this, the first packets after a
// silence are judged by the congestion that came before it.
//
// A link can't stand idle while a packet waits, so then `slots` has to be 0, which changes nothing.
pub fn Gateway.idle(edit self, slots: u64) {
  require slots == 0 or @length() == 0

  claim @average == (old @average).decayed(slots, @config.weight)
  claim identical(self, Gateway { ..old self, average: @average })

  @average = @average.decayed(slots, @config.weight)
}

// The packets in the queue, oldest first, each with the state that it will leave in.
pub spec fn Gateway.waiting(self) -> [(Packet, Ecn)] { @packets.items() }

// Whether two gateways agree on all that a decision may depend on, apart from their settings. Their
// packets may differ.
pub spec fn Gateway.is_in_step_with(self, other: Gateway<Packet>) -> Bool {
  @key == other.key and @state() == other.state()
}

fn Gateway.state(self) -> State {
  claim result.length == @waiting().size
  claim result.average == @average and result.since_drop == @since_drop

  State { length: @length(), average: @average, since_drop: @since_drop }
}
