// Laws that a user can rely on, first about whole runs and then about single calls. This file is
// only here for its proofs, and users can't import it.

must be proved

import ./red { Average, Config, Ecn, Gateway, SecretKey }

// Each law has its own thing to say of an arrival, and leaves most other calls to `make_call`.
pub type Event = arrive(sequence: u64, ecn: Ecn) | call(Call)
pub type Call = leave | leave_with_ecn | idle(slots: u64) | change(next: Config)

// Makes a call as a simulator would, which carries on if a change is refused.
fn make_call<Packet: Owned>(edit gateway: Gateway<Packet>, call: Call) {
  match call {
    :leave => _ = gateway.dequeue()
    :leave_with_ecn => _ = gateway.dequeue_with_ecn()
    :idle(slots) => if is_possible_silence(slots, gateway.length()) { gateway.idle(slots) }
    :change(next) => gateway.reconfigure(next) catch _ {}
  }
}

// Whether a link could have had this silence. It never lets a slot go by while a packet waits.
fn is_possible_silence(slots: u64, length: u32) -> Bool { slots == 0 or length == 0 }

// Whether `new` refuses these settings, which is the only way for a run to fail.
spec fn is_refused(config: Config) -> Bool {
  config.min_threshold > config.max_threshold or config.weight.units == 0
}

// Laws about whole runs. Each starts from a new gateway, and returns whether it held.

// Two runs with the same settings, key and events make the same decisions, whatever the packets
// hold.
pub fn replays_exactly(config: Config, key: SecretKey, events: [(Event, Text, Text)]) -> Bool {
  claim if is_refused(config) { fails } else { succeeds and result }

  var first = Gateway<Text>.new(config, key), second = Gateway<Text>.new(config, key)
  for (event, packet, other_packet) in events {
    invariant first.config == second.config and first.is_in_step_with(second)

    match event {
      :arrive(sequence, ecn) => {
        if first.offer(sequence, packet, ecn).0 != second.offer(sequence, other_packet, ecn).0 {
          return false
        }
      }
      :call(call) => {
        make_call(edit first, call)
        make_call(edit second, call)
      }
    }
  }

  true
}

// Light traffic is never harmed: as long as every packet finds fewer than min_threshold packets
// waiting, and some room, they're all admitted. That lasts until a change lowers min_threshold to
// the average or below.
pub fn spares_light_traffic(config: Config, key: SecretKey, events: [Event]) -> Bool {
  claim if is_refused(config) { fails } else { succeeds and result }

  var gateway = Gateway<u64>.new(config, key)
  for event in events {
    invariant gateway.average.units == 0 or gateway.config.is_below_min(gateway.average)

    match event {
      :arrive(sequence, ecn) => {
        if gateway.length() >= min(gateway.config.min_threshold, gateway.config.capacity) { break }
        if gateway.offer(sequence, sequence, ecn).0.verdict != :admitted { return false }
      }
      :call(:change(next)) => {
        is_lower = next.min_threshold < gateway.config.min_threshold
        gateway.reconfigure(next) catch _ { continue }
        if is_lower and Average.whole(next.min_threshold).units <= gateway.average.units { break }
      }
      :call(call) => make_call(edit gateway, call)
    }
  }

  true
}

// A mark is never lost or invented: each packet leaves in its turn, marked if its verdict was
// `marked`, and otherwise as it came. And no mark goes to a sender that wouldn't understand it.
pub fn keeps_marks(config: Config, key: SecretKey, events: [Event]) -> Bool {
  claim if is_refused(config) { fails } else { succeeds and result }

  var gateway = Gateway<u64>.new(config, key), expected = Deque<(u64, Ecn)>()
  for event in events {
    invariant gateway.waiting() == expected.items()

    match event {
      :arrive(sequence, ecn) => match gateway.offer(sequence, sequence, ecn).0.verdict {
        :admitted => expected.push_back((sequence, ecn))
        :marked => {
          if ecn == :plain { return false }
          expected.push_back((sequence, :marked))
        }
        :early_drop | :forced_drop | :full => {}
      }
      :call(:leave) => {
        if gateway.dequeue() != expected.pop_front().map(oldest => oldest.0) { return false }
      }
      :call(:leave_with_ecn) => {
        if gateway.dequeue_with_ecn() != expected.pop_front() { return false }
      }
      :call(call) => make_call(edit gateway, call)
    }
  }

  true
}

// While marking is off or the packets are plain, a run makes the decisions of one that has marking
// off and never mentions ECN.
pub fn marking_is_opt_in(config: Config, key: SecretKey, events: [Event]) -> Bool {
  claim if is_refused(config) { fails } else { succeeds and result }

  var gateway = Gateway<u64>.new(config, key)
  var plain = Gateway<u64>.new(Config { ..config, marking: false }, key)
  for event in events {
    invariant gateway.is_in_step_with(plain)
    invariant plain.config == Config { ..gateway.config, marking: false }

    match event {
      :arrive(sequence, ecn) => {
        if gateway.config.marking and ecn != :plain { break }
        if gateway.offer(sequence, sequence, ecn).0 != plain.offer(sequence, sequence).0 {
          return false
        }
      }
      :call(call) => {
        make_call(edit gateway, call)
        make_call(edit plain, without_ecn(call))
      }
    }
  }

  true
}

fn without_ecn(call: Call) -> Call {
  match call {
    :leave_with_ecn => :leave
    :change(next) => :change(Config { ..next, marking: false })
    :leave | :idle(_) => call
  }
}

// Laws about a single call, on a gateway in any state.

// Nothing that a user may do brings the gateway down or hangs it, however long the queue or the
// silence. The one limit is the counter's, of 2^56 admissions without a drop or a mark.
pub fn never_crashes(edit gateway: Gateway<u64>, event: Event) {
  require gateway.since_drop < 1 << 56

  claim never panics
  claim terminates

  match event {
    :arrive(sequence, ecn) => _ = gateway.offer(sequence, sequence, ecn)
    :call(call) => make_call(edit gateway, call)
  }
}

// When no time has passed, saying so is harmless, whatever state the gateway is in.
pub fn zero_slots_change_nothing(edit gateway: Gateway<u64>) {
  claim never panics
  claim identical(gateway, old gateway)

  gateway.idle(0)
}
