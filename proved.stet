// Laws about whole runs. This file is only here for its proofs, and users can't import it.

must be proved

import ./red { Config, Gateway, SecretKey }

pub type Event = arrive(sequence: u64) | leave | idle(slots: u64)

// Two runs with the same settings, key and events make the same decisions, whatever the packets
// hold.
pub fn replays_exactly(config: Config, key: SecretKey, events: [(Event, Text, Text)]) -> Bool {
  claim fails == (config.min_threshold > config.max_threshold or config.weight.units == 0)
  claim if succeeds { result }

  var first = Gateway<Text>.new(config, key), second = Gateway<Text>.new(config, key)
  for (event, packet, other_packet) in events {
    invariant first.is_in_step_with(second)

    match event {
      :arrive(sequence) => {
        if first.offer(sequence, packet).0 != second.offer(sequence, other_packet).0 {
          return false
        }
      }
      :leave => {
        _ = first.dequeue()
        _ = second.dequeue()
      }
      :idle(slots) => if first.length() == 0 {
        first.idle(slots)
        second.idle(slots)
      }
    }
  }

  true
}

// Light traffic is never harmed: as long as every packet finds fewer than min_threshold packets
// waiting, and some room, they're all admitted.
pub fn spares_light_traffic(config: Config, key: SecretKey, events: [Event]) -> Bool {
  claim fails == (config.min_threshold > config.max_threshold or config.weight.units == 0)
  claim if succeeds { result }

  var gateway = Gateway<u64>.new(config, key)
  for event in events {
    invariant gateway.average.units == 0 or config.is_below_min(gateway.average)

    match event {
      :arrive(sequence) => {
        if gateway.length() >= min(config.min_threshold, config.capacity) { break }
        if gateway.offer(sequence, sequence).0.verdict != :admitted { return false }
      }
      :leave => _ = gateway.dequeue()
      :idle(slots) => if gateway.length() == 0 { gateway.idle(slots) }
    }
  }

  true
}

// Nothing that a user may do brings the gateway down or hangs it, however long the queue or the
// silence. The one limit is the counter's, of 2^56 admissions without a drop.
pub fn never_crashes(edit gateway: Gateway<u64>, event: Event) {
  require gateway.since_drop < 1 << 56

  claim never panics
  claim terminates

  match event {
    :arrive(sequence) => _ = gateway.offer(sequence, sequence)
    :leave => _ = gateway.dequeue()
    :idle(slots) => if gateway.length() == 0 { gateway.idle(slots) }
  }
}
