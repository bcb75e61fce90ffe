// Times the gateway with its average below, between and above the thresholds, and with a very long
// queue.

import red { Config, Gateway }

const arrivals = 100_000_000

// Offers packets while the link holds the queue at `length`.
fn time_arrivals(name: Str, config: Config, length: u32) {
  var gateway = Gateway<Int>.new(config, [7; 16]), drops = 0
  start = Clock.monotonic()
  for n in 0..arrivals {
    drops += Int(gateway.offer(u64(n), n).0.verdict.is_drop())
    if gateway.length() > length { _ = gateway.dequeue() }
  }

  nanoseconds = (Clock.monotonic() - start).float_seconds() * 1e9 / F64(arrivals)
  Console.print("{name}: {nanoseconds.to_fixed(1)} ns a packet, {drops.with_commas()} dropped")
}

fn main() {
  config = Config { capacity: 100, min_threshold: 10, max_threshold: 40 }
  time_arrivals("below the minimum", config, 5)
  time_arrivals("between the thresholds", config, 25)
  time_arrivals("at the maximum", config, 60)

  widest = Config { capacity: u32.max_value(), min_threshold: 0, max_threshold: u32.max_value() }
  time_arrivals("a queue of 50 million", widest, 50_000_000)
}
