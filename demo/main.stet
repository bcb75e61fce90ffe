// Eight senders share one link, and back off as TCP does when they lose a packet. Prints every
// decision as CSV, for plotting. With no argument it draws a key and logs it. Pass that key to
// replay the run.

import codec
import red { Config, Fraction, Gateway, SecretKey }

// Time is counted in slots, and the link sends one packet in each.
const duration = 20_000

// A sender spreads `window` packets over each round trip.
type Sender { round_trip: Int, window: Int = 1, credit: Int = 0, has_lost: Bool = false }

// Returns the number of packets to send in this slot.
fn Sender.tick(edit self, slot: Int) -> Int {
  if slot % @round_trip == 0 {
    @window = if @has_lost { max(@window / 2, 1) } else { @window + 1 }
    @has_lost = false
  }

  @credit += @window
  due = @credit / @round_trip
  @credit %= @round_trip
  due
}

// Returns a header, and a row for each decision.
fn simulate_link(key: SecretKey) -> List<Text> {
  config = Config {
    capacity: 100,
    min_threshold: 10,
    max_threshold: 40,
    max_probability: Fraction.ratio(1, 10),
    weight: Fraction.ratio(1, 50),
  }

  // Here a packet is just the number of its sender.
  var gateway = Gateway<Int>.new(config, key)
  var senders = [70, 83, 97, 109, 127, 139, 151, 167].map(round_trip => Sender { round_trip })
  var rows: List<Text> = ["slot,sender,sequence,length,average,probability,verdict"]
  var sequence: u64 = 0
  for slot in 0..duration {
    for number, edit sender in senders {
      for _ in 0..sender.tick(slot) {
        length = gateway.length()
        (decision, refused) = gateway.offer(sequence, number)
        if refused is not none { sender.has_lost = true }
        average = decision.average.to_float().to_fixed(4)
        probability = decision.probability.to_float().to_fixed(6)
        rows.push(
          "{slot},{number},{sequence},{length},{average},{probability},{decision.verdict.name}"
        )
        sequence += 1
      }
    }

    if gateway.dequeue() is none { gateway.idle(1) }
  }

  rows
}

// Returns the key that the arguments give, or a random one if there are no arguments.
fn choose_key() -> SecretKey? {
  bytes = match Env.args() {
    [] => Random.bytes(16)
    [hex] => try codec.from_hex(hex)
    else => return none
  }

  var key: SecretKey = [0; 16]
  if bytes.size != key.size { return none }
  key.copy_from(bytes)
  key
}

fn main() -> u8 {
  key = choose_key() else {
    Log.line("usage: demo [KEY], where KEY is 32 hex digits")
    return 2
  }

  Log.line("key {codec.hex(key)}")
  for row in simulate_link(key) { Console.print(row) }
  0
}
