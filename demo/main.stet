// Eight senders share one link, and back off as TCP does when they lose a packet. Prints every
// decision as CSV, for plotting. Without a key it draws one and logs it. Pass that key to replay
// the run. `--ecn N` turns marking on, and makes the first N senders capable.

import codec
import red { Config, Ecn, Fraction, Gateway, SecretKey }

// Time is counted in slots, and the link sends one packet in each.
const duration = 20_000

// The first `capable_senders` senders understand marks.
type Options { key: SecretKey, marking: Bool = false, capable_senders: Int = 0 }

// A sender spreads `window` packets over each round trip.
type Sender { round_trip: Int, window: Int = 1, credit: Int = 0, must_back_off: Bool = false }

// Returns the number of packets to send in this slot.
fn Sender.tick(edit self, slot: Int) -> Int {
  if slot % @round_trip == 0 {
    @window = if @must_back_off { max(@window / 2, 1) } else { @window + 1 }
    @must_back_off = false
  }

  @credit += @window
  due = @credit / @round_trip
  @credit %= @round_trip
  due
}

// Returns a header, and a row for each decision.
fn simulate_link(options: Options) -> List<Text> {
  config = Config {
    capacity: 100,
    min_threshold: 10,
    max_threshold: 40,
    max_probability: Fraction.ratio(1, 10),
    weight: Fraction.ratio(1, 50),
    marking: options.marking,
  }

  // Here a packet is just the number of its sender.
  var gateway = Gateway<Int>.new(config, options.key)
  var senders = [70, 83, 97, 109, 127, 139, 151, 167].map(round_trip => Sender { round_trip })
  var rows: List<Text> = ["slot,sender,sequence,length,average,probability,verdict"]
  var sequence: u64 = 0
  for slot in 0..duration {
    for number, edit sender in senders {
      ecn: Ecn = if number < options.capable_senders { :capable } else { :plain }
      for _ in 0..sender.tick(slot) {
        length = gateway.length()
        (decision, refused) = gateway.offer(sequence, number, ecn)
        if refused is not none { sender.must_back_off = true }
        average = decision.average.to_float().to_fixed(4)
        probability = decision.probability.to_float().to_fixed(6)
        rows.push(
          "{slot},{number},{sequence},{length},{average},{probability},{decision.verdict.name}"
        )
        sequence += 1
      }
    }

    match gateway.dequeue_with_ecn() {
      some((number, ecn)) => if ecn == :marked { senders[number].must_back_off = true }
      none => gateway.idle(1)
    }
  }

  rows
}

// Returns the key that the arguments give, or a random one if there are no arguments.
fn choose_key(arguments: [Setting]) -> SecretKey? {
  bytes = match arguments {
    [] => Random.bytes(16)
    [hex] => try codec.from_hex(hex)
    else => return none
  }

  var key: SecretKey = [0; 16]
  if bytes.size != key.size { return none }
  key.copy_from(bytes)
  key
}

// Returns none if the arguments are wrong.
fn read_options(arguments: [Setting]) -> Options? {
  ["--ecn", count, ..] = arguments else return Options { key: try choose_key(arguments) }

  // Only one digit will do, or a key such as 00…01 would pass for a count that was left out.
  [digit] = count.bytes else return none
  if digit is not '0'..='8' { return none }
  Options { key: try choose_key(arguments[2..]), marking: true, capable_senders: Int(digit - '0') }
}

fn main() -> u8 {
  options = read_options(Env.args()) else {
    Log.line("usage: demo [--ecn N] [KEY], where N is from 0 to 8 and KEY is 32 hex digits")
    return 2
  }

  Log.line("key {codec.hex(options.key)}")
  for row in simulate_link(options) { Console.print(row) }
  0
}
