# More examples
These programs follow the advice in [README.md](README.md). To run one, save it as main.stet in a
project that's set up as in "A first run" there.

## A count for each flow
Each flow numbers its own transmissions, and no two flows share a sequence number.

```stet
import net/red { Config, Gateway }

type Flow { number: u32, transmissions: u32 = 0 }

// Call this for every transmission, even of a packet that was sent before.
fn Flow.next_sequence(edit self) -> u64 {
  sequence = u64(@number) * (1 << 32) + u64(@transmissions)
  @transmissions += 1
  sequence
}

fn main() {
  config = Config { capacity: 30, min_threshold: 5, max_threshold: 15 }
  var gateway = Gateway<Text>.new(config, [7; 16])
  var flows = [Flow { number: 0 }, Flow { number: 1 }]

  // Each flow sends a packet, and then repeats it.
  for packet in ["hello", "hello"] {
    for edit flow in flows {
      (decision, _) = gateway.offer(flow.next_sequence(), packet)
      Console.print("flow {flow.number} sends \"{packet}\" as {decision.sequence}")
    }
  }
}
```
```console
$ stet run main.stet
flow 0 sends "hello" as 0
flow 1 sends "hello" as 4294967296
flow 0 sends "hello" as 1
flow 1 sends "hello" as 4294967297
```

## A chain of two gateways
A congested gateway marks two packets, and a calm one that doesn't mark delivers them.

```stet
import net/red { Config, Fraction, Gateway, SecretKey }

fn main() {
  // Give each gateway its own key. Under one key, a sequence number draws the same chance at every
  // hop, so two congested hops would pick the same packets, and too few would end up marked.
  first_key: SecretKey = [0, 1, 2, 3, 4, 5, 6, 7, 8, 9, 10, 11, 12, 13, 14, 15]
  second_key: SecretKey = [16, 17, 18, 19, 20, 21, 22, 23, 24, 25, 26, 27, 28, 29, 30, 31]

  congested = Config {
    capacity: 10,
    min_threshold: 2,
    max_threshold: 6,
    max_probability: Fraction.ratio(1, 2),  // This isn't a ceiling on the rate.
    weight: Fraction.ratio(1, 1),
    marking: true,
  }

  calm = Config { capacity: 10, min_threshold: 8, max_threshold: 9 }
  var first = Gateway<u64>.new(congested, first_key)
  var second = Gateway<u64>.new(calm, second_key)

  // Each packet is just its sequence number.
  for n in u64(1)..=7 {
    (decision, _) = first.offer(n, n, :capable)
    Console.print("{n} at the first gateway: {decision.verdict.name}")
  }

  while first.dequeue_with_ecn() is some((n, ecn)) { _ = second.offer(n, n, ecn) }
  while second.dequeue_with_ecn() is some((n, ecn)) {
    Console.print("{n} leaves the second {ecn.name}")
  }
}
```
```console
$ stet run main.stet
1 at the first gateway: admitted
2 at the first gateway: admitted
3 at the first gateway: admitted
4 at the first gateway: admitted
5 at the first gateway: marked
6 at the first gateway: marked
7 at the first gateway: forced_drop
1 leaves the second capable
2 leaves the second capable
3 leaves the second capable
4 leaves the second capable
5 leaves the second marked
6 leaves the second marked
```

## A change of settings
A cut in capacity is refused while too many packets wait, and accepted once one has left.

```stet
import net/red { Config, Gateway }

fn main() {
  config = Config { capacity: 30, min_threshold: 5, max_threshold: 15 }
  var gateway = Gateway<u64>.new(config, [7; 16])
  for n in u64(1)..=4 { _ = gateway.offer(n, n) }

  // Start from the gateway's own settings, or those that you leave out go back to their defaults.
  smaller = Config { ..gateway.config, capacity: 3 }
  gateway.reconfigure(smaller) catch e { Console.print("refused: {e}") }

  _ = gateway.dequeue()
  gateway.reconfigure(smaller)
  Console.print("{gateway.length()} waiting, in a queue for {gateway.config.capacity}")
}
```
```console
$ stet run main.stet
refused: capacity is below the number of packets that are waiting
3 waiting, in a queue for 3
```

## Cutting the capacity under overload
Lowering the thresholds first lets the cut through, at the price of every arrival in the meantime.

```stet
import net/red { CapacityError, Config, Gateway, SecretKey }

// Two packets arrive for each one that the link sends. Returns whether this one was dropped.
fn overload(edit gateway: Gateway<u64>, n: u64) -> Bool {
  (decision, _) = gateway.offer(n, n)
  if n % 2 == 0 { _ = gateway.dequeue() }
  decision.verdict.is_drop()
}

fn main() {
  key: SecretKey = [0, 1, 2, 3, 4, 5, 6, 7, 8, 9, 10, 11, 12, 13, 14, 15]
  var gateway = Gateway<u64>.new(Config { capacity: 30, min_threshold: 5, max_threshold: 15 }, key)
  for n in u64(1)..=5000 { _ = overload(edit gateway, n) }

  gateway.reconfigure(Config { ..gateway.config, min_threshold: 2, max_threshold: 5 })

  // Each try keeps the lower thresholds.
  smaller = Config { ..gateway.config, capacity: 10 }
  var drops = 0
  for n in u64(5001)..=20_000 {
    if overload(edit gateway, n) { drops += 1 }
    gateway.reconfigure(smaller) catch CapacityError(_) { continue }
    Console.print("cut to {gateway.config.capacity} after packet {n}, with {drops} dropped so far")
    break
  }
}
```
```console
$ stet run main.stet
cut to 10 after packet 5219, with 219 dropped so far
```
