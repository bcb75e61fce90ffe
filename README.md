# red
This Stet package is for people who study congestion in simulated networks. It gives your simulator
a gateway queue with Random Early Detection (RED), which drops a few packets early as its average
length grows, so that senders slow down before it fills. Each drop is decided by a secret-keyed hash
of the packet's sequence number, in integer arithmetic. So you can replay an experiment exactly,
while someone without the key can't work out the draws. The gateway can also mark packets instead of
dropping them, and take new settings in the middle of a run.

## A first run
Make a folder, and run these two commands in it:

    cp PATH/TO/THIS/PACKAGE/package.stet .
    stet add PATH/TO/THIS/PACKAGE net/red

Then save this as main.stet. It counts time in slots, and its link can send one packet in each. Like
any simulator, it offers each packet that arrives, takes out each one that's sent, and reports each
slot in which the link had nothing to send.

```stet
import net/red { Config, Gateway, SecretKey }

fn main() {
  // This key is fixed so that you see the same output. The next section draws a secret one.
  key: SecretKey = [0, 1, 2, 3, 4, 5, 6, 7, 8, 9, 10, 11, 12, 13, 14, 15]
  config = Config { capacity: 30, min_threshold: 5, max_threshold: 15 }
  var gateway = Gateway<Text>.new(config, key), sequence: u64 = 0

  for slot in 1..=2000 {
    // A burst builds up a queue, steady traffic keeps it there, and then the senders fall silent.
    arrivals = if slot <= 10 { 2 } else if slot <= 1000 { 1 } else { 0 }
    for _ in 0..arrivals {
      sequence += 1
      (decision, refused) = gateway.offer(sequence, "packet {sequence}")
      if refused is some(packet) {
        probability = decision.probability.to_float().to_fixed(3)
        Console.print("{packet}: {decision.verdict.name} at probability {probability}")
      }
    }

    // Unless it's told of a silence, the gateway judges later packets by the old congestion.
    if gateway.dequeue() is none { gateway.idle(1) }
    if slot % 1000 == 0 {
      Console.print("after slot {slot}, the average is {gateway.average.to_float().to_fixed(2)}")
    }
  }
}
```
```console
$ stet run main.stet
packet 443: early_drop at probability 0.005
packet 546: early_drop at probability 0.004
packet 794: early_drop at probability 1.000
packet 979: early_drop at probability 0.016
after slot 1000, the average is 6.95
after slot 2000, the average is 0.95
```

## Drawing a key and replaying a run
For a real study, draw the key at random. Keep it to replay the run, and keep it from anyone who
shouldn't predict the drops. This program draws a key the first time, and uses it again after that.

```stet
import io
import net/red { Config, Gateway, SecretKey }

fn main() {
  if not io.exists("run.key") { io.save_private("run.key", Random.bytes(16)) }
  var key: SecretKey = [0; 16]
  key.copy_from(io.read("run.key"))

  var gateway = Gateway<u64>.new(Config { capacity: 30, min_threshold: 5, max_threshold: 15 }, key)
  for n in u64(1)..=10_000 {
    (decision, _) = gateway.offer(n, n)
    Console.print("{n},{decision.average.to_float()},{decision.verdict.name}")

    // The link sends nine packets for every ten that arrive.
    if n % 10 != 0 and gateway.dequeue() is none { gateway.idle(1) }
  }
}
```
```console
$ stet run main.stet > first.csv
$ stet run main.stet > replay.csv
$ cmp -s first.csv replay.csv && echo "the same key gave the same run"
the same key gave the same run
$ mv run.key first.key
$ stet run main.stet > second.csv
$ cmp -s first.csv second.csv || echo "a new key gave another"
a new key gave another
```

A replay needs the same key and settings, and the same calls in the same order. That includes how
you split your silences, since one long `idle` rounds differently from several short ones.

**Give each gateway its own key.** Under one key, a sequence number draws the same chance at every
hop, so congested hops pick the same packets, and nothing warns you. Two hops that each mark 9.5% of
packets mark about 18% between them with their own keys, but still only 9.5% with one.

A gateway never gives out its key and can't be copied, so code that only reads one can't try packets
on it. To branch an experiment, replay its events into a second gateway with the same key.

## The calls
| Call | What it does |
|-|-|
| `Gateway<T>.new(config, key)` | Makes an empty gateway. It fails if the thresholds are out of order or the weight is 0. |
| `offer(sequence, packet)` | Offers a plain packet. Returns a `Decision`, and the packet too unless it joined the queue. |
| `offer(sequence, packet, ecn)` | The same, for a packet in any `Ecn` state. |
| `dequeue()` | Removes and returns the oldest packet, if there is one, whatever its state. |
| `dequeue_with_ecn()` | The same, as a pair of the packet and the state that it leaves in. |
| `idle(slots)` | Lets the average decay for the time it takes to send that many packets. A silence of 0 slots is always accepted, and changes nothing. For a longer one, the queue must be empty. |
| `reconfigure(config)` | Replaces all of the settings, and carries on with the run. It fails as `new` does, or if the capacity is below the queue's length or the average. |
| `length()`, `average`, `since_drop`, `config` | Read the gateway's state. |

A `Decision` has the `sequence`, the `average` and `probability` that were used, and a `verdict`:
`admitted`, `marked`, `early_drop`, `forced_drop` or `full`. A drop is an `early_drop` or a
`forced_drop`. **`full` isn't a drop.** The queue had no room, so the packet is yours to hold or
discard. Count it as a loss if you discard it.

## Numbering packets
A sequence number always draws the same chance. So give every transmission a new number, across all
flows, and don't let a sender choose it or call `offer` itself. **Repeated numbers skew the losses,
without warning.** When eight identical flows took turns, and each numbered its own 20,000 packets
from 0, one lost 1,854 and another 3,416, where each should lose about 2,350.

One count for all flows is fair. To keep a count for each, so that adding a flow doesn't renumber
the rest, use the flow's number times 2^32, plus that flow's count of transmissions, repeats
included. That's fair too, for counts and flow numbers below 2^32
([example](EXAMPLES.md#a-count-for-each-flow)).

## Marking instead of dropping
With Explicit Congestion Notification, a gateway marks a packet and delivers it, and the sender
backs off. A packet's `Ecn` state is `plain`, `capable` (its sender understands marks) or `marked`.

Marking is off unless the `Config` says `marking: true`. With it on, a capable or marked packet that
would have been an `early_drop` gets the verdict `marked`, which isn't a drop: the packet joins the
queue, and leaves marked. If there's no room for it, it stays an `early_drop`. Every other verdict
is the one that a plain packet would get. On or off, a gateway passes on the marks that it's given,
but only `dequeue_with_ecn` tells you of them ([example](EXAMPLES.md#a-chain-of-two-gateways)).

## Changing the settings during a run
`reconfigure(config)` gives a running gateway a whole new `Config`, which governs every later
arrival and silence. Build it as `Config { ..gateway.config, capacity: 10 }`, or the settings that
you leave out go back to their defaults ([example](EXAMPLES.md#a-change-of-settings)). Settings that
`new` refuses fail with the same `ConfigError`. **The capacity can't go below the queue's length or
the average,** and that fails with a `CapacityError`, `below_length` or `below_average`. Only
arrivals and `idle` move the average. If the load eases and both fall, you can try again.

**Steady overload can hold off a cut for ever.** So first lower the thresholds until the maximum is
well under the new capacity, and then try the cut after each arrival. That works while the link is
sending, but on a stalled link the queue never gets shorter. **The price is that every arrival is
dropped until the average is below the new maximum threshold,** which may be well after the cut is
accepted ([example](EXAMPLES.md#cutting-the-capacity-under-overload)).

## The algorithm
On each arrival, with `length` packets already waiting:

    average     = (1 - weight) * average + weight * length
    base        = max_probability * (average - min_threshold) / (max_threshold - min_threshold)
    probability = 0 below min_threshold, 1 from max_threshold up,
                  and between them base / (1 - since_drop * base),
                  or 1 once (since_drop + 1) * base reaches 1
    chance      = the top 32 bits of SipHash-2-4(key, the sequence's 8 little-endian bytes) / 2^32

The packet is dropped, or gets the verdict `marked`, if `chance < probability`. Either returns
`since_drop` to zero, and each `admitted` adds one to it, even for a packet that came marked.
Numbers have 32 bits after the point, which is why the capacity and the thresholds are u32s. The
average is rounded toward `length`, and the rest down. `idle(slots)` multiplies the average by
`(1 - weight)^slots`.

`weight` is 1/500 and `max_probability` is 1/50 unless you set them, as in
`weight: Fraction.ratio(1, 64)`. **`max_probability` isn't a ceiling on the drop rate.** It only
limits `base`, and the probability grows from there with each packet that's admitted. At a steady
average between the thresholds, with room in the queue, the share of packets that's dropped or newly
marked is about `2 * base / (1 + base)`, which is nearly twice `base` when that's small. So just
under the maximum threshold, 1/50 drops about 3.9% of packets.

## Demo and benchmark
The demo runs eight TCP-like senders through one gateway, and prints each decision as CSV. Without a
key, it draws one and logs it. `--ecn N`, before any key, turns marking on and makes the first N
senders capable, for N from 0 to 8. When a marked packet leaves, its sender backs off as for a loss.

    stet build demo/main.stet -o tmp/demo
    tmp/demo 000102030405060708090a0b0c0d0e0f > tmp/run.csv
    tmp/demo --ecn 4 000102030405060708090a0b0c0d0e0f > tmp/mixed.csv

    stet build bench/main.stet -o tmp/bench
    tmp/bench

On one x86-64 core, an offer and a dequeue take about 6 ns below the minimum threshold, and 28 ns
between the thresholds.

## What's proved
These hold through changes of settings too, and each speaks of the settings at the time.

- The average stays between zero and the capacity, and the queue never holds more than its capacity.
- Below the minimum threshold, no packet is dropped or newly marked, though a full queue still hands
  packets back. At or above the maximum, every packet is dropped.
- Each decision follows the algorithm and the rule for marking above, rounding included, and so does
  `since_drop`. A higher average or `since_drop` never lowers the probability. Short of the maximum
  threshold, the packet after a drop or a `marked` verdict faces no more than `max_probability`.
- A new gateway admits every packet for as long as each one finds room, and fewer than
  `min_threshold` waiting, unless a change lowers `min_threshold` to the average or below. After
  congestion, even a packet that finds the queue empty may be dropped.
- Two runs with the same key, settings and calls make the same decisions, whatever the packets hold.
- A packet is either handed back or queued, and queued packets leave in order. Each leaves marked if
  its verdict was `marked`, and otherwise in the state it came in.
- From the same state, a capable or marked packet gets a plain one's decision, except that
  `early_drop` may become `marked`. With marking off, or only plain packets, ECN alters no decision.
- `idle` changes only the average, never raises it, and falls short of its formula by at most 2^-32
  packets for each slot. A silence of 0 slots never panics, and changes nothing.
- A change of settings is refused in just the cases above, and then changes nothing. If it's
  accepted, it changes only the settings. No other call changes them, and none changes the key.
- A gateway's calls never panic, apart from the cases at the end of this page, and `offer`,
  `dequeue`, `dequeue_with_ecn`, `idle` and `reconfigure` always come to an end.

The proofs are about one gateway at a time, in one version of the package. They're checked for
packets of Int, Text or u64, though the gateway never looks inside a packet. They take SipHash-2-4
to be what Stet's standard library defines. They don't cover running out of memory, the default
settings, `to_float`, the demo or the benchmark.

That outsiders can't predict drops isn't proved: it rests on SipHash and on the key staying secret.
The key can't hide a drop whose probability is 1, as the first one after a long calm spell usually
is.

## What's only tested
- Runs replay from one version to the next. Three runs that a separate implementation recorded are
  replayed in native, JavaScript and Wasm builds, and chances match OpenSSL's SipHash.
- The gateway agrees with a plain model, through arrivals, departures, silences and changes.
- Drops are evenly spread, and differ from key to key. The advice and the figures on keys,
  numbering, the drop rate and cuts in capacity are checked by long runs.
- `idle` is off by no more than (64 + average) * 2^-32 packets, however long the silence. The proved
  bound is looser for long ones, and reaches a whole packet at 2^32 slots.
- A user's program doesn't compile if it reads a gateway's key, copies, prints or encodes a gateway,
  or sets its fields. But a failed `expect` in your own tests can print a gateway, key and all.
- The defaults, `to_float`, the wording of refusals, the demo and a mark's way along a chain of
  gateways have tests. Every example here and in EXAMPLES.md is run, and has to print what's shown.

These are checked at run time, and panic: `idle` for 1 slot or more while a packet waits, a
`Fraction` above 1 or with a denominator of 0, and more than 2^56 admissions without a drop or a
`marked` verdict. So do settings that `Gateway.new` refuses, if you pass them straight to
`Config.drop_probability`, `Average.with_sample` or `Average.decayed`.
