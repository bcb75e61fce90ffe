# Reviews
Each review describes the commit that it names. The owner has since decided gaps 1 to 9: `idle(0)`
no longer panics, and the rest stay, as README.md and NOTES.md describe them.

## 2027-01-07, at 1336699: no bug found

### What was tried
- A caller in an empty project, against a separate Python model of the README's formulas with its
  own SipHash. Every answer and state agreed through 1.5 million arrivals, departures, silences and
  changes. Settings and sequence numbers went from 0 to their largest, with equal thresholds,
  repeated numbers, and capacities at and on each side of the length and the average. `idle` stayed
  within its stated error of 80-digit arithmetic.
- The model's tests and those of `reconfigure`, as JavaScript and Wasm. They pass.
- Queues of 1, 10 and 100 million packets, with an accepted and a refused change after each arrival.
  The time grew in proportion, to 1 s, and the packets left in order.
- Optional packets, a gateway as a packet, and a `Fraction` above 1 by assignment and from JSON.
- Over a dozen ways for a user's program to copy a gateway or read its key. None worked. But in a
  user's test, a failed `expect` on a value that holds a gateway has Stet print it, key and all.
- The demo with good, bad and misplaced arguments, a replay from its logged key, and a full disk.

### For the owner to decide
README.md or NOTES.md names each of these, so none is counted as a bug, but each could spoil a
study. The settings are capacity 30, thresholds 5 and 15, and the defaults.

1. **An outsider can predict the first drop after a calm spell.** Pass 10,000 packets through an
   empty queue, and then let it fill and hold it at 12. The first drop was the 280th arrival under
   997 of 1,000 keys. After 100,000 calm packets it was the 277th under all of them, and with none
   it fell in 80 different places. SPEC.md says that outsiders can't predict which packets fall, but
   also counts every packet admitted since the last drop. Should calm packets count? Leaving them
   out would stop recorded runs from replaying.
2. **A congested buffer can't be cut below its load.** With two arrivals for each departure, the
   average stays near 15, and a change to capacity 10 was refused at each of 100,000 arrivals. It
   was still refused once the queue was emptied. The ticket says that each number may go down. This
   is the open question in NOTES.md.
3. **A sender that repeats one sequence number escapes most drops.** With `max_probability` 1/10 and
   the queue held at 10, a sender of about 20,000 of 200,000 packets lost 1,858 with fresh numbers.
   Repeating any one number from 0 to 5, it lost 126 to 961, and it needed no key. Nothing warns of
   a repeat.
4. **A burst can lose packets below the minimum threshold.** Offer 1,000 packets to a new gateway
   and take none out. 76 come back `full` while the average is below 5. They aren't drops, so a
   study that counts losses by `is_drop()` misses them.
5. **A change puts back the default for each setting that it leaves out.** On a gateway that marks,
   with weight 1/4, `reconfigure(Config { capacity: 40, min_threshold: 5, max_threshold: 15 })`
   also turns marking off and sets the weight to 1/500, without a word.
6. **`idle` is easy to get wrong.** Without it, after 5,000 arrivals on a stalled link and a drain,
   353 of the next 5,000 packets were dropped though each found the queue empty. With a packet
   waiting, even `idle(0)` panics.

## 2027-01-07, at cbebfd5: no bug found

This review looked where the one above didn't.

### What was tried
- Twelve types of packet, from an empty record to 9,000 bytes, with texts, lists and unique values,
  in optimized and development builds. Through 300,000 events, each got an Int's decisions and came
  back intact. A packet's cleanup ran just once, even when a panic ended the gateway.
- 1,000 gateways on several cores against the same on one, a run at build time against one at run
  time, eight tasks sending through one gateway while a ninth drained it, and a million gateways.
- The spacing of drops, with numbers that count up, count down, step by 1,460 or 2^40, or hold a
  flow's id, under three keys. Gaps were even, and eight flows in lockstep shared the drops evenly.
- The whole demo against a Python simulation in floats, under 200 keys, with each `--ecn N` and with
  none. All 3.4 million rows agreed.
- `trace`, a panic's report and the spec functions, as ways to the key. None showed it.
- A `Decision` and a `Config` through JSON and back, a caller that has `must be proved`, and
  `stet release` in a fresh clone. The benchmark gave 6 and 30 ns, near the README's figures.

### For the owner to decide
The six gaps above still stand. These three also follow from what README.md says, so they aren't
bugs, but each could skew a study without warning. The weight is 1, to hold the average steady.

7. **Flows that each number their packets from 0 are treated unequally.** Eight identical flows took
   turns to send 500,000 packets each, with thresholds 5 and 15, `max_probability` 1/8 and the queue
   held at 10. One lost 45,470 and another 82,765, and the same two fared best and worst under all
   three keys. Numbered across all flows, each lost about 59,000. This is gap 3 with honest senders.
   README.md warns against it, but could show a cure: `(flow << 32) | number` was fair.
8. **The drop rate can be nearly twice `max_probability`.** With thresholds 0 and 1,000 and the
   queue held at 999, the default of 1/50 dropped 3.9% of a million packets, and 1/10 dropped 18.1%.
   That's what the README's formula gives, and the proved limit is only for the packet after a drop.
   But nothing says what rate to expect, and the name suggests a ceiling.
9. **Two hops under one key mark no more than one hop does.** With marking on, thresholds 5 and 15,
   `max_probability` 1/10 and both queues held at 10, 9.5% of a million packets left the second hop
   marked, against 18.1% with two keys. README.md says to give each hop its own key, but its example
   of a chain uses one key for both, and users copy examples.
