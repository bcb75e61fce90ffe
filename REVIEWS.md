# Reviews

## 2027-01-07, at 1336699: no bug found

### What was tried
- A caller in an empty project, against a separate Python model of the README's formulas with its
  own SipHash. Every answer and state agreed through 1.5 million arrivals, departures, silences and
  changes. Settings and sequence numbers went from 0 to their largest, with equal thresholds,
  repeated numbers, and capacities at and on each side of the length and the average. `idle` stayed
  within its stated error of 80-digit arithmetic.
- The model's tests and those of `reconfigure`, as JavaScript and Wasm. They pass.
- Queues of 1, 10 and 100 million packets, with an accepted and a refused change after each arrival.
  The time grew in proportion, to 1 s, and the packets left in order.
- Optional packets, a gateway as a packet, and a `Fraction` above 1 by assignment and from JSON.
- Over a dozen ways for a user's program to copy a gateway or read its key. None worked. But in a
  user's test, a failed `expect` on a value that holds a gateway has Stet print it, key and all.
- The demo with good, bad and misplaced arguments, a replay from its logged key, and a full disk.

### For the owner to decide
README.md or NOTES.md names each of these, so none is counted as a bug, but each could spoil a
study. The settings are capacity 30, thresholds 5 and 15, and the defaults.

1. **An outsider can predict the first drop after a calm spell.** Pass 10,000 packets through an
   empty queue, and then let it fill and hold it at 12. The first drop was the 280th arrival under
   997 of 1,000 keys. After 100,000 calm packets it was the 277th under all of them, and with none
   it fell in 80 different places. SPEC.md says that outsiders can't predict which packets fall, but
   also counts every packet admitted since the last drop. Should calm packets count? Leaving them
   out would stop recorded runs from replaying.
2. **A congested buffer can't be cut below its load.** With two arrivals for each departure, the
   average stays near 15, and a change to capacity 10 was refused at each of 100,000 arrivals. It
   was still refused once the queue was emptied. The ticket says that each number may go down. This
   is the open question in NOTES.md.
3. **A sender that repeats one sequence number escapes most drops.** With `max_probability` 1/10 and
   the queue held at 10, a sender of about 20,000 of 200,000 packets lost 1,858 with fresh numbers.
   Repeating any one number from 0 to 5, it lost 126 to 961, and it needed no key. Nothing warns of
   a repeat.
4. **A burst can lose packets below the minimum threshold.** Offer 1,000 packets to a new gateway
   and take none out. 76 come back `full` while the average is below 5. They aren't drops, so a
   study that counts losses by `is_drop()` misses them.
5. **A change puts back the default for each setting that it leaves out.** On a gateway that marks,
   with weight 1/4, `reconfigure(Config { capacity: 40, min_threshold: 5, max_threshold: 15 })`
   also turns marking off and sets the weight to 1/500, without a word.
6. **`idle` is easy to get wrong.** Without it, after 5,000 arrivals on a stalled link and a drain,
   353 of the next 5,000 packets were dropped though each found the queue empty. With a packet
   waiting, even `idle(0)` panics.
