# Notes

## Open questions about the spec
- **Should a calm spell reset the since-drop counter?** The spec counts "packets admitted since the
  last drop", so here only a drop resets it. But the spec also says that outsiders can't predict
  drops, and after a long calm spell they can: the counter is so high that the probability goes
  straight to 1 as the average passes the minimum threshold, and the same packet falls under every
  key. In the README's demo run, 24 of the 210 early drops are certain. Floyd and Jacobson's RED
  resets the counter while the average is below the minimum threshold. That would hide the first
  drop, and would change recorded runs (rule 8).
- **What happens when the queue is full and the average is still low?** A burst can do that, since
  the average lags. The spec forbids a drop there, and the packet has nowhere to go. So the gateway
  hands it back with the verdict `full`, which isn't a drop, and the caller holds it or discards it.
  It isn't rare: with the README's settings, traffic that jumps to twice the link's rate gets 32 of
  these before the first drop. The alternative is to count it as a drop, which breaks rule 2.
- **Is code that can read a gateway an outsider?** It's taken to be one, so a gateway can't be
  copied. The price is that an experiment can't be branched from a snapshot, only by replaying it.

## Rules that must always hold
1. The average stays between zero and the queue's capacity.
2. No packet is dropped while the average is below the minimum threshold.
3. Every packet is dropped once the average reaches the maximum threshold.
4. Between the thresholds, a higher average or more packets admitted since the last drop never make
   a drop less likely.
5. The same key and the same arrivals give the same decisions: a decision depends only on the key,
   the sequence number and the queue's state.
6. The since-drop counter returns to zero after every drop.
7. No packet vanishes: it's handed back at once, or it leaves the queue in the order it came.
8. A run that was recorded with one version replays on every later one. So the hash, the rounding
   and the default settings never change.
9. A gateway never gives out its key and can't be copied, and only its own methods change its state.

## Other rules
- Every arrival is a sample for the average, whatever its verdict. A dequeue isn't one.
- A packet that meets a full queue is judged first, so it may be dropped. If its verdict is `full`,
  `since_drop` stays as it was, and offering it again is a new arrival.
- A new gateway's average is 0. Neither `idle` nor an empty queue resets `since_drop`.
- One long `idle` rounds differently from several short ones, so a replay has to split its silences
  as the first run did.
- Equal thresholds give a step from never dropping to always dropping.
- A threshold may be above the capacity, and then the average never reaches it. The capacity and
  `max_probability` may be 0.
