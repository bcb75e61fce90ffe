# Notes

## Open questions about the spec
None.

## Rules that must always hold
1. The average stays between zero and the queue's capacity, through every change of settings.
2. No packet is dropped or newly marked while the average is below the minimum threshold.
3. Every packet is dropped once the average reaches the maximum threshold, whatever its ECN state.
4. Between the thresholds, a higher average or more packets admitted since the last drop or mark
   never make a drop or a mark less likely.
5. The same key and the same arrivals, with the same changes of settings at the same points, give
   the same decisions: a decision depends only on the key, the sequence number, the queue's state
   and the settings at the time, and with marking on, whether the packet is plain.
6. The since-drop counter returns to zero after every drop, and after the verdict `marked`.
7. No packet vanishes: it's handed back at once, or it leaves the queue in the order it came.
8. A run that was recorded with one version replays on every later one. So the hash, the rounding
   and the default settings never change.
9. A gateway never gives out its key and can't be copied, and only its own methods change its state.
10. A mark is never lost or invented. A packet leaves marked exactly when it came marked or got the
    verdict `marked`, and otherwise leaves in the state it came in.
11. Marking only ever spares a packet. From the same queue state, key and sequence number, a capable
    or marked packet gets a plain one's decision, except that `early_drop` may become `marked`.
12. A run with marking off, or with only plain packets, makes exactly the decisions of a gateway
    that has no marking.
13. A refused change of settings leaves the gateway exactly as it was.
14. Giving a gateway the settings that it already has alters no later decision. Nothing but a change
    alters its settings, and nothing alters its key.
15. A change alters only the settings, and those govern every later arrival and silence. The
    average, the since-drop counter and the waiting packets, in their order and states, all stay.
16. A silence of 0 slots never stops a run, and leaves the gateway exactly as it was, in any state.
17. A change whose capacity is below the queue's length or the average, by however little, is
    refused, even if overload holds it off for ever. Neither is ever cut down to fit.

## Other rules
- Every arrival is a sample for the average, whatever its verdict. A dequeue isn't one, and nor is
  a change of settings.
- `full` isn't a drop, and nor is `marked`.
- A packet that meets a full queue is judged first, so it may be dropped. If its verdict is `full`,
  `since_drop` stays as it was, and offering it again is a new arrival.
- Marking is off by default. With it on, a capable or marked packet that would have been an
  `early_drop` is `marked` and queued if there's room for it, and stays an `early_drop` if not.
- A packet that arrives marked and is spared is `admitted`, and counts as any admission does.
- A new gateway's average is 0. A calm spell, `idle` or an empty queue doesn't reset `since_drop`.
- The key needn't hide a drop whose probability is 1.
- One long `idle` rounds differently from several short ones, so a replay has to split its silences
  as the first run did.
- Equal thresholds give a step from never dropping to always dropping.
- A threshold may be above the capacity, and then the average never reaches it. The capacity and
  `max_probability` may be 0.
- A change is refused for whatever a new gateway would be, with the same reason. Failing that, the
  reason is `below_length` if that applies, and otherwise `below_average`. A capacity that equals
  the length or the average isn't below it.
- The demo's `--ecn N` comes before any key. N is one digit, from 0 to 8, so that a key of decimal
  digits is never taken for a missing N. A sender backs off when its marked packet leaves the
  gateway.
