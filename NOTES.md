# Notes

## Open questions about the spec
None.

## Rules that must always hold
1. The average stays between zero and the queue's capacity.
2. No packet is dropped or newly marked while the average is below the minimum threshold, and every
   packet is dropped once it reaches the maximum, whatever its ECN state. Between them, a higher
   average or a higher since-drop counter never makes a drop or a mark less likely.
3. The since-drop counter returns to zero after every drop, and after the verdict `marked`.
4. A decision depends only on the key, the sequence number, the queue's state and the settings at
   the time, and with marking on, whether the packet is plain. So the same key and events replay a
   run. They do on every later version too, so the hash, the rounding and the defaults never change.
5. No packet vanishes, and no mark is lost or invented. A packet is handed back at once, or leaves
   in the order it came. It leaves marked if its verdict was `marked`, and otherwise as it came.
6. Marking only ever spares a packet. From the same state, a packet gets the decision that a plain
   one would with marking off, except that with marking on, a capable or marked packet's
   `early_drop` may become `marked`.
7. A gateway never gives out or alters its key, and can't be copied. Only its own methods change its
   state, and only `reconfigure` its settings.
8. A change of settings alters only the settings, which govern every later arrival and silence. One
   that's refused, or that gives the same settings again, alters nothing. A capacity below the
   queue's length or the average, by however little, is refused even if overload holds it off for
   ever. Neither is cut down to fit.
9. A silence of 0 slots never stops a run, and leaves the gateway exactly as it was, in any state.

## Other rules
- A packet that meets a full queue is judged first, so it may be dropped. If its verdict is `full`,
  `since_drop` stays as it was, and offering it again is a new arrival.
- A new gateway's average is 0. A calm spell, `idle` or an empty queue doesn't reset `since_drop`.
- Equal thresholds give a step from never dropping to always dropping.
- A threshold may be above the capacity, and then the average never reaches it. The capacity and
  `max_probability` may be 0.
- Settings with several faults are refused for the first of `thresholds_out_of_order`,
  `zero_weight`, `below_length` and `below_average`. A capacity that equals the length or the
  average isn't below it.
- The demo's N is one digit, so that a key of decimal digits is never taken for a missing N.
