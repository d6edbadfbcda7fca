# Notes

## Open questions
None.

## Rules that must always hold
1. Collecting an adaptor's output gives me what the obvious list version gives. For Sessions, that's
   README.md's four steps: every item is in exactly one session, in order, and no time overflows.
2. Pausing and resuming changes nothing, even if the pause is a failure of a function I handed in,
   provided that it failed before moving its source on or editing a scan's value. So an item counts
   before any time that I give after it was pulled, and the same times between the same pulls give
   sessions with the same items, starts and ends. The one exception is that times which wait for a
   failed item count as one, the greatest, which may change a session's reason or its place in the
   order.
3. No item is pulled before it's needed, and no adaptor asks a source again once it has ended. I get
   each session as soon as an item, or a time that has taken effect, shows that it has closed.
4. The item that closes a group is kept, and starts the next group.
5. A strict zip gives me every pair before a mismatch, reports the mismatch only on reaching it, and
   never lets sources of unequal length pass as finished.
6. Memory follows the window, chunk or group in hand, or the sessions that I haven't been given.
   Nothing is kept for keys, items or times that have gone by.
7. The cost of an item, or of giving the time, doesn't grow in proportion to the sessions that are
   open.
8. Giving the time never reads the source or ends the adaptor. A session that's still within its
   limits stays open, and its key's next item can join it.
9. README.md's code and advice work as printed.

## Other rules
- `collect`, `collect_into` and `next_where` remember nothing, so calling one again after the end
  asks the source again.
- Items that a long stride skips are only pulled when the next window is asked for.
- Sessions asks for an item's time before its key. If the key then fails, the sessions that the time
  closed are given first, before the key is tried again.
- Closed sessions that I haven't been given don't delay a time that I give.
