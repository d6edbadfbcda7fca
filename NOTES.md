# Notes

## Open questions
None.

## Rules that must always hold
1. Collecting an adaptor's output gives me what the obvious list version gives.
2. Pausing and resuming changes nothing, even if the pause is a failure of a function I handed in,
   provided that it failed before moving its source on or editing a scan's value. The one
   exception is the reason and order in rule 14.
3. No item is pulled before it's needed, and no adaptor asks a source again once it has ended.
4. The item that closes a group is kept, and starts the next group.
5. A strict zip gives me every pair before a mismatch, reports the mismatch only on reaching it, and
   never lets sources of unequal length pass as finished.
6. Memory follows the window, chunk or group in hand, however much has gone by.
7. Every item is in exactly one session, in order, however I pause or my functions fail. The
   sessions are those that these steps give. For each item:
   1. The clock moves on to the greatest time seen so far.
   2. Every open session closes as idle if the clock is more than the gap past its end, or else as
      too long if the clock is more than the longest span past its start.
   3. The item joins its key's open session, or starts one, at the clock's time.
   4. If that session now has the most items, it closes as full.

   A time that I give takes steps 1 and 2 alone, so it starts no session and changes no session's
   items or end. The rest close when the source ends. Sessions come out in the order in which they
   closed, and those that close together in the order of their first items. No time overflows.
8. I get each session as soon as the items read or the times given show that it has closed, without
   one more pull. A time that waits shows that once it takes effect.
9. Memory follows the sessions that I haven't been given yet. Nothing is kept for keys, items or times
   that have gone by.
10. The cost of an item, or of giving the time, doesn't grow in proportion to the sessions that are
    open.
11. Giving the time never reads the source, and never ends the adaptor.
12. A session that's still within its limits at a time that I give stays open, and its key's next
    item can join it.
13. An item that was read before a time was given counts before it. Only a failure of my key or time
    function leaves an item unplaced. The time then waits until that item is placed, and takes
    effect before the source is asked again. Meanwhile I get the sessions that have closed, and the
    others stay open.
14. A failure of my key or time function never changes which items share a session, or its start or
    end, given the same times between the same pulls. Times that wait count as one, the greatest,
    which may change a session's reason or its place in the order.
15. README.md's loop and advice work as printed.

## Other rules
The owner has settled these six:
- The user keeps the source's state, and hands in its step with each request.
- A failure is a pause: it reaches the caller, and asking again carries on.
- The edits of a Scan's `update` that fails aren't undone.
- An item whose function fails is never skipped.
- A `must finish` type can't be an item.
- In a zip of zips, a mismatch describes only the zip that found it.

The rest:
- Zip asks its left source first. After a mismatch, every later request fails in the same way,
  without reading.
- `collect`, `collect_into` and `next_where` remember nothing, so calling one again after the end
  asks the source again.
- If a source fails during its turn in an interleave, it keeps the turn, and the others wait.
- Items that a long stride skips are only pulled when the next window is asked for.
- If a key, time, separator or combining function fails, it's given the same item when it's next
  called. A function that has answered for an item isn't asked about it again.
- Sessions asks for an item's time before its key. If the key then fails, the sessions that the time
  closed are given first, before the key is tried again.
- Closed sessions that haven't been given don't delay a time. They come first, whatever closed them,
  and either kind of request gives them.
- A group's key is its first item's. A key that isn't equal to itself, such as NaN, groups nothing.
