# Notes

## Open questions
- SPEC.md calls a source "a state and a function that steps it", and doesn't say who keeps the
  state. Here the user does, and hands in `() => step(edit state)` with each request. So a source
  can be anything, such as a file or another adaptor, and is still the user's when they stop early.
- SPEC.md doesn't say what happens if a source fails, as a log reader can. Here that's a pause: the
  failure reaches the caller, and asking again carries on.
- Should Scan's `next_with` undo the edits of an `update` that fails? Here it doesn't, so a total
  that's added to before the failure counts that item twice. Undoing would take a copy of the value
  for each item, which is what `next` is for.
- Should there be a way to skip an item on which a key or other function always fails? Here the item
  waits until a function has an answer for it, so nothing is lost, but Groups has to put it in a
  group.
- SPEC.md says "any item type". Here a `must finish` type doesn't compile, because Windows, Split,
  `next_where` and a failed `collect` drop items. The others could allow it, if those that hold
  items had a way to hand them back.
- Should a mismatch in a zip of zips say which zip found it? Here it doesn't, so a short second
  source and a short third one both read "the right source ended". The caller can tell by catching
  the inner zip's failure in its step.

## Rules that must always hold
1. Collecting an adaptor's output gives me what the obvious list version gives.
2. Pausing and resuming changes nothing, even if the pause is a failure of a function I handed in,
   provided that it failed before moving its source on or editing a scan's value.
3. No item is pulled before it's needed, and no adaptor asks a source again once it has ended.
4. The item that closes a group is kept, and starts the next group.
5. A strict zip gives me every pair before a mismatch, reports the mismatch only on reaching it, and
   never lets sources of unequal length pass as finished.
6. Memory follows the window, chunk or group in hand, however much has gone by.

## Other rules
- Zip asks its left source first. After a mismatch, every later request fails in the same way,
  without reading.
- In a zip of zips, a mismatch describes the zip that found it.
- `collect`, `collect_into` and `next_where` remember nothing, so calling one again after the end
  asks the source again.
- If a source fails during its turn in an interleave, it keeps the turn, and the others wait.
- Items that a long stride skips are only pulled when the next window is asked for.
- If a key, separator or combining function fails, it's given the same item on the next request.
- A group's key is its first item's. A key that isn't equal to itself, such as NaN, groups nothing.
