# Notes

## Open questions
- SPEC.md calls a source "a state and a function that steps it", and doesn't say who keeps the
  state. Here the user does, and hands in `() => step(edit state)` with each request. So a source
  can be anything, such as a file or another adaptor, and is still the user's when they stop early.
- SPEC.md doesn't say what happens if a source fails, as a log reader can. Here that's a pause: the
  failure reaches the caller, and asking again carries on.

## Rules that must always hold
1. Collecting an adaptor's output gives me what the obvious list version gives.
2. Pausing and resuming changes nothing, even if the pause is a failure of a function I handed in.
3. No item is pulled before it's needed, and a source that has ended is never asked again.
4. The item that closes a group is kept, and starts the next group.
5. A strict zip gives me every pair before a mismatch, reports the mismatch only on reaching it, and
   never lets sources of unequal length pass as finished.
6. Memory follows the window, chunk or group in hand, however much has gone by.
