# Reviews

## 2027-01-06, of 1713b09
No bug was found in the adaptors. There's one in README.md's sample loop.

### What I tried
- 60,000 random runs from an importing program, against a separate model in Python, comparing each
  answer and the count of pulls. They covered all seven adaptors, with Text items, failing sources
  and functions, ties, late items, empty and non-ASCII keys, the largest limits and the smallest and
  largest times. Half were of Sessions, with times given between any requests. All agreed, and that
  program could be released.
- 200,000 and then 2,000,000 items: one long session, a key for each item (Int, Text, tuple, list,
  optional and i128 keys), a time after every item, a failure before every item, a window of a
  million, and two million sources of which all but one are empty. Each took under 1.5 s.
- test/many_sessions.stet before and after `next_at` was added. It's as quick as it was.
- README.md's live loop, over other adaptors, and in a task that's canceled.

### Bug
1. **README.md's loop for a live log can't be canceled, and then takes a whole core.**
   - Input: the loop as printed, inside `tasks.within(1s, …)`, with a `log.next_line()` that pops an
     empty in-memory queue and so fails with NoLineYet.
   - Right answer: it stops after about a second. It's the code that users will copy, and a program
     that follows a log has to be able to stop doing so.
   - What it did: it was still running when I killed it after 30 s, and the runtime logged "A task
     keeps trying to wait, long after it was canceled or timed out". With a counter added, it made
     18 million passes in the 3 s after the deadline, at full CPU. If `next_line` reads a file each
     time, that read fails and the loop does stop.

### For the owner to decide
Each of these follows the rules as written, but gives a wrong visit without warning. The gap is 10.
1. **Should a given time wait for lines that another adaptor is holding back?** README.md says to
   give the time when you've read all that the log has, and its loop takes NoLineYet to mean that.
   In a stack it doesn't, and no `allowed_delay` covers a log that stays quiet for longer.
   - Two logs through `Interleave(2)`: one has `b0` and then no line, and the other has `a0 a8 a16`.
     The quiet log keeps its turn, so `a8` and `a16` go unread. At 16, [a0] closes as idle, and
     [a8 a16] later starts at 16. The logs show one visit, [a0 a8 a16].
   - Entries gathered by `Groups`, which holds the last one until another comes: with `a0 a8`, [a0]
     closes at 11. If times are given up to 5000, [a8] then has start and end 5000.
2. **Should a given time wait for an item whose key or time function has failed?** This is NOTES.md's
   open question. After `a0`, the key of `a8` fails once, and the time 15 is given. That gives [a0],
   idle, and later [a8], starting at 15. Without the failure it's [a0 a8], so here a failure changes
   the answer, which rule 2 in NOTES.md says it never does.
3. **Should there be a way back from one wildly future time?** README.md warns of it, and giving the
   time doesn't help. After `a0 b1800000000000 a5 a500`, the time 100,000 closes nothing, and
   [a5 a500] is one session, which comes only when the source ends. A live log never ends, so one
   line stamped in milliseconds stops all later reports unless `most_items` is set, while the items
   pile up in memory.

### A gap in the proofs
The laws place a given time among the calls of the key and time functions, and not among the pulls.
In a scratch copy, I had `Sessions.next` return as soon as an item's time closed a session, before
asking for its key. All 183 claims were still proved, though the next time given cut [e12 e14] short
to [e12]. Two plain tests caught it. The committed code is right.

## 2027-01-06, of 5008ee5
A second review, of what the first left out. No bug was found in the adaptors. There's a small one
in README.md's advice on a broken source. The first review's bug and questions are still open.

### What I tried
All but the first were from an importing program.
- The package's tests as JavaScript and as Wasm, which skips three. All that ran passed.
- Each adaptor on 100,000 to 1,600,000 items in a JavaScript library, and up to 400,000 unoptimized.
  Times grew about in step with the input.
- README.md's live loop on a real file, which another process wrote for 20 s in half lines. Its 80
  visits matched a model in Python.
- Items with a cleanup, through each adaptor that holds items, with failing sources and functions.
  Each was cleaned up once, and none piled up.
- Sessions with up to a million keys that might hash badly (only high bits, equal pairs, long shared
  prefixes), and with a steady turnover at sizes where a table grows. Each took under a second. A
  crowd that leaves as full, with a few staying open, gives its memory back.
- Stacks of up to 20 adaptors, `()` as the item and key, the largest sizes and strides, and three
  types of failure in one request. An item that would outlive the text it borrows doesn't compile.
- `stet prove deps`, and each adaptor under `must only panic explicitly` and `must not panic`. All
  pass, but for Sessions under the second, as README.md would lead one to expect.
- README.md's advice on broken sources and on times that can't be trusted, which gave the two below.

### Bug
1. **README.md's way to get what a broken source left doesn't work in a stack over a Zip.** It says
   to hand `() => none` to the innermost adaptor, and not to an outer one.
   - Input: `Chunks(3)` over a Zip. The left source gives 1 to 9. The right gives 1 to 5, and then
     fails for good, so I hand the Zip `() => none` in its place.
   - Right answer: following README.md gets me "the unfinished chunk", [(4, 4), (5, 5)].
   - What it did: every request failed with "the right source ended after 5 items, but the other
     had more", and the chunk never came. It's the same with `() => none` for both sources, or if
     only the left is broken and replaced. With Sessions over a Zip, no open session came.
   - The failure is loud, the Zip keeps rule 5, and handing `() => none` to the adaptor above it does
     get the rest. But README.md steers the user away from that. A real mismatch strands the last
     pairs in the same way, and README.md doesn't say how to get those.

### For the owner to decide
1. **What time should a disbelieved item have when there's no clock yet?** README.md suggests that
   `time_of` return `Int.min_value()` for a time that you don't believe. That goes wrong without
   warning if the item comes first. With a gap of 10, `a1800000000000 a100 a105` gives the first item
   a session of its own, idle, whose start and end are -9223372036854775808. A report that calls
   `Moment.from_seconds(session.start)` then panics. It follows the rules as written, but the same
   line one place later joins its visit, and has an ordinary time.
