# lazy
Adaptors that reshape a sequence while it's still being read. They work on any items, and read only
as much input as the answer needs.

Add the package with `stet add PATH_TO_THIS_FOLDER you/lazy`, and then:

```stet
import you/lazy { Chunks, Windows }

// A source is a state and a function that steps it. It returns none at its end, if it has one.
fn count_up(edit last: Int) -> Int? {
  last += 1
  last
}

fn main() {
  var last = 0, pairs = Chunks<Int>(2), windows = Windows<List<Int>>(2)

  // An adaptor's `next` steps a source too, so adaptors compose by nesting.
  found = lazy.collect(() => windows.next(() => pairs.next(() => count_up(edit last))), limit: 2)
  Console.print("{found}")  // [[[1, 2], [3, 4]], [[3, 4], [5, 6]]]
  Console.print("{last}")  // 6
}
```

An adaptor holds only data. You keep the source's state, and hand in its step, called `pull` below,
with each request. That can be any closure, such as `() => words.next()` or
`() => queue.pop_front()`. To change items on the way, write `() => words.next().map(f)`, unless `f`
can fail (see Pausing and failures). demo/main.stet gathers a log into sessions, and windows an
endless signal.

## The adaptors
Each request but `next_at` returns none when there's no more output.

| Make one | Ask it | For | It holds |
|-|-|-|-|
| `Chunks<T>(size)` | `next(pull)` | A list of `size` items. The last may be shorter, and none is empty | The chunk |
| `Windows<T>(size, stride)` | `next(pull)` | A copy of each full window. The stride is 1 if it's left out, and may be more than the size | Under twice the window |
| | `next_with(pull, summarize)` | What `summarize` makes of the window, which it borrows | |
| `Groups<K, T>()` | `next(pull, key_of)` | A `Group { key, items }` of neighbours with equal keys | The group, and one item |
| `Sessions<K, T>(idle_gap, longest_span, most_items)` | `next(pull, key_of, time_of)` | A `Session { key, items, start, end, reason }` of one key's items, however the keys are mixed. The last two limits may be left out | The sessions not given yet, one item and one time |
| | `next_at(time)` | The next closed session once the clock has moved on to `time`, or none if there's none for now | |
| `Split<T>()` | `next(pull, is_separator)` | A list of the items before the next separator. Empty pieces are kept, so n separators give n + 1 pieces | The piece, and one item |
| `Interleave(source_count)` | `next(number => …)` | An item from each source in turn, numbered from 0. One that ends drops out | A number for each source |
| `Scan<V, T>(initial)` | `next(pull, combine)` | The running value after each item, which is also in `.value` | The value, and one item |
| | `next_with(pull, update)` | What `update` returns, having edited the value in place | |
| `Zip<A, B>()` | `next(pull_left, pull_right)` | A pair. Where only one source has ended, it fails with `UnequalLengths { shorter, paired }` | One item from each |

- `lazy.collect(pull, limit)` makes a list of the output, or of its start if there's a limit.
  `lazy.collect_into(edit list, pull, limit)` adds to a list of yours until it has `limit` items.
- `lazy.next_where(pull, is_wanted)` skips output, such as empty pieces or a short last chunk.
- `zip.into_unpaired()` returns the extra item that showed a mismatch. For three sources, zip a Zip
  with the third.
- A size or a stride below 1 panics. Test one that comes from outside with `lazy.Length.of(n)`.
- Items may borrow, as a Str does, and only `Windows.next` needs to copy them. Keys, running values
  and what `next_with` returns have to own their data. A `must finish` type can't be an item.

## Sessions
```stet
var lines = log.split('\n'), sessions = Sessions<Text, Str>(idle_gap: 30, most_items: 1000)
while sessions.next(() => lines.next(), visitor_of, minute_of) is some(session) {
  Console.print("{session.key}: {session.items.size} lines, {session.reason.name}")
}
```

A time is any Int, in any unit. The *clock* is the greatest time so far, and an item with an earlier
time counts as happening at the clock. A session's `start` and `end` are the clock at its first and
last items. For each item, in this order:
1. The clock moves on.
2. Every open session, whatever its key, closes as `:idle` if the clock is more than `idle_gap` past
   its end, or else as `:too_long` if it's more than `longest_span` past its start.
3. The item joins its key's open session, or starts one.
4. If that session now has `most_items`, it closes as `:full`.

When the source ends, the rest close as `:source_ended`. Sessions come out in the order in which
they closed, and those that close together in the order of their first items.

- **One wildly future time closes every open session as idle, and the clock stays there.** Until the
  real times catch up, each later item counts as happening at that time. So no session goes idle or
  gets too long: each key's items pile up in memory until its session is full or the source ends. If
  you can't trust your times, follow one rule: **for a time that you don't believe, have `time_of`
  return the earliest that you would believe,** such as when the log began. That item then counts as
  happening at the clock, or at that earliest time if the clock hasn't reached it.
- While the source gives no item, no session goes idle unless you give the time.
- A key has to be copyable, and something that a Map can have as a key, so it can't be a float.
- A negative gap or span panics, and so does a `most_items` below 1. Test one that comes from
  outside with `lazy.TimeSpan.of(n)` or `lazy.Length.of(n)`.

### Following a live log
`next_at(time)` gives the time now, in the items' unit, and takes steps 1 and 2 alone. It isn't an
item, so it starts no session and changes no session's items or end. It returns the next closed
session, or none if there's none for now, which isn't the end. Repeat it until it returns none, or
go back to `next`, which gives the other closed sessions before it reads any more.

- **A time that runs ahead of the log's own can cut a visit short.** Its session closes, though a
  line that would have joined it is still on its way, and that line starts another. The clock never
  goes back, so lines with earlier times also count as happening at the time that you gave. Give the
  time only when you've read all that the log has, and take off an `allowed_delay` that covers how
  late a line can be written and how far the two clocks can differ. A time in the wrong unit can be
  a wildly future one.
- If a key or time function has failed, its item is kept, and counts before any time that you give
  meanwhile. That time waits until `next` has placed the item, and takes effect before the source is
  asked again. Until then you get the sessions that have closed, and the others stay open. A time
  doesn't wait for lines that are still unread, so give it when the source has no line, and not
  after every failure.
- Times that wait count as one, the greatest. That may change a session's reason or its place in the
  order, but never its items, start or end.
- Sessions that had already closed come first, whatever closed them.

Your `next_line` fails with NoLineYet while there's no new line. This is demo/live_log.stet:

```stet
// Follows a live log. Copy this into your program, and give Line the fields that you need.
import lazy { Session, Sessions }
import tasks

pub data Line { visitor: Text, second: Int }
pub data NoLineYet {}

// A time is believed from when the log began, up to `margin` seconds ahead of the time of day.
pub data BelievedTimes { log_began: Int, margin: Int }

pub fn BelievedTimes.time_of(self, line: Line) -> Int {
  believed_time(line.second, @log_began, Clock.now().seconds() + @margin)
}

pub fn believed_time(time: Int, earliest: Int, latest: Int) -> Int {
  if earliest <= time <= latest { time } else { earliest }
}

// Reports each visit as it closes, until the log ends, or the task is canceled or out of time.
pub fn follow<E>(
  edit sessions: Sessions<Text, Line>,
  believed: BelievedTimes,
  allowed_delay: Int,
  next_line: fn() -> Line? fails E | NoLineYet,
  report: fn(Session<Text, Line>) fails E,
) fails E {
  while tasks.yield_now() {
    // Read the time before the log, so that no line from before `now` can still be unread.
    now = Clock.now().seconds() - allowed_delay
    session = sessions.next(
      // One request can read a busy log for ever, so look for a cancel before each line too.
      () => if tasks.yield_now() { next_line() } else { fail NoLineYet {} },
      line => line.visitor,
      line => believed.time_of(line),
    ) catch NoLineYet {
      if tasks.is_canceled() { break }  // Lines may be unread, so the time mustn't be given.
      quiet = sessions.next_at(now) else {
        _ = tasks.sleep(10s)
        continue
      }

      some(quiet)
    }

    // The visit has left `sessions`, so a cancel mustn't cut its report short.
    visit = session else break
    as_cleanup(() => report(visit))
  }
}

pub fn report_the_rest<E>(
  edit sessions: Sessions<Text, Line>,
  believed: BelievedTimes,
  report: fn(Session<Text, Line>) fails E,
) fails E {
  while sessions.next(() => none, line => line.visitor, line => believed.time_of(line))
      is some(visit) {
    report(visit)
  }
}
```

**Give the time only when every line so far has reached the sessions.** The loop takes NoLineYet to
mean that, so `next_line` mustn't read through an adaptor that can hold lines back. No
`allowed_delay` makes up for one, since it holds them for as long as a log is quiet.
- Chunks, Groups, Split and Windows hold the lines of an unfinished chunk, group, piece or window,
  and another Sessions holds those of its open sessions. Use them on each visit's `items` instead,
  or don't give the time.
- Zip and Interleave leave one source's lines waiting while another has none. See Following two live
  logs.
- Scan and `Windows(1)` are safe, since they pass each line on before they ask for another.

The loop doesn't believe a line that's from before `log_began`, or more than `margin` seconds ahead
of the time of day. A line within the margin does move the clock, so keep that well under the gap.

### Stopping the loop
The loop stops when the log ends, or when its task is canceled or out of time. A report that has
begun then has up to 5 s to finish. If `next_line` has a loop of its own, as it does if it skips
lines with `next_where`, look for a cancel in there too.

Stopping leaves the other visits in `sessions`, so make that outside the work that's canceled, such
as before `tasks.within`. Afterwards, run the loop again to carry on, or hand in an ended source to
get them all. Those that were still open come as `:source_ended`. Do this outside the canceled work
too, where `report` can still wait and save. `report_the_rest` does that.

### Following two live logs
In an Interleave, a quiet log keeps its turn, and the other's lines go unread. So merge the logs by
time instead. With demo/two_logs.stet and `var feeds = [Feed {}, Feed {}]`, the loop's
`next_line` is `() => earliest_line(edit feeds, believed, number => logs[number].next_line())`.
- When the loop is stopped, a feed may still hold a line. To get the rest of the visits, set each
  feed's `has_ended`, and hand in that same call in place of `none`.
- The logs share one clock. A line that turns up after a later one from the other log has been
  passed on counts as happening at that later time, whatever `allowed_delay` is.

## Pausing and failures
To pause, stop asking. A copy of the adaptors and the source's state resumes from the same place.

A source may fail, and so may a function that you hand to an adaptor. The failure reaches you, the
adaptor keeps what it has read, and asking again carries on. Two things aren't undone or kept: the
edits that Scan's `update` made before it failed, and the list that `collect` was building. Use
`collect_into` if you mean to resume.

An adaptor can only keep an item that has reached it. If `pull` takes an item and then fails, as
`() => words.next().map(f)` does when `f` fails, asking again carries on without that item. To have
`f` tried again, let a window of one hold the item. With `singles = Windows<T>(1)`, the step is
`() => singles.next_with(() => words.next(), one => f(one[0]))`.

Asking again doesn't help in these cases:
- **A source has returned none.** That's its end, even if it's a queue that you fill again. If more
  may come, have the step fail instead.
- **A source is broken for good.** Hand in `() => none` in its place, to get the unfinished chunk,
  group or piece, or every open session. In a stack, hand it to the innermost adaptor, or what that
  one holds is left out. But a zip would take that for a mismatch, so if the innermost is a zip,
  hand it to the adaptor just above the zip, as after a mismatch.
- **Your function always fails on some item,** such as a malformed line. The item is never skipped,
  so hand in a function that has an answer for it.
- **A zip has found a mismatch.** Every later request fails in the same way. To get everything
  that's held above it, hand `() => none` in the zip's place to the adaptor just above it, and ask
  the outermost adaptor until it returns none. For chunks of a zip, that's
  `chunks.next(() => none)`. Ending a source or a zip may make a zip further up report a mismatch,
  so do this for each in turn, from the innermost outwards. `zip.into_unpaired()` gives what the zip
  itself holds.

## What's proved
The laws in laws/ cover a source of any finite length, with failures of the source or of your
functions anywhere along the way.
- Collecting an adaptor's output gives exactly what the same job on a whole list would, and always
  finishes. That's if you use `collect_into`, call it again after each failure, and stop at a zip's
  mismatch.
- A request never panics. For Sessions that's only tested, and its rules below are proved for the
  calls that don't panic.
- A failure of your function always reaches you. Nothing else makes a request fail, except a zip's
  mismatch.
- A chunk, a window or a running value is given without pulling past its last item, a piece without
  pulling past its separator, and a group after one item more, which starts the next group. No
  adaptor asks a source again after its end.
- A group's key is its first item's, even where a later one is equal but different, as -0.0 is to
  0.0. A NaN key groups nothing.
- Interleave pulls only the item that it returns, and asks no source before its turn. A source that
  fails keeps its turn.
- Zip asks its left source first, gives every pair, and pulls nothing beyond the pair in hand. It
  reports a mismatch exactly when it reaches one, and from then on without reading. `into_unpaired`
  returns just what was pulled and never paired.
- Between requests, no adaptor holds more items than the table says, and it has no other state that
  can grow.
- `collect` and `collect_into` give the source's items in order, and stop at the limit or the end
  without asking again. `collect_into` loses no item to a failure. `next_where` gives the first
  wanted item, pulls nothing after it, and never drops a wanted one.

For Sessions, with any limits and any times:
- You get exactly the sessions of the four steps above, with their keys, items, starts, ends and
  reasons, in order, and all of them before `next` returns none. A time that you give takes steps 1
  and 2 alone, after every item that had been pulled and before the next. Times that wait for the
  same item count as one, the greatest.
- Between requests, every item that has been pulled is in a session, unless the latest call of your
  key or time function failed.
- By the end, the sessions have had just the items, starts and ends that they would if neither
  function had failed, and you'd given the same times between the same pulls.
- By the end, each item has been in exactly one session: joining a key's sessions gives just that
  key's items, in order.
- If a closed session is waiting, `next` gives it without asking the source. `next` also stops
  pulling as soon as an item closes a session, but that's proved only if you never give the time.
- `next_at` starts no session, leaves each one that's within its limits open and unchanged, and
  closes the rest, unless the time has to wait. It returns none just when every closed session has
  been given.
- `next_at` always finishes, has no source to read, and doesn't end the adaptor or drop an item.
- Nothing is kept for a key once its sessions have been given.

Where the proofs stop:
- They use one item type, a record of two Ints. One is the key or the separator's mark, and the
  other is the time. The law about which key a group keeps uses floats. The scan is one that appends
  each item to a list.
- They run one adaptor at a time, on sources that end and that fail only so many times. `collect`
  and `next_where` are proved on such a source, and not on an adaptor.
- Their sources fail before taking an item, and Scan's `update` fails before editing the value.
- They count items and not bytes, so they don't see a list's spare room, or what a request holds
  while it runs.

## What's only tested
- Other item types and functions, endless sources, stacked adaptors, and resuming from a copy.
- That a function you hand in is called once for each item or window, and again only if it failed.
- That Sessions panics on a bad limit and on no other input, and that a key which keeps failing
  doesn't hold back the sessions that its item's time closed.
- The loop for a live log, which tests/sessions_live.tests runs on a simulated day of 30 visits. Each
  comes whole, within one wait of the gap and the allowed delay having passed. It's also run on
  wild times, on two logs, and with a stop at any moment. test/live_loop.stet stops it on the real
  clock, on quiet and busy logs, and gives it three million lines. test/readme.sh checks that the
  code printed here is the code that's tested, in demo/live_log.stet.
- The advice on a broken source and on a zip's mismatch.
- That a program which gives Sessions its own types can be released (test/importer.sh).
- Memory in bytes: test/memory.stet makes 20 million requests of each adaptor, with a source that
  keeps failing, and the process's peak may grow by 8 MB in all. It also checks that skipped items
  aren't gathered, and that a large chunk, group or piece, or a crowd of sessions, takes its room
  with it.
- Scale: test/large.stet runs 20 million items through each adaptor but Sessions, in pieces of 8 and
  of a million. That took under 10 ns an item when it was timed.
- What an item costs Sessions, which keeps a hash map and a sorted index. test/many_sessions.stet
  runs ten million items with 100,000 sessions open, and the peak may grow by 4 MB after the first
  tenth. That took about 200 ns an item, and 22 MB in all, when it was timed.
- What giving the time costs. test/quiet_sessions.stet gives it ten million times with 100,000
  sessions open, and the peak may grow by 4 MB. That took under 10 ns each when it was timed.

## What's checked at run time
A size or a stride below 1 panics, as does a negative limit, source count, gap or span. So would
a zip's count of pairs, or Sessions' count of items, if it overflowed an Int.
