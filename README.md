# lazy
This package reshapes a sequence while it's still being read. Its adaptors gather a log into
sessions, cut chunks, slide windows, group, split, interleave, scan and zip. They work on any items,
and read only as much input as the answer needs.

## Turning a log into visits
Make a program with `stet new DIR tool empty`, and in its folder add the package with
`stet add PATH_TO_THIS_FOLDER you/lazy`. Put this in src/main.stet, and run it with `stet run`:

```stet
import you/lazy { Sessions }

data Hit { minute: Int, visitor: Text, page: Text }

fn main() {
  var log = Deque.of([
    Hit { minute: 0, visitor: "ann", page: "home" },
    Hit { minute: 1, visitor: "bob", page: "home" },
    Hit { minute: 4, visitor: "ann", page: "prices" },
    Hit { minute: 50, visitor: "ann", page: "order" },
  ])

  // A visit is over once its visitor has been quiet for more than 30 minutes.
  var visits = Sessions<Text, Hit>(idle_gap: 30)
  while visits.next(() => log.pop_front(), hit => hit.visitor, hit => hit.minute) is some(visit) {
    pages = visit.items.map(hit => hit.page).join(", ")
    Console.print("{visit.key}, {visit.start} to {visit.end}: {pages} ({visit.reason.name})")
  }
}
```
```text
ann, 0 to 4: home, prices (idle)
bob, 1 to 1: home (idle)
ann, 50 to 50: order (source_ended)
```

## The adaptors
An adaptor holds only data. You keep the source's state, and hand in its step, called `pull` below,
with each request. This program stacks two adaptors on an endless source:

```stet
import you/lazy { Chunks, Windows }

// A source is a state and a function that steps it. It returns none at its end, if it has one.
fn count_up(edit last: Int) -> Int? {
  last += 1
  last
}

fn main() {
  var last = 0, pairs = Chunks<Int>(2), windows = Windows<List<Int>>(2)

  // An adaptor's `next` steps a source too, so adaptors compose by nesting.
  found = lazy.collect(() => windows.next(() => pairs.next(() => count_up(edit last))), limit: 2)
  Console.print("{found} took {last} items")
}
```
```text
[[[1, 2], [3, 4]], [[3, 4], [5, 6]]] took 6 items
```

Each request but `next_at` returns none when there's no more output.

| Make one | Ask it | For | It holds |
|-|-|-|-|
| `Chunks<T>(size)` | `next(pull)` | A list of `size` items. The last may be shorter, and none is empty | The chunk |
| `Windows<T>(size, stride)` | `next(pull)` | A copy of each full window. The stride is 1 if it's left out, and may be more than the size | Under twice the window |
| | `next_with(pull, summarize)` | What `summarize` makes of the window, which it borrows | |
| `Groups<K, T>()` | `next(pull, key_of)` | A `Group { key, items }` of neighbours with equal keys | The group, and one item |
| `Sessions<K, T>(idle_gap, longest_span, most_items)` | `next(pull, key_of, time_of)` | A `Session { key, items, start, end, reason }` of one key's items, however the keys are mixed. The last two limits may be left out | The sessions not given yet, one item and one time |
| | `next_at(time)` | The next closed session once the clock has moved on to `time`, or none if there's none for now | |
| `Split<T>()` | `next(pull, is_separator)` | A list of the items before the next separator. Empty pieces are kept, so n separators give n + 1 pieces | The piece, and one item |
| `Interleave(source_count)` | `next(number => …)` | An item from each source in turn, numbered from 0. One that ends drops out | A number for each source |
| `Scan<V, T>(initial)` | `next(pull, combine)` | The running value after each item, which is also in `.value` | The value, and one item |
| | `next_with(pull, update)` | What `update` returns, having edited the value in place | |
| `Zip<A, B>()` | `next(pull_left, pull_right)` | A pair. Where only one source has ended, it fails with `UnequalLengths { shorter, paired }` | One item from each |

- `lazy.collect(pull, limit)` makes a list of the output, or of its start if there's a limit.
  `lazy.collect_into(edit list, pull, limit)` adds to a list of yours until it has `limit` items.
- `lazy.next_where(pull, is_wanted)` skips output, such as empty pieces or a short last chunk.
- `zip.into_unpaired()` returns the extra item that showed a mismatch. For three sources, zip a Zip
  with the third.
- A size, stride or `most_items` below 1 panics, and so does a negative limit, source count, gap or
  span. Test a number from outside with `lazy.Length.of(n)` or `lazy.TimeSpan.of(n)`.
- Items may borrow, as a Str does, and only `Windows.next` needs to copy them. Keys, running values
  and what `next_with` returns have to own their data. A `must finish` type can't be an item.

## When a session closes
A time is any Int, in any unit. A key is anything copyable that a Map can have as a key, so it can't
be a float. The *clock* is the greatest time so far, and an item with an earlier time counts as
happening at the clock. A session's `start` and `end` are the clock at its first and last items.
Each item takes these four steps:
1. The clock moves on.
2. Every open session, whatever its key, closes as `:idle` if the clock is more than `idle_gap` past
   its end, or else as `:too_long` if it's more than `longest_span` past its start.
3. The item joins its key's open session, or starts one.
4. If that session now has `most_items`, it closes as `:full`.

When the source ends, the rest close as `:source_ended`. Sessions come out in the order in which
they closed, and those that close together come in the order of their first items.

While the source is quiet, no session closes unless you give the time with `next_at(time)`, which
takes steps 1 and 2 alone. Repeat it until it returns none, or go back to `next`, which gives the
other closed sessions before it reads any more.

The clock never goes back, so one wildly future time closes every open session. Until the real times
catch up, later items then pile up in sessions that neither go idle nor get too long. **For a time
that you don't believe, have `time_of` return the earliest that you would,** such as when the log
began.

## Pausing and failures
To pause, stop asking. A copy of the adaptors and the source's state resumes from the same place. A
source that returns none has ended for good, so if more may come, have its step fail instead.

When a source or one of your functions fails, the failure reaches you, the adaptor keeps what it has
read, and asking again carries on. A function that failed gets the same item again. The item is
never skipped, so if it always fails, hand in a function that has an answer for it.

A failure doesn't undo the edits that Scan's `update` has made. It drops the list that `collect` was
building, so use `collect_into` if you mean to resume. It also loses an item that `pull` had already
taken, as `() => words.next().map(f)` does if `f` fails. To have `f` tried again, let
`singles = Windows<T>(1)` hold the item: `singles.next_with(() => words.next(), one => f(one[0]))`.

If a source is broken for good, hand in `() => none` in its place, to get the unfinished chunk,
group or piece, or every open session. In a stack, hand it to the innermost adaptor, and ask the
outermost until it returns none.

A zip would take that for a mismatch, and after a mismatch its every request fails in the same way.
So hand `() => none` in the zip's place to the adaptor just above it, as in
`chunks.next(() => none)`. If that gives a zip further up a mismatch, do the same for each in turn,
from the innermost outwards.

## Following a live log
A live log needs a loop that gives the time whenever there's no new line. Save this one, which is
demo/live_log.stet, as src/live_log.stet:

```stet
// Follows a live log. Copy this into your program, and give Line the fields that you need.
import you/lazy { Session, Sessions }
import tasks

pub data Line { visitor: Text, second: Int }
pub data NoLineYet {}

// A time is believed from when the log began, up to `margin` seconds ahead of the time of day.
pub data BelievedTimes { log_began: Int, margin: Int }

pub fn BelievedTimes.time_of(self, line: Line) -> Int {
  believed_time(line.second, @log_began, Clock.now().seconds() + @margin)
}

pub fn believed_time(time: Int, earliest: Int, latest: Int) -> Int {
  if earliest <= time <= latest { time } else { earliest }
}

// Reports each visit as it closes, until the log ends, or the task is canceled or out of time.
pub fn follow<E>(
  edit sessions: Sessions<Text, Line>,
  believed: BelievedTimes,
  allowed_delay: Int,
  next_line: fn() -> Line? fails E | NoLineYet,
  report: fn(Session<Text, Line>) fails E,
) fails E {
  while tasks.yield_now() {
    // Read the time before the log, so that no line from before `now` can still be unread.
    now = Clock.now().seconds() - allowed_delay
    session = sessions.next(
      // One request can read a busy log for ever, so look for a cancel before each line too.
      () => if tasks.yield_now() { next_line() } else { fail NoLineYet {} },
      line => line.visitor,
      line => believed.time_of(line),
    ) catch NoLineYet {
      if tasks.is_canceled() { break }  // Lines may be unread, so the time mustn't be given.
      quiet = sessions.next_at(now) else {
        _ = tasks.sleep(10s)
        continue
      }

      some(quiet)
    }

    // The visit has left `sessions`, so a cancel mustn't cut its report short.
    visit = session else break
    as_cleanup(() => report(visit))
  }
}

pub fn report_the_rest<E>(
  edit sessions: Sessions<Text, Line>,
  believed: BelievedTimes,
  report: fn(Session<Text, Line>) fails E,
) fails E {
  while sessions.next(() => none, line => line.visitor, line => believed.time_of(line))
      is some(visit) {
    report(visit)
  }
}
```

This program follows a log for a second, and then reports the visits that were still open. Its log
is a queue, where yours would read a file. Either one fails with NoLineYet while it has no line.

```stet
import tasks
import you/lazy { Session, Sessions }
import ./live_log { BelievedTimes, Line, NoLineYet, follow, report_the_rest }

fn next_line(edit log: Deque<Line>) -> Line? { some(log.pop_front() else fail NoLineYet {}) }
fn report(visit: Session<Text, Line>) { Console.print("{visit.key}: {visit.reason.name}") }

fn main() {
  now = Clock.now().seconds()
  believed = BelievedTimes { log_began: now - 3600, margin: 60 }
  var sessions = Sessions<Text, Line>(idle_gap: 1800), log = Deque<Line>()
  log.push_back(Line { visitor: "ann", second: now - 2000 })
  log.push_back(Line { visitor: "bob", second: now - 1000 })
  _ = tasks.within(1s, () => {
    follow(edit sessions, believed, allowed_delay: 5, () => next_line(edit log), report)
  })

  report_the_rest(edit sessions, believed, report)
}
```
```text
ann: idle
bob: source_ended
```

**Choosing the numbers.** A time that runs ahead of the log's own can close a visit while one of its
lines is still on the way. So make `allowed_delay` cover how late a line can be written, and how far
the two clocks can differ. A line within `margin` moves the clock, so keep that well under the gap.

**Giving the time.** Give it only when every line so far has reached the sessions, which the loop
takes NoLineYet to mean. So `next_line` may read through Scan or `Windows(1)`, but not through the
other adaptors, which can hold lines back for as long as a log is quiet. Use those on each visit's
`items` instead.

**After a key or time function fails.** A time that you give then waits until `next` has placed that
item, and takes effect before the next pull. Meanwhile you get the sessions that have closed, and
the others stay open. Times that wait count as one, the greatest, which may change a session's
reason or its place in the order.

**Stopping.** A report that has begun gets up to 5 s to finish. The other visits stay in `sessions`,
so make that outside the work that's canceled. Afterwards, and also outside it, call `follow` to
carry on or `report_the_rest` to finish. If `next_line` has a loop of its own, as `next_where` does,
look for a cancel in there too.

**Following two logs.** Merge them by time with demo/two_logs.stet, which you can copy too. With
`var feeds = [Feed {}, Feed {}]`, the loop's `next_line` is
`() => earliest_line(edit feeds, believed, number => next_line(edit logs[number]))`. A feed may
still hold a line when you stop, so to finish, set each feed's `has_ended` and call `follow` again.
The logs share one clock. A line that turns up after a later one from the other log has been passed
on counts as happening at that later time, whatever `allowed_delay` is.

## What's proved
The laws in laws/ cover a source of any finite length, with failures anywhere along the way.
- Collecting an adaptor's output gives exactly what the same job on a whole list would, and always
  finishes, if you call `collect_into` again after each failure and stop at a zip's mismatch.
- Your failures always reach you, and only they or a mismatch make a request fail. A request never
  panics, except that Sessions' laws cover just the calls that don't.
- A chunk, window, piece, pair, interleaved item or running value is given without pulling more than
  it needs, and a group takes one item more. No adaptor asks a source again after its end, or holds
  more items between requests than the table says.
- A group's key is its first item's, and a NaN key groups nothing. An interleaved source that fails
  keeps its turn. A zip asks its left source first, reports a mismatch exactly when it reaches one,
  and then reads no more. `into_unpaired` returns just what it never paired.
- `collect`, `collect_into` and `next_where` give the right items, and pull nothing after them.
- Sessions gives exactly the sessions of the four steps, in order, with any limits and any times
  that you give. By the end, each item has been in exactly one. Given the same times between the
  same pulls, a failing key or time function changes no session's items, start or end.
- `next` gives a waiting session without asking the source. If you never give the time, it stops
  pulling as soon as an item closes a session. `next_at` always finishes, starts no session, drops
  no item, and leaves each session that's within its limits open and unchanged.

The proofs run one adaptor or helper at a time. Their items are records of two Ints, and their scan
appends to a list. Their sources fail only so many times, and before taking an item, and `update`
fails before it edits. They count the items that are held, and not bytes.

## What's only tested
- The tests try other item types and functions, endless sources, stacked adaptors, and resuming from
  a copy. They check that your function is called once for each item, and again only if it failed.
- They check that Sessions panics on a bad limit and on no other input. Its count of items, like a
  zip's count of pairs, would also panic if it overflowed an Int.
- This page's programs are run as printed, and its advice on failures is tested. The live loop is
  run on quiet and busy logs, on wild times, on two logs, and with a stop at any moment.
- The scripts in test/ check that memory stays flat over millions of items, and that an importing
  program can be released. When they were timed, an item took Sessions about 200 ns with 100,000
  sessions open. Giving the time took about 10 ns, as did an item in any other adaptor.
