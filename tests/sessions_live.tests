// README.md's way to follow a live log, on a simulated quiet site.
import lazy { Session }
import random
import tasks
import ../demo/live_log { Line, LiveLog }
import ./live_helpers { Site, Visit, day, gap, line_at, margin, visits_of_whole_log }

test "each of a quiet day's visits comes whole, within one wait of being over" {
  start = Clock.now().seconds()
  var rng = random.new(3), lines = List<Line>()
  for visitor in 0..30 {
    var second = start + rng.below(day)
    for _ in 0..4 {
      lines.push(Line { visitor: "{visitor}", second, arrives: second + 5 })
      second += if rng.below(3) == 0 { gap } else { rng.below(gap) }
    }
  }

  lines.sort_by(line => line.second)
  var log = LiveLog { lines: Deque.of(lines), closes: start + 2 * day }
  var site = Site(log_began: start - day, allowed_delay: 5), visitors = List<Text>()
  site.run_loop(
    () => log.next_line(),
    visit => {
      expect visit.items == lines.filter(line => line.visitor == visit.key)
      expect visit.reason == :idle and 0 < Clock.now().seconds() - 5 - (visit.end + gap) <= 10
      visitors.push(visit.key)
    },
  )

  expect visitors.sorted() == List.filled_by(30, visitor => "{visitor}").sorted()
}

// A visitor's first line is there from the start. The second is just within the gap, and turns up a
// minute late.
fn visit_sizes(allowed_delay: Int) -> List<Int> {
  start = Clock.now().seconds()
  lines =
    [0, gap].map(after => Line { visitor: "a", second: start - 60 + after, arrives: start + after })
  var log = LiveLog { lines: Deque.of(lines), closes: start + day }
  var site = Site(log_began: start - day, allowed_delay: allowed_delay)
  site.visits(() => log.next_line()).map(visit => visit.items.size)
}

test "a time that runs ahead of the log's own cuts a visit short" {
  expect visit_sizes(allowed_delay: 60) == [2]
  expect visit_sizes(allowed_delay: 0) == [1, 1]
}

test "a line that's stamped in milliseconds doesn't silence the loop" {
  start = Clock.now().seconds()
  var lines = List.filled_by(20, hour => line_at("a", start + hour * 3600))
  lines[5].second *= 1000
  var log = LiveLog { lines: Deque.of(lines), closes: start + day }
  var site = Site(log_began: start - day)
  expect site.visits(() => log.next_line()).count(visit => visit.reason == :idle) == 20
}

test "a line is believed up to the margin, and no further" {
  began = Clock.now().seconds()
  ahead = each(margin, margin + 1)
  visits = visits_of([Line { ..line_at("a", began), second: began + ahead }], began, reading: 0s)
  expect visits.map(visit => visit.start - began) == [if ahead == margin { margin } else { 0 }]
}

// The visits of a log that began at `began`. Each try at reading a line takes `reading`.
fn visits_of(lines: [Line], began: Int, reading: Duration) -> List<Visit> {
  var log = LiveLog { lines: Deque.of(lines), closes: began + (lines.size + 1) * 2 * gap }
  var site = Site(began)
  site.visits(() => {
    _ = Timer.sleep(reading)
    log.next_line()
  })
}

type Visitor = Int where 0 <= it <= 2
type Pause = Int where 0 <= it <= 4

// A line with a stamp is from the visitor x, and gives that in place of its true time.
test "wild times, wherever they come, change nobody else's visits and give none a wild date" (
  steps: List<(Visitor, Pause, Int?)>,
) {
  began = Clock.now().seconds()
  var lines = List<Line>(), second = began
  for (visitor, pause, stamp) in steps {
    if stamp is some(time) and began <= time <= began + 365 * day { continue }  // It isn't wild.
    second += pause * gap / 3
    line = line_at(if stamp is none { "{visitor}" } else { "x" }, second)
    lines.push(Line { ..line, second: stamp else second })
  }

  // A slow reader stays in one request while the time of day moves far on.
  visits = visits_of(lines, began, reading: each(0s, 10m))
  expect visits.sum(visit => visit.items.size) == lines.size
  for visit in visits {
    expect visit.reason == :idle and began <= visit.start <= visit.end <= Clock.now().seconds()
  }

  for visit in visits_of_whole_log(lines.filter(line => line.visitor != "x")) {
    expect visits.has(Session { ..visit, reason: :idle })
  }
}

test "the loop stops at its deadline on an empty queue" {
  started = Clock.monotonic()
  var log = LiveLog { lines: Deque() }, site = Site(log_began: 0), tries = 0
  _ = tasks.within(
    1s,
    () => site.run_loop(
      () => {
        tries += 1
        if tries > 1000 { panic("the loop is spinning") }
        log.next_line()
      },
      _ => panic("there's no visit"),
    ),
  )

  expect Clock.monotonic() - started == 1s
}

type Seconds = Int where 0 <= it <= 30

// Reading a line and reporting a visit each take time here, so the stop can come during either.
test "whenever the loop is stopped, it's prompt, and no line that it has read is lost" (
  steps: List<(Visitor, Pause)>,
  stop_after: Seconds,
) {
  began = Clock.now().seconds()
  var log = LiveLog { lines: Deque() }, second = began
  for (visitor, pause) in steps {
    second += pause
    log.lines.push_back(line_at("{visitor}", second))
  }

  var site = Site(began, idle_gap: 3), reported = 0
  limit = Duration.from_seconds(stop_after)
  started = Clock.monotonic()
  stop(
    each(Stop.all),
    limit,
    () => site.run_loop(
      () => {
        _ = Timer.sleep(300ms)
        log.next_line()
      },
      visit => {
        if Timer.sleep(2s) is :woke { reported += visit.items.size }
      },
    ),
  )

  expect limit <= Clock.monotonic() - started <= limit + 2s
  reported += site.rest().sum(visit => visit.items.size)
  expect reported == steps.size - log.lines.size
}

type Stop = deadline | cancel

fn stop(how: Stop, limit: Duration, work: fn()) {
  match how {
    :deadline => _ = tasks.within(limit, work)
    :cancel => tasks.cancel_when(work, () => { _ = Timer.sleep(limit) })
  }
}

test "a loop that's stopped with lines unread can carry on, and splits no visit" {
  began = Clock.now().seconds() - day
  lines = List.filled_by(5, number => line_at("a", began + number))
  var log = LiveLog { lines: Deque.of(lines) }, site = Site(began)
  var visits = List<Visit>()
  how = each(Stop.all)
  for _ in 0..2 {
    stop(
      how,
      1s,
      () => site.run_loop(
        () => {
          _ = Timer.sleep(300ms)
          log.next_line()
        },
        visit => visits.push(visit),
      ),
    )
  }

  expect visits == [Session { key: "a", items: lines, start: began, end: began + 4, reason: :idle }]
}

test "the visits that are open at the deadline come afterwards, as if the log had ended" {
  now = Clock.now().seconds()
  lines = [line_at("b", now - 2), line_at("a", now - 1), line_at("b", now)]
  var log = LiveLog { lines: Deque.of(lines) }, site = Site(log_began: now - day)
  stop(:deadline, 1s, () => { expect site.visits(() => log.next_line()).is_empty() })
  expect site.rest() == [
    Visit {
      key: "b",
      items: [lines[0], lines[2]],
      start: now - 2,
      end: now,
      reason: :source_ended,
    },
    Visit { key: "a", items: [lines[1]], start: now - 1, end: now - 1, reason: :source_ended },
  ]
}
