// README.md's way to follow a live log, on a simulated quiet site.
import lazy { Session }
import random
import tasks
import ../demo/live_log { Line }
import ./live_helpers { Arrival, FakeLog, Pause, Site, Visit, Visitor, day, gap, line_at, on_time }

test "each of a quiet day's visits comes whole, within one wait of being over" {
  start = Clock.now().seconds()
  var rng = random.new(3), lines = List<Line>()
  for visitor in 0..30 {
    var second = start + rng.below(day)
    for _ in 0..4 {
      lines.push(line_at("{visitor}", second))
      second += if rng.below(3) == 0 { gap } else { rng.below(gap) }
    }
  }

  lines.sort_by(line => line.second)
  arrivals = lines.map(line => Arrival { line, second: line.second + 5 })
  var log = FakeLog(arrivals, closes: start + 2 * day)
  var site = Site(log_began: start - day, allowed_delay: 5), visitors = List<Text>()
  site.run_loop(
    () => log.next_line(),
    visit => {
      expect visit.items == lines.filter(line => line.visitor == visit.key)
      expect visit.reason == :idle and 0 < Clock.now().seconds() - 5 - (visit.end + gap) <= 10
      visitors.push(visit.key)
    },
  )

  expect visitors.sorted() == List.filled_by(30, visitor => "{visitor}").sorted()
}

// A visitor's first line is there from the start. The second is just within the gap, and turns up a
// minute late.
fn visit_sizes(allowed_delay: Int) -> List<Int> {
  start = Clock.now().seconds()
  arrivals =
    [0, gap].map(after => Arrival { line: line_at("a", start - 60 + after), second: start + after })
  var log = FakeLog(arrivals, closes: start + day)
  var site = Site(log_began: start - day, allowed_delay: allowed_delay)
  site.visits(() => log.next_line()).map(visit => visit.items.size)
}

test "a time that runs ahead of the log's own cuts a visit short" {
  expect visit_sizes(allowed_delay: 60) == [2]
  expect visit_sizes(allowed_delay: 0) == [1, 1]
}

test "the loop stops at its deadline on an empty queue" {
  started = Clock.monotonic()
  var log = FakeLog([]), site = Site(log_began: 0), tries = 0
  _ = tasks.within(
    1s,
    () => site.run_loop(
      () => {
        tries += 1
        if tries > 1000 { panic("the loop is spinning") }
        log.next_line()
      },
      _ => panic("there's no visit"),
    ),
  )

  expect Clock.monotonic() - started == 1s
}

type Seconds = Int where 0 <= it <= 30

// Reading a line and reporting a visit each take time here, so the stop can come during either.
test "whenever the loop is stopped, it's prompt, and no line that it has read is lost" (
  steps: List<(Visitor, Pause)>,
  stop_after: Seconds,
) {
  began = Clock.now().seconds()
  var log = FakeLog([]), second = began
  for (visitor, pause) in steps {
    second += pause
    log.arrivals.push_back(on_time(line_at("{visitor}", second)))
  }

  var site = Site(began, idle_gap: 3), reported = 0
  limit = Duration.from_seconds(stop_after)
  started = Clock.monotonic()
  stop(
    each(Stop.all),
    limit,
    () => site.run_loop(
      () => {
        _ = Timer.sleep(300ms)
        log.next_line()
      },
      visit => {
        if Timer.sleep(2s) is :woke { reported += visit.items.size }
      },
    ),
  )

  expect limit <= Clock.monotonic() - started <= limit + 2s
  reported += site.rest().sum(visit => visit.items.size)
  expect reported == steps.size - log.arrivals.size
}

type Stop = deadline | cancel

fn stop(how: Stop, limit: Duration, work: fn()) {
  match how {
    :deadline => _ = tasks.within(limit, work)
    :cancel => tasks.cancel_when(work, () => { _ = Timer.sleep(limit) })
  }
}

test "a loop that's stopped with lines unread can carry on, and splits no visit" {
  began = Clock.now().seconds() - day
  lines = List.filled_by(5, number => line_at("a", began + number))
  var log = FakeLog(lines.map(on_time)), site = Site(began)
  var visits = List<Visit>()
  how = each(Stop.all)
  for _ in 0..2 {
    stop(
      how,
      1s,
      () => site.run_loop(
        () => {
          _ = Timer.sleep(300ms)
          log.next_line()
        },
        visit => visits.push(visit),
      ),
    )
  }

  expect visits == [Session { key: "a", items: lines, start: began, end: began + 4, reason: :idle }]
}

test "the visits that are open at the deadline come afterwards, as if the log had ended" {
  now = Clock.now().seconds()
  lines = [line_at("b", now - 2), line_at("a", now - 1), line_at("b", now)]
  var log = FakeLog(lines.map(on_time)), site = Site(log_began: now - day)
  stop(:deadline, 1s, () => { expect site.visits(() => log.next_line()).is_empty() })
  expect site.rest() == [
    Visit {
      key: "b",
      items: [lines[0], lines[2]],
      start: now - 2,
      end: now,
      reason: :source_ended,
    },
    Visit { key: "a", items: [lines[1]], start: now - 1, end: now - 1, reason: :source_ended },
  ]
}
