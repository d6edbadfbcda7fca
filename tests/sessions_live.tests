// README.md's way to follow a live log, on a simulated quiet site.
import lazy { Session, Sessions }
import random

data Line { visitor: Int, second: Int }
data NoLineYet {}

// Each line turns up `delay` seconds after its time, and the log ends at `closes`.
data LiveLog { lines: Deque<Line>, delay: Int, closes: Int }

fn LiveLog.next_line(edit self) -> Line? {
  now = Clock.now().seconds()
  if @lines.first() is some(line) and line.second + @delay <= now { return @lines.pop_front() }
  if now < @closes { fail NoLineYet {} }
  none
}

const gap = 1800
const day = 24 * 3600

fn follow(take log: LiveLog, allowed_delay: Int, report: fn(Session<Int, Line>)) {
  var sessions = Sessions<Int, Line>(idle_gap: gap)
  loop {
    now = Clock.now().seconds() - allowed_delay
    session = sessions.next(
      () => log.next_line(),
      line => line.visitor,
      line => line.second,
    ) catch NoLineYet {
      while sessions.next_at(now) is some(quiet) { report(quiet) }
      _ = Timer.sleep(10s)
      continue
    }

    report(session else break)
  }
}

test "each of a quiet day's visits comes whole, within one wait of being over" {
  start = Clock.now().seconds()
  var rng = random.new(3), lines = List<Line>()
  for visitor in 0..30 {
    var second = start + rng.below(day)
    for _ in 0..4 {
      lines.push(Line { visitor, second })
      second += if rng.below(3) == 0 { gap } else { rng.below(gap) }
    }
  }

  lines.sort_by(line => line.second)
  var visitors = List<Int>()
  follow(LiveLog { lines: Deque.of(lines), delay: 5, closes: start + 2 * day }, 5, visit => {
    expect visit.items == lines.filter(line => line.visitor == visit.key)
    expect visit.reason == :idle and 0 < Clock.now().seconds() - 5 - (visit.end + gap) <= 10
    visitors.push(visit.key)
  })

  expect visitors.sorted() == List.filled_by(30, visitor => visitor)
}

// A visitor's first line is there from the start. The second is just within the gap, and turns up a
// minute late.
fn visit_sizes(allowed_delay: Int) -> List<Int> {
  start = Clock.now().seconds()
  lines = [0, gap].map(after => Line { visitor: 0, second: start - 60 + after })
  log = LiveLog { lines: Deque.of(lines), delay: 60, closes: start + day }
  var sizes = List<Int>()
  follow(log, allowed_delay, visit => sizes.push(visit.items.size))
  sizes
}

test "a time that runs ahead of the log's own cuts a visit short" {
  expect visit_sizes(allowed_delay: 60) == [2]
  expect visit_sizes(allowed_delay: 0) == [1, 1]
}
