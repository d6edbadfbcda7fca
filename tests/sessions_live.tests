// README.md's way to follow a live log, on a simulated quiet site.
import lazy { Session, Sessions }
import random
import ../demo/live_log { Line, LiveLog }

const gap = 1800
const day = 24 * 3600

fn follow(take log: LiveLog, allowed_delay: Int, report: fn(Session<Text, Line>)) {
  var sessions = Sessions<Text, Line>(idle_gap: gap)
  live_log.follow(edit sessions, allowed_delay, () => log.next_line(), report)
}

test "each of a quiet day's visits comes whole, within one wait of being over" {
  start = Clock.now().seconds()
  var rng = random.new(3), lines = List<Line>()
  for visitor in 0..30 {
    var second = start + rng.below(day)
    for _ in 0..4 {
      lines.push(Line { visitor: "{visitor}", second, arrives: second + 5 })
      second += if rng.below(3) == 0 { gap } else { rng.below(gap) }
    }
  }

  lines.sort_by(line => line.second)
  var visitors = List<Text>()
  follow(LiveLog { lines: Deque.of(lines), closes: start + 2 * day }, 5, visit => {
    expect visit.items == lines.filter(line => line.visitor == visit.key)
    expect visit.reason == :idle and 0 < Clock.now().seconds() - 5 - (visit.end + gap) <= 10
    visitors.push(visit.key)
  })

  expect visitors.sorted() == List.filled_by(30, visitor => "{visitor}").sorted()
}

// A visitor's first line is there from the start. The second is just within the gap, and turns up a
// minute late.
fn visit_sizes(allowed_delay: Int) -> List<Int> {
  start = Clock.now().seconds()
  lines =
    [0, gap].map(after => Line { visitor: "a", second: start - 60 + after, arrives: start + after })
  log = LiveLog { lines: Deque.of(lines), closes: start + day }
  var sizes = List<Int>()
  follow(log, allowed_delay, visit => sizes.push(visit.items.size))
  sizes
}

test "a time that runs ahead of the log's own cuts a visit short" {
  expect visit_sizes(allowed_delay: 60) == [2]
  expect visit_sizes(allowed_delay: 0) == [1, 1]
}

test "a line that's stamped in milliseconds doesn't silence the loop" {
  start = Clock.now().seconds()
  var lines = List.filled_by(20, hour => line_at("a", start + hour * 3600)), quiet_count = 0
  lines[5].second *= 1000
  follow(LiveLog { lines: Deque.of(lines), closes: start + day }, 0, visit => {
    if visit.reason == :idle { quiet_count += 1 }
  })

  expect quiet_count == 20
}

fn line_at(visitor: Str, second: Int) -> Line { Line { visitor, second, arrives: second } }
