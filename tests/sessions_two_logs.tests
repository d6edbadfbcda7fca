// README.md's way to follow two live logs at once.
import lazy { Session, Sessions }
import ../demo/live_log { Feed, Line, LiveLog, NoLineYet, earliest_line }
import ./live_helpers { Site, Visit, feed_of, line_at, visits_of_whole_log }

fn idle(lines: [Line]) -> Visit {
  last = lines[lines.size - 1]
  Session {
    key: last.visitor,
    items: lines,
    start: lines[0].second,
    end: last.second,
    reason: :idle,
  }
}

// The visits that close before both logs run out of lines.
fn read_all(edit sessions: Sessions<Text, Line>, edit feeds: [Feed]) -> List<Visit> {
  var visits = List<Visit>()
  expect lazy.collect_into(edit visits, () => {
    sessions.next(() => earliest_line(edit feeds, 0, 0), line => line.visitor, line => line.second)
  }) fails NoLineYet {}

  visits
}

test "a quiet log doesn't split a visit in the other" {
  quiet = [line_at("b", 0)]
  busy = [0, 8, 16].map(second => line_at("a", second))
  var feeds = [feed_of(quiet), feed_of(busy)]
  var sessions = Sessions<Text, Line>(10)
  expect read_all(edit sessions, edit feeds) == [idle(quiet)]
  expect sessions.next_at(16) is none
  expect lazy.collect(() => sessions.next_at(27)) == [idle(busy)]
}

test "a line that turns up after a later one from the other log happens at that later time" {
  var feeds = [feed_of([line_at("a", 20)]), feed_of([])]
  var sessions = Sessions<Text, Line>(10)
  expect read_all(edit sessions, edit feeds).is_empty()
  feeds[1].log.lines.push_back(line_at("b", 15))
  expect read_all(edit sessions, edit feeds).is_empty()
  expect sessions.next_at(30) is none
  expect lazy.collect(() => sessions.next_at(31))
    == [idle([line_at("a", 20)]), Visit { ..idle([line_at("b", 15)]), start: 20, end: 20 }]
}

test "feeds that are marked as ended give the lines that they hold, and read no more" {
  var feeds = [feed_of([line_at("a", 0), line_at("a", 1)]), feed_of([line_at("b", 5)])]
  expect earliest_line(edit feeds, 0, 0) == line_at("a", 0)
  for edit feed in feeds { feed.has_ended = true }
  expect lazy.collect(() => earliest_line(edit feeds, 0, 0)) == [line_at("b", 5)]
}

type Small = Int where 0 <= it <= 3

// The reader starts late, so both logs may have a backlog. One log may end long before the other.
test "however a log's lines are shared between two, the loop gives the same visits" (
  steps: List<(Bool, Small, Small)>,
  backlog: u8,
) {
  began = Clock.now().seconds() - backlog
  var logs = List.filled(2, LiveLog { lines: Deque() }), whole = List<Line>(), second = began
  for (is_second_log, visitor, pause) in steps {
    second += 5 * pause
    whole.push(line_at("{visitor}", second))
    logs[Int(is_second_log)].lines.push_back(line_at("{visitor}", second))
  }

  for edit log in logs { log.closes = second + 1000 }
  edit shorter = logs[each(0, 1)]
  if each(false, true) { shorter.closes = shorter.lines.last()?.second else began }

  var feeds = logs.map(log => Feed { log })
  var site = Site(began, idle_gap: 10, believed_ahead: 0)
  visits = site.visits(() => earliest_line(edit feeds, began, 0))
  expected = visits_of_whole_log(whole, idle_gap: 10)
  expect visits.size == expected.size and expected.all(visit => visits.has(idle(visit.items)))
}
