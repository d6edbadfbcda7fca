// README.md's way to follow two live logs at once.
import lazy { Session, Sessions }
import ../demo/live_log { Line, NoLineYet }
import ./live_helpers { FakeLog, MergedLogs, Site, Visit, line_at, on_time, visits_of_whole_log }

fn merge(first: [Line], second: [Line]) -> MergedLogs {
  MergedLogs([FakeLog(first.map(on_time)), FakeLog(second.map(on_time))], log_began: 0)
}

fn idle(lines: [Line]) -> Visit {
  last = lines[lines.size - 1]
  Session {
    key: last.visitor,
    items: lines,
    start: lines[0].second,
    end: last.second,
    reason: :idle,
  }
}

// The visits that close before both logs run out of lines.
fn read_all(edit sessions: Sessions<Text, Line>, edit merged: MergedLogs) -> List<Visit> {
  var visits = List<Visit>()
  expect lazy.collect_into(edit visits, () => {
    sessions.next(() => merged.next_line(), line => line.visitor, line => line.second)
  }) fails NoLineYet {}

  visits
}

test "a quiet log doesn't split a visit in the other" {
  quiet = [line_at("b", 0)]
  busy = [0, 8, 16].map(second => line_at("a", second))
  var merged = merge(quiet, busy)
  var sessions = Sessions<Text, Line>(10)
  expect read_all(edit sessions, edit merged) == [idle(quiet)]
  expect sessions.next_at(16) is none
  expect lazy.collect(() => sessions.next_at(27)) == [idle(busy)]
}

test "a line that turns up after a later one from the other log happens at that later time" {
  var merged = merge([line_at("a", 20)], [])
  var sessions = Sessions<Text, Line>(10)
  expect read_all(edit sessions, edit merged).is_empty()
  merged.logs[1].arrivals.push_back(on_time(line_at("b", 15)))
  expect read_all(edit sessions, edit merged).is_empty()
  expect sessions.next_at(30) is none
  expect lazy.collect(() => sessions.next_at(31))
    == [idle([line_at("a", 20)]), Visit { ..idle([line_at("b", 15)]), start: 20, end: 20 }]
}

test "feeds that are marked as ended give the lines that they hold, and read no more" {
  var merged = merge([line_at("a", 0), line_at("a", 1)], [line_at("b", 5)])
  expect merged.next_line() == line_at("a", 0)
  for edit feed in merged.feeds { feed.has_ended = true }
  expect lazy.collect(() => merged.next_line()) == [line_at("b", 5)]
}

test "once the feeds are marked as ended, running the loop again reports the line that one held" {
  var merged = merge([line_at("a", 0), line_at("a", 1)], [line_at("b", 5)])
  expect merged.next_line() == line_at("a", 0)
  for edit feed in merged.feeds { feed.has_ended = true }
  var site = Site(log_began: 0)
  expect site.visits(() => merged.next_line())
    == [Visit { ..idle([line_at("b", 5)]), reason: :source_ended }]
}

type Small = Int where 0 <= it <= 3

// The reader starts late, so both logs may have a backlog. One log may end long before the other.
test "however a log's lines are shared between two, the loop gives the same visits" (
  steps: List<(Bool, Small, Small)>,
  backlog: u8,
) {
  began = Clock.now().seconds() - backlog
  var logs = List.filled(2, FakeLog([])), whole = List<Line>(), second = began
  for (is_second_log, visitor, pause) in steps {
    second += 5 * pause
    whole.push(line_at("{visitor}", second))
    logs[Int(is_second_log)].arrivals.push_back(on_time(line_at("{visitor}", second)))
  }

  for edit log in logs { log.closes = second + 1000 }
  edit shorter = logs[each(0, 1)]
  if each(false, true) { shorter.closes = shorter.arrivals.last()?.second else began }

  var merged = MergedLogs(logs, began)
  var site = Site(began, idle_gap: 10, believed_ahead: 0)
  visits = site.visits(() => merged.next_line())
  expected = visits_of_whole_log(whole, idle_gap: 10)
  expect visits.size == expected.size and expected.all(visit => visits.has(idle(visit.items)))
}
