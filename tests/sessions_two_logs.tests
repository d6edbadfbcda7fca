// Following two live logs at once.
import lazy { Interleave, Session, Sessions }
import ../demo/live_log { Line, LiveLog, NoLineYet }
import ./sessions_live { line_at }

data Both { logs: List<LiveLog>, turns: Interleave = Interleave(2) }

fn Both.new(take logs: List<LiveLog>) -> Both { Both { logs } }
fn Both.next_line(edit self) -> Line? { @turns.next(number => @logs[number].next_line()) }

fn idle(lines: [Line]) -> Session<Text, Line> {
  last = lines[lines.size - 1]
  Session {
    key: last.visitor,
    items: lines,
    start: lines[0].second,
    end: last.second,
    reason: :idle,
  }
}

test "a quiet log doesn't split a visit in the other" {
  quiet = [line_at("b", 0)]
  busy = [0, 8, 16].map(second => line_at("a", second))
  var both = Both([LiveLog { lines: Deque.of(quiet) }, LiveLog { lines: Deque.of(busy) }])
  var sessions = Sessions<Text, Line>(10), visits = List<Session<Text, Line>>()
  expect lazy.collect_into(edit visits, () => {
    sessions.next(() => both.next_line(), line => line.visitor, line => line.second)
  }) fails NoLineYet {}

  expect visits == [idle(quiet)]
  expect sessions.next_at(16) is none
  expect lazy.collect(() => sessions.next_at(27)) == [idle(busy)]
}

type Small = Int where 0 <= it <= 3

// The reader starts late, so both logs may have a backlog. One log may end long before the other.
test "however a log's lines are shared between two, the loop gives the same visits" (
  steps: List<(Bool, Small, Small)>,
  backlog: u8,
) {
  began = Clock.now().seconds() - backlog
  var logs = List.filled(2, LiveLog { lines: Deque() }), whole = Deque<Line>(), second = began
  for (is_second_log, visitor, pause) in steps {
    second += 5 * pause
    whole.push_back(line_at("{visitor}", second))
    logs[Int(is_second_log)].lines.push_back(line_at("{visitor}", second))
  }

  for edit log in logs { log.closes = second + 1000 }
  edit shorter = logs[each(0, 1)]
  if each(false, true) { shorter.closes = shorter.lines.last()?.second else began }

  var both = Both(logs), sessions = Sessions<Text, Line>(10), visits = List<Session<Text, Line>>()
  live_log.follow(edit sessions, began, 0, 0, () => both.next_line(), visit => visits.push(visit))

  var single = Sessions<Text, Line>(10)
  expected = lazy.collect(() => {
    single.next(() => whole.pop_front(), line => line.visitor, line => line.second)
  })

  expect visits.size == expected.size and expected.all(visit => visits.has(idle(visit.items)))
}
