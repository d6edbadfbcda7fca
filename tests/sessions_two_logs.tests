// Following two live logs at once.
import lazy { Interleave, Session, Sessions }
import ../demo/live_log { Line, LiveLog, NoLineYet }
import ./sessions_live { line_at }

data Both { logs: List<LiveLog>, turns: Interleave = Interleave(2) }

fn Both.new(take logs: List<LiveLog>) -> Both { Both { logs } }
fn Both.next_line(edit self) -> Line? { @turns.next(number => @logs[number].next_line()) }

fn idle(lines: [Line]) -> Session<Text, Line> {
  last = lines[lines.size - 1]
  Session {
    key: last.visitor,
    items: lines,
    start: lines[0].second,
    end: last.second,
    reason: :idle,
  }
}

test "a quiet log doesn't split a visit in the other" {
  quiet = [line_at("b", 0)]
  busy = [0, 8, 16].map(second => line_at("a", second))
  var both = Both([LiveLog { lines: Deque.of(quiet) }, LiveLog { lines: Deque.of(busy) }])
  var sessions = Sessions<Text, Line>(10), visits = List<Session<Text, Line>>()
  expect lazy.collect_into(edit visits, () => {
    sessions.next(() => both.next_line(), line => line.visitor, line => line.second)
  }) fails NoLineYet {}

  expect visits == [idle(quiet)]
  expect sessions.next_at(16) is none
  expect lazy.collect(() => sessions.next_at(27)) == [idle(busy)]
}
