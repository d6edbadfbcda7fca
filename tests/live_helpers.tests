// The rig for README.md's live loop.
import lazy { Session, Sessions }
import ../demo/live_log { BelievedTimes, Line, NoLineYet }
import ../demo/two_logs { Feed, earliest_line }

pub type Visit = Session<Text, Line>

pub const gap = 1800
pub const margin = 60
pub const day = 24 * 3600

// With few visitors and short pauses, generated visits overlap and tie.
pub type Visitor = Int where 0 <= it <= 2
pub type Pause = Int where 0 <= it <= 4

pub fn line_at(visitor: Str, second: Int) -> Line { Line { visitor, second } }

// A line, and when it turns up in its log.
pub data Arrival { line: Line, second: Int }

pub fn on_time(line: Line) -> Arrival { Arrival { line, second: line.second } }

// A log in memory, which ends at `closes`.
pub data FakeLog { arrivals: Deque<Arrival>, closes: Int }

pub fn FakeLog.new(arrivals: [Arrival], closes: Int = Int.max_value()) -> FakeLog {
  FakeLog { arrivals: Deque.of(arrivals), closes }
}

pub fn FakeLog.next_line(edit self) -> Line? fails NoLineYet {
  now = Clock.now().seconds()
  if @arrivals.first() is some(first) and first.second <= now { return @arrivals.pop_front()?.line }
  if now < @closes { fail NoLineYet {} }
  none
}

pub data MergedLogs { logs: List<FakeLog>, feeds: List<Feed>, believed: BelievedTimes }

pub fn MergedLogs.new(logs: [FakeLog], log_began: Int) -> MergedLogs {
  MergedLogs {
    logs,
    feeds: logs.map(_ => Feed {}),
    believed: BelievedTimes { log_began, margin: 0 },
  }
}

pub fn MergedLogs.next_line(edit self) -> Line? fails NoLineYet {
  earliest_line(edit @feeds, @believed, number => @logs[number].next_line())
}

// What a program keeps from one run of the loop to the next.
pub data Site { sessions: Sessions<Text, Line>, believed: BelievedTimes, allowed_delay: Int }

pub fn Site.new(
  log_began: Int,
  idle_gap: Int = gap,
  believed_ahead: Int = margin,
  allowed_delay: Int = 0,
) -> Site {
  believed = BelievedTimes { log_began, margin: believed_ahead }
  Site { sessions: Sessions(idle_gap), believed, allowed_delay }
}

pub fn Site.run_loop(edit self, next_line: fn() -> Line? fails NoLineYet, report: fn(Visit)) {
  live_log.follow(edit @sessions, @believed, @allowed_delay, next_line, report)
}

// The visits that one run of the loop reports.
pub fn Site.visits(edit self, next_line: fn() -> Line? fails NoLineYet) -> List<Visit> {
  var visits = List<Visit>()
  @run_loop(next_line, visit => visits.push(visit))
  visits
}

// The visits that are left once the loop has been stopped.
pub fn Site.rest(edit self) -> List<Visit> {
  var visits = List<Visit>()
  live_log.report_the_rest(edit @sessions, @believed, visit => visits.push(visit))
  visits
}

// What Sessions gives without the loop, for a log that's all there and whose times are all true.
pub fn visits_of_whole_log(lines: [Line], idle_gap: Int = gap) -> List<Visit> {
  var unread = Deque.of(lines), sessions = Sessions<Text, Line>(idle_gap)
  lazy.collect(() => {
    sessions.next(() => unread.pop_front(), line => line.visitor, line => line.second)
  })
}
