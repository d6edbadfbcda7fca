// The rig for README.md's live loop.
import lazy { Session, Sessions }
import ../demo/live_log { Feed, Line, LiveLog, NoLineYet }

pub type Visit = Session<Text, Line>

pub const gap = 1800
pub const margin = 60
pub const day = 24 * 3600

// With few visitors and short pauses, generated visits overlap and tie.
pub type Visitor = Int where 0 <= it <= 2
pub type Pause = Int where 0 <= it <= 4

pub fn line_at(visitor: Str, second: Int) -> Line { Line { visitor, second, arrives: second } }

pub fn feed_of(lines: [Line]) -> Feed { Feed { log: LiveLog { lines: Deque.of(lines) } } }

// What a program keeps from one run of the loop to the next.
pub data Site { sessions: Sessions<Text, Line>, log_began: Int, margin: Int, allowed_delay: Int }

pub fn Site.new(
  log_began: Int,
  idle_gap: Int = gap,
  believed_ahead: Int = margin,
  allowed_delay: Int = 0,
) -> Site {
  Site { sessions: Sessions(idle_gap), log_began, margin: believed_ahead, allowed_delay }
}

pub fn Site.run_loop(edit self, next_line: fn() -> Line? fails NoLineYet, report: fn(Visit)) {
  live_log.follow(edit @sessions, @log_began, @margin, @allowed_delay, next_line, report)
}

// The visits that one run of the loop reports.
pub fn Site.visits(edit self, next_line: fn() -> Line? fails NoLineYet) -> List<Visit> {
  var visits = List<Visit>()
  @run_loop(next_line, visit => visits.push(visit))
  visits
}

// The visits that are left once the loop has been stopped.
pub fn Site.rest(edit self) -> List<Visit> {
  var visits = List<Visit>()
  live_log.report_the_rest(edit @sessions, @log_began, @margin, visit => visits.push(visit))
  visits
}

// What Sessions gives without the loop, for a log that's all there and whose times are all true.
pub fn visits_of_whole_log(lines: [Line], idle_gap: Int = gap) -> List<Visit> {
  var unread = Deque.of(lines), sessions = Sessions<Text, Line>(idle_gap)
  lazy.collect(() => {
    sessions.next(() => unread.pop_front(), line => line.visitor, line => line.second)
  })
}
