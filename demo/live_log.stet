// README.md's code for following a live log, with what it leaves to the reader. The tests run it,
// and test/readme.sh checks that it's what README.md prints.
import lazy { Session, Sessions }
import tasks

// `second` is the time that the line gives, and `arrives` is when it turns up in the log.
pub data Line { visitor: Text, second: Int, arrives: Int }
pub data NoLineYet {}

fn visitor_of(line: Line) -> Text { line.visitor }
fn second_of(line: Line) -> Int { line.second }

// A log in memory, which ends at `closes`.
pub data LiveLog { lines: Deque<Line>, closes: Int = Int.max_value() }

pub fn LiveLog.next_line(edit self) -> Line? fails NoLineYet {
  now = Clock.now().seconds()
  if @lines.first() is some(line) and line.arrives <= now { return @lines.pop_front() }
  if now < @closes { fail NoLineYet {} }
  none
}

pub fn believed(time: Int, earliest: Int, latest: Int) -> Int {
  if earliest <= time <= latest { time } else { earliest }
}

fn time_of(line: Line, log_began: Int, margin: Int) -> Int {
  believed(second_of(line), log_began, Clock.now().seconds() + margin)
}

pub fn follow(
  edit sessions: Sessions<Text, Line>,
  log_began: Int,
  margin: Int,
  allowed_delay: Int,
  next_line: fn() -> Line? fails NoLineYet,
  report: fn(Session<Text, Line>),
) {
  while tasks.yield_now() {
    // Read the time before the log, so that no line from before `now` can still be unread.
    now = Clock.now().seconds() - allowed_delay
    session = sessions.next(
      // One request can read a busy log for ever, so look for a cancel before each line too.
      () => if tasks.yield_now() { next_line() } else { fail NoLineYet {} },
      visitor_of,
      line => time_of(line, log_began, margin),
    ) catch NoLineYet {
      if tasks.is_canceled() { break }  // Lines may be unread, so the time mustn't be given.
      quiet = sessions.next_at(now) else {
        _ = tasks.sleep(10s)
        continue
      }

      some(quiet)
    }

    // The visit has left `sessions`, so a cancel mustn't cut its report short.
    visit = session else break
    as_cleanup(() => report(visit))
  }
}

pub fn report_the_rest(
  edit sessions: Sessions<Text, Line>,
  log_began: Int,
  margin: Int,
  report: fn(Session<Text, Line>),
) {
  while sessions.next(() => none, visitor_of, line => time_of(line, log_began, margin))
      is some(visit) {
    report(visit)
  }
}

// A log, and a line that has been read from it but not passed on.
pub data Feed { log: LiveLog, line: Line? = none, has_ended: Bool = false }

pub fn earliest_line(edit feeds: [Feed], log_began: Int, margin: Int) -> Line? {
  for edit feed in feeds {
    if feed.line is not none or feed.has_ended { continue }
    feed.line = feed.log.next_line() catch NoLineYet { continue }
    feed.has_ended = feed.line is none
  }

  if feeds.all(feed => feed.line is none and feed.has_ended) { return none }
  edit earliest = try feeds.min_by(feed => {
    feed.line.map(line => time_of(line, log_began, margin)) else Int.max_value()
  })

  some(earliest.line.take() else fail NoLineYet {})
}
