// Follows a live log. Copy this into your program, and give Line the fields that you need.
import lazy { Session, Sessions }
import tasks

pub data Line { visitor: Text, second: Int }
pub data NoLineYet {}

// A time is believed from when the log began, up to `margin` seconds ahead of the time of day.
pub data BelievedTimes { log_began: Int, margin: Int }

pub fn BelievedTimes.time_of(self, line: Line) -> Int {
  believed_time(line.second, @log_began, Clock.now().seconds() + @margin)
}

pub fn believed_time(time: Int, earliest: Int, latest: Int) -> Int {
  if earliest <= time <= latest { time } else { earliest }
}

// Reports each visit as it closes, until the log ends, or the task is canceled or out of time.
pub fn follow<E>(
  edit sessions: Sessions<Text, Line>,
  believed: BelievedTimes,
  allowed_delay: Int,
  next_line: fn() -> Line? fails E | NoLineYet,
  report: fn(Session<Text, Line>) fails E,
) fails E {
  while tasks.yield_now() {
    // Read the time before the log, so that no line from before `now` can still be unread.
    now = Clock.now().seconds() - allowed_delay
    session = sessions.next(
      // One request can read a busy log for ever, so look for a cancel before each line too.
      () => if tasks.yield_now() { next_line() } else { fail NoLineYet {} },
      line => line.visitor,
      line => believed.time_of(line),
    ) catch NoLineYet {
      if tasks.is_canceled() { break }  // Lines may be unread, so the time mustn't be given.
      quiet = sessions.next_at(now) else {
        _ = tasks.sleep(10s)
        continue
      }

      some(quiet)
    }

    // The visit has left `sessions`, so a cancel mustn't cut its report short.
    visit = session else break
    as_cleanup(() => report(visit))
  }
}

pub fn report_the_rest<E>(
  edit sessions: Sessions<Text, Line>,
  believed: BelievedTimes,
  report: fn(Session<Text, Line>) fails E,
) fails E {
  while sessions.next(() => none, line => line.visitor, line => believed.time_of(line))
      is some(visit) {
    report(visit)
  }
}
