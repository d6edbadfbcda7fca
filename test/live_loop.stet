// Runs README.md's live loop on the real clock. A simulated one stands still while a log is busy.
import lazy { Sessions }
import tasks
import ../demo/live_log { BelievedTimes, Line, NoLineYet }

// On the log with one endless visit, a request never returns by itself.
type Traffic = quiet | one_endless_visit | many_visits

fn follow_until_stopped(traffic: Traffic) {
  began = Clock.now().seconds()
  var sessions =
    Sessions<Text, Line>(1800, most_items: if traffic == :many_visits { some(3) } else { none })
  started = Clock.monotonic()
  live_log.follow(
    edit sessions,
    BelievedTimes { log_began: began, margin: 60 },
    allowed_delay: 0,
    () => {
      asked = Clock.monotonic()
      if asked - started > 5s { panic("{traffic.name}: the loop wasn't stopped") }
      if traffic == :quiet { fail NoLineYet {} }

      // This keeps the endless visit small without a wait, where a cancel could get in.
      while Clock.monotonic() - asked < 10us {}
      Line { visitor: "a", second: began }
    },
    _ => {},
  )

  took = Clock.monotonic() - started
  if not tasks.is_canceled() or took > 5s { panic("{traffic.name}: the loop ended after {took}") }
  Console.print("{traffic.name}: stopped after {took}")
}

// Three million lines make visits of ten each. The sixth is stamped in milliseconds.
fn follow_long_log() {
  line_count = 3_000_000
  began = Clock.now().seconds() - line_count - 3600
  var sessions = Sessions<Text, Line>(10), pulled = 0, quiet_count = 0
  live_log.follow(
    edit sessions,
    BelievedTimes { log_began: began, margin: 5 },
    allowed_delay: 0,
    () => {
      if pulled == line_count { return none }
      second = began + pulled
      line = Line {
        visitor: "{pulled / 10}",
        second: if pulled == 5 { second * 1000 } else { second },
      }

      pulled += 1
      line
    },
    visit => {
      if visit.items.size != 10 { panic("visit {visit.key} isn't whole") }
      if visit.reason == :idle { quiet_count += 1 }
    },
  )

  // The last two are still within the gap when the log ends.
  if quiet_count != line_count / 10 - 2 { panic("{quiet_count} visits went idle") }
}

fn main() {
  follow_long_log()
  for traffic in Traffic.all {
    _ = tasks.within(1s, () => follow_until_stopped(traffic))
    tasks.cancel_when(() => follow_until_stopped(traffic), () => { _ = tasks.sleep(1s) })
  }
}
