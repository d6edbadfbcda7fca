// Gives Sessions the time ten million times, with 100,000 sessions open. If that cost grew with
// their number, it wouldn't finish.
import lazy { Session, Sessions }
import ./meter { Meter }

const gap = 10_000_000
const crowd = 100_000

// Keeping even one byte for each time would go past this.
const allowed_growth = 4 << 20

data NoLineYet {}

fn main() {
  whole_run = Meter(allowed_growth)
  var sessions = Sessions<Int, Int>(gap), pulled = 0
  early = sessions.next(
    () => {
      if pulled == crowd { fail NoLineYet {} }
      pulled += 1
      pulled - 1
    },
    n => n,
    _ => 0,
  ) catch NoLineYet {
    none
  }

  if early is not none or pulled != crowd { panic("the crowd isn't open") }
  whole_run.check_saw("the open sessions")

  settled = Meter(allowed_growth)
  started = Clock.monotonic()
  for time in 1..=gap {
    if sessions.next_at(time) is not none { panic("a session closed at {time}") }
  }

  took = Clock.monotonic() - started
  settled.check("giving the time")

  for n in 0..crowd {
    expected = Session<Int, Int> { key: n, items: [n], start: 0, end: 0, reason: :idle }
    if sessions.next_at(gap + 1) != expected { panic("session {n} is wrong") }
  }

  if sessions.next_at(gap + 1) is not none { panic("there are too many sessions") }
  Console.print("giving the time: {took}")
}
