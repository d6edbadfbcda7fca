// Gives Sessions the time ten million times, with 100,000 sessions open. If that cost grew with
// their number, it wouldn't finish. It has a process to itself, so no earlier peak can hide growth.
import lazy { Session, Sessions }
import unix { Process }

const gap = 10_000_000
const crowd = 100_000

// Keeping even one byte for each time would go past this.
const allowed_growth = 4 << 20

data NoLineYet {}

fn peak_bytes() -> Int {
  :ok(_, _, peak) = Process.resource_usage() else panic("the peak memory can't be read")
  peak
}

fn main() {
  first_peak = peak_bytes()
  var sessions = Sessions<Int, Int>(gap), pulled = 0
  early = sessions.next(
    () => {
      if pulled == crowd { fail NoLineYet {} }
      pulled += 1
      pulled - 1
    },
    n => n,
    _ => 0,
  ) catch NoLineYet {
    none
  }

  if early is not none or pulled != crowd { panic("the crowd isn't open") }

  // A process can start with its parent's peak, which would hide any growth below that.
  open_peak = peak_bytes()
  if open_peak - first_peak <= allowed_growth { panic("the peak didn't show the open sessions") }

  started = Clock.monotonic()
  for time in 1..=gap {
    if sessions.next_at(time) is not none { panic("a session closed at {time}") }
  }

  growth = peak_bytes() - open_peak
  report = "{Clock.monotonic() - started}, and the peak grew by {growth.with_commas()} bytes"
  if growth > allowed_growth { panic("{report}") }

  for n in 0..crowd {
    expected = Session<Int, Int> { key: n, items: [n], start: 0, end: 0, reason: :idle }
    if sessions.next_at(gap + 1) != expected { panic("session {n} is wrong") }
  }

  if sessions.next_at(gap + 1) is not none { panic("there are too many sessions") }
  Console.print(report)
}
