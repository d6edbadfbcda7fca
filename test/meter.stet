// Measures memory for the scripts beside it. A process's peak never comes down, so one that has
// held a lot can't show any smaller growth afterwards. That's why they're separate scripts.
import unix { Process }

// Watches how far the process's peak grows, from the moment that the meter is made.
pub type Meter { allowed_growth: Int, start: Int }

pub fn Meter.new(allowed_growth: Int) -> Meter { Meter { allowed_growth, start: peak_bytes() } }

// Panics if the peak has grown by more than is allowed.
pub fn Meter.check(self, name: Str) {
  growth = @growth()
  report = "{name}: the peak has grown by {growth.with_commas()} bytes"
  if growth > @allowed_growth { panic("{report}") }
  Console.print(report)
}

// A process can start with its parent's peak, which would hide any growth below that. So each
// script also holds more than is allowed on purpose, and this panics if the meter didn't see it.
pub fn Meter.check_saw(self, held: Str) {
  if @growth() <= @allowed_growth { panic("the peak didn't show {held}") }
}

fn Meter.growth(self) -> Int { peak_bytes() - @start }

fn peak_bytes() -> Int {
  :ok(_, _, peak) = Process.resource_usage() else panic("the peak memory can't be read")
  peak
}
