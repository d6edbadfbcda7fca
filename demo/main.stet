// A program that uses the package. It groups a log's lines into sessions, and then watches an
// endless signal until its moving average crosses a limit.
import lazy { Groups, Windows }

const log = """
  ann signed in
  ann opened the report
  bob signed in
  ann signed out
  """

fn print_sessions() {
  var lines = log.split('\n'), sessions = Groups<Text, Str>()
  while sessions.next(() => lines.next(), line => copy line.cut(' ').0) is some(session) {
    Console.print("{session.key}: {session.items.size.with_noun("line", "lines")}")
  }
}

// A source is a state and a function that steps it. This one never ends.
data Sensor { samples_read: Int = 0 }

fn Sensor.read_sample(edit self) -> F64? {
  @samples_read += 1
  time = F64(@samples_read)
  time / 10.0 + time.sin()
}

fn mean(samples: [F64]) -> F64 { samples.sum() / F64(samples.size) }

fn print_alarm() {
  var sensor = Sensor {}, windows = Windows<F64>(6)
  while windows.next_with(() => sensor.read_sample(), mean) is some(average) {
    if average > 5.0 {
      Console.print("the average reached {average.to_fixed(2)} at sample {sensor.samples_read}")
      return
    }
  }
}

fn main() {
  print_sessions()
  print_alarm()
}
