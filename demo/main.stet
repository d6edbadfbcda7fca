// A program that uses the package. It groups a log's lines into sessions, and then watches an
// endless signal until its moving average crosses a limit.
import lazy { Sessions, Windows }

// Each line begins with its minute and its visitor.
const log = """
  0 ann signed in
  1 bob signed in
  4 ann opened the report
  12 bob signed out
  50 ann opened the report
  52 ann signed out
  """

data BadLine { line: Text }

fn minute_of(line: Str) -> Int { line.cut(' ').0.to_int() else fail BadLine { line } }
fn visitor_of(line: Str) -> Text { line.words().get(1) else fail BadLine { line } }

fn print_sessions() {
  var lines = log.split('\n'), sessions = Sessions<Text, Str>(idle_gap: 30)
  while sessions.next(() => lines.next(), visitor_of, minute_of) is some(session) {
    size = session.items.size.with_noun("line", "lines")
    Console.print("{session.key}: {size}, {session.start} to {session.end}, {session.reason.name}")
  }
}

// A source is a state and a function that steps it. This one never ends.
data Sensor { samples_read: Int = 0 }

fn Sensor.read_sample(edit self) -> F64? {
  @samples_read += 1
  time = F64(@samples_read)
  time / 10.0 + time.sin()
}

fn mean(samples: [F64]) -> F64 { samples.sum() / F64(samples.size) }

fn print_alarm() {
  var sensor = Sensor {}, windows = Windows<F64>(6)
  while windows.next_with(() => sensor.read_sample(), mean) is some(average) {
    if average > 5.0 {
      Console.print("the average reached {average.to_fixed(2)} at sample {sensor.samples_read}")
      return
    }
  }
}

fn main() {
  print_sessions()
  print_alarm()
}
