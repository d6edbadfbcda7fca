// Times that can't be believed: what they do to Sessions, and README.md's way to deal with them.
import lazy { Session, Sessions }
import ../demo/live_log { believed_time }
import ./live_helpers {
  Arrival, FakeLog, MergedLogs, Pause, Site, Visit, Visitor, day, gap, line_at, margin, on_time,
  visits_of_whole_log,
}
import ./session_helpers { gives, gives_at, key_of, read_live_log, sessions_of, time_of }

test "after a wildly future time, no later session goes idle or gets too long" {
  expect sessions_of("a0 b9000 a1 a500", Sessions(10, longest_span: 15)) == [
    "[a0] idle 0..0 after 2",
    "[b9000] source_ended 9000..9000 after 5",
    "[a1 a500] source_ended 9000..9000 after 5",
  ]
}

// This is README.md's way to keep such a time from moving the clock.
test "an item whose time isn't believed can count as happening at the clock" {
  var times = Deque.of([5, 9000, 6, 50]), sessions = Sessions<Int, Int>(10)
  session = sessions.next(() => times.pop_front(), _ => 0, n => if n > 99 { 0 } else { n })
  expect session == Session { key: 0, items: [5, 9000, 6], start: 5, end: 6, reason: :idle }
}

// Only times from 0 to 1000 are believed.
fn wary_time_of(item: Text) -> Int { believed_time(time_of(item), 0, 1000) }

test "a first item whose time isn't believed happens at the earliest time that would be" {
  var log = read_live_log(Sessions(10))
  log.time_of.function = wary_time_of
  expect gives(edit log, "a1800000000000 a100 a105") == ["[a1800000000000] idle 0..0"]
  expect gives_at(edit log, 116) == ["[a100 a105] idle 100..105"]
}

test "a later item whose time isn't believed happens at the clock" {
  var log = read_live_log(Sessions(10))
  log.time_of.function = wary_time_of
  expect gives(edit log, "a0 b1800000000000 a5 a500")
    == ["[a0 a5] idle 0..5", "[b1800000000000] idle 0..0"]
  expect gives_at(edit log, 511) == ["[a500] idle 500..500"]
}

test "a line that's stamped in milliseconds doesn't silence the loop" {
  start = Clock.now().seconds()
  var arrivals = List.filled_by(20, hour => on_time(line_at("a", start + hour * 3600)))
  arrivals[5].line.second *= 1000
  var log = FakeLog(arrivals, closes: start + day)
  var site = Site(log_began: start - day)
  expect site.visits(() => log.next_line()).count(visit => visit.reason == :idle) == 20
}

test "a line is believed up to the margin, and no further" {
  began = Clock.now().seconds()
  ahead = each(margin, margin + 1)
  early = Arrival { line: line_at("a", began + ahead), second: began }
  visits = visits_of([early], began, reading: 0s)
  expect visits.map(visit => visit.start - began) == [if ahead == margin { margin } else { 0 }]
}

// The visits of a log that began at `began`. Each try at reading a line takes `reading`.
fn visits_of(arrivals: [Arrival], began: Int, reading: Duration) -> List<Visit> {
  var log = FakeLog(arrivals, closes: began + (arrivals.size + 1) * 2 * gap)
  var site = Site(began)
  site.visits(() => {
    _ = Timer.sleep(reading)
    log.next_line()
  })
}

// A line with a stamp is from the visitor x, and gives that in place of its true time.
test "wild times, wherever they come, change nobody else's visits and give none a wild date" (
  steps: List<(Visitor, Pause, Int?)>,
) {
  began = Clock.now().seconds()
  var arrivals = List<Arrival>(), second = began
  for (visitor, pause, stamp) in steps {
    if stamp is some(time) and began <= time <= began + 365 * day { continue }  // It isn't wild.
    second += pause * gap / 3
    line = line_at(if stamp is none { "{visitor}" } else { "x" }, stamp else second)
    arrivals.push(Arrival { line, second })
  }

  // A slow reader stays in one request while the time of day moves far on.
  visits = visits_of(arrivals, began, reading: each(0s, 10m))
  lines = arrivals.map(arrival => arrival.line)
  expect visits.sum(visit => visit.items.size) == lines.size
  for visit in visits {
    expect visit.reason == :idle and began <= visit.start <= visit.end <= Clock.now().seconds()
  }

  for visit in visits_of_whole_log(lines.filter(line => line.visitor != "x")) {
    expect visits.has(Session { ..visit, reason: :idle })
  }
}

test "a wildly future line doesn't hold its log back behind the other" {
  wild = line_at("a", 1_800_000_000_000)
  first = FakeLog([Arrival { line: wild, second: 0 }, on_time(line_at("a", 2))])
  second = FakeLog([on_time(line_at("b", 1)), on_time(line_at("b", 3))])
  var merged = MergedLogs([first, second], log_began: 0)
  expect lazy.collect(() => merged.next_line(), limit: 4)
    == [wild, line_at("b", 1), line_at("a", 2), line_at("b", 3)]
}
