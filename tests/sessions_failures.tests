// What Sessions does when its source, its key function or its time function fails.
import lazy { Session, Sessions }
import ./helpers { Stalled, watch }
import ./session_helpers { answers, gives, gives_at, read_live_log, read_log }

test "a failure is a pause, and only the function that failed is called again" {
  var log = read_log("a0 b1 c50", Sessions(10))
  log.source.stalls.plan = [false, true]
  log.time_of.stalls.plan = [false, false, true]
  expect answers(edit log, 6) == [
    "source failed",
    "time failed",
    "[a0] idle 0..0",
    "[b1] idle 1..1",
    "[c50] source_ended 50..50",
    "none",
  ]

  expect log.key_of.calls == 3 and log.time_of.calls == 4
}

test "a key that keeps failing doesn't hold back the sessions that its item's time closed" {
  var log = read_log("a0 b1 c50", Sessions(10))
  log.key_of.stalls.plan = [false, false, true, true]
  expect answers(edit log, 6) == [
    "key failed",
    "[a0] idle 0..0",
    "[b1] idle 1..1",
    "key failed",
    "[c50] source_ended 50..50",
    "none",
  ]

  expect log.key_of.calls == 5 and log.time_of.calls == 3
}

test "handing in an ended source flushes every session" {
  var source = watch<Int>([1, 2, 3, 4], stalls: [false, false, false, true])
  var sessions = Sessions<Int, Int>(10)
  expect sessions.next(() => source.next(), n => n % 2, n => n) fails Stalled {}
  expect lazy.collect(() => sessions.next(() => none, n => n % 2, n => n)) == [
    Session { key: 1, items: [1, 3], start: 1, end: 3, reason: :source_ended },
    Session { key: 0, items: [2], start: 2, end: 2, reason: :source_ended },
  ]
}

test "a time waits for an item whose key or time failed, and takes effect before the next pull" {
  var log = read_live_log(Sessions(10))
  edit stalls = if each(false, true) { log.key_of.stalls } else { log.time_of.stalls }
  stalls.plan = [false, true]
  expect gives(edit log, "a0 a5").is_empty()
  expect gives_at(edit log, 50).is_empty()
  expect gives(edit log, "", limit: 1) == ["[a0 a5] idle 0..5"]
  expect log.source.calls == 2
}

test "times that wait count as one, the greatest" {
  var log = read_live_log(Sessions(10))
  log.key_of.stalls.plan = [false, true, true]
  expect gives(edit log, "a0 a5 a7 .").is_empty()
  expect gives_at(edit log, 12).is_empty()
  expect gives(edit log, "").is_empty()
  expect gives_at(edit log, 14).is_empty() and gives_at(edit log, 13).is_empty()
  expect gives(edit log, "", limit: 1) == ["[a0 a5 a7] source_ended 0..14"]
}

test "times that count as one can change a session's reason and its place in the order" {
  is_key_failing = each(false, true)
  var log = read_live_log(Sessions(10, longest_span: 15))
  log.key_of.stalls.plan = [false, false, is_key_failing]
  expect gives(edit log, "a0 b1 a8").is_empty()
  var found = List<Text>()
  for time in [12, 16, 50] { found += gives_at(edit log, time) }
  expect found + gives(edit log, "")
    == if is_key_failing {
      ["[a0 a8] idle 0..8", "[b1] idle 1..1"]
    } else {
      ["[b1] idle 1..1", "[a0 a8] too_long 0..8"]
    }
}

test "while a time waits, the sessions that have closed are given, and the others stay open" {
  var log = read_live_log(Sessions(10, most_items: 2))
  log.key_of.stalls.plan = [false, false, false, true]
  expect gives(edit log, "b0 c7 a8 a15").is_empty()
  expect gives_at(edit log, 50) == ["[b0] idle 0..0"]
  expect gives(edit log, "", limit: 2) == ["[a8 a15] full 8..15", "[c7] idle 7..7"]
  expect log.source.calls == 4
}

test "an item whose time failed closes its sessions before the time that waited for it does" {
  var log = read_live_log(Sessions(10, most_items: 2))
  log.time_of.stalls.plan = [false, false, false, true]
  expect gives(edit log, "b0 c7 a8 a15").is_empty()
  expect gives_at(edit log, 50).is_empty()
  expect gives(edit log, "", limit: 3)
    == ["[b0] idle 0..0", "[a8 a15] full 8..15", "[c7] idle 7..7"]
  expect log.source.calls == 4
}

test "a time that's waiting takes effect before an ended source that's handed in" {
  (time, reason) = each((16, "idle"), (15, "source_ended"))
  var log = read_live_log(Sessions(10))
  log.key_of.stalls.plan = [false, true]
  expect gives(edit log, "a0 a5").is_empty()
  expect gives_at(edit log, time).is_empty()
  log.source = watch([])
  expect answers(edit log, 2) == ["[a0 a5] {reason} 0..5", "none"]
}
