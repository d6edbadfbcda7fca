// Giving Sessions the time, while its source has no new line.
import lazy { Scan, Sessions, Windows }
import ./helpers { Stalled, watch }
import ./session_helpers { describe, gives, gives_at, key_of, read_live_log, time_of }

test "the time closes a quiet session once it's past the gap, without asking the source" {
  var log = read_live_log(Sessions(10))
  expect gives(edit log, "a0 b5").is_empty()
  expect gives_at(edit log, 10).is_empty()
  expect gives_at(edit log, 11) == ["[a0] idle 0..0"]
  expect gives_at(edit log, 15).is_empty()
  expect gives_at(edit log, 16) == ["[b5] idle 5..5"]
  expect log.source.calls == 3
}

test "sessions that one time closes come in the order of their first items" {
  var log = read_live_log(Sessions(10))
  expect gives(edit log, "a0 b1 a2").is_empty()
  expect gives_at(edit log, 50) == ["[a0 a2] idle 0..2", "[b1] idle 1..1"]
  expect gives(edit log, "a51 .") == ["[a51] source_ended 51..51"]
}

test "the time closes a session that's too long, and one within its limits can still be joined" {
  var log = read_live_log(Sessions(10, longest_span: 15))
  expect gives(edit log, "a0 a8 b9 a14").is_empty()
  expect gives_at(edit log, 16) == ["[a0 a8 a14] too_long 0..14"]
  expect gives(edit log, "b17 a18 .")
    == ["[b9 b17] source_ended 9..17", "[a18] source_ended 18..18"]
}

test "the time doesn't keep a session alive" {
  var log = read_live_log(Sessions(10))
  expect gives(edit log, "a0").is_empty()
  expect gives_at(edit log, 8).is_empty()
  expect gives(edit log, "a11 .") == ["[a0] idle 0..0", "[a11] source_ended 11..11"]
}

test "an earlier time doesn't move the clock back, and a late item happens at the clock" {
  var log = read_live_log(Sessions(10))
  expect gives(edit log, "a100").is_empty()
  expect gives_at(edit log, 105).is_empty()
  expect gives_at(edit log, 90).is_empty()
  expect gives(edit log, "a102 .") == ["[a100 a102] source_ended 100..105"]
}

test "the time may be given before the first item, and after the end" {
  var log = read_live_log(Sessions(10))
  expect gives_at(edit log, 50).is_empty()
  expect gives(edit log, "a0 a55 .") == ["[a0 a55] source_ended 50..55"]
  expect gives_at(edit log, 1000).is_empty()
  expect gives(edit log, "").is_empty() and log.source.calls == 3
}

test "a time that's given doesn't overflow" {
  least = Int.min_value()
  var log = read_live_log(Sessions(Int.max_value()))
  expect gives(edit log, "a{least}").is_empty()
  expect gives_at(edit log, -1).is_empty()
  expect gives_at(edit log, 0) == ["[a{least}] idle {least}..{least}"]
}

test "sessions that are waiting come before those that a later time closes" {
  var log = read_live_log(Sessions(10))
  expect gives(edit log, "a0 b1 c2 d3 a9 e12 e14", limit: 2) == ["[b1] idle 1..1", "[c2] idle 2..2"]
  expect gives_at(edit log, 50) == ["[d3] idle 3..3", "[a0 a9] idle 0..9", "[e12 e14] idle 12..14"]

  var with_full = read_live_log(Sessions(10, most_items: 3))
  expect gives(edit with_full, "a0 b1 c5 c6 a9 c12", limit: 1) == ["[b1] idle 1..1"]
  expect gives_at(edit with_full, 50) == ["[c5 c6 c12] full 5..12", "[a0 a9] idle 0..9"]
}

// A caller who reads the time of day for each request gives a new time with each.
test "each time closes its own sessions, even while others are waiting" {
  var log = read_live_log(Sessions(10, longest_span: 15))
  expect gives(edit log, "a0 b1 c2 d3 a9").is_empty()
  expect gives_at(edit log, 14, limit: 1) == ["[b1] idle 1..1"]
  expect gives_at(edit log, 16, limit: 1) == ["[c2] idle 2..2"]
  expect gives_at(edit log, 50, limit: 1) == ["[d3] idle 3..3"]
  expect gives(edit log, "a20 .") == ["[a0 a9] too_long 0..9", "[a20] source_ended 50..50"]
}

test "the time doesn't change the sessions that the source's end closed" {
  var log = read_live_log(Sessions(10))
  expect gives(edit log, "a0 b1 .", limit: 1) == ["[a0] source_ended 0..0"]
  expect gives_at(edit log, 50) == ["[b1] source_ended 1..1"]
}

test "an item that closes a session is placed before that session is given" {
  var log = read_live_log(Sessions(10))
  expect gives(edit log, "b0 a8 a14", limit: 1) == ["[b0] idle 0..0"]
  expect gives_at(edit log, 50) == ["[a8 a14] idle 8..14"]
}

test "a window of one and a scan hold no line back, so the time can be given through them" {
  is_scan = each(false, true)
  var source = watch<Text>(["a0", "a8"], stalls: [false, false, true])
  var singles = Windows<Text>(1), latest = Scan<Text, Text>(""), sessions = Sessions<Text, Text>(10)
  expect sessions.next(() => {
    if is_scan { return latest.next(() => source.next(), (_, line) => line) }
    singles.next_with(() => source.next(), one => copy one[0])
  }, key_of, time_of) fails Stalled {}

  expect sessions.next_at(18) is none
  expect lazy.collect(() => sessions.next_at(19)).map(describe) == ["[a0 a8] idle 0..8"]
}
