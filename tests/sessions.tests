// When sessions close, and in what order.
import lazy { Sessions }
import sim
import tasks
import ./session_helpers { sessions_of }

expect sessions_of("", Sessions(10)).is_empty()

test "a session closes when any key's item shows that it has gone quiet" {
  expect sessions_of("a0 b1 a10 b12 a21 a22", Sessions(10)) == [
    "[b1] idle 1..1 after 4",
    "[a0 a10] idle 0..10 after 5",
    "[b12] source_ended 12..12 after 7",
    "[a21 a22] source_ended 21..22 after 7",
  ]
}

test "sessions that close together come in the order of their first items, and idle comes first" {
  expect sessions_of("a0 b1 a2 c50 c51", Sessions(10, longest_span: 15)) == [
    "[a0 a2] idle 0..2 after 4",
    "[b1] idle 1..1 after 4",
    "[c50 c51] source_ended 50..51 after 6",
  ]
}

test "a full session is given at once, after those that its last item's time closed" {
  expect sessions_of("a0 b5 b11 c12 b13 b14", Sessions(10, most_items: 2)) == [
    "[a0] idle 0..0 after 3",
    "[b5 b11] full 5..11 after 3",
    "[b13 b14] full 13..14 after 6",
    "[c12] source_ended 12..12 after 7",
  ]

  expect sessions_of("a0 b1 a5 a12", Sessions(10, most_items: 3))
    == ["[b1] idle 1..1 after 4", "[a0 a5 a12] full 0..12 after 4"]
}

test "a busy session closes once the clock is past its longest span" {
  expect sessions_of("a0 b1 c2 a8 c9 a15 b16 a17", Sessions(10, longest_span: 15)) == [
    "[b1] idle 1..1 after 6",
    "[a0 a8 a15] too_long 0..15 after 7",
    "[c2 c9] source_ended 2..9 after 9",
    "[b16] source_ended 16..16 after 9",
    "[a17] source_ended 17..17 after 9",
  ]
}

test "a late item counts as happening at the clock" {
  expect sessions_of("a100 b120 a105 b90 a130 c131", Sessions(10)) == [
    "[a100] idle 100..100 after 2",
    "[b120 b90] idle 120..120 after 6",
    "[a105 a130] source_ended 120..130 after 7",
    "[c131] source_ended 131..131 after 7",
  ]
}

test "the smallest and largest times don't overflow" {
  (least, most) = (Int.min_value(), Int.max_value())
  expect sessions_of("a{least} a-1 a{most}", Sessions(most))
    == ["[a{least} a-1] idle {least}..-1 after 3", "[a{most}] source_ended {most}..{most} after 4"]

  expect sessions_of("a{least} a{most}", Sessions(most))
    == ["[a{least}] idle {least}..{least} after 2", "[a{most}] source_ended {most}..{most} after 3"]

  expect sessions_of("a{least} a-1 a0 a{most}", Sessions(most, longest_span: most)) == [
    "[a{least} a-1] too_long {least}..-1 after 3",
    "[a0 a{most}] source_ended 0..{most} after 5",
  ]
}

fn is_refused(idle_gap: Int, longest_span: Int, most_items: Int) -> Bool {
  tasks.isolated(() => { _ = Sessions<Int, Int>(idle_gap, longest_span, most_items) }) catch _ {
    return true
  }

  false
}

test "a negative gap or span panics, and so does a limit of no items" {
  sim.allow_panics(3)
  expect is_refused(-1, 0, 1) and is_refused(0, -1, 1) and is_refused(0, 0, 0)
  expect not is_refused(0, 0, 1)
}
