import lazy { Chunks }
import ./helpers { Stalled, count_up, retry, watch }

fn chunks_of(items: [Int], size: Int) -> List<List<Int>> {
  var source = watch(copy items), chunks = Chunks<Int>(size)
  lazy.collect(() => chunks.next(() => source.next()))
}

expect chunks_of([1, 2, 3, 4, 5], 2) == [[1, 2], [3, 4], [5]]
expect chunks_of([1, 2, 3, 4], 2) == [[1, 2], [3, 4]]
expect chunks_of([], 2).is_empty()
expect chunks_of([1, 2], Int.max_value()) == [[1, 2]]

test "chunks match the list's, and read no further than each one's end" (
  items: List<Text>,
  stalls: List<Bool>,
) {
  size = each(1..=4)
  var source = watch(items, stalls), chunks = Chunks<Text>(size)
  for index, expected in items.chunks(size) {
    expect retry(() => chunks.next(() => source.next())) == copy expected
    expect source.answers() == min((index + 1) * size, items.size + 1)
  }

  for _ in 0..2 { expect retry(() => chunks.next(() => source.next())) is none }
}

test "a copy of an adaptor and its source resumes from the same place" {
  var source = watch<Int>([1, 2, 3, 4], stalls: [false, false, true]), chunks = Chunks<Int>(3)
  expect chunks.next(() => source.next()) fails Stalled {}

  var saved_source = copy source, saved_chunks = copy chunks
  expect lazy.collect(() => chunks.next(() => source.next())) == [[1, 2, 3], [4]]
  expect lazy.collect(() => saved_chunks.next(() => saved_source.next())) == [[1, 2, 3], [4]]
}

test "handing in an ended source flushes what a broken one left" {
  var source = watch<Int>([1, 2, 3], stalls: [false, false, true]), chunks = Chunks<Int>(3)
  expect chunks.next(() => source.next()) fails Stalled {}
  expect chunks.next(() => none) == [1, 2]
}

test "a queue that runs empty has ended, even if it's filled again" {
  var queue = Deque<Int>.of([1]), chunks = Chunks<Int>(2)
  expect chunks.next(() => queue.pop_front()) == [1]
  queue.push_back(2)
  expect chunks.next(() => queue.pop_front()) is none and queue.size == 1
}

test "chunks of chunks of an endless source" {
  var last = 0, rows = Chunks<Int>(2), pages = Chunks<List<Int>>(2)
  expect pages.next(() => rows.next(() => count_up(edit last))) == [[1, 2], [3, 4]]
  expect last == 4
}
