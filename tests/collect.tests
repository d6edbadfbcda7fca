import lazy
import ./helpers { Stalled, count_up, retry, watch }

test "collect gives every item, in order" (items: List<Text>) {
  var source = watch(items)
  expect lazy.collect(() => source.next()) == items
}

test "collect reads an endless source only up to its limit" {
  limit = each(0..4)
  var last = 0
  expect lazy.collect(() => count_up(edit last), limit) == [1, 2, 3][..limit]
  expect last == limit
}

test "collect passes a failure on" {
  var source = watch<Int>([1, 2], stalls: [false, true])
  expect lazy.collect(() => source.next()) fails Stalled {}
}

test "collect_into resumes after a failure" (items: List<Int>, stalls: List<Bool>, limit: u8) {
  var source = watch(items, stalls), collected = List<Int>()
  retry(() => lazy.collect_into(edit collected, () => source.next(), Int(limit)))
  expect collected == items.first_items(limit)
  expect source.answers() == min(Int(limit), items.size + 1)
}

test "collecting remembers no end, and leaves alone a list that's already past its limit" {
  var queue = Deque<Int>.of([1, 2]), list: List<Int> = [7, 8, 9]
  expect lazy.collect(() => queue.pop_front()) == [1, 2]
  queue.push_back(3)
  lazy.collect_into(edit list, () => queue.pop_front(), limit: 2)
  expect list == [7, 8, 9] and queue.size == 1
  expect lazy.collect(() => queue.pop_front()) == [3]
}
