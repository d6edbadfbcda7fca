import lazy { Windows }
import ./helpers { Stalled, Stalls, count_up, retry, watch }

fn windows_of(items: [Int], size: Int, stride: Int = 1) -> List<List<Int>> {
  var source = watch(copy items), windows = Windows<Int>(size, stride)
  lazy.collect(() => windows.next(() => source.next()))
}

expect windows_of([1, 2, 3, 4], 3) == [[1, 2, 3], [2, 3, 4]]
expect windows_of([1, 2, 3, 4, 5, 6], 3, stride: 2) == [[1, 2, 3], [3, 4, 5]]
expect windows_of([1, 2, 3, 4, 5, 6], 2, stride: 3) == [[1, 2], [4, 5]]
expect windows_of([1, 2], 3).is_empty()
expect windows_of([1, 2], Int.max_value()).is_empty()
expect windows_of([1, 2, 3], 2, stride: Int.max_value()) == [[1, 2]]

test "windows match the list's slices, and read no further than each one's end" (
  items: List<Text>,
  stalls: List<Bool>,
) {
  size = each(1..=4)
  stride = each(1..=5)
  var source = watch(items, stalls), windows = Windows<Text>(size, stride)
  for from in 0..items.size - size + 1 by stride {
    expect retry(() => windows.next(() => source.next())) == copy items[from..from + size]
    expect source.answers() == from + size
  }

  for _ in 0..2 {
    expect retry(() => windows.next(() => source.next())) is none
  }
}

test "a window is offered again only if its summary fails" (plan: List<Bool>) {
  var last = 0, windows = Windows<Int>(3), stalls = Stalls { plan }, summarized = 0
  for middle in 2..20 {
    total = retry(
      () => windows.next_with(
        () => count_up(edit last),
        window => {
          stalls.pass()
          summarized += 1
          window.sum()
        },
      )
    )

    expect total == 3 * middle and last == middle + 1
    expect summarized == middle - 1
  }
}

test "a summary of none doesn't end the windows" {
  var source = watch<Int>([1, 1, 2]), windows = Windows<Int>(2)
  found = lazy.collect(() => windows.next_with(() => source.next(), window => window.find(2)))
  expect found == [none, 1]
}

test "a window whose summary failed can be copied, and a long stride skips only when it must" {
  var source = watch<Int>([1, 2, 3, 4, 5, 6, 7]), windows = Windows<Int>(2, stride: 3)
  var stalls = Stalls { plan: [true] }
  expect windows.next_with(() => source.next(), _ => stalls.pass()) fails Stalled {}
  expect windows.next(() => source.next()) == [1, 2] and source.given == 2
  expect windows.next(() => source.next()) == [4, 5] and source.given == 5
  expect windows.next(() => source.next()) is none and source.given == 7
}

test "handing in an ended source gives no short window, and ends the windows for good" {
  var source = watch<Int>([1, 2, 3], stalls: [false, false, true]), windows = Windows<Int>(3)
  expect windows.next(() => source.next()) fails Stalled {}
  expect windows.next(() => none) is none
  expect windows.next(() => source.next()) is none and source.given == 2
}
