import lazy { Scan }
import ./helpers { Stalled, Stalls, Watched, count_up, retry, watch }

test "running totals of an endless source" {
  var last = 0, totals = Scan<Int, Int>(100)
  found = lazy.collect(() => totals.next(() => count_up(edit last), (sum, n) => sum + n), limit: 4)
  expect found == [101, 103, 106, 110]
  expect last == 4 and totals.value == 110
}

// Joining text shows an item that's lost, repeated or out of order, which a sum might not.
test "each value is the fold of the items so far, and takes one more item" (
  words: List<Text>,
  stalls: List<Bool>,
  combine_plan: List<Bool>,
) {
  var source = watch(words, stalls), scan = Scan<Text, Text>("start")
  var combine_stalls = Stalls { plan: combine_plan }, combined = 0
  for count in 1..=words.size {
    value = retry(
      () => scan.next(
        () => source.next(),
        (so_far, word) => {
          combine_stalls.pass()
          combined += 1
          "{so_far},{word}"
        },
      )
    )

    expect value == "start,{words[..count].join(",")}"
    expect source.answers() == count and combined == count
  }

  for _ in 0..2 {
    expect retry(() => scan.next(() => source.next(), (_, _) => "")) is none
  }
}

test "next_with edits the running value in place" (
  items: List<u8>,
  stalls: List<Bool>,
  update_plan: List<Bool>,
) {
  var source = watch(items, stalls), scan = Scan<Set<u8>, u8>(Set())
  var update_stalls = Stalls { plan: update_plan }
  for index, item in items {
    is_repeat = retry(
      () => scan.next_with(
        () => source.next(),
        (edit seen, n) => {
          update_stalls.pass()
          was_seen = seen.has(n)
          seen.add(n)
          was_seen
        },
      )
    )

    expect is_repeat == items[..index].has(item)
    expect source.answers() == index + 1
  }

  expect retry(() => scan.next_with(() => source.next(), (edit _, _) => true)) is none
  expect scan.value == Set.of(items)
}

test "the edits of an update that fails aren't undone, and it's given the same item again" {
  var source = watch<Int>([1, 2, 3]), scan = Scan<Int, Int>(0)
  var stalls = Stalls { plan: [false, true] }
  expect add_next(edit scan, edit source, edit stalls) == 1
  expect add_next(edit scan, edit source, edit stalls) fails Stalled {}
  expect scan.value == 3
  expect lazy.collect(() => add_next(edit scan, edit source, edit stalls)) == [5, 8]
}

// The update adds the item before it has the chance to fail.
fn add_next(edit scan: Scan<Int, Int>, edit source: Watched<Int>, edit stalls: Stalls) -> Int? {
  scan.next_with(
    () => source.next(),
    (edit total, n) => {
      total += n
      stalls.pass()
      total
    },
  )
}
