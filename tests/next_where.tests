import lazy { Split }
import ./helpers { retry, watch }

test "next_where leaves out empty pieces, and reads no further than the one it finds" {
  var source = watch<Int>([0, 0, 1, 2, 0, 0, 3, 0]), split = Split<Int>()
  for (expected, answers) in [(some([1, 2].list()), 5), (some([3].list()), 8), (none, 9)] {
    piece = lazy.next_where(() => split.next(() => source.next(), n => n == 0), p => p.size > 0)
    expect piece == expected and source.answers() == answers
  }
}

test "next_where matches the list's filter" (items: List<u8>, stalls: List<Bool>) {
  var source = watch(items, stalls)
  found = lazy.collect(() => retry(() => lazy.next_where(() => source.next(), n => n % 2 == 0)))
  expect found == items.filter(n => n % 2 == 0)
}

test "next_where tests each item once, in order" (items: List<u8>, stalls: List<Bool>) {
  var source = watch(items, stalls), tested = List<u8>()
  _ = lazy.collect(
    () => retry(
      () => lazy.next_where(
        () => source.next(),
        n => {
          tested.push(n)
          n % 2 == 0
        },
      )
    )
  )

  expect tested == items
}
