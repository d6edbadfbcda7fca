import lazy { Split }
import ./helpers { Stalled, Stalls, retry, watch }

fn split_at_zeros(items: [Int]) -> List<List<Int>> {
  var source = watch(copy items), split = Split<Int>()
  lazy.collect(() => split.next(() => source.next(), n => n == 0))
}

expect split_at_zeros([1, 2, 0, 3]) == [[1, 2], [3]]
expect split_at_zeros([0, 1, 0, 0]) == [[], [1], [], []]
expect split_at_zeros([]) == [[]]

data Token { is_separator: Bool, text: Text }

test "pieces match the list's, and read no further than each one's separator" (
  tokens: List<Token>,
  stalls: List<Bool>,
  test_plan: List<Bool>,
) {
  var source = watch(tokens, stalls), split = Split<Token>()
  var test_stalls = Stalls { plan: test_plan }, tested = 0, answers = 0
  for expected in tokens.split_where(token => token.is_separator) {
    piece = retry(
      () => split.next(
        () => source.next(),
        token => {
          test_stalls.pass()
          tested += 1
          token.is_separator
        },
      )
    )

    expect piece == copy expected
    answers += expected.size + 1
    expect source.answers() == answers
  }

  for _ in 0..2 {
    expect retry(() => split.next(() => source.next(), _ => true)) is none
  }

  expect tested == tokens.size
}

test "next_where leaves out empty pieces, and reads no further than the one it finds" {
  var source = watch<Int>([0, 0, 1, 2, 0, 0, 3, 0]), split = Split<Int>()
  for (expected, answers) in [(some([1, 2].list()), 5), (some([3].list()), 8), (none, 9)] {
    piece = lazy.next_where(() => split.next(() => source.next(), n => n == 0), p => p.size > 0)
    expect piece == expected and source.answers() == answers
  }
}

test "next_where matches the list's filter" (items: List<u8>, stalls: List<Bool>) {
  var source = watch(items, stalls)
  found = lazy.collect(() => retry(() => lazy.next_where(() => source.next(), n => n % 2 == 0)))
  expect found == items.filter(n => n % 2 == 0)
}

test "next_where tests each item once, in order" (items: List<u8>, stalls: List<Bool>) {
  var source = watch(items, stalls), tested = List<u8>()
  _ = lazy.collect(
    () => retry(
      () => lazy.next_where(
        () => source.next(),
        n => {
          tested.push(n)
          n % 2 == 0
        },
      )
    )
  )

  expect tested == items
}

test "handing in an ended source flushes the open piece" {
  var source = watch<Int>([1, 2, 3], stalls: [false, false, true]), split = Split<Int>()
  expect split.next(() => source.next(), n => n == 0) fails Stalled {}
  expect split.next(() => none, n => n == 0) == [1, 2]
}
