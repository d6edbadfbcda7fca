import lazy { Split }
import ./helpers { Stalled, Stalls, retry, watch }

fn split_at_zeros(items: [Int]) -> List<List<Int>> {
  var source = watch(copy items), split = Split<Int>()
  lazy.collect(() => split.next(() => source.next(), n => n == 0))
}

expect split_at_zeros([1, 2, 0, 3]) == [[1, 2], [3]]
expect split_at_zeros([0, 1, 0, 0]) == [[], [1], [], []]
expect split_at_zeros([]) == [[]]

data Token { is_separator: Bool, text: Text }

test "pieces match the list's, and read no further than each one's separator" (
  tokens: List<Token>,
  stalls: List<Bool>,
  test_plan: List<Bool>,
) {
  var source = watch(tokens, stalls), split = Split<Token>()
  var test_stalls = Stalls { plan: test_plan }, tested = 0, answers = 0
  for expected in tokens.split_where(token => token.is_separator) {
    piece = retry(
      () => split.next(
        () => source.next(),
        token => {
          test_stalls.pass()
          tested += 1
          token.is_separator
        },
      )
    )

    expect piece == copy expected
    answers += expected.size + 1
    expect source.answers() == answers
  }

  for _ in 0..2 {
    expect retry(() => split.next(() => source.next(), _ => true)) is none
  }

  expect tested == tokens.size
}

test "handing in an ended source flushes the open piece" {
  var source = watch<Int>([1, 2, 3], stalls: [false, false, true]), split = Split<Int>()
  expect split.next(() => source.next(), n => n == 0) fails Stalled {}
  expect split.next(() => none, n => n == 0) == [1, 2]
}
