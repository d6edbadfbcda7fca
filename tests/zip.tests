import lazy { UnequalLengths, Zip }
import ./helpers { Stalled, Watched, count_up, watch }

// Asks again after each stall.
fn next_pair(
  edit zip: Zip<Int, Text>,
  edit left: Watched<Int>,
  edit right: Watched<Text>,
) -> (Int, Text)? {
  loop {
    return zip.next(() => left.next(), () => right.next()) catch Stalled { continue }
  }
}

test "sources of equal length give every pair, and end together" (
  pairs: List<(Int, Text)>,
  left_stalls: List<Bool>,
  right_stalls: List<Bool>,
) {
  var left = watch(pairs.map(pair => pair.0), left_stalls)
  var right = watch(pairs.map(pair => pair.1), right_stalls), zip = Zip<Int, Text>()
  for index, pair in pairs {
    expect next_pair(edit zip, edit left, edit right) == pair
    expect left.answers() == index + 1 and right.answers() == index + 1
  }

  for _ in 0..2 { expect next_pair(edit zip, edit left, edit right) is none }
}

test "a mismatch is reported when it's reached, and from then on" (
  numbers: List<Int>,
  names: List<Text>,
  left_stalls: List<Bool>,
  right_stalls: List<Bool>,
) {
  if numbers.size == names.size { return }
  var left = watch(numbers, left_stalls), right = watch(names, right_stalls), zip = Zip<Int, Text>()
  paired = min(numbers.size, names.size)
  for index in 0..paired {
    expect next_pair(edit zip, edit left, edit right) == (numbers[index], names[index])
  }

  expected = UnequalLengths {
    shorter: if numbers.size < names.size { :left } else { :right },
    paired,
  }

  for _ in 0..2 {
    _ = next_pair(edit zip, edit left, edit right) catch mismatch {
      expect mismatch == expected
      expect left.answers() == paired + 1 and right.answers() == paired + 1
      continue
    }

    panic("the mismatch wasn't reported")
  }

  (extra_number, extra_name) = zip.into_unpaired()
  expect extra_number == numbers.get(paired) and extra_name == names.get(paired)
}

test "the left source is asked first, and the right one waits while it fails" {
  var left = watch<Int>([1], stalls: [true]), right = watch<Int>([2], stalls: [true])
  var zip = Zip<Int, Int>()
  for left_answers in [0, 1] {
    expect zip.next(() => left.next(), () => right.next()) fails Stalled {}
    expect left.answers() == left_answers and right.answers() == 0
  }

  expect zip.next(() => left.next(), () => right.next()) == (1, 2)
}

test "an endless source is found to be longer" {
  var last = 0, names = watch<Text>(["only"]), zip = Zip<Int, Text>()
  expect lazy.collect(
    () => zip.next(() => count_up(edit last), () => names.next())
  ) fails UnequalLengths { shorter: :right, paired: 1 }
  expect last == 2
}

fn column(number: Int, short: Int) -> Deque<Int> {
  Deque.of(List.filled(if number == short { 1 } else { 2 }, number))
}

test "a zip of zips notices whichever of three sources is short" {
  short = each(0..3)
  var a = column(0, short), b = column(1, short), c = column(2, short)
  var inner = Zip<Int, Int>(), outer = Zip<(Int, Int), Int>(), rows = List<((Int, Int), Int)>()
  lazy.collect_into(edit rows, () => {
    outer.next(() => inner.next(() => a.pop_front(), () => b.pop_front()), () => c.pop_front())
  }) catch UnequalLengths { shorter, paired } {
    expect shorter == if short == 0 { :left } else { :right }
    expect paired == 1 and rows == [((0, 1), 2)]
    return
  }

  panic("the mismatch wasn't reported")
}

expect "{UnequalLengths { shorter: :left, paired: 1 }}"
  == "the left source ended after 1 item, but the other had more"

expect "{UnequalLengths { shorter: :right, paired: 2 }}"
  == "the right source ended after 2 items, but the other had more"
