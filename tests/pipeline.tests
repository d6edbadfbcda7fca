// Adaptors stacked on each other.
import lazy { Chunks, Groups, Scan, Sessions, Windows }
import ./helpers { Stalled, Stalls, Watched, retry, watch }

// Sums each pair of samples, gathers the runs of odd or even sums, and totals how much each run's
// length differs from the one before.
data Pipeline {
  samples: Watched<u8>,
  pairs: Chunks<u8> = Chunks(2),
  runs: Groups<Int, Int> = Groups(),
  neighbours: Windows<Int> = Windows(2),
  total: Scan<Int, Int> = Scan(0),
}

fn Pipeline.next(edit self) -> Int? {
  @total.next(
    () => @neighbours.next_with(
      () => @runs
        .next(() => @pairs.next(() => @samples.next()).map(pair => pair.sum(Int)), sum => sum % 2)
        .map(run => run.items.size),
      sizes => (sizes[1] - sizes[0]).abs(),
    ),
    (total, change) => total + change,
  )
}

fn with_lists(samples: [u8]) -> List<Int> {
  sums = samples.chunks(2).map(pair => pair.sum(Int))
  sizes = sums.chunks_by(sum => sum % 2).map(run => run.size)
  var totals = List<Int>(), total = 0
  for at in 1..sizes.size {
    total += (sizes[at] - sizes[at - 1]).abs()
    totals.push(total)
  }

  totals
}

test "a pipeline can be paused at any stall, and resumed from a copy" (
  samples: List<u8>,
  stalls: List<Bool>,
) {
  expected = with_lists(samples)
  var pipeline = Pipeline { samples: watch(samples, stalls) }, found = List<Int>()
  loop {
    lazy.collect_into(edit found, () => pipeline.next()) catch Stalled {
      // Running the original on mustn't disturb the copy.
      saved = copy pipeline
      _ = pipeline.next() catch Stalled { none }
      pipeline = saved
      continue
    }

    break
  }

  expect found == expected
}

test "a pipeline reads only what its first answer needs" {
  var pipeline = Pipeline { samples: watch([1, 0, 3, 0, 2, 2, 5, 0, 9, 9, 9]) }
  expect pipeline.next() == 1
  expect pipeline.samples.answers() == 8
}

test "ending a broken source at the innermost adaptor flushes the whole stack" (items: List<u8>) {
  var source = watch(items, stalls: List.filled(items.size, false) + [true])
  var rows = Chunks<u8>(2), pages = Chunks<List<u8>>(2), found = List<List<List<u8>>>()
  expect lazy.collect_into(
    edit found,
    () => pages.next(() => rows.next(() => source.next())),
  ) fails Stalled {}

  lazy.collect_into(edit found, () => pages.next(() => rows.next(() => none)))
  expect found.flat_map(page => page.flat_map(row => row)) == items
}

test "sessions stack over one adaptor and under another" (stalls: List<Bool>) {
  var source = watch<Int>([7, 0, 8, 1, 7, 2, 8, 20, 7, 21], stalls), found = List<List<List<Int>>>()
  var rows = Chunks<Int>(2), sessions = Sessions<Int, List<Int>>(10), pages = Chunks<List<Int>>(3)
  retry(() => lazy.collect_into(edit found, () => pages.next(() => {
    session = try sessions.next(() => rows.next(() => source.next()), row => row[0], row => row[1])
    session.items.map(row => row[1])
  })))

  expect found == [[[0, 2], [1], [20]], [[21]]]
}

// This is README.md's way to change items with a function that may fail.
test "an item isn't lost when the function that changes it fails" {
  var source = watch<Int>([1, 2, 3, 4]), stalls = Stalls { plan: [false, true] }
  var singles = Windows<Int>(1), pairs = Chunks<Text>(2), found = List<List<Text>>()
  retry(() => lazy.collect_into(edit found, () => pairs.next(() => {
    singles.next_with(() => source.next(), ids => look_up(ids[0], edit stalls))
  })))

  expect found == [["user 1", "user 2"], ["user 3", "user 4"]]
}

fn look_up(id: Int, edit stalls: Stalls) -> Text {
  stalls.pass()
  "user {id}"
}
