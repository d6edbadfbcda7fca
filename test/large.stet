// Runs a long source through each adaptor, with small pieces and with large ones. An adaptor whose
// work for each item grew with the size of its piece wouldn't finish.
import lazy { Chunks, Groups, Interleave, Scan, Split, Windows, Zip }

const item_count = 20_000_000

// The numbers from `at` up to item_count, which is left out.
data Numbers { at: Int = 0, step: Int = 1 }

fn Numbers.next(edit self) -> Int? {
  if @at >= item_count { return none }
  @at += @step
  @at - @step
}

// Checks that output number n is `expected(n)`, and that there are `count` in all.
fn check(name: Str, count: Int, expected: fn(Int) -> Int, pull: fn() -> Int?) {
  started = Clock.monotonic()
  for n in 0..count {
    if pull() != expected(n) { panic("{name}: output {n} is wrong") }
  }

  if pull() is not none { panic("{name}: too many outputs") }
  Console.print("{name}: {Clock.monotonic() - started}")
}

fn check_pieces(size: Int) {
  count = item_count / size
  var numbers = Numbers {}, chunks = Chunks<Int>(size)
  check(
    "chunks of {size}",
    count,
    n => (n + 1) * size - 1,
    () => { (try chunks.next(() => numbers.next())).last() },
  )

  numbers = Numbers {}
  var windows = Windows<Int>(size)
  check(
    "windows of {size}",
    item_count - size + 1,
    n => 2 * n + size - 1,
    () => {
      windows.next_with(() => numbers.next(), window => window[0] + window[size - 1])
    },
  )

  numbers = Numbers {}
  var groups = Groups<Int, Int>()
  check(
    "groups of {size}",
    count,
    n => (n + 1) * size - 1,
    () => {
      (try groups.next(() => numbers.next(), n => n / size)).items.last()
    },
  )

  numbers = Numbers { at: 1 }
  var split = Split<Int>()
  check(
    "pieces of {size}",
    count,
    n => (n + 1) * size - 1,
    () => {
      (try split.next(() => numbers.next(), n => n % size == 0)).last()
    },
  )

  var sources = List.filled_by(size, at => Numbers { at, step: size }), turns = Interleave(size)
  check("interleave of {size}", item_count, n => n, () => turns.next(at => sources[at].next()))
}

fn main() {
  for size in [8, 1_000_000] { check_pieces(size) }

  var numbers = Numbers {}, scan = Scan<Int, Int>(0)
  check(
    "scan",
    item_count,
    n => n * (n + 1) / 2,
    () => { scan.next(() => numbers.next(), (sum, n) => sum + n) },
  )

  var left = Numbers {}, right = Numbers {}, zip = Zip<Int, Int>()
  check(
    "zip",
    item_count,
    n => 2 * n,
    () => {
      pair = zip.next(() => left.next(), () => right.next()) catch mismatch { panic("{mismatch}") }
      pair.map(((a, b)) => a + b)
    },
  )
}
