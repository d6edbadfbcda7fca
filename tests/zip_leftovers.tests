// README.md's way to get what's held above a zip, after a broken source or a mismatch.
import lazy { Chunks, UnequalLengths, Zip }
import ./helpers { Stalled, watch }

test "the last chunk of a zip comes after a source breaks for good, or ends too soon" {
  is_broken = each(true, false)
  var left = watch(List.filled_by(9, n => n + 1))
  var right = watch<Int>([1, 2, 3, 4, 5], stalls: List.filled(5, false) + [is_broken])
  var zip = Zip<Int, Int>(), chunks = Chunks<(Int, Int)>(3), found = List<List<(Int, Int)>>()
  var failure = ""
  lazy.collect_into(edit found, () => {
    chunks.next(() => zip.next(() => left.next(), () => right.next()))
  }) catch e {
    failure = match e {
      Stalled(_) => "broken"
      UnequalLengths(_) => "mismatch"
    }
  }

  expect found == [[(1, 1), (2, 2), (3, 3)]]
  expect failure == if is_broken { "broken" } else { "mismatch" }
  expect lazy.collect(() => chunks.next(() => none)) == [[(4, 4), (5, 5)]]
  expect zip.into_unpaired() == (some(6), none)
}

// Where `() => none` is handed in, from the innermost place outwards.
type Ended = nothing | source | inner_zip | outer_zip

// Where README.md says to hand it in after one more failure.
table after_failure(ended: Ended) -> Ended {
  :nothing => :source
  :source  => :inner_zip
  else     => :outer_zip
}

fn zip_lists<A: Copy + Owned, B: Copy + Owned>(left: [A], right: [B]) -> List<(A, B)> {
  List.filled_by(min(left.size, right.size), at => (copy left[at], copy right[at]))
}

fn in_twos<T: Copy + Owned>(items: [T]) -> List<List<T>> { items.chunks(2).map(two => copy two) }

// There are chunks below, between and above two zips.
test "every pair that the sources can make is given, wherever one breaks or ends" (
  first: List<u8>,
  second: List<u8>,
  third: List<u8>,
  is_broken: Bool,
) {
  var a = watch(first, stalls: List.filled(first.size, false) + [is_broken])
  var b = watch(second), c = watch(third)
  var low = Chunks<u8>(2), inner = Zip<List<u8>, u8>()
  var middle = Chunks<Pair>(2), outer = Zip<u8, List<Pair>>()
  var top = Chunks<(u8, List<Pair>)>(2), found = List<List<(u8, List<Pair>)>>()
  var ended = Ended.nothing
  for _ in Ended.all {
    lazy.collect_into(edit found, () => top.next(() => {
      if ended == :outer_zip { return none }
      outer.next(
        () => c.next(),
        () => middle.next(() => {
          if ended == :inner_zip { return none }
          inner.next(
            () => low.next(() => if ended == :source { none } else { a.next() }),
            () => b.next(),
          )
        }),
      )
    })) catch _ {
      ended = after_failure(ended)
    }
  }

  expect found == in_twos(zip_lists(third, in_twos(zip_lists(in_twos(first), second))))
}

type Pair = (List<u8>, u8)
