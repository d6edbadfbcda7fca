// README.md's way to get what's held above a zip, after a broken source or a mismatch.
import lazy { Chunks, UnequalLengths, Zip }
import ./helpers { Stalled, watch }

test "the last chunk of a zip comes after a source breaks for good, or ends too soon" {
  is_broken = each(true, false)
  var left = watch(List.filled_by(9, n => n + 1))
  var right = watch<Int>([1, 2, 3, 4, 5], stalls: List.filled(5, false) + [is_broken])
  var zip = Zip<Int, Int>(), chunks = Chunks<(Int, Int)>(3), found = List<List<(Int, Int)>>()
  var failure = ""
  lazy.collect_into(edit found, () => {
    chunks.next(() => zip.next(() => left.next(), () => right.next()))
  }) catch e {
    failure = match e {
      Stalled(_) => "broken"
      UnequalLengths(_) => "mismatch"
    }
  }

  expect found == [[(1, 1), (2, 2), (3, 3)]]
  expect failure == if is_broken { "broken" } else { "mismatch" }
  expect lazy.collect(() => chunks.next(() => zip.next(() => left.next(), () => none)))
    == [[(4, 4), (5, 5)]]
  expect zip.into_unpaired() == (some(6), none)
}
