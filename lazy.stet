// Adaptors that reshape a sequence while it's still being read.
//
// A source is a state and a function that steps it, which returns none at the end. You keep the
// state, and hand in the step as `pull` whenever you ask for output. An adaptor's `next` is such a
// step too, so adaptors compose by nesting:
//
//     windows.next(() => chunks.next(() => samples.next()))
//
// Any function that you hand in may fail. The failure reaches you, the adaptor keeps what it has
// read, and asking again carries on from there. It can't keep an item that `pull` took before
// failing, so a step should fail before it moves on. Once a source has ended, an adaptor never
// pulls from it again.

pub module

must only panic explicitly

part adaptors/chunks, adaptors/windows, adaptors/interleave
part adaptors/intake, adaptors/groups, adaptors/split, adaptors/scan, adaptors/zip
part adaptors/sessions, adaptors/session_table, laws/session_steps, laws/session_table

import sorted { SortedMap }

// A number of items that can't be zero, such as the size of a chunk.
pub type Length = Int where it >= 1

// Returns a source's items, or only the first `limit` of them, without reading any further. If
// `pull` fails, the items so far are dropped, so use `collect_into` if you mean to resume.
pub fn collect<T, E>(pull: fn() -> T? fails E, limit: Size? = none) -> List<T> fails E {
  var items = List<T>()
  collect_into(edit items, pull, limit)
  items
}

// Appends a source's items until it ends, or the list has `limit` items in all. If `pull` fails,
// the list keeps the items so far, and the same call made again finishes the job.
pub fn collect_into<T, E>(edit items: List<T>, pull: fn() -> T? fails E, limit: Size? = none)
    fails E {
  while limit is not some(most) or items.size < most {
    item = pull() else return
    items.push(item)
  }
}

// Returns the next item that passes a test, and drops those before it. Use it to leave out empty
// pieces or a short last chunk. It has nowhere to keep an item, so `is_wanted` can't fail.
pub fn next_where<T, E>(pull: fn() -> T? fails E, is_wanted: fn(T) -> Bool) -> T? fails E {
  loop {
    item = try pull()
    if is_wanted(item) { return some(item) }
  }
}
