// Checks that memory follows the piece in hand. The laws count items, so they can't see a list's
// spare room or a leak. This watches the process's peak instead.
import lazy { Chunks, Groups, Interleave, Scan, Sessions, Split, Windows, Zip }
import ./meter { Meter }

// Keeping even one byte for each request would go well past the allowance.
const request_count = 20_000_000
const allowed_growth = 8 << 20

data Stalled {}

// An item that owns memory, so that losing hold of one would show.
data Item { number: Int, payload: Box<Int> }

// An endless source that fails on every fifth call.
data Source { calls: Int = 0, given: Int = 0 }

fn Source.next(edit self) -> Item? fails Stalled {
  @calls += 1
  if @calls % 5 == 0 { fail Stalled {} }
  @given += 1
  Item { number: @given, payload: Box.of(@given) }
}

// Makes many requests, some of which fail, and drops their answers.
fn check_flat<T>(meter: Meter, name: Str, request: fn() -> T? fails Stalled) {
  for _ in 0..request_count {
    answer = request() catch Stalled { continue }
    if answer is none { panic("{name}: an endless source ended") }
  }

  meter.check(name)
}

fn check_long_sources(meter: Meter) {
  var source = Source {}, chunks = Chunks<Item>(3)
  check_flat(meter, "chunks", () => chunks.next(() => source.next()))

  for stride in [1, 5] {
    var windows = Windows<Item>(3, stride)
    check_flat(meter, "windows by {stride}", () => windows.next(() => source.next()))
    check_flat(
      meter,
      "lent windows by {stride}",
      () => windows.next_with(() => source.next(), window => window.size),
    )
  }

  var groups = Groups<Int, Item>()
  check_flat(meter, "groups", () => groups.next(() => source.next(), item => item.number / 3))

  // Key 0 keeps filling its sessions, and each other key is seen once and goes idle.
  var sessions = Sessions<Int, Item>(4, most_items: 3)
  check_flat(
    meter,
    "sessions",
    () => sessions.next(
      () => source.next(),
      item => if item.number % 2 == 0 { 0 } else { item.number },
      item => item.number,
    ),
  )

  var split = Split<Item>()
  check_flat(meter, "split", () => split.next(() => source.next(), item => item.number % 3 == 0))

  var scan = Scan<Int, Item>(0)
  check_flat(meter, "scan", () => scan.next(() => source.next(), (count, _) => count + 1))
  check_flat(
    meter,
    "scan in place",
    () => scan.next_with(() => source.next(), (edit count, _) => replace(edit count, 0)),
  )

  var turns = Interleave(3)
  check_flat(meter, "interleave", () => turns.next(_ => source.next()))

  var other = Source { calls: 2 }, zip = Zip<Item, Item>()
  check_flat(meter, "zip", () => {
    zip.next(() => source.next(), () => other.next()) catch lazy.UnequalLengths { none }
  })
}

fn count_up(edit last: Int) -> Int? {
  last += 1
  last
}

// Here one request passes over many items, and mustn't gather them on the way.
fn check_long_skips(meter: Meter) {
  var last = 0, windows = Windows<Int>(1, stride: request_count)
  found = lazy.collect(() => windows.next(() => count_up(edit last)), limit: 2)
  if found != [[1], [request_count + 1]] { panic("a long stride: the windows are wrong") }
  meter.check("a long stride")

  last = 0
  if lazy.next_where(() => count_up(edit last), n => n == request_count) is none {
    panic("next_where: the item wasn't found")
  }

  meter.check("next_where")
}

// A large piece's room has to leave with it. A peak can't show that of one adaptor, so this keeps
// many that have each given a large piece.
fn check_room_is_given_back(meter: Meter) {
  size = 50_000
  var all_chunks = List.filled(200, Chunks<Int>(size))
  var all_groups = List.filled(200, Groups<Int, Int>())
  var all_splits = List.filled(200, Split<Int>())
  for at in 0..200 {
    var last = 0
    chunk = all_chunks[at].next(() => count_up(edit last)) else []
    group = all_groups[at].next(() => count_up(edit last), n => (n - 1) / size)
    piece = all_splits[at].next(() => count_up(edit last), n => n == 3 * size + 2) else []
    if chunk.size != size or group?.items.size != size or piece.size != size {
      panic("a large piece has the wrong size")
    }
  }

  meter.check("after large pieces")
}

// So does a crowd's room, even if one session stays open throughout.
fn check_crowds_leave(meter: Meter) {
  crowd = 5000
  var all_sessions = List.filled(200, Sessions<Int, Int>(1))
  for edit sessions in all_sessions {
    var last = 0
    gone = lazy.collect(
      () => sessions.next(() => count_up(edit last), n => min(n, crowd + 1), n => max(n, crowd)),
      limit: crowd,
    )

    if gone.size != crowd or last != crowd + 2 { panic("a crowd didn't leave together") }
  }

  meter.check("after crowds")
}

// Shows that the meter sees what's held.
fn check_meter(meter: Meter) {
  var last = 0
  held = lazy.collect(() => count_up(edit last), limit: request_count / 8)
  meter.check_saw("a list of {held.size} Ints")
}

fn main() {
  meter = Meter(allowed_growth)
  check_long_sources(meter)
  check_long_skips(meter)
  check_room_is_given_back(meter)
  check_crowds_leave(meter)
  check_meter(meter)
}
