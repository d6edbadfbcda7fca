// Runs ten million items through Sessions, most of the time with 100,000 sessions open. If an
// item's cost grew with that number, it wouldn't finish. Those sessions need more room than
// memory.stet allows, so this checks that the peak stops growing once the first tenth has gone by.
import lazy { CloseReason, Session, Sessions }
import ./meter { Meter }

const item_count = 10_000_000
const crowd = 100_000

// Keeping even one byte for each item would go past this.
const allowed_growth = 4 << 20

// The items are 0, 1, 2 and so on. `is_right` gets a session's number, the session, and how many
// items had been pulled when it was given.
fn check(
  name: Str,
  count: Int,
  take sessions: Sessions<Int, Int>,
  key_of: fn(Int) -> Int,
  time_of: fn(Int) -> Int,
  is_right: fn(Int, Session<Int, Int>, Int) -> Bool,
) {
  started = Clock.monotonic()
  var pulled = 0, given = 0, settled: Meter? = none
  while sessions.next(() => {
    if pulled == item_count / 10 { settled = Meter(allowed_growth) }
    if pulled == item_count {
      (settled else panic("{name}: no peak was taken")).check(name)
      return none
    }

    pulled += 1
    pulled - 1
  }, key_of, time_of) is some(session) {
    if not is_right(given, session, pulled) { panic("{name}: session {given} is wrong") }
    given += 1
  }

  if given != count { panic("{name}: there were {given} sessions") }
  Console.print("{name}: {Clock.monotonic() - started}")
}

fn main() {
  whole_run = Meter(allowed_growth)

  // This holds the least, so it goes first, or an earlier peak would hide its growth.
  check(
    "one key",
    1_250_000,
    Sessions(10, most_items: 8),
    _ => 0,
    _ => 0,
    (n, session, pulled) => {
      session.reason == :full
        and session.items.size == 8
        and session.items[0] == 8 * n
        and pulled == 8 * (n + 1)
    },
  )

  check(
    "a key each",
    item_count,
    Sessions(crowd),
    n => n,
    n => n,
    (n, session, pulled) => {
      reason: CloseReason = if n + crowd + 1 < item_count { :idle } else { :source_ended }
      session == Session { key: n, items: [n], start: n, end: n, reason }
        and pulled == min(n + crowd + 2, item_count)
    },
  )

  // Each key comes back in a scattered order, and the whole crowd gets too long at once.
  check(
    "a crowd that returns",
    item_count / 4,
    Sessions(2, longest_span: 3),
    n => n * 7919 % crowd,
    n => n / crowd,
    (n, session, _) => {
      first = n / crowd * 4 * crowd + n % crowd
      session.items == [first, first + crowd, first + 2 * crowd, first + 3 * crowd]
    },
  )

  whole_run.check_saw("the open sessions")
}
