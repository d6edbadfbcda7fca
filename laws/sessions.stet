// Here an item's tag is its key, and its value is its time.
import ../lazy { Length, Session, SessionLimits, Sessions, TimeSpan, Visit, Visits }
import ./tape { Item, Stalled, Stalls, Tape }

// The list version's state after `count` of the source's answers. Its end is the last of them.
pub spec fn after(items: [Item], limits: SessionLimits, count: Int) -> Visits<Int, Item> {
  if count <= 0 { return Visits {} }
  before = after(items, limits, count - 1)
  if count > items.size { return before.after_closing(limits, true) }
  item = items[count - 1]
  before.after_time(limits, item.value).after_item(limits, item.tag, item)
}

pub spec fn all_sessions(items: [Item], limits: SessionLimits) -> List<Visit<Int, Item>> {
  after(items, limits, items.size + 1).closed
}

// What's true between requests, and between the pulls of one. It holds the sessions that haven't
// been given, at most one item more, and nothing else.
spec fn is_between(sessions: Sessions<Int, Item>, tape: Tape) -> Bool {
  limits = sessions.table.limits
  done = after(tape.items, limits, tape.used(sessions.intake) + tape.ends)
  tape.feeds(sessions.intake)
    and sessions.holds_nothing_else()
    and sessions.delayed_time is none
    and sessions.table.follows_model()
    and sessions.table.item_count == tape.used(sessions.intake)
    and (if sessions.is_timed {
      sessions.intake.waiting is some(item)
        and identical(sessions.table.model, done.after_time(limits, item.value))
    } else {
      identical(sessions.table.model, done)
    })
    // Every session that had closed before the last pull has been given.
    and after(tape.items, limits, tape.at + tape.ends - 1).closed.size <= sessions.table.given()
}

pub fn request(
  edit sessions: Sessions<Int, Item>,
  edit tape: Tape,
  edit key_stalls: Stalls,
  edit time_stalls: Stalls,
) -> Session<Int, Item>? fails Stalled {
  spec items = old tape.items
  spec limits = old sessions.table.limits
  spec given = old sessions.table.given()

  proved require is_between(sessions, tape)
  claim terminates
  claim is_between(sessions, tape) and tape.follows(old tape) and sessions.table.limits == limits
  claim key_stalls.plan.size <= old key_stalls.plan.size
  claim time_stalls.plan.size <= old time_stalls.plan.size

  // A failure always reaches the caller, and none is made up.
  claim fails == (Stalls.pass failed _)

  // A failure is the source's, the key's or the time's, and loses nothing.
  claim if fails {
    tape.stalls.plan.size + key_stalls.plan.size + time_stalls.plan.size
        < old (tape.stalls.plan.size + key_stalls.plan.size + time_stalls.plan.size)
      and sessions.table.given() == given
  }

  claim if succeeds and result is none {
    given == all_sessions(items, limits).size and sessions.table.given() == given
  }

  claim if succeeds and result is some(session) {
    0 <= given < all_sessions(items, limits).size
      and all_sessions(items, limits)[given].describes(session)
      and sessions.table.given() == given + 1
  }

  // The session that's asked for hadn't closed before the source's latest answer.
  claim after(items, limits, tape.at + tape.ends - 1).closed.size <= given

  // This counts down to show that the adaptor's loop ends.
  var most_left = tape.items.size
  session = sessions.next(
    () => {
      invariant is_between(sessions, tape) and sessions.table.given() == given
      invariant sessions.table.limits == limits and tape.items == items
      invariant most_left >= items.size - tape.used(sessions.intake)
      invariant key_stalls.plan.size <= old key_stalls.plan.size
        and time_stalls.plan.size <= old time_stalls.plan.size

      tape.step()
    },
    item => {
      key_stalls.pass()
      most_left -= 1
      item.tag
    },
    item => {
      time_stalls.pass()
      item.value
    },
  )

  proof closed_so_far(sessions, tape)
  session
}

proof fn closed_so_far(sessions: Sessions<Int, Item>, tape: Tape) {
  require is_between(sessions, tape)
  claim sessions.table.model.closed.is_prefix_of(all_sessions(tape.items, sessions.table.limits))

  // The list version only ever adds to its closed sessions.
  stays_closed(tape.items, sessions.table.limits, tape.used(sessions.intake) + tape.ends)
  if sessions.is_timed { stays_closed(tape.items, sessions.table.limits, tape.at) }
}

proof fn stays_closed(items: [Item], limits: SessionLimits, count: Int) {
  require 0 <= count <= items.size + 1
  claim after(items, limits, count).closed.is_prefix_of(all_sessions(items, limits))
  decreases items.size + 1 - count

  if count <= items.size { stays_closed(items, limits, count + 1) }
}

// Collecting the sessions, and asking again after each failure, gives the list version.
pub fn collect_all(
  items: List<Item>,
  limits: SessionLimits,
  source_stalls: Stalls,
  take key_stalls: Stalls,
  take time_stalls: Stalls,
) -> List<Session<Int, Item>> {
  spec expected = all_sessions(items, limits)

  claim result.size == expected.size
  claim every at, session in result { expected[at].describes(session) }
  claim terminates

  var tape = Tape { items, stalls: source_stalls }, found = List<Session<Int, Item>>()
  var sessions = Sessions<Int, Item>(limits.idle_gap, limits.longest_span, limits.most_items)
  loop {
    decreases tape.stalls.plan.size + key_stalls.plan.size + time_stalls.plan.size
    invariant found.size == sessions.table.given() <= expected.size

    spec stalls_left = tape.stalls.plan.size + key_stalls.plan.size + time_stalls.plan.size

    // This counts down to show that collect_into's loop ends.
    spec var most_left = expected.size
    lazy.collect_into(edit found, () => {
      invariant tape.stalls.plan.size + key_stalls.plan.size + time_stalls.plan.size <= stalls_left

      session = try request(edit sessions, edit tape, edit key_stalls, edit time_stalls)
      spec most_left -= 1
      session
    }) catch Stalled {
      continue
    }

    return found
  }
}
