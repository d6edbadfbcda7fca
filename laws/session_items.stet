// Whatever the rules for closing are, no item may be lost, repeated, misfiled or put out of order.
import ../lazy { Session, SessionLimits, Visit, Visits }
import ./session_replay { Given, all_sessions, merged, replay }
import ./sessions { Collected, collect_all }
import ./tape { Item, Stalls }

// Joining a key's sessions, in the order in which they're given, gives just that key's items.
pub fn keeps_every_item(
  items: List<Item>,
  limits: SessionLimits,
  requests: [Int?],
  source_stalls: Stalls,
  key_stalls: Stalls,
  time_stalls: Stalls,
  key: Int,
) -> Collected {
  claim result.sessions.flat_map(session => own(session.key, session.items, key))
    == items.filter(item => item.tag == key)

  run = collect_all(items, limits, requests, source_stalls, key_stalls, time_stalls)
  proof replay_keeps_items(items, limits, merged(run.times), 2 * items.size + 1, key)
  proof same_items(run.sessions, all_sessions(items, limits, merged(run.times)), key)
  run
}

spec fn own(owner: Int, items: [Item], key: Int) -> List<Item> {
  if owner == key { items } else { [] }
}

spec fn items_of(visits: [Visit<Int, Item>], key: Int) -> List<Item> {
  visits.flat_map(visit => own(visit.key, visit.items, key))
}

spec fn held(state: Visits<Int, Item>, key: Int) -> List<Item> {
  items_of(state.closed, key) + items_of(state.open, key)
}

spec fn has_distinct_keys(visits: [Visit<Int, Item>]) -> Bool {
  every j in 0..visits.size {
    every i in 0..j { visits[i].key != visits[j].key }
  }
}

proof fn same_items(found: [Session<Int, Item>], visits: [Visit<Int, Item>], key: Int) {
  require found.size == visits.size, every at, session in found { visits[at].describes(session) }
  claim found.flat_map(session => own(session.key, session.items, key)) == items_of(visits, key)
}

proof fn replay_keeps_items(
  items: [Item],
  limits: SessionLimits,
  times: [Given],
  reads: Int,
  key: Int,
) {
  spec state = replay(items, limits, times, reads)

  require 0 <= reads <= 2 * items.size + 1

  claim has_distinct_keys(state.open)
  claim held(state, key) == items[..reads / 2].filter(item => item.tag == key)

  decreases times.size + reads

  if times.last() is some(last) and last.reads >= reads {
    earlier = times[..times.size - 1]
    replay_keeps_items(items, limits, earlier, reads, key)
    time_keeps_items(replay(items, limits, earlier, reads), limits, last.time, key)
    return
  }

  if reads == 0 { return }
  replay_keeps_items(items, limits, times, reads - 1, key)
  before = replay(items, limits, times, reads - 1)
  if reads > 2 * items.size {
    closing_keeps_items(before, limits, true, key)
  } else if reads % 2 == 1 {
    time_keeps_items(before, limits, items[(reads - 1) / 2].value, key)
  } else {
    joining_adds_item(before, limits, items[(reads - 1) / 2], key)
  }
}

proof fn time_keeps_items(state: Visits<Int, Item>, limits: SessionLimits, time: Int, key: Int) {
  spec next = state.after_time(limits, time)

  require has_distinct_keys(state.open)

  claim has_distinct_keys(next.open) and held(next, key) == held(state, key)

  closing_keeps_items(Visits { ..state, clock: max(state.clock, time) }, limits, false, key)
}

// With one open session for each key, a key's open items are that session's.
proof fn only_session(visits: [Visit<Int, Item>], key: Int) {
  require has_distinct_keys(visits)
  claim every visit in visits {
    if visit.key == key { items_of(visits, key) == visit.items }
  }

  claim if (every visit in visits { visit.key != key }) { items_of(visits, key).size == 0 }
  decreases visits.size

  if visits.size > 0 { only_session(visits[1..], key) }
}

proof fn closing_keeps_items(
  state: Visits<Int, Item>,
  limits: SessionLimits,
  has_ended: Bool,
  key: Int,
) {
  spec next = state.after_closing(limits, has_ended)

  require has_distinct_keys(state.open)

  claim has_distinct_keys(next.open) and held(next, key) == held(state, key)
  claim if has_ended { next.open.size == 0 }

  closing = state.open.filter(visit => visit.closes(limits, state.clock, has_ended))
  closed = closing.map(visit => visit.closed(limits, state.clock, has_ended))
  only_session(state.open, key)
  only_session(next.open, key)
  only_session(closing, key)
  prove items_of(closed, key) == items_of(closing, key)
}

proof fn joining_adds_item(state: Visits<Int, Item>, limits: SessionLimits, item: Item, key: Int) {
  spec next = state.after_item(limits, item.tag, item)

  require has_distinct_keys(state.open)

  claim has_distinct_keys(next.open)
    and held(next, key) == held(state, key) + own(item.tag, [item], key)

  only_session(state.open, key)
  only_session(next.open, key)
}
