// A failure of the key or time function never changes which items share a session, or its start or
// end.
import ../lazy { Session, SessionLimits, Visit, Visits }
import ./session_replay { Given, all_sessions, merged, replay }
import ./sessions { Collected, collect_all }
import ./tape { Item, Stalls }

// A session, without its reason or its place in the order.
pub data Outline { items: List<Item>, start: Int, end: Int }

// Any outline is given as often as it would be if each item were placed as it's pulled, and each
// time took effect as it's given.
pub fn failures_change_no_session(
  items: List<Item>,
  limits: SessionLimits,
  requests: [Int?],
  source_stalls: Stalls,
  key_stalls: Stalls,
  time_stalls: Stalls,
  outline: Outline,
) -> Collected {
  claim outline.count_given(result.sessions)
    == outline.count_in(all_sessions(items, limits, result.times))

  run = collect_all(items, limits, requests, source_stalls, key_stalls, time_stalls)
  proof same_count(run.sessions, all_sessions(items, limits, merged(run.times)), outline)
  proof merging_keeps_outlines(items, limits, run.times, 2 * items.size + 1, outline)
  run
}

spec fn Outline.count_given(self, found: [Session<Int, Item>]) -> Int {
  found.count(
    session => session.items == @items and session.start == @start and session.end == @end
  )
}

spec fn Outline.fits(self, visit: Visit<Int, Item>) -> Bool {
  visit.items == @items and visit.start == @start and visit.end == @end
}

spec fn Outline.count_in(self, visits: [Visit<Int, Item>]) -> Int {
  visits.count(visit => @fits(visit))
}

spec fn Outline.count_due(
  self,
  open: [Visit<Int, Item>],
  limits: SessionLimits,
  clock: Int,
) -> Int {
  open.count(visit => visit.closes(limits, clock, false) and @fits(visit))
}

// The states differ only in their closed sessions, where they have this outline equally often.
spec fn are_alike(one: Visits<Int, Item>, other: Visits<Int, Item>, outline: Outline) -> Bool {
  identical(one, Visits { ..other, closed: one.closed })
    and outline.count_in(one.closed) == outline.count_in(other.closed)
}

proof fn same_count(found: [Session<Int, Item>], visits: [Visit<Int, Item>], outline: Outline) {
  require found.size == visits.size, every at, session in found { visits[at].describes(session) }
  claim outline.count_given(found) == outline.count_in(visits)
}

proof fn merging_keeps_outlines(
  items: [Item],
  limits: SessionLimits,
  times: [Given],
  reads: Int,
  outline: Outline,
) {
  claim are_alike(
    replay(items, limits, merged(times), reads),
    replay(items, limits, times, reads),
    outline,
  )
  decreases times.size + max(reads, 0)

  if times.last() is some(last) and last.reads >= reads {
    earlier = merged(times[..times.size - 1])
    merging_keeps_outlines(items, limits, times[..times.size - 1], reads, outline)
    if earlier.last() is some(previous) {
      before = replay(items, limits, earlier[..earlier.size - 1], reads)
      greater_time_is_enough(before, limits, previous.time, last.time, outline)
    }
  } else if reads > 0 {
    merging_keeps_outlines(items, limits, times, reads - 1, outline)
  }
}

// The greater of two times closes just the sessions that the two would in turn.
proof fn greater_time_is_enough(
  state: Visits<Int, Item>,
  limits: SessionLimits,
  first: Int,
  second: Int,
  outline: Outline,
) {
  claim are_alike(
    state.after_time(limits, max(first, second)),
    state.after_time(limits, first).after_time(limits, second),
    outline,
  )

  early = state.after_time(limits, first)
  counts_what_closes(state, limits, first, outline)
  closes_in_two_parts(state.open, limits, early.clock, max(early.clock, second), outline)
}

proof fn closes_in_two_parts(
  open: [Visit<Int, Item>],
  limits: SessionLimits,
  early: Int,
  late: Int,
  outline: Outline,
) {
  spec rest = open.filter(visit => not visit.closes(limits, early, false))

  require early <= late

  claim identical(
    open.filter(visit => not visit.closes(limits, late, false)),
    rest.filter(visit => not visit.closes(limits, late, false)),
  )
  claim outline.count_due(open, limits, late)
    == outline.count_due(open, limits, early) + outline.count_due(rest, limits, late)

  decreases open.size

  if open.size > 0 { closes_in_two_parts(open[1..], limits, early, late, outline) }
}

proof fn counts_what_closes(
  state: Visits<Int, Item>,
  limits: SessionLimits,
  time: Int,
  outline: Outline,
) {
  spec next = state.after_time(limits, time)

  claim outline.count_in(next.closed)
    == outline.count_in(state.closed) + outline.count_due(state.open, limits, next.clock)
}
