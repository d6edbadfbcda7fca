part of lazy

// The list version of Sessions, in exact arithmetic. It shares nothing with the code but the
// limits.

// A session. One that's open has the reason that it would close for if the source ended. No step
// reads `closed_at` or `rank`, which are where the code files it.
internal spec data Visit<K, T> {
  key: K,
  items: List<T>,
  start: Int,
  end: Int,
  reason: CloseReason,
  closed_at: Int = 0,
  rank: Int,
}

// `open` is in the order of the sessions' first items, and `closed` has all that ever closed.
internal spec data Visits<K, T> {
  clock: Int = Int.min_value(),
  item_count: Int = 0,
  open: List<Visit<K, T>> = [],
  closed: List<Visit<K, T>> = [],
}

internal spec fn Visit.describes<K, T>(self, session: Session<K, T>) -> Bool {
  identical(@key, session.key)
    and identical(@items, session.items)
    and @start == session.start
    and @end == session.end
    and @reason == session.reason
}

internal spec fn Visit.closes<K, T>(
  self,
  limits: SessionLimits,
  clock: Int,
  has_ended: Bool,
) -> Bool {
  has_ended
    or clock - @end > limits.idle_gap
    or (limits.longest_span is some(span) and clock - @start > span)
}

internal spec fn Visit.closed<K, T>(
  self,
  limits: SessionLimits,
  clock: Int,
  has_ended: Bool,
) -> Visit<K, T> {
  if has_ended {
    return Visit { ..self, reason: :source_ended, closed_at: clock }
  }

  is_idle = clock - @end > limits.idle_gap
  Visit { ..self, reason: if is_idle { :idle } else { :too_long }, closed_at: clock }
}

// Every open session is within its limits.
internal spec fn Visits.has_none_due<K, T>(self, limits: SessionLimits) -> Bool {
  every visit in @open { not visit.closes(limits, @clock, false) }
}

// Step 2, or the source's end.
internal spec fn Visits.after_closing<K, T>(
  self,
  limits: SessionLimits,
  has_ended: Bool,
) -> Visits<K, T> {
  closing = @open.filter(visit => visit.closes(limits, @clock, has_ended))
  Visits {
    ..self,
    open: @open.filter(visit => not visit.closes(limits, @clock, has_ended)),
    closed: @closed + closing.map(visit => visit.closed(limits, @clock, has_ended)),
  }
}

// Steps 1 and 2.
internal spec fn Visits.after_time<K, T>(self, limits: SessionLimits, time: Int) -> Visits<K, T> {
  Visits { ..self, clock: max(@clock, time) }.after_closing(limits, false)
}

// Steps 3 and 4.
internal spec fn Visits.after_item<K: Key, T>(
  self,
  limits: SessionLimits,
  key: K,
  item: T,
) -> Visits<K, T> {
  fresh = Visit<K, T> {
    key,
    items: [],
    start: @clock,
    end: @clock,
    reason: :source_ended,
    rank: @item_count,
  }

  at = @open.find_where(visit => visit.key == key) else @open.size
  before = if at < @open.size { @open[at] } else { fresh }
  joined = Visit { ..before, items: before.items + [item], end: @clock }
  if limits.most_items is some(most) and joined.items.size == most {
    return Visits {
      ..self,
      item_count: @item_count + 1,
      open: if at < @open.size { @open.without(at) } else { @open },
      closed: @closed + [Visit { ..joined, reason: :full, closed_at: @clock, rank: @item_count }],
    }
  }

  Visits {
    ..self,
    item_count: @item_count + 1,
    open: if at < @open.size { @open.with_item_at(at, joined) } else { @open + [joined] },
  }
}
