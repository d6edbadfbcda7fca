part of lazy

internal data SessionLimits { idle_gap: TimeSpan, longest_span: TimeSpan?, most_items: Length? }

// `first` is its first item's position in the source.
internal data OpenSession<T> { first: Int, items: List<T>, start: Int, end: Int }

// An open session's place among those that will close. No two have the same `first`, so that tells
// apart those with one deadline.
internal data DuePlace { deadline: Int, first: Int }

DuePlace is Ordered

// A closed session's place among those to be given. `closed_at` is the clock when it closed, and
// `rank` is its first item's position in the source. A full session has its last item's instead, so
// that it comes after any session that this item's time closed.
internal data ClosedPlace { closed_at: Int, rank: Int }

ClosedPlace is Ordered

// The sessions that haven't been given yet. None of its methods can fail, so a pause never finds it
// halfway through a change.
//
// Their claims begin with an `if`, and not a `proved require`, since a program that imports the
// package would have to prove that for its own key and item types before it could be released.
internal data SessionTable<K: Key + Copy + Owned, T> {
  limits: SessionLimits,
  clock: Int = Int.min_value(),
  item_count: Int = 0,
  open: Map<K, OpenSession<T>> = Map(),

  // The largest that `open` has been since it last gave back its spare room.
  most_open: Size = 0,

  // Each open session's key, soonest first, so that moving the clock only visits the sessions that
  // it closes.
  due: SortedMap<DuePlace, K> = SortedMap.new(),

  // The closed sessions, in the order in which they're to be given. No item is read until it's
  // empty, but the time may be given.
  closed: SortedMap<ClosedPlace, Session<K, T>> = SortedMap.new(),

  // The list version's state after the same steps, which is never built.
  model: ProofOnly<Visits<K, T>> = proof_only(Visits {}),
}

// The last time at which the session isn't idle. No clock can pass the largest Int, so that stands
// exactly for any later time.
fn SessionLimits.idle_after<T>(self, session: OpenSession<T>) -> Int {
  session.end.saturating_add(@idle_gap)
}

// The last time at which the session is neither idle nor too long.
fn SessionLimits.deadline<T>(self, session: OpenSession<T>) -> Int {
  span = @longest_span else return @idle_after(session)
  min(@idle_after(session), session.start.saturating_add(span))
}

fn SessionLimits.due_place<T>(self, session: OpenSession<T>) -> DuePlace {
  DuePlace { deadline: @deadline(session), first: session.first }
}

fn OpenSession.close<T, K>(take self, take key: K, reason: CloseReason) -> Session<K, T> {
  Session { key, items: @items, start: @start, end: @end, reason }
}

// Moves the clock on to `time`, if that's later, and closes the sessions that it leaves behind.
fn SessionTable.move_clock(edit self, time: Int) {
  spec was_ready = old (@follows_model() and (@closed.is_empty() or @model.has_none_due(@limits)))

  claim if was_ready { @follows_model() and @given() == old @given() }
  claim @limits == old @limits and identical(@model, (old @model).after_time(@limits, time))

  @clock = max(@clock, time)
  @model = proof_only(Visits { ..@model, clock: max(@model.clock, time) })
  @close_due(has_ended: false)
}

// Closes the sessions whose deadlines have passed, or all of them if the source has ended.
fn SessionTable.close_due(edit self, has_ended: Bool) {
  spec given = old @given()
  spec was_ready = old (@follows_model() and @closes_behind(@closed.entries(), has_ended))

  claim if was_ready { @follows_model() and @given() == given }
  claim @limits == old @limits and identical(@model, (old @model).after_closing(@limits, has_ended))

  spec earlier = @closed.entries()
  proof if was_ready { @closed.is_ascending_when_valid() }
  while @due.first() is some(soonest) and (has_ended or soonest.key.deadline < @clock) {
    // They close in the order of their deadlines, and `closed` puts them in that of their items.
    invariant if was_ready { @is_closing(has_ended, earlier) }
    decreases @open.size

    @close_soonest(has_ended, proof_only(earlier))
  }

  proof if was_ready { @has_closed_all(has_ended, earlier) }
  @model = proof_only(@model.after_closing(@limits, has_ended))
}

fn SessionTable.close_soonest(edit self, has_ended: Bool, earlier: ProofOnly<List<Filed<K, T>>>) {
  spec was_due = old (@due.first() is some(entry) and (has_ended or entry.key.deadline < @clock))

  claim if was_due and old @is_closing(has_ended, earlier) { @is_closing(has_ended, earlier) }
  claim @open.size < old @open.size

  soonest = @due.pop_first() else panic("a session is open")
  session = @remove_open(soonest.value)
  is_idle = @clock > @limits.idle_after(session)
  reason: CloseReason = if has_ended { :source_ended } else if is_idle { :idle } else { :too_long }
  place = ClosedPlace { closed_at: @clock, rank: session.first }
  _ = @closed.put(place, session.close(take soonest.value, reason))
}

fn SessionTable.remove_open(edit self, key: K) -> OpenSession<T> {
  @most_open = max(@most_open, @open.size)
  session = @open.swap_remove(key) else panic("the key has an open session")

  // A crowd's room leaves with it. Waiting until most have gone spreads the cost over them.
  if @open.size < @most_open / 4 {
    @open.shrink_to_fit()
    @most_open = @open.size
  }

  session
}

// Adds an item to its key's open session, or starts one, and closes the session if that fills it.
fn SessionTable.add(edit self, take key: K, take item: T) {
  spec was_ready = old @follows_model()

  claim if was_ready { @follows_model() and @given() == old @given() }
  claim @limits == old @limits
    and identical(@model, (old @model).after_item(@limits, old key, old item))

  @model = proof_only(@model.after_item(@limits, key, item))

  // The item joins its session. That may move the deadline, so the session leaves `due` first.
  fresh = OpenSession<T> { first: @item_count, items: [], start: @clock, end: @clock }
  edit session = @open.get_or_insert(key, fresh)
  if not session.items.is_empty() { _ = @due.remove(@limits.due_place(session)) }
  session.items.push(item)
  session.end = @clock

  // The session closes if it's now full, and otherwise waits for its new deadline.
  if @limits.most_items is some(most) and session.items.size == most {
    full = @remove_open(key).close(key, :full)
    _ = @closed.put(ClosedPlace { closed_at: @clock, rank: @item_count }, full)
  } else {
    _ = @due.put(@limits.due_place(session), key)
  }

  @item_count += 1

  proof if was_ready {
    @stays_indexed(old self, old key)
    @has_joined(old self, old key, old item)
    @has_closed_if_full(old self, old key)
  }
}

fn SessionTable.take_closed(edit self) -> Session<K, T>? {
  claim if old @follows_model() {
    @follows_model()
      and (result is none) == (old @given() == @model.closed.size)
      and @given() == old @given() + Int(result is not none)
      and if result is some(session) { @model.closed[old @given()].describes(session) }
  }

  entry = try @closed.pop_first()
  take entry.value
}
