part of lazy

internal data SessionLimits { idle_gap: TimeSpan }

// `first` is its first item's position in the source.
internal data OpenSession<T> { first: Int, items: List<T>, start: Int, end: Int }

// The sessions that haven't been given yet. None of its methods can fail, so a pause never finds it
// halfway through a change.
internal data SessionTable<K: Key + Copy + Owned, T> {
  limits: SessionLimits,
  clock: Int = Int.min_value(),
  item_count: Int = 0,
  open: Map<K, OpenSession<T>> = Map(),

  // Each open session's key, by its deadline and then its `first`, so that moving the clock only
  // visits the sessions that it closes.
  due: SortedMap<(Int, Int), K> = SortedMap.new(),

  // The closed sessions, in the order in which they're to be given.
  closed: SortedMap<Int, Session<K, T>> = SortedMap.new(),
}

// The last time at which the session is still open. No clock can pass the largest Int, so that
// stands exactly for any later deadline.
fn SessionLimits.deadline<T>(self, session: OpenSession<T>) -> Int {
  session.end.saturating_add(@idle_gap)
}

// Moves the clock on to `time`, if that's later, and closes the sessions that it leaves behind.
fn SessionTable.move_clock(edit self, time: Int) {
  @clock = max(@clock, time)
  while @due.first() is some(soonest) and soonest.key.0 < @clock { @close_soonest(:idle) }
}

fn SessionTable.close_all(edit self) {
  while not @due.is_empty() { @close_soonest(:source_ended) }
}

fn SessionTable.close_soonest(edit self, reason: CloseReason) {
  soonest = @due.pop_first() else panic("a session is open")
  key = take soonest.value
  OpenSession { first, items, start, end } = @open.swap_remove(key) else panic("a due key is open")
  _ = @closed.put(first, Session { key, items, start, end, reason })
}

// Adds an item to its key's open session, or starts one.
fn SessionTable.add(edit self, take key: K, take item: T) {
  fresh = OpenSession<T> { first: @item_count, items: [], start: @clock, end: @clock }
  edit session = @open.get_or_insert(key, fresh)
  if not session.items.is_empty() { _ = @due.remove((@limits.deadline(session), session.first)) }
  session.items.push(item)
  session.end = @clock
  _ = @due.put((@limits.deadline(session), session.first), key)
  @item_count += 1
}

fn SessionTable.take_closed(edit self) -> Session<K, T>? {
  entry = try @closed.pop_first()
  take entry.value
}
