part of lazy

// A stretch of time, in the same unit as the items' times.
pub type TimeSpan = Int where it >= 0

pub type CloseReason = idle | too_long | full | source_ended

// One key's items, in the source's order. It's never empty. `start` and `end` are the clock at its
// first and last items.
pub data Session<K, T> { key: K, items: List<T>, start: Int, end: Int, reason: CloseReason }

// Gathers each key's items into sessions, however the keys are mixed. Its clock is the greatest
// time so far, whether an item's or one given to `next_at`, and an item with an earlier time counts
// as happening at the clock.
pub type Sessions<K: Key + Copy + Owned, T> {
  internal intake: Intake<Unplaced<T>> = Intake {},
  internal table: SessionTable<K, T>,
}

// An item that has been pulled, but isn't in a session yet. It only outlasts a request if `time_of`
// or `key_of` fails on it.
internal data Unplaced<T> {
  item: T,

  // Its time has moved the clock, so `time_of` mustn't be asked again.
  is_timed: Bool = false,

  // The greatest time given since it was pulled. The item counts before that time.
  delayed_time: Int? = none,
}

// A session closes once the clock is more than `idle_gap` past its end, or more than `longest_span`
// past its start, or as soon as it has `most_items`.
pub fn Sessions.new(
  idle_gap: TimeSpan,
  longest_span: TimeSpan? = none,
  most_items: Length? = none,
) -> Sessions<K, T> {
  Sessions { table: SessionTable { limits: SessionLimits { idle_gap, longest_span, most_items } } }
}

// Returns the next session to close. Those that close together come in the order of their first
// items, and nothing is pulled while one is waiting. `time_of` and then `key_of` are called once
// for each item, and again only if they failed.
pub fn Sessions.next<K, T, E>(
  edit self,
  pull: fn() -> T? fails E,
  key_of: fn(T) -> K fails E,
  time_of: fn(T) -> Int fails E,
) -> Session<K, T>? fails E {
  while @table.closed.is_empty() {
    @intake.fill(() => Unplaced { item: try pull() })
    edit waiting = @intake.waiting else {
      @table.close_due(has_ended: true)
      break
    }

    if not waiting.is_timed {
      @table.move_clock(time_of(waiting.item))
      waiting.is_timed = true
    }

    // The item stays in the intake until both functions have answered, so no failure loses it.
    key = key_of(waiting.item)
    placed = @intake.waiting.take() else panic("the item is still waiting")
    @table.add(key, take placed.item)
    if placed.delayed_time is some(time) { @table.move_clock(time) }
  }

  @table.take_closed()
}

// Moves the clock on to `time`, if that's later, and closes the sessions that an item with that
// time would. Returns the next closed session, or none if there's none for now, which isn't the
// end.
//
// If `key_of` or `time_of` has failed on an item, the time waits until `next` has placed that item.
// Times that wait count as one, the greatest.
pub fn Sessions.next_at(edit self, time: Int) -> Session<K, T>? {
  if edit @intake.waiting is some(waiting) {
    waiting.delayed_time = max(waiting.delayed_time else time, time)
  } else {
    @table.move_clock(time)
  }

  // Most times close nothing, and this is quicker than trying to take a session.
  if @table.closed.is_empty() { return none }
  @table.take_closed()
}
