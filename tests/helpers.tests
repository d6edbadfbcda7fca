// A source that watches how it's read, and ways to interrupt the code that reads it.

pub data Stalled {}

// Says which of the coming calls fail. Once the list runs out, none do.
pub data Stalls { plan: List<Bool> = [] }

pub fn Stalls.pass(edit self) {
  if @plan.is_empty() { return }
  if @plan.remove(0) { fail Stalled {} }
}

// While it's live, it fails when it has no item, in place of ending.
pub data Watched<T> {
  items: List<T>,
  stalls: Stalls = Stalls {},
  is_live: Bool = false,
  calls: Int = 0,
  given: Size = 0,
  has_ended: Bool = false,
}

pub fn watch<T>(take items: List<T>, take stalls: List<Bool> = []) -> Watched<T> {
  Watched { items, stalls: Stalls { plan: stalls } }
}

pub fn Watched.next<T: Copy + Owned>(edit self) -> T? {
  if @has_ended { panic("a source was pulled after its end") }
  @calls += 1
  @stalls.pass()
  if @given == @items.size {
    if @is_live { fail Stalled {} }
    @has_ended = true
    return none
  }

  @given += 1
  @items[@given - 1]
}

// How many answers the source has given. Its end counts as one.
pub fn Watched.answers(self) -> Int {
  @given + if @has_ended { 1 } else { 0 }
}

// Asks again after each stall.
pub fn retry<T>(request: fn() -> T fails Stalled) -> T {
  loop {
    return request() catch Stalled { continue }
  }
}

// An endless source: 1, 2, 3 and so on.
pub fn count_up(edit last: Int) -> Int? {
  last += 1
  last
}
