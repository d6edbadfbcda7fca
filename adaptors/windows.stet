part of lazy

// Slides a window of `size` items along a source, `stride` items at a time. Only full windows are
// given, so a source that's shorter than the window has none.
pub type Windows<T> {
  internal size: Length,
  internal stride: Length,

  // The coming window begins at held[start]. The items before that are dropped in batches, so that
  // a window is one slice, and sliding it still takes constant time for each item, on average.
  internal held: List<T> = [],
  internal start: Size = 0,

  // How many items lie between the last window and the next, if the stride is longer than the size.
  internal to_skip: Int = 0,
  internal has_ended: Bool = false,
} where start <= held.size and to_skip >= 0

pub fn Windows.new(size: Length, stride: Length = 1) -> Windows<T> { Windows { size, stride } }

// Returns a copy of the next window.
pub fn Windows.next<T: Copy, E>(edit self, pull: fn() -> T? fails E) -> List<T>? fails E {
  if not @fill(pull) { return none }
  window = copy @held[@start..]
  @slide()
  window
}

// Lends the next window to `summarize`, and returns its answer. Nothing is copied, so this suits
// long windows, and items that can't be copied. If `summarize` fails, the window stays in place.
pub fn Windows.next_with<T, R: Owned, E>(
  edit self,
  pull: fn() -> T? fails E,
  summarize: fn([T]) -> R fails E,
) -> R? fails E {
  if not @fill(pull) { return none }
  summary = summarize(@held[@start..])
  @slide()
  some(summary)
}

// Reads until the window is full. Returns false if the source ends first.
fn Windows.fill<T, E>(edit self, pull: fn() -> T? fails E) -> Bool fails E {
  while @held.size - @start < @size {
    decreases @to_skip + @size - (@held.size - @start) + if @has_ended { 0 } else { 1 }

    if @has_ended { return false }
    match pull() {
      none => @has_ended = true
      some(item) => if @to_skip > 0 { @to_skip -= 1 } else { @held.push(item) }
    }
  }

  true
}

fn Windows.slide(edit self) {
  require @held.size - @start >= @size

  passed = min(@stride, @size)
  @to_skip = @stride - passed
  @start += passed
  if @start >= @size {
    stale = replace(edit @start, 0)
    @held.remove_range(0, stale)
  }
}
