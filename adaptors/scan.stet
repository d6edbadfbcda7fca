part of lazy

// Carries a running value along a source, and gives one output for each item. The initial value
// isn't one of the outputs.
pub type Scan<V: Owned, T> {
  // The running value, after the items so far.
  pub readonly value: V,
  internal intake: Intake<T> = Intake {},
}

pub fn Scan.new(take initial: V) -> Scan<V, T> { Scan { value: initial } }

// Combines the running value with the next item, and returns a copy of the new value.
pub fn Scan.next<V: Owned + Copy, T, E>(
  edit self,
  pull: fn() -> T? fails E,
  combine: fn(V, T) -> V fails E,
) -> V? fails E {
  (_, combined) = try @intake.next(pull, item => combine(@value, item))
  @value = combined
  some(@value)
}

// Lets `update` change the running value in place, and returns its answer. Nothing is copied, so
// this suits a large value. If `update` fails, it's given the same item next time, but its edits
// aren't undone, so have it fail before it makes any.
pub fn Scan.next_with<V, T, R: Owned, E>(
  edit self,
  pull: fn() -> T? fails E,
  update: fn(edit V, T) -> R fails E,
) -> R? fails E {
  (_, output) = try @intake.next(pull, item => update(edit @value, item))
  some(output)
}
