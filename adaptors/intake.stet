part of lazy

// Where an item waits between being pulled and being used, so that it isn't lost if the next
// function to be called fails.
internal data Intake<T> { waiting: T? = none, has_ended: Bool = false }

// Pulls an item, unless one is waiting or the source has ended.
fn Intake.fill<T, E>(edit self, pull: fn() -> T? fails E) fails E {
  if @waiting is not none or @has_ended { return }
  @waiting = pull()
  @has_ended = @waiting is none
}

// Returns the next item with what `inspect` says of it. If `inspect` fails, the item keeps waiting.
fn Intake.next<T, R: Owned, E>(
  edit self,
  pull: fn() -> T? fails E,
  inspect: fn(T) -> R fails E,
) -> (T, R)? fails E {
  @fill(pull)
  finding = inspect(try @waiting)
  (try @waiting.take(), finding)
}
