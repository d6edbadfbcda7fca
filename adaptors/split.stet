part of lazy

// Splits a source at its separators, which are left out. Empty pieces are kept, so there's always
// one more piece than there are separators, and an empty source has one empty piece.
pub type Split<T> {
  internal intake: Intake<T> = Intake {},

  // This is none once the last piece has been given.
  internal piece: List<T>? = some([]),
}

pub fn Split.new() -> Split<T> { Split {} }

// Returns the next piece as soon as its separator is read. `is_separator` is called once for each
// item, and again only if it failed.
pub fn Split.next<T, E>(
  edit self,
  pull: fn() -> T? fails E,
  is_separator: fn(T) -> Bool fails E,
) -> List<T>? fails E {
  edit piece = try @piece
  while @intake.next(pull, is_separator) is some((item, closes_piece)) {
    if closes_piece { return replace(edit piece, []) }
    piece.push(item)
  }

  @piece.take()
}
