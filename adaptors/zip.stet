part of lazy

pub type Side = left | right

// One of a zip's sources ended after `paired` items, while the other had more.
pub data UnequalLengths { shorter: Side, paired: Int }

UnequalLengths is Shown {
  fn text(self) -> Text {
    items = @paired.with_noun("item", "items")
    "the {@shorter.name} source ended after {items}, but the other had more"
  }
}

// Pairs the items of two sources that must end together. For a third source, zip a Zip with it.
pub type Zip<A, B> {
  internal left: Intake<A> = Intake {},
  internal right: Intake<B> = Intake {},
  internal paired: Int = 0,
}

pub fn Zip.new() -> Zip<A, B> { Zip {} }

// Returns the next pair, asking the left source first. If just one source has ended, this call
// fails, and so does every later one, without reading any more.
//
// The two steps list UnequalLengths so that one `catch` can handle it for a zip of zips.
pub fn Zip.next<A, B, E>(
  edit self,
  pull_left: fn() -> A? fails E | UnequalLengths,
  pull_right: fn() -> B? fails E | UnequalLengths,
) -> (A, B)? fails E | UnequalLengths {
  @left.fill(pull_left)
  @right.fill(pull_right)
  if @left.has_ended != @right.has_ended {
    fail UnequalLengths { shorter: if @left.has_ended { :left } else { :right }, paired: @paired }
  }

  pair = (try @left.waiting.take(), try @right.waiting.take())
  @paired += 1
  pair
}

// Returns what was read from each source but never paired. After a mismatch, that's the longer
// source's first extra item.
pub fn Zip.into_unpaired(take self) -> (A?, B?) { (@left.waiting, @right.waiting) }
