part of lazy

// Takes one item from each of several sources in turn. A source that ends drops out, and the rest
// carry on. It holds no items, so it has no item type.
pub type Interleave {
  // The sources that haven't ended, starting with the one whose turn it is.
  internal turns: Deque<Size>,
}

// The sources are numbered from 0.
pub fn Interleave.new(source_count: Size) -> Interleave {
  Interleave { turns: Deque.of(List.filled_by(source_count, source => Size(source))) }
}

// Returns the next item. `pull` is given the number of the source to step. If it fails, that source
// keeps its turn.
pub fn Interleave.next<T, E>(edit self, pull: fn(Size) -> T? fails E) -> T? fails E {
  while @turns.first() is some(source) {
    item = pull(source)
    @turns.pop_front()
    if item is not none {
      @turns.push_back(source)
      return item
    }
  }

  none
}
