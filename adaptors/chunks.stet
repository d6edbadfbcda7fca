part of lazy

// Cuts a source into chunks of one size. The last chunk may be shorter, and none is empty.
pub type Chunks<T> {
  internal size: Length,
  internal held: List<T> = [],
  internal has_ended: Bool = false,
}

pub fn Chunks.new(size: Length) -> Chunks<T> { Chunks { size } }

// Returns the next chunk as soon as it's full, without looking past its last item.
pub fn Chunks.next<T, E>(edit self, pull: fn() -> T? fails E) -> List<T>? fails E {
  while not @has_ended and @held.size < @size {
    decreases @size - @held.size + if @has_ended { 0 } else { 1 }

    if pull() is some(item) { @held.push(item) } else { @has_ended = true }
  }

  if @held.is_empty() { none } else { replace(edit @held, []) }
}
