part of lazy

// A run of neighbouring items whose keys are equal. It's never empty, and `key` is its first
// item's.
pub data Group<K, T> { key: K, items: List<T> }

// Groups neighbours that have equal keys. A key that comes back later starts a new group.
pub type Groups<K: Equal + Owned, T> {
  internal intake: Intake<T> = Intake {},
  internal open: Group<K, T>? = none,
}

pub fn Groups.new() -> Groups<K, T> { Groups {} }

// Returns the next group. Closing it takes seeing the item after it, which is kept and opens the
// group that follows. `key_of` is called once for each item, and again only if it failed.
pub fn Groups.next<K, T, E>(
  edit self,
  pull: fn() -> T? fails E,
  key_of: fn(T) -> K fails E,
) -> Group<K, T>? fails E {
  while @intake.next(pull, key_of) is some((item, key)) {
    if edit @open is some(group) and group.key == key {
      group.items.push(item)
    } else if replace(edit @open, Group { key, items: [item] }) is some(closed) {
      return closed
    }
  }

  @open.take()
}
