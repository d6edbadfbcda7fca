// The laws in groups.stet have Ints for keys, and equal Ints can't be told apart. Floats show which
// of its equal keys a group keeps, since 0.0 equals -0.0, and what becomes of NaN, which equals
// nothing.
import ../lazy { Group, Groups }
import ./tape { Item, Stalled, Stalls, Tape }

// An item's key is the float that its tag points to, so any item can have any key.
fn key_of(item: Item, keys: [F64]) -> F64 { keys.get(item.tag) else 0.0 }

// The group has the very key of its first item, and each later item's key is equal to that.
spec fn is_keyed(group: Group<F64, Item>, keys: [F64]) -> Bool {
  group.items.size > 0
    and identical(group.key, key_of(group.items[0], keys))
    and every at in 1..group.items.size { key_of(group.items[at], keys) == group.key }
}

spec fn is_between(groups: Groups<F64, Item>, keys: [F64]) -> Bool {
  if groups.open is some(group) { is_keyed(group, keys) }
}

pub fn request(
  edit groups: Groups<F64, Item>,
  edit tape: Tape,
  edit stalls: Stalls,
  keys: [F64],
) -> Group<F64, Item>? fails Stalled {
  proved require is_between(groups, keys)
  claim is_between(groups, keys)
  claim if fails {
    tape.stalls.plan.size + stalls.plan.size < old (tape.stalls.plan.size + stalls.plan.size)
  }

  claim if succeeds and result is none { old groups.open is none and groups.intake.has_ended }
  claim if succeeds and result is some(group) { is_keyed(group, keys) }

  // A group is only closed by a key that isn't equal to its own, or by the end.
  claim if succeeds and result is some(group) {
    if groups.open is some(next) { next.key != group.key } else { groups.intake.has_ended }
  }

  groups.next(
    () => tape.step(),
    item => {
      stalls.pass()
      key_of(item, keys)
    },
  )
}

// A new adaptor is where `request` can start from.
pub proof fn starts_between(keys: [F64]) { claim is_between(Groups<F64, Item>(), keys) }
