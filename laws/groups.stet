import ../lazy { Group, Groups }
import ./tape { Item, Stalled, Stalls, Tape }

// The list version: the runs of equal tags, starting at `from`.
spec fn runs_from(items: [Item], from: Int) -> [[Item]] {
  require 0 <= from <= items.size

  items[from..].chunks_by(item => item.tag)
}

// Where the coming group begins on the tape.
spec fn position(groups: Groups<Int, Item>, tape: Tape) -> Int {
  tape.used(groups.intake) - if groups.open is some(group) { group.items.size } else { 0 }
}

spec fn is_run(group: Group<Int, Item>) -> Bool {
  group.items.size > 0 and every item in group.items { item.tag == group.key }
}

// It has no state but these fields. One that's added has to keep its default, or be bounded here.
spec fn holds_nothing_else(groups: Groups<Int, Item>) -> Bool {
  identical(groups, Groups { intake: groups.intake, open: groups.open })
    and if groups.open is some(group) {
      identical(group, Group { key: group.key, items: group.items })
    }
}

// What's true between requests, and between the pulls of one. It holds the open group, at most one
// item more, and nothing else.
spec fn is_between(groups: Groups<Int, Item>, tape: Tape) -> Bool {
  from = position(groups, tape)
  tape.feeds(groups.intake)
    and holds_nothing_else(groups)
    and from >= 0
    and if groups.open is some(group) {
      is_run(group) and group.items == tape.items[from..from + group.items.size]
    }
}

pub fn request(
  edit groups: Groups<Int, Item>,
  edit tape: Tape,
  edit stalls: Stalls,
) -> Group<Int, Item>? fails Stalled {
  spec from = old position(groups, tape)
  spec items = old tape.items

  proved require is_between(groups, tape)
  claim terminates
  claim never panics
  claim is_between(groups, tape) and tape.follows(old tape)
  claim stalls.plan.size <= old stalls.plan.size

  // A failure always reaches the caller, and none is made up.
  claim fails == (Stalls.pass failed _)

  // A failure is the source's or the key's, and loses nothing.
  claim if fails {
    tape.stalls.plan.size + stalls.plan.size < old (tape.stalls.plan.size + stalls.plan.size)
      and position(groups, tape) == from
  }

  claim if succeeds and result is none { from == items.size }
  claim if succeeds and result is some(group) {
    end = from + group.items.size
    is_run(group)
      and end <= items.size
      and group.items == items[from..end]
      and (end == items.size or items[end].tag != group.key)
      // Only the item that closed the group was pulled beyond it, and that's kept.
      and tape.at + tape.ends == end + 1
      and position(groups, tape) == end
  }

  // This counts down to show that the adaptor's loop ends.
  var most_left = tape.items.size
  groups.next(
    () => {
      // Each item that's been keyed has joined the group that begins at `from`.
      invariant is_between(groups, tape) and position(groups, tape) == from
      invariant most_left >= items.size - tape.used(groups.intake)

      tape.step()
    },
    item => {
      stalls.pass()
      most_left -= 1
      item.tag
    },
  )
}

// Collecting the groups, and asking again after each failure, gives the list version.
pub fn collect_all(
  items: List<Item>,
  source_stalls: Stalls,
  key_stalls: Stalls,
) -> List<List<Item>> {
  claim result == items.chunks_by(item => item.tag)
  claim terminates
  claim never panics

  var tape = Tape { items, stalls: source_stalls }, stalls = key_stalls
  var groups = Groups<Int, Item>(), found = List<List<Item>>()
  loop {
    decreases tape.stalls.plan.size + stalls.plan.size
    invariant found + runs_from(items, position(groups, tape)) == runs_from(items, 0)

    // This counts down to show that collect_into's loop ends.
    var most_left = items.size
    lazy.collect_into(edit found, () => {
      invariant most_left >= items.size - position(groups, tape)

      spec from = position(groups, tape)
      group = try request(edit groups, edit tape, edit stalls)
      proof first_run(items, from, from + group.items.size)
      most_left -= 1
      group.items
    }) catch Stalled {
      continue
    }

    return found
  }
}

proof fn first_run(items: [Item], from: Int, end: Int) {
  require 0 <= from < end <= items.size
  require every at in from..end { items[at].tag == items[from].tag }
  require end == items.size or items[end].tag != items[from].tag
  claim runs_from(items, from) == [items[from..end]] + runs_from(items, end)
}
