// The running value here is the list of the items so far. Any other fold can be worked out from
// that, and it shows an item that's lost, repeated or out of order.
import ../lazy { Scan }
import ./tape { Item, Stalled, Stalls, Tape }

// It has no state but these fields. One that's added has to keep its default, or be bounded here.
spec fn holds_nothing_else(scan: Scan<List<Item>, Item>) -> Bool {
  var rebuilt = Scan<List<Item>, Item>(scan.value)
  rebuilt.intake = scan.intake
  identical(scan, rebuilt)
}

// What's true between requests. Beside the running value, it holds at most one item.
spec fn is_between(scan: Scan<List<Item>, Item>, tape: Tape) -> Bool {
  tape.feeds(scan.intake)
    and holds_nothing_else(scan)
    and scan.value == tape.items[..tape.used(scan.intake)]
}

// Asks by `next_with` if `is_in_place`, and otherwise by `next`.
pub fn request(
  edit scan: Scan<List<Item>, Item>,
  edit tape: Tape,
  edit stalls: Stalls,
  is_in_place: Bool,
) -> List<Item>? fails Stalled {
  spec done = old scan.value.size

  proved require is_between(scan, tape)
  claim terminates
  claim never panics
  claim is_between(scan, tape) and tape.follows(old tape)
  claim stalls.plan.size <= old stalls.plan.size

  // A failure always reaches the caller, and none is made up.
  claim fails == (Stalls.pass failed _)

  // A failure is the source's or the fold's, and loses nothing.
  claim if fails {
    tape.stalls.plan.size + stalls.plan.size < old (tape.stalls.plan.size + stalls.plan.size)
      and scan.value == old scan.value
  }

  claim if succeeds and result is none { done == tape.items.size }

  // Each output takes one more item.
  claim if succeeds and result is some(value) {
    tape.at == done + 1
      and tape.ends == 0
      and value == tape.items[..tape.at]
      and scan.value == value
  }

  if is_in_place {
    return scan.next_with(
      () => tape.step(),
      (edit so_far, item) => {
        stalls.pass()
        so_far.push(item)
        copy so_far
      },
    )
  }

  scan.next(
    () => tape.step(),
    (so_far, item) => {
      stalls.pass()
      so_far + [item]
    },
  )
}

// Collecting the values, and asking again after each failure, gives the fold of each prefix.
pub fn collect_all(
  items: List<Item>,
  source_stalls: Stalls,
  fold_stalls: Stalls,
  is_in_place: Bool,
) -> List<List<Item>> {
  claim result.size == items.size and every at, value in result { value == items[..at + 1] }
  claim terminates
  claim never panics

  var tape = Tape { items, stalls: source_stalls }, stalls = fold_stalls
  var scan = Scan<List<Item>, Item>([]), found = List<List<Item>>()
  loop {
    decreases tape.stalls.plan.size + stalls.plan.size
    invariant is_between(scan, tape) and tape.items == items and found.size == scan.value.size

    lazy.collect_into(edit found, () => {
      invariant is_between(scan, tape) and tape.items == items and found.size == scan.value.size

      request(edit scan, edit tape, edit stalls, is_in_place)
    }) catch Stalled {
      continue
    }

    return found
  }
}
