import ../lazy { Length, Windows }
import ./tape { Item, Stalled, Stalls, Tape }

// The list version: the windows that begin at `from` or later.
pub spec fn windowed(items: [Item], from: Int, size: Length, stride: Length) -> [[Item]] {
  require from >= 0
  decreases max(items.size - from, 0)

  if from + size > items.size { return [] }
  [items[from..from + size]] + windowed(items, from + stride, size, stride)
}

// Where the coming window begins on the tape.
spec fn position(windows: Windows<Item>, tape: Tape) -> Int {
  tape.at + windows.to_skip - (windows.held.size - windows.start)
}

// It has no state but these fields. One that's added has to keep its default, or be bounded here.
spec fn holds_nothing_else(windows: Windows<Item>) -> Bool {
  Windows { size, stride, held, start, to_skip, has_ended, .. } = windows
  identical(windows, Windows { size, stride, held, start, to_skip, has_ended })
}

// What's true between requests, and between the pulls of one.
spec fn is_between(windows: Windows<Item>, tape: Tape) -> Bool {
  filled = windows.held.size - windows.start
  tape.agrees(windows.has_ended)
    and windows.start < windows.size
    and filled <= windows.size
    and filled <= tape.at
    and windows.held[windows.start..] == tape.items[tape.at - filled..tape.at]
    and (windows.to_skip == 0 or filled == 0)
    and (filled < windows.size or not windows.has_ended)
    and holds_nothing_else(windows)
}

spec fn has_shape_of(windows: Windows<Item>, before: Windows<Item>) -> Bool {
  windows.size == before.size and windows.stride == before.stride
}

spec fn to_come(windows: Windows<Item>, tape: Tape) -> [[Item]] {
  windowed(tape.items, max(position(windows, tape), 0), windows.size, windows.stride)
}

// Asks by `next_with` if `is_lent`, and otherwise by `next`.
pub fn request(
  edit windows: Windows<Item>,
  edit tape: Tape,
  edit stalls: Stalls,
  is_lent: Bool,
) -> List<Item>? fails Stalled {
  spec from = old position(windows, tape)

  proved require is_between(windows, tape)
  claim terminates
  claim never panics
  claim is_between(windows, tape) and tape.follows(old tape) and has_shape_of(windows, old windows)
  claim windows.held.size < 2 * windows.size
  claim stalls.plan.size <= old stalls.plan.size

  // A failure always reaches the caller, and none is made up.
  claim fails == (Stalls.pass failed _)

  // A failure is the source's or the summary's, and loses nothing.
  claim if fails {
    tape.stalls.plan.size + stalls.plan.size < old (tape.stalls.plan.size + stalls.plan.size)
      and position(windows, tape) == from
  }

  // Nothing is pulled past the window's last item.
  claim tape.at <= from + windows.size
  claim if succeeds and result is none { from + windows.size > tape.items.size }
  claim if succeeds and result is some(window) {
    tape.at == from + windows.size
      and tape.ends == 0
      and window == tape.items[from..tape.at]
      and position(windows, tape) == from + windows.stride
  }

  if not is_lent {
    return windows.next(() => {
      invariant is_between(windows, tape) and position(windows, tape) == from

      tape.step()
    })
  }

  windows.next_with(
    () => tape.step(),
    window => {
      stalls.pass()
      copy window
    },
  )
}

// Collecting the windows, and asking again after each failure, gives the list version.
pub fn collect_all(
  items: List<Item>,
  source_stalls: Stalls,
  summary_stalls: Stalls,
  size: Length,
  stride: Length,
  is_lent: Bool,
) -> List<List<Item>> {
  claim result == windowed(items, 0, size, stride)
  claim terminates
  claim never panics

  var tape = Tape { items, stalls: source_stalls }, stalls = summary_stalls
  var windows = Windows<Item>(size, stride), found = List<List<Item>>()
  loop {
    decreases tape.stalls.plan.size + stalls.plan.size
    invariant found + to_come(windows, tape) == windowed(items, 0, size, stride)

    // A closure can't say `decreases`, so this counts down to show that collect_into's loop ends.
    var most_left = items.size
    lazy.collect_into(edit found, () => {
      invariant most_left >= max(items.size - position(windows, tape), 0)

      next = request(edit windows, edit tape, edit stalls, is_lent)
      most_left -= 1
      next
    }) catch Stalled {
      continue
    }

    return found
  }
}
