import ../lazy { Split }
import ./tape { Item, Stalled, Stalls, Tape }

// The list version: the pieces, starting at `from`. Past the end, there are none.
spec fn pieces_from(items: [Item], from: Int) -> [[Item]] {
  require from >= 0

  if from > items.size { [] } else { items[from..].split_where(item => item.tag == 0) }
}

// Where the coming piece begins on the tape. After the last piece, that's one past the end.
spec fn position(split: Split<Item>, tape: Tape) -> Int {
  if split.piece is some(piece) { tape.used(split.intake) - piece.size } else { tape.at + 1 }
}

// It has no state but these fields. One that's added has to keep its default, or be bounded here.
spec fn holds_nothing_else(split: Split<Item>) -> Bool {
  identical(split, Split { intake: split.intake, piece: split.piece })
}

// What's true between requests, and between the pulls of one. It holds the open piece, at most one
// item more, and nothing else.
spec fn is_between(split: Split<Item>, tape: Tape) -> Bool {
  from = position(split, tape)
  tape.feeds(split.intake) and holds_nothing_else(split) and from >= 0 and match split.piece {
    some(piece) => piece == tape.items[from..from + piece.size] and piece.all(item => item.tag != 0)
    none => split.intake.has_ended
  }
}

pub fn request(edit split: Split<Item>, edit tape: Tape, edit stalls: Stalls) -> List<Item>?
    fails Stalled {
  spec from = old position(split, tape)
  spec items = old tape.items

  proved require is_between(split, tape)
  claim terminates
  claim never panics
  claim is_between(split, tape) and tape.follows(old tape)
  claim stalls.plan.size <= old stalls.plan.size

  // A failure always reaches the caller, and none is made up.
  claim fails == (Stalls.pass failed _)

  // A failure is the source's or the test's, and loses nothing.
  claim if fails {
    tape.stalls.plan.size + stalls.plan.size < old (tape.stalls.plan.size + stalls.plan.size)
      and position(split, tape) == from
  }

  claim if succeeds and result is none { from > items.size }
  claim if succeeds and result is some(piece) {
    end = from + piece.size
    end <= items.size
      and piece == items[from..end]
      and piece.all(item => item.tag != 0)
      and (end == items.size or items[end].tag == 0)
      and position(split, tape) == end + 1
  }

  // Nothing is pulled past the piece's separator.
  claim if succeeds and result is some(piece) { tape.at + tape.ends == from + piece.size + 1 }

  // This counts down to show that the adaptor's loop ends.
  var most_left = tape.items.size
  split.next(
    () => {
      invariant most_left >= items.size - tape.used(split.intake)

      tape.step()
    },
    item => {
      stalls.pass()
      most_left -= 1
      item.tag == 0
    },
  )
}

// Collecting the pieces, and asking again after each failure, gives the list version.
pub fn collect_all(
  items: List<Item>,
  source_stalls: Stalls,
  test_stalls: Stalls,
) -> List<List<Item>> {
  claim result == items.split_where(item => item.tag == 0)
  claim terminates
  claim never panics

  var tape = Tape { items, stalls: source_stalls }, stalls = test_stalls
  var split = Split<Item>(), found = List<List<Item>>()
  loop {
    decreases tape.stalls.plan.size + stalls.plan.size
    invariant found + pieces_from(items, position(split, tape)) == pieces_from(items, 0)

    // This counts down to show that collect_into's loop ends.
    var most_left = items.size + 1
    lazy.collect_into(edit found, () => {
      invariant most_left >= items.size + 1 - position(split, tape)

      spec from = position(split, tape)
      piece = try request(edit split, edit tape, edit stalls)
      proof first_piece(items, from, from + piece.size)
      most_left -= 1
      piece
    }) catch Stalled {
      continue
    }

    return found
  }
}

proof fn first_piece(items: [Item], from: Int, end: Int) {
  require 0 <= from <= end <= items.size
  require every at in from..end { items[at].tag != 0 }
  require end == items.size or items[end].tag == 0
  claim pieces_from(items, from) == [items[from..end]] + pieces_from(items, end + 1)
}
