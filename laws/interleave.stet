import ../lazy { Interleave }
import ./tape { Item, Stalled, Stalls, Tape }

// The list version: the first list gives an item and goes to the back, or drops out if it's empty.
pub spec fn interleaved(lists: [[Item]]) -> [Item] {
  decreases lists.size + lists.sum(list => list.size)

  first = lists.first() else return []
  if first.size == 0 { return interleaved(lists[1..]) }
  [first[0]] + interleaved(lists[1..] + [first[1..]])
}

// What's left of the tapes that have a turn, in the order of their turns.
spec fn queued(turns: [Size], tapes: [Tape]) -> [[Item]] {
  turns.map(number => if number < tapes.size { tapes[number].rest() } else { [] })
}

spec fn order(interleave: Interleave) -> [Size] { interleave.turns.into_list() }

// It has no state but these fields. One that's added has to keep its default, or be bounded here.
spec fn holds_nothing_else(interleave: Interleave) -> Bool {
  identical(interleave, Interleave { turns: interleave.turns })
}

// What's true between requests, and between the pulls of one. Only a tape that hasn't reported its
// end has a turn, and it has only one.
spec fn is_between(turns: [Size], tapes: [Tape]) -> Bool {
  (every number in turns { number < tapes.size and tapes[number].ends == 0 })
    and (every tape in tapes { tape.ends <= 1 })
    and every i in 0..turns.size {
      every j in 0..i { turns[i] != turns[j] }
    }
}

spec fn to_come(interleave: Interleave, tapes: [Tape]) -> [Item] {
  interleaved(queued(order(interleave), tapes))
}

spec fn pulled(tapes: [Tape]) -> Int { tapes.sum(tape => tape.at) }

spec fn stalls_left(tapes: [Tape]) -> Int { tapes.sum(tape => tape.stalls.plan.size) }

pub fn request(edit interleave: Interleave, edit tapes: List<Tape>) -> Item? fails Stalled {
  spec expected = old to_come(interleave, tapes)

  proved require is_between(order(interleave), tapes) and holds_nothing_else(interleave)
  claim terminates
  claim never panics
  claim is_between(order(interleave), tapes)
  claim holds_nothing_else(interleave) and interleave.turns.size <= old interleave.turns.size

  // A failure always reaches the caller, and none is made up.
  claim fails == (Stalls.pass failed _)

  // A failure is a source's, and loses nothing.
  claim stalls_left(tapes) <= old stalls_left(tapes) - if fails { 1 } else { 0 }
  claim if fails { to_come(interleave, tapes) == expected }

  claim if succeeds and result is none { expected == [] }
  claim if succeeds and result is some(item) { expected == [item] + to_come(interleave, tapes) }

  // The only item that's pulled is the one that's returned.
  claim pulled(tapes) == old pulled(tapes) + if succeeds and result is not none { 1 } else { 0 }

  interleave.next(number => {
    invariant is_between(order(interleave), tapes) and to_come(interleave, tapes) == expected
    invariant pulled(tapes) == old pulled(tapes) and stalls_left(tapes) <= old stalls_left(tapes)

    tapes[number].step()
  })
}

// The same request, seen by whose turn it is.
pub fn take_turn(edit interleave: Interleave, edit tapes: List<Tape>) -> Item? fails Stalled {
  spec turns = old order(interleave)

  proved require is_between(order(interleave), tapes)

  // The sources that drop out are at the front, and each has reported its end.
  claim every at in 0..dropped(turns, interleave) { tapes[turns[at]].ends == 1 }

  // The source after those keeps its turn if it fails, and goes to the back if it gives an item.
  claim if fails { order(interleave) == turns[dropped(turns, interleave)..] }
  claim if succeeds and result is none { order(interleave) == [] }
  claim if succeeds and result is not none {
    at = dropped(turns, interleave)
    order(interleave) == turns[at + 1..] + [turns[at]]
  }

  // Those behind it aren't asked, even whether they've ended.
  claim every at in dropped(turns, interleave) + 1..turns.size {
    tapes[turns[at]] == (old tapes)[turns[at]]
  }

  interleave.next(number => {
    invariant order(interleave) == turns[dropped(turns, interleave)..]
    invariant every at in dropped(turns, interleave)..turns.size {
      tapes[turns[at]] == (old tapes)[turns[at]]
    }

    tapes[number].step()
  })
}

spec fn dropped(turns: [Size], later: Interleave) -> Int { turns.size - later.turns.size }

// Collecting the items, and asking again after each failure, gives the list version.
pub fn collect_all(sources: [(List<Item>, Stalls)]) -> List<Item> {
  claim result == interleaved(sources.map(source => source.0))
  claim terminates
  claim never panics

  var tapes = sources.map(source => Tape { items: source.0, stalls: source.1 })
  var interleave = Interleave(sources.size), found = List<Item>()
  loop {
    decreases stalls_left(tapes)
    invariant found + to_come(interleave, tapes) == interleaved(sources.map(source => source.0))

    spec stalls_before = stalls_left(tapes)
    lazy.collect_into(edit found, () => {
      invariant stalls_left(tapes) <= stalls_before

      request(edit interleave, edit tapes)
    }) catch Stalled {
      continue
    }

    return found
  }
}
