// The laws of the three functions that read any source. Each starts anywhere on the tape, so they
// also cover a call that resumes after a failure or a limit. That includes a tape whose count of
// ends is about to overflow, which is why its own step is allowed to panic.
import ../lazy
import ./tape { Item, Stalled, Stalls, Tape }

pub fn collect_into(edit found: List<Item>, edit tape: Tape, limit: Size?) fails Stalled {
  claim terminates
  claim never panics except [Tape.step]
  claim fails == (Stalls.pass failed _)
  claim tape.follows(old tape)

  // The list keeps what it had, and gains exactly what was pulled, even if the source then fails.
  claim found == old found + tape.items[old tape.at..tape.at]
  claim if fails {
    tape.stalls.plan.size < old tape.stalls.plan.size and tape.ends == old tape.ends
  }

  // A list that's full isn't added to, and the source isn't even asked.
  claim if limit is some(most) { found.size <= max(most, old found.size) }
  claim if limit is some(most) and found.size >= most { succeeds and tape.ends == old tape.ends }

  // Otherwise it reads on until it's told of the end, and no further.
  claim if succeeds and (limit is not some(most) or found.size < most) {
    tape.at == tape.items.size and tape.ends == old tape.ends + 1
  }

  lazy.collect_into(edit found, () => tape.step(), limit)
}

pub fn collect(edit tape: Tape, limit: Size?) -> List<Item> fails Stalled {
  spec rest = old tape.rest()

  claim terminates
  claim never panics except [Tape.step]
  claim fails == (Stalls.pass failed _)
  claim if fails { tape.stalls.plan.size < old tape.stalls.plan.size }
  claim if succeeds { result == rest[..min(limit else rest.size, rest.size)] }

  // All that was pulled is in the list, and only a list that's under the limit looks for the end.
  claim if succeeds {
    tape.at == old tape.at + result.size
      and tape.ends == old tape.ends + if limit == result.size { 0 } else { 1 }
  }

  lazy.collect(() => tape.step(), limit)
}

// An item is wanted unless its tag is 0.
pub fn next_where(edit tape: Tape) -> Item? fails Stalled {
  spec from = old tape.at

  claim terminates
  claim never panics except [Tape.step]
  claim fails == (Stalls.pass failed _)
  claim tape.follows(old tape)
  claim if fails { tape.stalls.plan.size < old tape.stalls.plan.size }

  // The answer is the first wanted item, and nothing is pulled after it.
  claim if succeeds and result is some(item) {
    tape.at > from
      and item == tape.items[tape.at - 1]
      and item.tag != 0
      and every at in from..tape.at - 1 { tape.items[at].tag == 0 }
  }

  // A call that gives no item hasn't dropped one that's wanted.
  claim if fails or result is none {
    every at in from..tape.at { tape.items[at].tag == 0 }
  }

  claim if succeeds and result is none { tape.at == tape.items.size }
  claim tape.ends == old tape.ends + if succeeds and result is none { 1 } else { 0 }

  lazy.next_where(() => tape.step(), item => item.tag != 0)
}
