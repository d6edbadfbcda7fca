import ../lazy { UnequalLengths, Zip }
import ./tape { Item, Stalled, Stalls, Tape }

// It has no state but these fields. One that's added has to keep its default, or be bounded here.
spec fn holds_nothing_else(zip: Zip<Item, Item>) -> Bool {
  identical(zip, Zip { left: zip.left, right: zip.right, paired: zip.paired })
}

// What's true between requests. It holds at most one item from each side.
spec fn is_between(zip: Zip<Item, Item>, left: Tape, right: Tape) -> Bool {
  left.feeds(zip.left)
    and right.feeds(zip.right)
    and left.used(zip.left) == zip.paired
    and right.used(zip.right) == zip.paired
    and holds_nothing_else(zip)
}

// Both tapes have answered for the coming pair, and just one of them had an item.
spec fn is_stuck(left: Tape, right: Tape, paired: Int) -> Bool {
  left.at + left.ends == paired + 1
    and right.at + right.ends == paired + 1
    and left.ends != right.ends
}

pub fn request(edit zip: Zip<Item, Item>, edit left: Tape, edit right: Tape) -> (Item, Item)?
    fails Stalled | UnequalLengths {
  spec paired = old zip.paired
  spec has_left = paired < old left.items.size
  spec has_right = paired < old right.items.size

  proved require is_between(zip, left, right)
  claim terminates
  claim never panics
  claim is_between(zip, left, right) and left.follows(old left) and right.follows(old right)

  // A failure always reaches the caller, and none is made up.
  claim (fails Stalled(_)) == (Stalls.pass failed _)

  // Neither source is asked for more than this pair needs.
  claim left.at + left.ends <= paired + 1 and right.at + right.ends <= paired + 1

  // The right source isn't asked until the left one has answered for this pair.
  claim if left.at + left.ends == paired { right == old right }

  claim if fails { zip.paired == paired }
  claim if fails Stalled(_) {
    left.stalls.plan.size + right.stalls.plan.size
      < old (left.stalls.plan.size + right.stalls.plan.size)
  }

  // A mismatch is only reported on reaching it.
  claim if fails UnequalLengths(mismatch) {
    has_left != has_right and mismatch.paired == paired and (mismatch.shorter is :left) == has_right
  }

  // It's only reported once both have answered, and then it's reported again without reading.
  claim if fails UnequalLengths(_) { is_stuck(left, right, paired) }
  claim if old is_stuck(left, right, paired) {
    fails UnequalLengths(_) and left == old left and right == old right
  }

  claim if succeeds and result is none { not has_left and not has_right }
  claim if succeeds and result is some(pair) {
    has_left
      and has_right
      and pair == (left.items[paired], right.items[paired])
      and zip.paired == paired + 1
  }

  zip.next(() => left.step(), () => right.step())
}

// Whenever the zip is given up, it hands back just what was pulled and never paired.
pub fn unpaired(take zip: Zip<Item, Item>, left: Tape, right: Tape) -> (Item?, Item?) {
  proved require is_between(zip, left, right)
  claim result.0 == left.items[..left.at].get(old zip.paired)
  claim result.1 == right.items[..right.at].get(old zip.paired)

  zip.into_unpaired()
}

// Collecting the pairs, and asking again after each stall, gives all that there are, and then a
// mismatch exactly if the lengths differ.
pub fn collect_all(
  lefts: List<Item>,
  rights: List<Item>,
  left_stalls: Stalls,
  right_stalls: Stalls,
) -> (List<(Item, Item)>, UnequalLengths?) {
  claim result.0.size == min(lefts.size, rights.size)
  claim every at, pair in result.0 { pair == (lefts[at], rights[at]) }
  claim (result.1 is none) == (lefts.size == rights.size)
  claim terminates
  claim never panics

  var left = Tape { items: lefts, stalls: left_stalls }
  var right = Tape { items: rights, stalls: right_stalls }
  var zip = Zip<Item, Item>(), found = List<(Item, Item)>()
  loop {
    decreases left.stalls.plan.size + right.stalls.plan.size
    invariant found.size == zip.paired
      and every at, pair in found { pair == (lefts[at], rights[at]) }

    lazy.collect_into(edit found, () => {
      invariant found.size == zip.paired
        and every at, pair in found { pair == (lefts[at], rights[at]) }

      request(edit zip, edit left, edit right)
    }) catch problem {
      match problem {
        Stalled(_) => continue
        UnequalLengths(mismatch) => return (found, mismatch)
      }
    }

    return (found, none)
  }
}
