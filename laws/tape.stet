// The source that the laws are proved for. An adaptor sees nothing of a source but its answers, and
// a tape can give any finite run of items, with failures anywhere among them.

import ../lazy { Intake }

pub data Stalled {}

// The tag is an item's key, and marks a separator if it's 0.
pub data Item { tag: Int, value: Int }

// Says which of the coming calls fail, from the last to the first. Once it's empty, none do.
pub data Stalls { plan: List<Bool> }

pub fn Stalls.pass(edit self) fails Stalled {
  if @plan.pop() == true { fail Stalled {} }
}

// `at` counts the items that were pulled, and `ends` the times that the end was reported.
pub data Tape { items: List<Item>, stalls: Stalls, at: Size = 0, ends: Size = 0 }
  where at <= items.size

pub fn Tape.step(edit self) -> Item? fails Stalled {
  @stalls.pass()
  if @at == @items.size {
    @ends += 1
    return none
  }

  @at += 1
  @items[@at - 1]
}

// The items that haven't been pulled.
pub spec fn Tape.rest(self) -> [Item] { @items[@at..] }

// The reader knows whether the tape has ended, and hasn't asked again since.
pub spec fn Tape.agrees(self, has_ended: Bool) -> Bool {
  if has_ended { @ends == 1 and @at == @items.size } else { @ends == 0 }
}

// The tape is a later state of `before`.
pub spec fn Tape.follows(self, before: Tape) -> Bool {
  @items == before.items and @at >= before.at and @stalls.plan.size <= before.stalls.plan.size
}

// The intake has been reading this tape, so an item that's waiting there is the last one pulled.
// It holds nothing else: a field that's added has to keep its default, or be bounded here.
pub spec fn Tape.feeds(self, intake: Intake<Item>) -> Bool {
  @agrees(intake.has_ended)
    and identical(intake, Intake { waiting: intake.waiting, has_ended: intake.has_ended })
    and if intake.waiting is some(item) {
      not intake.has_ended and @at > 0 and item == @items[@at - 1]
    }
}

// How many items have got past the intake.
pub spec fn Tape.used(self, intake: Intake<Item>) -> Int {
  if intake.waiting is none { @at } else { @at - 1 }
}
