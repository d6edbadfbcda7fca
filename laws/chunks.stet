import ../lazy { Chunks, Length }
import ./tape { Item, Stalled, Stalls, Tape }

// The list version.
pub spec fn chunked(items: [Item], size: Length) -> [[Item]] {
  decreases items.size

  if items.size == 0 { return [] }
  if items.size <= size { return [items] }
  [items[..size]] + chunked(items[size..], size)
}

// It has no state but these fields. One that's added has to keep its default, or be bounded here.
spec fn holds_nothing_else(chunks: Chunks<Item>) -> Bool {
  identical(chunks, Chunks { size: chunks.size, held: chunks.held, has_ended: chunks.has_ended })
}

// What's true between requests. It includes the limit on memory.
spec fn is_between(chunks: Chunks<Item>, tape: Tape) -> Bool {
  tape.agrees(chunks.has_ended) and chunks.held.size < chunks.size and holds_nothing_else(chunks)
}

spec fn to_come(chunks: Chunks<Item>, tape: Tape) -> [[Item]] {
  chunked(chunks.held + tape.rest(), chunks.size)
}

pub fn request(edit chunks: Chunks<Item>, edit tape: Tape) -> List<Item>? fails Stalled {
  proved require is_between(chunks, tape)
  claim terminates
  claim never panics
  claim is_between(chunks, tape) and tape.follows(old tape) and chunks.size == old chunks.size

  // A failure always reaches the caller, and none is made up.
  claim fails == (Stalls.pass failed _)

  // A failure is the source's, and loses nothing.
  claim if fails {
    tape.stalls.plan.size < old tape.stalls.plan.size
      and to_come(chunks, tape) == old to_come(chunks, tape)
  }

  claim if succeeds and result is none { old to_come(chunks, tape) == [] }
  claim if succeeds and result is some(chunk) {
    old to_come(chunks, tape) == [chunk] + to_come(chunks, tape)
  }

  // All that was pulled is in the chunk, and only a short chunk looks for the end.
  claim if succeeds and result is some(chunk) {
    chunk == old chunks.held + tape.items[old tape.at..tape.at]
      and chunks.held.size == 0
      and (chunk.size == chunks.size) == (tape.ends == 0)
  }

  chunks.next(() => {
    // Each item that's pulled goes straight into the chunk.
    invariant chunks.held == old chunks.held + tape.items[old tape.at..tape.at]
    invariant tape.follows(old tape) and tape.agrees(chunks.has_ended)

    tape.step()
  })
}

// Collecting the chunks, and asking again after each failure, gives the list version.
pub fn collect_all(items: List<Item>, stalls: Stalls, size: Length) -> List<List<Item>> {
  claim result == chunked(items, size)
  claim terminates
  claim never panics

  var tape = Tape { items, stalls }, chunks = Chunks<Item>(size), found = List<List<Item>>()
  loop {
    decreases tape.stalls.plan.size
    invariant found + to_come(chunks, tape) == chunked(items, size)

    lazy.collect_into(edit found, () => {
      invariant found + to_come(chunks, tape) == chunked(items, size)

      request(edit chunks, edit tape)
    }) catch Stalled {
      continue
    }

    return found
  }
}
