// Merges live logs by time, for the loop in live_log.stet. Copy both into your program.
import ./live_log { BelievedTimes, Line, NoLineYet }

// The line that has been read from one log, but not passed on.
pub data Feed { line: Line? = none, has_ended: Bool = false }

// Returns the earliest line that any log has, or fails with NoLineYet if none has a line.
// `next_line` reads the log with that number, which is its feed's position.
pub fn earliest_line<E>(
  edit feeds: [Feed],
  believed: BelievedTimes,
  next_line: fn(Size) -> Line? fails E | NoLineYet,
) -> Line? fails E | NoLineYet {
  for number, edit feed in feeds {
    if feed.line is not none or feed.has_ended { continue }
    feed.line = next_line(number) catch NoLineYet { continue }
    feed.has_ended = feed.line is none
  }

  if feeds.all(feed => feed.line is none and feed.has_ended) { return none }

  // A feed with no line counts as later than any believed time, so it's only chosen if none has
  // one.
  edit earliest = try feeds.min_by(feed => {
    feed.line.map(line => believed.time_of(line)) else Int.max_value()
  })

  some(earliest.line.take() else fail NoLineYet {})
}
