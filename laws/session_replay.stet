// The list version of Sessions, over a whole source and the times that were given along the way.
import ../lazy { SessionLimits, Visit, Visits }
import ./tape { Item }

// A time, and how many reads count before it. The reads are each item's time and then its key, and
// at last the source's end. Both of an item's count once it has been pulled, whatever the functions
// have answered. `is_delayed` says that the latest call of either one had failed.
pub data Given { time: Int, reads: Int, is_delayed: Bool }

// The times as they count: those that one item delayed count as one, the greatest.
pub spec fn merged(times: [Given]) -> List<Given> {
  last = times.last() else return []
  before = merged(times[..times.size - 1])
  if last.is_delayed and before.last() is some(previous) and previous.reads == last.reads {
    return before[..before.size - 1] + [Given { ..last, time: max(previous.time, last.time) }]
  }

  before + [last]
}

// The list version's state after `reads` reads, with the times in their places among them. It knows
// nothing of failures.
pub spec fn replay(
  items: [Item],
  limits: SessionLimits,
  times: [Given],
  reads: Int,
) -> Visits<Int, Item> {
  claim result.has_none_due(limits)
  claim if reads > 2 * items.size { result.open.size == 0 }
  decreases times.size + max(reads, 0)

  if times.last() is some(last) and last.reads >= reads {
    earlier = replay(items, limits, times[..times.size - 1], reads)
    return if last.reads == reads { earlier.after_time(limits, last.time) } else { earlier }
  }

  if reads <= 0 { return Visits {} }
  before = replay(items, limits, times, reads - 1)
  if reads > 2 * items.size { return before.after_closing(limits, true) }
  item = items[(reads - 1) / 2]
  if reads % 2 == 1 { return before.after_time(limits, item.value) }
  before.after_item(limits, item.tag, item)
}

// The list version's sessions, once the source has ended.
pub spec fn all_sessions(
  items: [Item],
  limits: SessionLimits,
  times: [Given],
) -> List<Visit<Int, Item>> {
  replay(items, limits, times, 2 * items.size + 1).closed
}

// The list version only ever adds to its closed sessions.
pub proof fn stays_closed(
  items: [Item],
  limits: SessionLimits,
  times: [Given],
  from: Int,
  to: Int,
) {
  require 0 <= from <= to
  claim replay(items, limits, times, from).closed
    .is_prefix_of(replay(items, limits, times, to).closed)
  decreases times.size + to - from

  if from == to { return }
  if times.last() is some(last) and last.reads >= to {
    stays_closed(items, limits, times[..times.size - 1], from, to)
  } else {
    stays_closed(items, limits, times, from, to - 1)
  }
}
