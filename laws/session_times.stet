// Sessions, when the time may be given between any two requests. As in sessions.stet, an item's tag
// is its key, and its value is its time.
import ../lazy { Session, SessionLimits, Sessions, Visits }
import ./tape { Item, Stalled, Stalls, Tape }

// A time, and how many reads count before it. The reads are each item's time and then its key, and
// at last the source's end. Both of an item's count once it has been pulled, whatever the functions
// have answered. `is_delayed` says that the latest call of either one had failed.
pub data Given { time: Int, reads: Int, is_delayed: Bool }

// The times as they count: those that one item delayed count as one, the greatest.
pub spec fn merged(times: [Given]) -> List<Given> {
  last = times.last() else return []
  before = merged(times[..times.size - 1])
  if last.is_delayed and before.last() is some(previous) and previous.reads == last.reads {
    return before[..before.size - 1] + [Given { ..last, time: max(previous.time, last.time) }]
  }

  before + [last]
}

// The list version's state after `reads` reads, with the times in their places among them. It knows
// nothing of failures.
pub spec fn replay(
  items: [Item],
  limits: SessionLimits,
  times: [Given],
  reads: Int,
) -> Visits<Int, Item> {
  claim result.has_none_due(limits)
  claim if reads > 2 * items.size { result.open.size == 0 }
  decreases times.size + max(reads, 0)

  if times.last() is some(last) and last.reads >= reads {
    earlier = replay(items, limits, times[..times.size - 1], reads)
    return if last.reads == reads { earlier.after_time(limits, last.time) } else { earlier }
  }

  if reads <= 0 { return Visits {} }
  before = replay(items, limits, times, reads - 1)
  if reads > 2 * items.size { return before.after_closing(limits, true) }
  item = items[(reads - 1) / 2]
  if reads % 2 == 1 { return before.after_time(limits, item.value) }
  before.after_item(limits, item.tag, item)
}

// A function that fails as planned, and counts its answers. `has_failed` is about its latest call.
pub data Asked { stalls: Stalls, answers: Size = 0, has_failed: Bool = false }

fn Asked.answer(edit self, value: Int) -> Int fails Stalled {
  @has_failed = true
  @stalls.pass()
  @has_failed = false
  @answers += 1
  value
}

// A caller, who notes where each time fell among the pulls, without looking inside the adaptor.
pub data Follower {
  sessions: Sessions<Int, Item>,
  tape: Tape,
  key_of: Asked,
  time_of: Asked,
  times: List<Given> = [],
}

pub fn Follower.reads(self) -> Int { @time_of.answers + @key_of.answers + @tape.ends }

// The reads that count before a time that's given now.
fn Follower.pulled_reads(self) -> Int { 2 * @tape.at + @tape.ends }

fn Follower.is_stuck(self) -> Bool { @time_of.has_failed or @key_of.has_failed }

pub spec fn Follower.expected(self) -> Visits<Int, Item> {
  replay(@tape.items, @sessions.table.limits, merged(@times), @reads())
}

spec fn has_none_after(times: [Given], reads: Int) -> Bool {
  times.last() is not some(last) or last.reads <= reads
}

// After `reads` reads, every time has taken effect, but for at most one that comes after `due`.
spec fn delays_at_most_one(times: [Given], reads: Int, due: Int) -> Bool {
  has_none_after(times, reads)
    or (times.last()?.reads == due and has_none_after(times[..times.size - 1], reads))
}

spec fn delayed_time(times: [Given], reads: Int) -> Int? {
  if has_none_after(times, reads) { none } else { times.last()?.time }
}

// What's true between requests, and between the pulls of one. The adaptor holds the sessions that
// haven't been given, at most one item and one time, and nothing else.
pub spec fn Follower.is_between(self) -> Bool {
  @tape.feeds(@sessions.intake)
    and @sessions.holds_nothing_else()
    and @sessions.table.follows_model()
    and (if @sessions.is_timed { @sessions.intake.waiting is not none })
    and @sessions.table.item_count == @key_of.answers == @tape.used(@sessions.intake)
    and @time_of.answers == @key_of.answers + Int(@sessions.is_timed)
    // An item that has been pulled is left unplaced only while one of its functions has failed.
    and @key_of.has_failed == @sessions.is_timed
    and @time_of.has_failed == (@time_of.answers < @tape.at)
    and delays_at_most_one(merged(@times), 2 * @key_of.answers + @tape.ends, @pulled_reads())
    and @sessions.delayed_time == delayed_time(merged(@times), @reads())
    and identical(@sessions.table.model, @expected())
}

// The follower is a later state of `before`, and no session that had closed by then has changed.
pub spec fn Follower.follows(self, before: Follower) -> Bool {
  @tape.follows(before.tape)
    and @sessions.table.limits == before.sessions.table.limits
    and before.expected().closed.is_prefix_of(@expected().closed)
}

pub fn Follower.give_time(edit self, time: Int) -> Session<Int, Item>? {
  spec limits = old @sessions.table.limits
  spec given = old @sessions.table.given()
  spec was_open = old @sessions.table.open

  proved require @is_between()
  claim terminates
  claim @is_between() and @follows(old self)
  claim @times == old @times + [Given { time, reads: @pulled_reads(), is_delayed: @is_stuck() }]
  claim @reads() == old @reads()

  // It gives the next closed session, and none only if they've all been given.
  claim (result is none) == (given == @expected().closed.size)
  claim @sessions.table.given() == given + Int(result is not none)
  claim if result is some(session) { @expected().closed[given].describes(session) }

  // It doesn't end the adaptor, or drop an item that's waiting.
  claim identical(@sessions.intake, old @sessions.intake)

  // A visit that's still going isn't cut short or changed, and one that's over isn't left open,
  // unless a failure delays the time.
  claim every key, session in was_open {
    is_going = time - session.end <= limits.idle_gap
      and if limits.longest_span is some(span) { time - session.start <= span }
    identical(
      @sessions.table.open.get(key),
      if is_going or @is_stuck() { some(session) } else { none },
    )
  }

  // No session is started.
  claim every key, _ in @sessions.table.open { was_open.has(key) }

  @times.push(Given { time, reads: @pulled_reads(), is_delayed: @is_stuck() })
  @sessions.next_at(time)
}

pub fn Follower.request(edit self) -> Session<Int, Item>? fails Stalled {
  spec given = old @sessions.table.given()
  spec start = old self
  spec times = merged(start.times)

  proved require @is_between()
  claim terminates
  claim @is_between() and @times == start.times
  claim @follows(start) by {
    stays_closed(@tape.items, @sessions.table.limits, times, start.reads(), @reads())
  }

  // A failure always reaches the caller, none is made up, and it loses nothing.
  claim fails == (Stalls.pass failed _)
  claim if fails { @sessions.table.given() == given }

  // Every item that has been pulled is in a session, unless the latest call of a function failed.
  claim @sessions.table.item_count == @tape.at - Int(@is_stuck())

  // None is still the end, and only that.
  claim if succeeds and result is none {
    @tape.ends == 1 and @sessions.table.given() == given == @expected().closed.size
  }

  claim if succeeds and result is some(session) {
    @sessions.table.given() == given + 1 and @expected().closed[given].describes(session)
  }

  // A session that's waiting is given without asking the source or either function.
  claim if given < start.expected().closed.size { Stalls.pass never called }

  // This counts down to show that the adaptor's loop ends.
  var most_left = @tape.items.size
  @sessions.next(
    () => {
      invariant @is_between() and @sessions.table.given() == given
      invariant @tape.follows(start.tape) and @reads() >= start.reads()
      invariant @sessions.table.limits == start.sessions.table.limits
      invariant @sessions.table.model.closed.size >= start.sessions.table.model.closed.size
      invariant most_left >= @tape.items.size - @tape.used(@sessions.intake)

      @tape.step()
    },
    item => {
      proof reads_item(start.tape.items, start.sessions.table.limits, times, @key_of.answers)
      key = @key_of.answer(item.tag)
      most_left -= 1
      key
    },
    item => {
      proof reads_item(start.tape.items, start.sessions.table.limits, times, @time_of.answers)
      @time_of.answer(item.value)
    },
  )
}

// An item's two reads take its steps, and then those of any time that it delayed.
proof fn reads_item(items: [Item], limits: SessionLimits, times: [Given], at: Int) {
  spec delayed = delayed_time(times, 2 * at)
  spec before = replay(items, limits, times, 2 * at)
  spec timed = replay(items, limits, times, 2 * at + 1)
  spec keyed = replay(items, limits, times, 2 * at + 2)

  require 0 <= at < items.size

  claim if delays_at_most_one(times, 2 * at, 2 * at + 2) {
    placed = timed.after_item(limits, items[at].tag, items[at])
    identical(timed, before.after_time(limits, items[at].value))
      and identical(
        keyed,
        if delayed is some(time) { placed.after_time(limits, time) } else { placed },
      )
  }
}

// The list version only ever adds to its closed sessions.
proof fn stays_closed(items: [Item], limits: SessionLimits, times: [Given], from: Int, to: Int) {
  require 0 <= from <= to
  claim replay(items, limits, times, from).closed
    .is_prefix_of(replay(items, limits, times, to).closed)
  decreases times.size + to - from

  if from == to { return }
  if times.last() is some(last) and last.reads >= to {
    stays_closed(items, limits, times[..times.size - 1], from, to)
  } else {
    stays_closed(items, limits, times, from, to - 1)
  }
}

// `is_finished` says that an ordinary request returned none.
pub data Followed {
  sessions: List<Session<Int, Item>>,
  times: List<Given>,
  reads: Int,
  is_finished: Bool,
}

// Each request gives a time, or is an ordinary one if it's none. However they're mixed, a new
// adaptor gives the list version's sessions in order, and all of them by the time that it ends.
pub fn follow(
  items: List<Item>,
  limits: SessionLimits,
  requests: [Int?],
  source_stalls: Stalls,
  key_stalls: Stalls,
  time_stalls: Stalls,
) -> Followed {
  claim result.sessions.size
    <= replay(items, limits, merged(result.times), result.reads).closed.size
  claim every at, session in result.sessions {
    replay(items, limits, merged(result.times), result.reads).closed[at].describes(session)
  }

  claim if result.is_finished {
    result.reads == 2 * items.size + 1
      and result.sessions.size
        == replay(items, limits, merged(result.times), result.reads).closed.size
  }

  claim terminates

  var found = List<Session<Int, Item>>(), is_finished = false
  var follower = Follower {
    sessions: Sessions(limits.idle_gap, limits.longest_span, limits.most_items),
    tape: Tape { items, stalls: source_stalls },
    key_of: Asked { stalls: key_stalls },
    time_of: Asked { stalls: time_stalls },
  }

  for request in requests {
    invariant follower.is_between()
    invariant follower.tape.items == items and follower.sessions.table.limits == limits
    invariant found.size == follower.sessions.table.given()
    invariant every at, session in found { follower.expected().closed[at].describes(session) }
    invariant if is_finished {
      follower.tape.ends == 1 and found.size == follower.expected().closed.size
    }

    if request is some(time) {
      session = follower.give_time(time) else continue
      found.push(session)
    } else {
      answer = follower.request() catch Stalled { continue }
      if answer is some(session) { found.push(session) } else { is_finished = true }
    }
  }

  Followed { sessions: found, times: follower.times, reads: follower.reads(), is_finished }
}
