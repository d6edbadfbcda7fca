// What one request of Sessions does, whether it's an ordinary one or gives the time.
import ../lazy { Intake, Session, SessionLimits, Sessions, Visit, Visits }
import ./session_replay { Given, all_sessions, merged, replay, stays_closed }
import ./tape { Item, Stalled, Stalls, Tape }

// A function that fails as planned, and counts its answers. `has_failed` is about its latest call.
pub data Asked { stalls: Stalls, answers: Size = 0, has_failed: Bool = false }

fn Asked.answer(edit self, value: Int) -> Int fails Stalled {
  @has_failed = true
  @stalls.pass()
  @has_failed = false
  @answers += 1
  value
}

// A caller, who notes where each time fell among the pulls, without looking inside the adaptor.
pub data Follower {
  sessions: Sessions<Int, Item>,
  tape: Tape,
  key_of: Asked,
  time_of: Asked,
  times: List<Given> = [],
}

pub fn Follower.reads(self) -> Int { @time_of.answers + @key_of.answers + @tape.ends }

// The reads that count before a time that's given now.
fn Follower.pulled_reads(self) -> Int { 2 * @tape.at + @tape.ends }

fn Follower.is_stuck(self) -> Bool { @time_of.has_failed or @key_of.has_failed }

// The adaptor's intake, as the tape's laws see it: with just the item.
spec fn Follower.intake(self) -> Intake<Item> {
  Intake { waiting: @sessions.intake.waiting?.item, has_ended: @sessions.intake.has_ended }
}

pub spec fn Follower.expected(self) -> Visits<Int, Item> {
  replay(@tape.items, @sessions.table.limits, merged(@times), @reads())
}

// Every session that will have been given by the end, if no more times are.
pub spec fn Follower.all_expected(self) -> List<Visit<Int, Item>> {
  all_sessions(@tape.items, @sessions.table.limits, merged(@times))
}

// How many sessions had closed before the source's latest answer.
spec fn Follower.closed_before_last_pull(self) -> Int {
  reads = 2 * (@tape.at + @tape.ends - 1)
  replay(@tape.items, @sessions.table.limits, merged(@times), reads).closed.size
}

// No more than this many calls can still fail.
pub spec fn Follower.stalls_left(self) -> Int {
  @tape.stalls.plan.size + @key_of.stalls.plan.size + @time_of.stalls.plan.size
}

spec fn has_none_after(times: [Given], reads: Int) -> Bool {
  times.last() is not some(last) or last.reads <= reads
}

// After `reads` reads, every time has taken effect, but for at most one that comes after `due`.
spec fn delays_at_most_one(times: [Given], reads: Int, due: Int) -> Bool {
  has_none_after(times, reads)
    or (times.last()?.reads == due and has_none_after(times[..times.size - 1], reads))
}

spec fn delayed_time(times: [Given], reads: Int) -> Int? {
  if has_none_after(times, reads) { none } else { times.last()?.time }
}

// What's true between requests, and between the pulls of one. The adaptor holds the sessions that
// haven't been given, at most one item and one time, and nothing else.
pub spec fn Follower.is_between(self) -> Bool {
  waiting = @sessions.intake.waiting
  is_timed = waiting?.is_timed == true
  @tape.feeds(@intake())
    and @sessions.holds_nothing_else()
    and @sessions.table.follows_model()
    and @sessions.table.item_count == @key_of.answers == @tape.used(@intake())
    and @time_of.answers == @key_of.answers + Int(is_timed)
    // An item that has been pulled is left unplaced only while one of its functions has failed.
    and @key_of.has_failed == is_timed
    and @time_of.has_failed == (@time_of.answers < @tape.at)
    and delays_at_most_one(merged(@times), 2 * @key_of.answers + @tape.ends, @pulled_reads())
    and waiting?.delayed_time == delayed_time(merged(@times), @reads())
    and identical(@sessions.table.model, @expected())
    and @closed_before_last_pull() <= @sessions.table.given()
}

// The follower is a later state of `before`, and no session that had closed by then has changed.
pub spec fn Follower.follows(self, before: Follower) -> Bool {
  @tape.follows(before.tape)
    and @tape.ends >= before.tape.ends
    and @sessions.table.limits == before.sessions.table.limits
    and before.expected().closed.is_prefix_of(@expected().closed)
}

pub fn Follower.give_time(edit self, time: Int) -> Session<Int, Item>? {
  spec limits = old @sessions.table.limits
  spec given = old @sessions.table.given()
  spec was_open = old @sessions.table.open

  proved require @is_between()
  claim terminates
  claim @is_between() and @follows(old self)
  claim @times == old @times + [Given { time, reads: @pulled_reads(), is_delayed: @is_stuck() }]
  claim @reads() == old @reads()

  // It gives the next closed session, and none only if they've all been given.
  claim (result is none) == (given == @expected().closed.size)
  claim @sessions.table.given() == given + Int(result is not none)
  claim if result is some(session) { @expected().closed[given].describes(session) }

  // It doesn't end the adaptor, or drop an item that's waiting.
  claim identical(@intake(), old @intake())

  // A visit that's still going isn't cut short or changed, and one that's over isn't left open,
  // unless a failure delays the time.
  claim every key, session in was_open {
    is_going = time - session.end <= limits.idle_gap
      and if limits.longest_span is some(span) { time - session.start <= span }
    identical(
      @sessions.table.open.get(key),
      if is_going or @is_stuck() { some(session) } else { none },
    )
  }

  // No session is started.
  claim every key, _ in @sessions.table.open { was_open.has(key) }

  @times.push(Given { time, reads: @pulled_reads(), is_delayed: @is_stuck() })
  @sessions.next_at(time)
}

pub fn Follower.request(edit self) -> Session<Int, Item>? fails Stalled {
  spec given = old @sessions.table.given()
  spec start = old self
  spec times = merged(start.times)

  proved require @is_between()
  claim terminates
  claim @is_between() and @times == start.times
  claim @follows(start) by {
    stays_closed(@tape.items, @sessions.table.limits, times, start.reads(), @reads())
  }

  // A failure always reaches the caller, none is made up, and it loses nothing.
  claim fails == (Stalls.pass failed _)
  claim if fails { @sessions.table.given() == given }

  // A failure uses up one of those that were planned, so asking again gets past them all.
  claim @key_of.stalls.plan.size <= start.key_of.stalls.plan.size
  claim @time_of.stalls.plan.size <= start.time_of.stalls.plan.size
  claim if fails { @stalls_left() < start.stalls_left() }

  // Every item that has been pulled is in a session, unless the latest call of a function failed.
  claim @sessions.table.item_count == @tape.at - Int(@is_stuck())

  // None is still the end, and only that.
  claim if succeeds and result is none {
    @tape.ends == 1 and @sessions.table.given() == given == @expected().closed.size
  }

  claim if succeeds and result is some(session) {
    @sessions.table.given() == given + 1 and @expected().closed[given].describes(session)
  }

  // A session that's waiting is given without asking the source or either function.
  claim if given < start.expected().closed.size { Stalls.pass never called }

  // It stops pulling once a session closes: the one that's asked for hadn't before the last pull.
  claim @closed_before_last_pull() <= given

  // This counts down to show that the adaptor's loop ends.
  var most_left = @tape.items.size
  @sessions.next(
    () => {
      invariant @is_between() and @sessions.table.given() == given
      invariant @tape.follows(start.tape) and @reads() >= start.reads()
      invariant @sessions.table.limits == start.sessions.table.limits
      invariant @sessions.table.model.closed.size >= start.sessions.table.model.closed.size
      invariant most_left >= @tape.items.size - @tape.used(@intake())
      invariant @key_of.stalls.plan.size <= start.key_of.stalls.plan.size
        and @time_of.stalls.plan.size <= start.time_of.stalls.plan.size

      @tape.step()
    },
    item => {
      proof reads_item(start.tape.items, start.sessions.table.limits, times, @key_of.answers)
      key = @key_of.answer(item.tag)
      most_left -= 1
      key
    },
    item => {
      proof reads_item(start.tape.items, start.sessions.table.limits, times, @time_of.answers)
      @time_of.answer(item.value)
    },
  )
}

// An item's two reads take its steps, and then those of any time that it delayed.
proof fn reads_item(items: [Item], limits: SessionLimits, times: [Given], at: Int) {
  spec delayed = delayed_time(times, 2 * at)
  spec before = replay(items, limits, times, 2 * at)
  spec timed = replay(items, limits, times, 2 * at + 1)
  spec keyed = replay(items, limits, times, 2 * at + 2)

  require 0 <= at < items.size

  claim if delays_at_most_one(times, 2 * at, 2 * at + 2) {
    placed = timed.after_item(limits, items[at].tag, items[at])
    identical(timed, before.after_time(limits, items[at].value))
      and identical(
        keyed,
        if delayed is some(time) { placed.after_time(limits, time) } else { placed },
      )
  }
}

pub proof fn Follower.closed_so_far(self) {
  require @is_between()
  claim @expected().closed.is_prefix_of(@all_expected())

  stays_closed(
    @tape.items,
    @sessions.table.limits,
    merged(@times),
    @reads(),
    2 * @tape.items.size + 1,
  )
}
