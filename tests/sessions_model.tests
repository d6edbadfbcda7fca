// Compares Sessions with a slow model, which follows the rule's four steps to the letter.
import lazy { CloseReason, Length, Session, Sessions, TimeSpan }
import random
import ./helpers { Stalls, watch }
import ./session_helpers { Asked, Reader }

data Hit { key: Int, time: Int, number: Int }
data Limits { gap: TimeSpan, span: TimeSpan?, most: Length? }

// A session, and how many answers the source had given when it closed. Its end counts as one.
data Closed { session: Session<Int, Hit>, answers: Int }

fn expiry(session: Session<Int, Hit>, clock: Int, limits: Limits) -> CloseReason? {
  if i128(clock) - session.end > limits.gap { return :idle }
  if limits.span is some(span) and i128(clock) - session.start > span { return :too_long }
  none
}

data Model {
  limits: Limits,
  clock: Int = Int.min_value(),
  answers: Int = 0,
  waiting_times: List<Int> = [],
  open: List<Session<Int, Hit>> = [],
  closed: List<Closed> = [],
}

// Steps 1 and 2, which are all that a time takes when it's given.
fn Model.move_clock(edit self, time: Int) {
  @clock = max(@clock, time)
  for session in @open {
    reason = expiry(session, @clock, @limits) else continue
    @closed.push(Closed { session: Session { ..session, reason }, answers: @answers })
  }

  @open.retain(session => expiry(session, @clock, @limits) is none)
}

// Steps 3 and 4.
fn Model.add(edit self, hit: Hit) {
  at = @open.find_where(session => session.key == hit.key) else @open.size
  if at == @open.size {
    @open.push(Session {
      key: hit.key,
      items: [],
      start: @clock,
      end: @clock,
      reason: :source_ended,
    })
  }

  @open[at].items.push(hit)
  @open[at].end = @clock
  if @limits.most == @open[at].items.size {
    @closed.push(Closed {
      session: Session { ..@open.remove(at), reason: :full },
      answers: @answers,
    })
  }
}

// The times that were waiting count as one, the greatest.
fn Model.stop_waiting(edit self) {
  if @waiting_times.max() is some(time) { @move_clock(time) }
  @waiting_times.clear()
}

fn Model.end(edit self) {
  for session in @open { @closed.push(Closed { session, answers: @answers }) }
  @open.clear()
}

fn with_lists(hits: [Hit], limits: Limits) -> List<Closed> {
  var model = Model { limits }
  for hit in hits {
    model.answers += 1
    model.move_clock(hit.time)
    model.add(hit)
  }

  model.answers += 1
  model.end()
  model.closed
}

// Which calls of the source and of the two functions fail.
data Plans { source: List<Bool> = [], key: List<Bool> = [], time: List<Bool> = [] }

fn key_of(hit: Hit) -> Int { hit.key }
fn time_of(hit: Hit) -> Int { hit.time }

fn read_hits(hits: [Hit], limits: Limits, plans: Plans) -> Reader<Int, Hit> {
  Reader {
    sessions: Sessions(limits.gap, limits.span, limits.most),
    source: watch(hits, plans.source),
    key_of: Asked { function: key_of, stalls: Stalls { plan: plans.key } },
    time_of: Asked { function: time_of, stalls: Stalls { plan: plans.time } },
  }
}

fn check(hits: [Hit], limits: Limits, plans: Plans) {
  var found = List<Closed>()
  var reader = read_hits(hits, limits, plans)
  loop {
    lazy.collect_into(edit found, () => {
      session = try reader.next()
      Closed { session, answers: reader.source.answers() }
    }) catch _ {
      // Resume from a copy, which running the original on mustn't disturb.
      saved = copy reader
      _ = reader.next() catch _ { none }
      reader = saved
      continue
    }

    break
  }

  expect found == with_lists(hits, limits)
  expect reader.next() is none
  expect reader.key_of.answered == hits and reader.time_of.answered == hits
  check_items(found.map(closed => closed.session), hits)
}

// Whatever the model says, each key's sessions hold just its items, in order.
fn check_items(found: [Session<Int, Hit>], hits: [Hit]) {
  for key in Set.of(hits.map(hit => hit.key)) {
    own = found.filter(session => session.key == key)
    expect own.flat_map(session => session.items) == hits.filter(hit => hit.key == key)
  }
}

// With few keys and short steps, sessions overlap, tie and meet their limits exactly.
type Visitor = Int where 0 <= it <= 3
type Step = Int where -2 <= it <= 3

test "sessions match the model, however the source and the functions fail" (
  steps: List<(Visitor, Step)>,
  plans: Plans,
) {
  var hits = List<Hit>(), time = 0
  for number, (key, step) in steps {
    time += step
    hits.push(Hit { key, time, number })
  }

  for gap in [0, 1, 4] {
    for span in [-1, 0, 2, 6] {
      for most in 0..=3 {
        check(hits, Limits { gap, span: TimeSpan.of(span), most: Length.of(most) }, plans)
      }
    }
  }
}

test "sessions match the model for any times and limits" (
  entries: List<(Visitor, Int)>,
  limits: Limits,
) {
  var hits = List<Hit>()
  for number, (key, time) in entries { hits.push(Hit { key, time, number }) }
  check(hits, limits, Plans {})
}

// Generated lists are short. Here over a thousand sessions are open, and two lulls close them all.
test "sessions match the model on a long, crowded log" {
  var rng = random.new(1), hits = List<Hit>(), time = 0
  for number in 0..5000 {
    time += if number % 2200 == 0 { 5000 } else { rng.below(2) }
    key = if number % 4 == 0 { rng.below(30) } else { rng.below(3000) }
    hits.push(Hit { key, time: time - rng.below(5), number })
  }

  found = with_lists(hits, Limits { gap: 800, span: 900, most: 9 })
  expect CloseReason.all.all(reason => found.any(closed => closed.session.reason == reason))
  check(hits, Limits { gap: 800, span: 900, most: 9 }, Plans {})
}

// Makes an ordinary request, and has the model take the steps that the adaptor got answers for.
fn next_beside(edit reader: Reader<Int, Hit>, edit model: Model) -> Session<Int, Hit>? {
  (timed, keyed) = (reader.time_of.answered.size, reader.key_of.answered.size)
  session = reader.next() catch _ { none }

  // Only a failure leaves an item unplaced.
  expect (reader.key_of.answered.size < reader.source.given) == reader.is_stuck()
  for number in keyed..reader.time_of.answered.size {
    if number >= timed { model.move_clock(reader.time_of.answered[number].time) }
    if number < reader.key_of.answered.size {
      model.add(reader.key_of.answered[number])
      model.stop_waiting()
    }
  }

  if reader.source.has_ended { model.end() }
  session
}

// Each request gives a time, or is an ordinary one if it's none. Ordinary ones then finish the log.
fn check_with_times(hits: [Hit], requests: [Int?], limits: Limits, plans: Plans) {
  var reader = read_hits(hits, limits, plans), model = Model { limits }
  var found = List<Session<Int, Hit>>(), times = List<Given>()
  for request in requests {
    if request is some(time) {
      times.push(Given { time, pulled: reader.source.given })
      if reader.is_stuck() { model.waiting_times.push(time) } else { model.move_clock(time) }
      session = reader.sessions.next_at(time)
      expect session == model.closed.get(found.size)?.session
      if session is some(given) { found.push(given) }
    } else {
      (was_waiting, answers) = (found.size < model.closed.size, reader.source.answers())
      if next_beside(edit reader, edit model) is some(given) { found.push(given) }
      if was_waiting { expect reader.source.answers() == answers }
    }
  }

  while not reader.source.has_ended or found.size < model.closed.size {
    has_ended = reader.source.has_ended
    if next_beside(edit reader, edit model) is some(given) {
      found.push(given)
    } else {
      expect not has_ended
    }
  }

  expect found == model.closed.map(closed => closed.session)
  expect reader.next() is none
  expect reader.key_of.answered == hits and reader.time_of.answered == hits
  check_items(found, hits)
  expect outlines(found) == outlines(without_failures(hits, times, limits))
}

// A time, and how many items had been pulled when it was given.
data Given { time: Int, pulled: Int }

// Each item is placed as it's pulled, and each time takes effect as it's given.
fn without_failures(hits: [Hit], times: [Given], limits: Limits) -> List<Session<Int, Hit>> {
  var model = Model { limits }
  for pulled in 0..=hits.size {
    for given in times {
      if given.pulled == pulled { model.move_clock(given.time) }
    }

    hit = hits.get(pulled) else break
    model.move_clock(hit.time)
    model.add(hit)
  }

  model.end()
  model.closed.map(closed => closed.session)
}

// Each session's items, start and end, whatever its reason or its place in the order.
fn outlines(found: [Session<Int, Hit>]) -> List<(List<Hit>, Int, Int)> {
  found
    .sorted_by(session => session.items[0].number)
    .map(session => (copy session.items, session.start, session.end))
}

test "sessions match the model when any times are given, with any limits" (
  entries: List<(Visitor, Int)>,
  requests: List<Int?>,
  limits: Limits,
  plans: Plans,
) {
  var hits = List<Hit>()
  for number, (key, time) in entries { hits.push(Hit { key, time, number }) }
  check_with_times(hits, requests, limits, plans)
}

// The times stay near the log's, so they find sessions open, others waiting, and items held.
test "sessions match the model when the time is given between any two requests" {
  var rng = random.new(2)
  for _ in 0..500 {
    hits =
      List.filled_by(40, number => Hit { key: rng.below(6), time: number - rng.below(4), number })
    requests =
      List.filled_by(60, at => if rng.below(2) == 0 { none } else { some(at + rng.below(8) - 8) })
    limits = Limits {
      gap: rng.below(9),
      span: TimeSpan.of(rng.below(14) - 2),
      most: Length.of(rng.below(5)),
    }

    plans = Plans { source: stalls(edit rng), key: stalls(edit rng), time: stalls(edit rng) }
    check_with_times(hits, requests, limits, plans)
  }
}

fn stalls(edit rng: random.Rng) -> List<Bool> { List.filled_by(40, _ => rng.below(8) == 0) }
