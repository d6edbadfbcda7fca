// Compares Sessions with a slow model, which follows the rule's four steps to the letter.
import lazy { CloseReason, Length, Session, Sessions, TimeSpan }
import random
import ./helpers { Stalled, Stalls, Watched, watch }

data Hit { key: Int, time: Int, number: Int }
data Limits { gap: TimeSpan, span: TimeSpan?, most: Length? }

// A session, and how many answers the source had given when it closed. Its end counts as one.
data Closed { session: Session<Int, Hit>, answers: Int }

fn expiry(session: Session<Int, Hit>, clock: Int, limits: Limits) -> CloseReason? {
  if i128(clock) - session.end > limits.gap { return :idle }
  if limits.span is some(span) and i128(clock) - session.start > span { return :too_long }
  none
}

fn with_lists(hits: [Hit], limits: Limits) -> List<Closed> {
  var open = List<Session<Int, Hit>>(), closed = List<Closed>(), clock = Int.min_value()
  for read_before, hit in hits {
    answers = read_before + 1
    clock = max(clock, hit.time)
    for session in open {
      reason = expiry(session, clock, limits) else continue
      closed.push(Closed { session: Session { ..session, reason }, answers })
    }

    open.retain(session => expiry(session, clock, limits) is none)
    at = open.find_where(session => session.key == hit.key) else open.size
    if at == open.size {
      open.push(Session {
        key: hit.key,
        items: [],
        start: clock,
        end: clock,
        reason: :source_ended,
      })
    }

    open[at].items.push(hit)
    open[at].end = clock
    if limits.most == open[at].items.size {
      closed.push(Closed { session: Session { ..open.remove(at), reason: :full }, answers })
    }
  }

  closed + open.map(session => Closed { session, answers: hits.size + 1 })
}

// Which calls of the source and of the two functions fail.
data Plans { source: List<Bool> = [], key: List<Bool> = [], time: List<Bool> = [] }

data Reader {
  source: Watched<Hit>,
  sessions: Sessions<Int, Hit>,
  key_stalls: Stalls,
  time_stalls: Stalls,
  keyed: List<Hit> = [],
  timed: List<Hit> = [],
}

fn answer_for(hit: Hit, edit stalls: Stalls, edit answered: List<Hit>) -> Hit {
  stalls.pass()
  answered.push(hit)
  hit
}

fn Reader.next(edit self) -> Closed? {
  session = try @sessions.next(
    () => @source.next(),
    hit => answer_for(hit, edit @key_stalls, edit @keyed).key,
    hit => answer_for(hit, edit @time_stalls, edit @timed).time,
  )

  Closed { session, answers: @source.answers() }
}

fn check(hits: [Hit], limits: Limits, plans: Plans) {
  var found = List<Closed>()
  var reader = Reader {
    source: watch(hits, plans.source),
    sessions: Sessions(limits.gap, limits.span, limits.most),
    key_stalls: Stalls { plan: plans.key },
    time_stalls: Stalls { plan: plans.time },
  }

  loop {
    lazy.collect_into(edit found, () => reader.next()) catch Stalled {
      // Resume from a copy, which running the original on mustn't disturb.
      saved = copy reader
      _ = reader.next() catch Stalled { none }
      reader = saved
      continue
    }

    break
  }

  expect found == with_lists(hits, limits)
  expect reader.next() is none
  expect reader.keyed == hits and reader.timed == hits

  // Whatever the model says, each key's sessions hold just its items, in order.
  for key in Set.of(hits.map(hit => hit.key)) {
    own = found.filter(closed => closed.session.key == key)
    expect own.flat_map(closed => closed.session.items) == hits.filter(hit => hit.key == key)
  }
}

// With few keys and short steps, sessions overlap, tie and meet their limits exactly.
type Visitor = Int where 0 <= it <= 3
type Step = Int where -2 <= it <= 3

test "sessions match the model, however the source and the functions fail" (
  steps: List<(Visitor, Step)>,
  plans: Plans,
) {
  var hits = List<Hit>(), time = 0
  for number, (key, step) in steps {
    time += step
    hits.push(Hit { key, time, number })
  }

  for gap in [0, 1, 4] {
    for span in [-1, 0, 2, 6] {
      for most in 0..=3 {
        check(hits, Limits { gap, span: TimeSpan.of(span), most: Length.of(most) }, plans)
      }
    }
  }
}

test "sessions match the model for any times and limits" (
  entries: List<(Visitor, Int)>,
  limits: Limits,
) {
  var hits = List<Hit>()
  for number, (key, time) in entries { hits.push(Hit { key, time, number }) }
  check(hits, limits, Plans {})
}

// Generated lists are short. Here over a thousand sessions are open, and two lulls close them all.
test "sessions match the model on a long, crowded log" {
  var rng = random.new(1), hits = List<Hit>(), time = 0
  for number in 0..5000 {
    time += if number % 2200 == 0 { 5000 } else { rng.below(2) }
    key = if number % 4 == 0 { rng.below(30) } else { rng.below(3000) }
    hits.push(Hit { key, time: time - rng.below(5), number })
  }

  found = with_lists(hits, Limits { gap: 800, span: 900, most: 9 })
  expect CloseReason.all.all(reason => found.any(closed => closed.session.reason == reason))
  check(hits, Limits { gap: 800, span: 900, most: 9 }, Plans {})
}
