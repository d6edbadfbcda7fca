// The rig for Sessions: a source, a key function and a time function, each of which can be made to
// fail.
import lazy { Session, Sessions }
import ./helpers { Stalled, Stalls, Watched, watch }

pub type Culprit = source | key | time

// A function that fails as planned, and watches how it's called. `has_failed` is about its latest
// call.
pub data Asked<T: Copy + Owned, R: Owned> {
  function: fn(T) -> R,
  stalls: Stalls = Stalls {},
  calls: Int = 0,
  answered: List<T> = [],
  has_failed: Bool = false,
}

fn Asked.about(edit self, item: T) -> R {
  @calls += 1
  @has_failed = true
  @stalls.pass()
  @has_failed = false
  @answered.push(item)
  @function(item)
}

pub data Reader<K: Key + Copy + Owned, T: Copy + Owned> {
  sessions: Sessions<K, T>,
  source: Watched<T>,
  key_of: Asked<T, K>,
  time_of: Asked<T, Int>,
}

pub fn Reader.next(edit self) -> Session<K, T>? fails Culprit {
  @sessions.next(
    () => @source.next() catch Stalled { fail Culprit.source },
    item => @key_of.about(item) catch Stalled { fail Culprit.key },
    item => @time_of.about(item) catch Stalled { fail Culprit.time },
  )
}

pub fn Reader.is_stuck(self) -> Bool { @key_of.has_failed or @time_of.has_failed }

// The rest is for examples, whose logs are written as words, such as "a0 b1 a10".
pub type WordReader = Reader<Text, Text>

// The item "a10" has the key a and the time 10.
pub fn key_of(item: Text) -> Text { copy item.first_bytes(1) }

pub fn time_of(item: Text) -> Int {
  item.trim_prefix(key_of(item)).to_int() else panic("no time")
}

pub fn describe(session: Session<Text, Text>) -> Text {
  "[{session.items.join(" ")}] {session.reason.name} {session.start}..{session.end}"
}

pub fn read_log(lines: Str, take sessions: Sessions<Text, Text>) -> WordReader {
  Reader {
    sessions,
    source: watch(lines.words().map(word => copy word)),
    key_of: Asked { function: key_of },
    time_of: Asked { function: time_of },
  }
}

// Describes each session, with how many answers the source had given by then. Its end is one.
pub fn sessions_of(lines: Str, take sessions: Sessions<Text, Text>) -> List<Text> {
  var log = read_log(lines, sessions)
  lazy.collect(() => {
    session = try log.next()
    "{describe(session)} after {log.source.answers()}"
  }) catch _ {
    panic("nothing was planned to fail")
  }
}

// This log starts empty, and `gives` adds to it.
pub fn read_live_log(take sessions: Sessions<Text, Text>) -> WordReader {
  var reader = read_log("", sessions)
  reader.source.is_live = true
  reader
}

// Adds lines to a live log, where "." is its end. Then makes ordinary requests until one fails, the
// source ends, or `limit` sessions have come.
pub fn gives(edit log: WordReader, lines: Str, limit: Size? = none) -> List<Text> {
  for word in lines.words() {
    if word == "." { log.source.is_live = false } else { log.source.items.push(word) }
  }

  var found = List<Session<Text, Text>>()
  lazy.collect_into(edit found, () => log.next(), limit) catch _ {}
  found.map(describe)
}

// Gives the time until the answer is none, or `limit` sessions have come.
pub fn gives_at(edit log: WordReader, time: Int, limit: Size? = none) -> List<Text> {
  lazy.collect(() => log.sessions.next_at(time), limit).map(describe)
}

// Says how each of `count` ordinary requests ends.
pub fn answers(edit log: WordReader, count: Size) -> List<Text> {
  List.filled_by(count, _ => {
    answer = log.next() catch culprit { return "{culprit.name} failed" }
    answer.map(describe) else "none"
  })
}
