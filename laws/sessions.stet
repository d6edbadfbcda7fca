// Start here for Sessions' laws. In all of them, an item's tag is its key and its value is its
// time.
//
// What the sessions should be, which is called the list version:
// - session_steps.stet takes README.md's four steps on plain lists.
// - session_replay.stet takes them for a whole source, with any times that were given.
//
// That the code gives those sessions, from the top down:
// - This file has the laws of a whole run. One that never gives the time is just a special case.
// - session_requests.stet has those of one request: what it gives, pulls and holds, and its
//   failures.
// - session_table.stet has the lemmas for the claims in adaptors/session_table.stet.
//
// The harm that can't happen, even if the steps were wrong:
// - session_items.stet shows that no item is lost, repeated, misfiled or put out of order.
// - session_failures.stet shows that a failure changes no session's items, start or end.
import ../lazy { Session, SessionLimits, Sessions }
import ./session_replay { Given, all_sessions, merged }
import ./session_requests { Asked, Follower }
import ./tape { Item, Stalled, Stalls, Tape }

// The sessions that a follower has been given. `is_finished` says that `next` returned none.
pub data Run { follower: Follower, sessions: List<Session<Int, Item>>, is_finished: Bool }

// Each request gives a time, or is an ordinary one if it's none. However they're mixed, a new
// adaptor gives the list version's sessions in order, and all of them by the time that it ends.
pub fn make_requests(
  items: List<Item>,
  limits: SessionLimits,
  requests: [Int?],
  source_stalls: Stalls,
  key_stalls: Stalls,
  time_stalls: Stalls,
) -> Run {
  claim result.sessions.size <= result.follower.expected().closed.size
  claim every at, session in result.sessions {
    result.follower.expected().closed[at].describes(session)
  }

  claim if result.is_finished {
    result.follower.reads() == 2 * items.size + 1
      and result.sessions.size == result.follower.expected().closed.size
  }

  claim terminates

  // The follower can carry on from here, and has noted no time that wasn't given.
  claim result.follower.is_between() and result.follower.times.size <= requests.size
  claim result.follower.tape.items == items and result.follower.sessions.table.limits == limits
  claim result.sessions.size == result.follower.sessions.table.given()

  var found = List<Session<Int, Item>>(), is_finished = false
  var follower = Follower {
    sessions: Sessions(limits.idle_gap, limits.longest_span, limits.most_items),
    tape: Tape { items, stalls: source_stalls },
    key_of: Asked { stalls: key_stalls },
    time_of: Asked { stalls: time_stalls },
  }

  for made, request in requests {
    invariant follower.is_between() and follower.times.size <= made
    invariant follower.tape.items == items and follower.sessions.table.limits == limits
    invariant found.size == follower.sessions.table.given()
    invariant every at, session in found { follower.expected().closed[at].describes(session) }
    invariant if is_finished {
      follower.tape.ends == 1 and found.size == follower.expected().closed.size
    }

    if request is some(time) {
      session = follower.give_time(time) else continue
      found.push(session)
    } else {
      answer = follower.request() catch Stalled { continue }
      if answer is some(session) { found.push(session) } else { is_finished = true }
    }
  }

  Run { follower, sessions: found, is_finished }
}

pub data Collected { sessions: List<Session<Int, Item>>, times: List<Given> }

// After any requests, or none, collecting the rest always finishes, if it's tried again after each
// failure. In all, that gives exactly the list version.
pub fn collect_all(
  items: List<Item>,
  limits: SessionLimits,
  requests: [Int?],
  source_stalls: Stalls,
  key_stalls: Stalls,
  time_stalls: Stalls,
) -> Collected {
  claim result.sessions.size == all_sessions(items, limits, merged(result.times)).size
  claim every at, session in result.sessions {
    all_sessions(items, limits, merged(result.times))[at].describes(session)
  }

  claim result.times.size <= requests.size
  claim terminates

  run = make_requests(items, limits, requests, source_stalls, key_stalls, time_stalls)
  if run.is_finished {
    return Collected { sessions: run.sessions, times: run.follower.times }
  }

  var follower = take run.follower, found = take run.sessions
  collect_rest(edit follower, edit found)
  Collected { sessions: found, times: follower.times }
}

fn collect_rest(edit follower: Follower, edit found: List<Session<Int, Item>>) {
  spec start = old follower
  spec expected = start.all_expected()

  proved require follower.is_between() and found.size == follower.sessions.table.given()
  proved require every at, session in found { follower.expected().closed[at].describes(session) }

  claim found.size == expected.size and follower.times == start.times
  claim every at, session in found { expected[at].describes(session) }
  claim terminates

  proof follower.closed_so_far()
  loop {
    decreases follower.stalls_left()
    invariant follower.is_between() and follower.times == start.times
    invariant follower.tape.items == start.tape.items
    invariant follower.sessions.table.limits == start.sessions.table.limits
    invariant found.size == follower.sessions.table.given() <= expected.size
    invariant every at, session in found { expected[at].describes(session) }

    spec stalls_left = follower.stalls_left()

    // This counts down to show that collect_into's loop ends.
    spec var most_left = expected.size
    lazy.collect_into(edit found, () => {
      invariant follower.stalls_left() <= stalls_left

      session = try follower.request()
      proof follower.closed_so_far()
      spec most_left -= 1
      session
    }) catch Stalled {
      continue
    }

    return
  }
}
