import lazy { Interleave }
import ./helpers { count_up, retry, watch }

fn interleaved(lists: [List<Int>]) -> List<Int> {
  var sources = lists.map(items => watch(items)), turns = Interleave(lists.size)
  lazy.collect(() => turns.next(number => sources[number].next()))
}

expect interleaved([[1, 2, 3], [], [4], [5, 6]]) == [1, 4, 5, 2, 6, 3]
expect interleaved([[], []]).is_empty()
expect interleaved([]).is_empty()

data Script { items: List<Int>, stalls: List<Bool> }

test "items come round by round, and no source is asked before its turn" (scripts: List<Script>) {
  var sources = scripts.map(script => watch(script.items, script.stalls))
  var turns = Interleave(scripts.size), answers = List.filled(scripts.size, 0)
  longest = scripts.map(script => script.items.size).max() else 0
  for round in 0..longest {
    for number, script in scripts {
      answers[number] = min(round, script.items.size) + 1
      expected = script.items.get(round) else continue
      expect retry(() => turns.next(asked => sources[asked].next())) == expected
      expect sources.map(source => source.answers()) == answers
    }
  }

  for _ in 0..2 {
    expect retry(() => turns.next(asked => sources[asked].next())) is none
  }
}

test "sources of different kinds, one of them endless" {
  var last = 0, queue = Deque<Int>.of([-1, -2]), turns = Interleave(2)
  found = lazy.collect(
    () => turns.next(number => if number == 0 { count_up(edit last) } else { queue.pop_front() }),
    limit: 6,
  )

  expect found == [1, -1, 2, -2, 3, 4]
  expect last == 4
}
