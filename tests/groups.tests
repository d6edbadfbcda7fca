import lazy { Group, Groups }
import ./helpers { Stalled, Stalls, count_up, retry, watch }

// With only three keys, neighbours often share one.
type Level = info | warning | error
data Entry { level: Level, message: Text }

test "groups match the list's runs, and read one item past each" (
  entries: List<Entry>,
  stalls: List<Bool>,
  key_plan: List<Bool>,
) {
  var source = watch(entries, stalls), groups = Groups<Level, Entry>()
  var key_stalls = Stalls { plan: key_plan }, keyed = 0, grouped = 0
  for run in entries.chunks_by(entry => entry.level) {
    group = retry(
      () => groups.next(
        () => source.next(),
        entry => {
          key_stalls.pass()
          keyed += 1
          entry.level
        },
      )
    )

    expect group == Group { key: run[0].level, items: copy run }
    grouped += run.size
    expect source.answers() == grouped + 1
  }

  for _ in 0..2 {
    expect retry(() => groups.next(() => source.next(), entry => entry.level)) is none
  }

  expect keyed == entries.size
}

test "a key that comes back starts a new group" {
  var source = watch<Text>(["ant", "ape", "bee", "asp"]), groups = Groups<u8, Text>()
  found = lazy.collect(() => groups.next(() => source.next(), word => word[0]))
  expect found.map(group => group.items) == [["ant", "ape"], ["bee"], ["asp"]]
}

test "the item that closes a group of an endless source opens the next" {
  var last = 0, groups = Groups<Int, Int>()
  expect groups.next(() => count_up(edit last), n => n / 3) == Group { key: 0, items: [1, 2] }
  expect last == 3
  expect groups.next(() => count_up(edit last), n => n / 3) == Group { key: 1, items: [3, 4, 5] }
}

test "a group keeps its first item's key, and not a later one that's equal to it" {
  var source = watch<F64>([0.0, -0.0, 1.0, -0.0, 0.0]), groups = Groups<F64, F64>()
  found = lazy.collect(() => groups.next(() => source.next(), n => n))
  expect found.map(group => group.items.size) == [2, 1, 2]
  expect found.map(group => group.key.bits()) == [0.0, 1.0, -0.0].map(key => key.bits())
}

test "a key that isn't equal to itself puts each item in a group of its own" {
  var source = watch<Int>([1, 2]), groups = Groups<F64, Int>()
  found = lazy.collect(() => groups.next(() => source.next(), _ => 0.0 / 0.0))
  expect found.map(group => group.items) == [[1], [2]]
}

test "handing in an ended source flushes the open group" {
  var source = watch<Int>([1, 2, 3], stalls: [false, false, true]), groups = Groups<Int, Int>()
  expect groups.next(() => source.next(), _ => 0) fails Stalled {}
  expect groups.next(() => none, _ => 0) == Group { key: 0, items: [1, 2] }
}

data NotANumber {}

fn number_of(word: Str) -> Int { word.to_int() else fail NotANumber {} }

test "an item whose key always fails holds the groups up, until another function gives it one" {
  var source = watch<Text>(["1", "1", "x", "2"]), groups = Groups<Int, Text>()
  expect groups.next(() => source.next(), word => number_of(word)) fails NotANumber {}
  expect groups.next(() => none, word => number_of(word)) fails NotANumber {}

  found = lazy.collect(() => groups.next(() => source.next(), word => word.to_int() else -1))
  expect found.map(group => group.items) == [["1", "1"], ["x"], ["2"]]
}
