// The adaptors take items that borrow, that can't be copied, or that are optional themselves.
import lazy { Chunks, Groups, Interleave, Scan, Sessions, Split, Windows, Zip }

test "items may borrow from the text that's being read" {
  text: Text = "to be . or not"
  var words = text.words(), chunks = Chunks<Str>(3)
  expect lazy.collect(() => chunks.next(() => words.next())) == [["to", "be", "."], ["or", "not"]]

  var for_windows = text.words(), windows = Windows<Str>(4)
  first = windows.next(() => for_windows.next())
  second = windows.next(() => for_windows.next())
  expect first == ["to", "be", ".", "or"] and second == ["be", ".", "or", "not"]

  var for_split = text.words(), split = Split<Str>()
  pieces = lazy.collect(() => split.next(() => for_split.next(), word => word == "."))
  expect pieces == [["to", "be"], ["or", "not"]]

  var for_groups = text.words(), groups = Groups<Int, Str>()
  runs = lazy.collect(() => groups.next(() => for_groups.next(), word => word.size))
  expect runs.map(run => run.items.size) == [2, 1, 1, 1]

  var for_scan = text.words(), scan = Scan<Int, Str>(0)
  sizes = lazy.collect(() => scan.next(() => for_scan.next(), (size, word) => size + word.size))
  expect sizes == [2, 4, 5, 7, 10]

  var for_sessions = text.words(), sessions = Sessions<Int, Str>(0)
  visits = lazy.collect(() => sessions.next(() => for_sessions.next(), word => word.size, _ => 0))
  expect visits.map(visit => visit.items) == [["to", "be", "or"], ["."], ["not"]]

  var for_zip = text.words(), again = text.words(), turns = Interleave(1), zip = Zip<Str, Str>()
  expect zip.next(() => for_zip.next(), () => turns.next(_ => again.next())) == ("to", "to")
}

unique type Ticket { number: Int }

fn issue(edit last: Int) -> Ticket? {
  last += 1
  Ticket { number: last }
}

fn numbers(tickets: [Ticket]) -> List<Int> { tickets.map(ticket => ticket.number) }

test "items needn't be copyable" {
  var last = 0, chunks = Chunks<Ticket>(2), windows = Windows<Ticket>(2), split = Split<Ticket>()
  var groups = Groups<Int, Ticket>(), scan = Scan<Int, Ticket>(0)
  var turns = Interleave(1), zip = Zip<Ticket, Int>()
  expect chunks.next(() => issue(edit last)).map(chunk => numbers(chunk)) == [1, 2]
  expect windows.next_with(() => issue(edit last), numbers) == [3, 4]
  expect split.next(() => issue(edit last), t => t.number == 6).map(piece => numbers(piece)) == [5]
  expect groups.next(() => issue(edit last), t => t.number / 9).map(g => numbers(g.items)) == [7, 8]
  expect scan.next(() => issue(edit last), (sum, ticket) => sum + ticket.number) == 10
  expect zip.next(() => turns.next(_ => issue(edit last)), () => 0).map(pair => pair.0.number) == 11

  var sessions = Sessions<Int, Ticket>(2, most_items: 2)
  session = sessions.next(() => issue(edit last), t => t.number % 2, t => t.number)
  expect session.map(s => numbers(s.items)) == [12, 14]
}

// This wouldn't compile if `next_with` copied the value, which takes time for each item.
test "a running value that's edited in place needn't be copyable" {
  var scan = Scan<List<Ticket>, Int>([])
  for _ in 0..2 {
    _ = scan.next_with(() => 0, (edit tickets, _) => tickets.push(Ticket { number: tickets.size }))
  }

  expect numbers(scan.value) == [0, 1]
}

fn gaps() -> Deque<Int?> { Deque.of([none, 1, none]) }

test "an item that's none isn't taken for the end" {
  var queue = gaps(), chunks = Chunks<Int?>(2)
  expect lazy.collect(() => chunks.next(() => queue.pop_front())) == [[none, 1], [none]]

  queue = gaps()
  var windows = Windows<Int?>(2)
  expect lazy.collect(() => windows.next(() => queue.pop_front())) == [[none, 1], [1, none]]

  queue = gaps()
  var split = Split<Int?>()
  expect lazy.collect(() => split.next(() => queue.pop_front(), n => n == 1)) == [[none], [none]]

  queue = gaps()
  var groups = Groups<Int?, Int?>()
  runs = lazy.collect(() => groups.next(() => queue.pop_front(), n => n))
  expect runs.map(run => run.key) == [none, 1, none]

  queue = gaps()
  var sessions = Sessions<Int?, Int?>(0)
  visits = lazy.collect(() => sessions.next(() => queue.pop_front(), n => n, _ => 0))
  expect visits.map(visit => visit.key) == [none, 1]
  expect visits.map(visit => visit.items) == [[none, none], [1]]

  queue = gaps()
  var scan = Scan<Int?, Int?>(0)
  expect lazy.collect(() => scan.next(() => queue.pop_front(), (_, n) => n)) == [none, 1, none]

  queue = gaps()
  var other = gaps(), turns = Interleave(1), zip = Zip<Int?, Int?>()
  pairs =
    lazy.collect(() => zip.next(() => turns.next(_ => queue.pop_front()), () => other.pop_front()))
  expect pairs == [(none, none), (1, 1), (none, none)]

  queue = gaps()
  expect lazy.collect(() => lazy.next_where(() => queue.pop_front(), n => n is none)).size == 2
}
