part of lazy

// What it means for a SessionTable to follow the list version, and the lemmas that show it does.

// A closed session, with its place in `closed`.
type Filed<K, T> = sorted.Entry<ClosedPlace, Session<K, T>>

spec fn OpenSession.visit<T, K>(self, key: K) -> Visit<K, T> {
  Visit { key, items: @items, start: @start, end: @end, reason: :source_ended, rank: @first }
}

spec fn Session.visit<K, T>(self, place: ClosedPlace) -> Visit<K, T> {
  ClosedPlace { closed_at, rank } = place
  Visit { key: @key, items: @items, start: @start, end: @end, reason: @reason, closed_at, rank }
}

spec fn ClosedPlace.is_before(self, closed_at: Int, rank: Int) -> Bool {
  @closed_at < closed_at or (@closed_at == closed_at and @rank < rank)
}

spec fn Visit.is_before<K, T>(self, other: Visit<K, T>) -> Bool {
  @closed_at < other.closed_at or (@closed_at == other.closed_at and @rank < other.rank)
}

// The closed sessions that haven't been given yet.
spec fn SessionTable.waiting(self) -> List<Visit<K, T>> {
  @closed.entries().map(entry => entry.value.visit(entry.key))
}

// How many sessions have been given.
internal spec fn SessionTable.given(self) -> Int { @model.closed.size - @closed.entries().size }

// `due` has one entry for each open session, and no other.
spec fn SessionTable.is_indexed(self) -> Bool {
  @due.is_valid()
    and (every key, session in @open { @due.get(@limits.due_place(session)) == key })
    and every entry in @due.entries() {
      @open.get(entry.value) is some(session) and entry.key == @limits.due_place(session)
    }
}

spec fn Visits.is_in_order<K: Key, T>(self) -> Bool {
  @item_count >= 0
    and (every visit in @open { visit.rank < @item_count and visit.items.size > 0 })
    and every j in 0..@open.size {
      every i in 0..j {
        @open[i].rank < @open[j].rank and @open[i].key != @open[j].key
      }
    }
}

spec fn SessionTable.opens_only(self, visits: [Visit<K, T>]) -> Bool {
  every key, session in @open {
    any visit in visits { identical(visit, session.visit(key)) }
  }
}

spec fn SessionTable.opens_all(self, visits: [Visit<K, T>]) -> Bool {
  every visit in visits {
    @open.get(visit.key) is some(session) and identical(visit, session.visit(visit.key))
  }
}

// The table holds the model's open sessions, and the closed ones that haven't been given.
internal spec fn SessionTable.follows_model(self) -> Bool {
  @clock == @model.clock
    and @item_count == @model.item_count
    and @model.is_in_order()
    and @is_indexed()
    and @opens_only(@model.open)
    and @opens_all(@model.open)
    and @closed.is_valid()
    and @can_close_another()
    and @given() >= 0
    and identical(@waiting(), @model.closed[@given()..])
}

// It has no state but these fields. One that's added has to keep its default, or be bounded here.
internal spec fn Sessions.holds_nothing_else(self) -> Bool {
  identical(self, Sessions { intake: @intake, table: @table })
    and identical(@intake, Intake { waiting: @intake.waiting, has_ended: @intake.has_ended })
    and (if @intake.waiting is some(waiting) {
      identical(waiting, Unplaced {
        item: waiting.item,
        is_timed: waiting.is_timed,
        delayed_time: waiting.delayed_time,
      })
    })
    and identical(@table, SessionTable {
      limits: @table.limits,
      clock: @table.clock,
      item_count: @table.item_count,
      open: @table.open,
      most_open: @table.most_open,
      due: @table.due,
      closed: @table.closed,
      model: @table.model,
    })
}

// A session that's filed under the coming item's position would be given last.
spec fn SessionTable.can_close_another(self) -> Bool {
  every entry in @closed.entries() { entry.key.is_before(@clock, @item_count) }
}

// The sessions that are about to close will be filed after these.
spec fn SessionTable.closes_behind(self, earlier: [Filed<K, T>], has_ended: Bool) -> Bool {
  every entry in earlier {
    every visit in @model.open {
      if visit.closes(@limits, @clock, has_ended) { entry.key.closed_at < @clock }
    }
  }
}

// Partway through `close_due`, each of the model's open sessions is still open, or rightly closed.
// The `earlier` ones, which were waiting when it began, are still there.
spec fn SessionTable.is_closing(self, has_ended: Bool, earlier: [Filed<K, T>]) -> Bool {
  @clock == @model.clock
    and @closes_behind(earlier, has_ended)
    and (every entry in earlier { identical(@closed.value_of(entry.key), some(entry.value)) })
    and @model.is_in_order()
    and @is_indexed()
    and @closed.is_valid()
    and @opens_only(@model.open)
    and (every visit in @model.open {
      if @open.get(visit.key) is some(session) {
        identical(visit, session.visit(visit.key))
      } else {
        visit.closes(@limits, @clock, has_ended)
          and Int.min_value() <= visit.rank <= Int.max_value()
          and @closed.has(ClosedPlace { closed_at: @clock, rank: visit.rank })
      }
    })
    and every entry in @closed.entries() {
      (any before in earlier { identical(before, entry) }) or any visit in @model.open {
        not @open.has(visit.key)
          and identical(entry.value.visit(entry.key), visit.closed(@limits, @clock, has_ended))
      }
    }
}

// Once nothing more is due, the table has closed just what the model closes, in the same order.
proof fn SessionTable.has_closed_all(self, has_ended: Bool, earlier: [Filed<K, T>]) {
  spec before = earlier.map(entry => entry.value.visit(entry.key))
  spec after = @model.after_closing(@limits, has_ended)

  require @is_closing(has_ended, earlier) and earlier.strictly_sorted((a, b) => a.key < b.key)
  require every entry in earlier { entry.key.is_before(@clock, @model.item_count) }
  require every entry in @due.entries() { not has_ended and entry.key.deadline >= @clock }

  claim after.is_in_order() and @opens_only(after.open) and @opens_all(after.open)
  claim identical(@waiting(), before + after.closed[@model.closed.size..])
  claim every entry in @closed.entries() { entry.key.is_before(@clock, @model.item_count) }

  prove every key, session in @open { not session.visit(key).closes(@limits, @clock, has_ended) }

  filter_is(@model.open, visit => visit.closes(@limits, @clock, has_ended))
  filter_is(@model.open, visit => not visit.closes(@limits, @clock, has_ended))
  spec closing = @model.open.filter(visit => visit.closes(@limits, @clock, has_ended))
  spec added = closing.map(visit => visit.closed(@limits, @clock, has_ended))
  spec expected = before + added
  @closed.is_ascending_when_valid()
  prove @waiting().strictly_sorted((a, b) => a.is_before(b))
  prove added.strictly_sorted((a, b) => a.is_before(b))
  prove expected.strictly_sorted((a, b) => a.is_before(b))

  // Both lists are in order, and each has all of the other's sessions, so they're the same.
  prove every found in @waiting() {
    any visit in expected { identical(visit, found) }
  }

  // This is the other direction: no session that should close is left out.
  prove every visit in before {
    any found in @waiting() { identical(visit, found) }
  }

  prove every visit in added {
    any found in @waiting() { identical(visit, found) }
  }

  same_members_sorted(@waiting(), expected, (a, b) => a.is_before(b))
}

// A session that's filed after all the others is the last to be given.
proof fn goes_last<K, T>(
  was: SortedMap<ClosedPlace, Session<K, T>>,
  now: SortedMap<ClosedPlace, Session<K, T>>,
  last: Filed<K, T>,
) {
  require was.is_valid()
    and now.is_valid()
    and sorted.gained_only(now.entries(), was.entries(), last)
  require every entry in was.entries() { entry.key < last.key }
  claim identical(now.entries(), was.entries() + [last])

  was.is_ascending_when_valid()
  now.is_ascending_when_valid()
  same_members_sorted(now.entries(), was.entries() + [last], (a, b) => a.key < b.key)
}

// Where a key's session is filed in `due`, if it has one.
spec fn SessionTable.place_of(self, key: K) -> DuePlace? {
  session = try @open.get(key)
  @limits.due_place(session)
}

// The table differs from `was` only in this key's open session.
spec fn SessionTable.only_changes(self, was: SessionTable<K, T>, key: K) -> Bool {
  @limits == was.limits and every other: K {
    other == key or identical(@open.get(other), was.open.get(other))
  }
}

// Moving a key's entry in `due` along with its session keeps the two in step.
proof fn SessionTable.stays_indexed(self, was: SessionTable<K, T>, key: K) {
  require was.follows_model() and @only_changes(was, key) and @due.is_valid()
  require if @open.get(key) is some(session) {
    session.first == if was.open.get(key) is some(before) { before.first } else { was.item_count }
  }

  require every place: DuePlace {
    identical(
      @due.value_of(place),
      if @place_of(key) == place {
        some(key)
      } else if was.place_of(key) == place {
        none
      } else {
        was.due.value_of(place)
      },
    )
  }

  claim @is_indexed()
}

// The key's session is the one that steps 3 and 4 leave, so all of the open sessions are.
proof fn SessionTable.has_joined(self, was: SessionTable<K, T>, key: K, item: T) {
  spec after = was.model.after_item(was.limits, key, item)

  require was.follows_model() and @only_changes(was, key)
  require if @open.get(key) is some(session) {
    any visit in after.open { identical(visit, session.visit(key)) }
  } else {
    every visit in after.open { visit.key != key }
  }

  claim after.is_in_order() and @opens_only(after.open) and @opens_all(after.open)

  prove after.is_in_order()
}

// If the item filled its session, the table and the model have both put that last, so they still
// have the same sessions waiting.
proof fn SessionTable.has_closed_if_full(self, was: SessionTable<K, T>, key: K) {
  spec place = ClosedPlace { closed_at: was.clock, rank: was.item_count }

  require was.follows_model() and @closed.is_valid()
  require @clock == was.clock and @item_count == was.item_count + 1
  require if @open.has(key) {
    identical(@closed, was.closed) and identical(@model.closed, was.model.closed)
  } else {
    @closed.value_of(place) is some(full)
      and sorted.gained_only(@closed.entries(), was.closed.entries(), sorted.Entry {
        key: place,
        value: full,
      })
      and identical(@model.closed, was.model.closed + [full.visit(place)])
  }

  claim @given() == was.given() and @can_close_another()
  claim identical(@waiting(), @model.closed[@given()..])

  if not @open.has(key) and @closed.value_of(place) is some(full) {
    goes_last(was.closed, @closed, sorted.Entry { key: place, value: full })
  }
}
