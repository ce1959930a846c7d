// The ways in which a logbook changes. Each has a spec function that says what it does.

part of logbook

pub type Change =
  | add_entries([Entry])
  | add_flights([Flight])
  | correct(read Flight)
  | mark_moved_away(Str)
  | receive(read Flight)

// True for logging, which changes nothing unless it makes the logbook longer.
pub fn Change.only_adds(self) -> Bool { self is :add_entries(_) | :add_flights(_) }

// True if the change can't take an entry away.
pub spec fn Change.keeps_entries(self) -> Bool { self is not :correct(_) | :mark_moved_away(_) }

pub spec fn Logbook.allows(self, change: Change) -> Bool {
  match change {
    :add_entries(_) => true
    :add_flights(sent) => every flight in sent { not flight.is_marked_with_entries() }
    :correct(flight) => @owns(flight.reference) and not flight.has_moved_away
    :mark_moved_away(reference) => @owns(reference)
    :receive(flight) => not @owns(flight.reference) and not flight.has_moved_away
  }
}

// True if this is `was`, with the change made.
pub spec fn Logbook.has_applied(self, was: Logbook, change: Change) -> Bool {
  match change {
    :add_entries(entries) => @has_added_entries(was, entries)
    :add_flights(sent) => @has_added(was, sent)
    :correct(flight) => @has_corrected(was, flight)
    :mark_moved_away(reference) => @has_marked_moved_away(was, reference)
    :receive(flight) => @has_received(was, flight)
  }
}

// Returns the references that were resent with other entries.
pub fn Logbook.apply(edit self, change: Change) -> List<Text> {
  proved require @allows(change)

  claim @has_applied(old self, change)
  claim if change is :add_flights(sent) { @disputes_exactly(sent, result) }
  claim if change.only_adds() and @size() == (old self).size() { identical(self, old self) }
  claim if change.keeps_entries() { @lapses_no_earlier_than(old self) }

  match change {
    :add_entries(entries) => @add_entries(entries)
    :add_flights(sent) => return @add_flights(sent)
    :correct(flight) => @correct(flight)
    :mark_moved_away(reference) => @mark_moved_away(reference)
    :receive(flight) => @receive(flight)
  }

  []
}

// True if this is `was`, with these entries after the others that have no reference.
pub spec fn Logbook.has_added_entries(self, was: Logbook, entries: [Entry]) -> Bool {
  @unreferenced == was.unreferenced + entries
    and identical(@flights, was.flights)
    and identical(@moved_away, was.moved_away)
}

fn Logbook.add_entries(edit self, entries: [Entry]) {
  claim @has_added_entries(old self, entries)
  claim every privilege: Privilege {
    is_no_earlier(@lapse_date(privilege), (old self).lapse_date(privilege))
  } by {
    entries_only_extend(privilege, old self, self)
  }

  @unreferenced.extend(entries)
}

// Where a reference first comes in `sent`, or the end if it never does.
spec fn first_place(sent: [Flight], reference: Text) -> Int {
  sent.find_where(flight => flight.reference == reference) else sent.size
}

// True if this is `was`, followed by the first flight sent with each new reference, in that order.
pub spec fn Logbook.has_added(self, was: Logbook, sent: [Flight]) -> Bool {
  references = @flights.keys()
  was.is_start_of(self)
    and @unreferenced == was.unreferenced
    and (every reference: Text {
      if was.flights.has(reference) { @moved_away.has(reference) == was.moved_away.has(reference) }
    })
    and (every flight in sent { @flights.has(flight.reference) })
    and (every i in was.flights.size..references.size {
      sent.get(first_place(sent, references[i])) is some(first)
        and @flights.values()[i] == first.entries
        and @moved_away.has(references[i]) == first.has_moved_away
    })
    and (every j in was.flights.size..references.size {
      every i in was.flights.size..j {
        first_place(sent, references[i]) < first_place(sent, references[j])
      }
    })
}

// True if the reference was sent with entries other than those held.
spec fn Logbook.disputes(self, sent: [Flight], reference: Text) -> Bool {
  any flight in sent {
    flight.reference == reference
      and @flights.get(reference) is some(held)
      and not is_permutation(held, flight.entries)
  }
}

// True if the list has each reference that's disputed, once, and no others.
pub spec fn Logbook.disputes_exactly(self, sent: [Flight], references: [Text]) -> Bool {
  references.all_distinct(reference => reference)
    and every reference: Text { references.has(reference) == @disputes(sent, reference) }
}

// Adds the flights whose references are new, and returns the references that were sent with entries
// other than those held.
fn Logbook.add_flights(edit self, sent: [Flight]) -> List<Text> {
  proved require every flight in sent { not flight.is_marked_with_entries() }

  claim @has_added(old self, sent)
  claim @disputes_exactly(sent, result)
  claim every privilege: Privilege {
    is_no_earlier(@lapse_date(privilege), (old self).lapse_date(privilege))
  } by {
    entries_only_extend(privilege, old self, self)
  }

  var disputed = Set<Text>()
  for at, flight in sent {
    invariant @has_added(old self, sent[..at])
    invariant every reference: Text { disputed.has(reference) == @disputes(sent[..at], reference) }

    if @flights.get(flight.reference) is some(held) {
      if not are_same(held, flight.entries) { disputed.add(flight.reference) }
    } else {
      @flights[flight.reference] = flight.entries
      if flight.has_moved_away { @moved_away.add(flight.reference) }
    }
  }

  disputed.into_list()
}

spec fn Logbook.holds(self, flight: Flight) -> Bool {
  @flights.get(flight.reference) == flight.entries
    and @moved_away.has(flight.reference) == flight.has_moved_away
}

// True if this is `was`, except for one flight and perhaps the order of its flights.
spec fn Logbook.differs_only_at(self, was: Logbook, reference: Str) -> Bool {
  @unreferenced == was.unreferenced and every other: Text {
    other == reference
      or (@flights.get(other) == was.flights.get(other)
        and @moved_away.has(other) == was.moved_away.has(other))
  }
}

// True if this is `was`, with that one flight replaced.
pub spec fn Logbook.has_corrected(self, was: Logbook, flight: Flight) -> Bool {
  @holds(flight)
    and @differs_only_at(was, flight.reference)
    and @flights.keys() == was.flights.keys()
}

fn Logbook.correct(edit self, flight: Flight) {
  proved require @owns(flight.reference) and not flight.has_moved_away

  claim @has_corrected(old self, flight)

  @flights[flight.reference] = flight.entries
}

// True if this is `was`, with that one flight emptied and marked.
pub spec fn Logbook.has_marked_moved_away(self, was: Logbook, reference: Str) -> Bool {
  @flights.get(reference) is some(entries)
    and entries.size == 0
    and @moved_away.has(reference)
    and @differs_only_at(was, reference)
    and @flights.keys() == was.flights.keys()
    and was.flights.get(reference) is some(moved)
    and was.has_extra_entries(self, moved)
}

// Empties a flight that another pilot is about to receive. It keeps its place in the list.
fn Logbook.mark_moved_away(edit self, reference: Str) {
  proved require @owns(reference)

  claim @has_marked_moved_away(old self, reference)

  @flights[reference] = []
  @moved_away.add(reference)
}

// True if this is `was`, with the flight at the end and no other by its reference.
pub spec fn Logbook.has_received(self, was: Logbook, flight: Flight) -> Bool {
  @holds(flight)
    and @differs_only_at(was, flight.reference)
    and @flights.keys()
      == was.flights.keys().filter(other => other != flight.reference) + [flight.reference]
    and @has_extra_entries(was, flight.entries)
}

// Adds a flight at the end, and drops any that had its reference and moved away.
fn Logbook.receive(edit self, flight: Flight) {
  proved require not @owns(flight.reference) and not flight.has_moved_away

  claim @has_received(old self, flight)
  claim every privilege: Privilege {
    is_no_earlier(@lapse_date(privilege), (old self).lapse_date(privilege))
  }

  @moved_away.swap_remove(flight.reference)
  @flights.retain((reference, _) => reference != flight.reference)
  spec kept = self
  proof dropping_moved_away(old self, kept, flight.reference)
  @flights[flight.reference] = flight.entries

  prove every privilege: Privilege {
    is_no_earlier(@lapse_date(privilege), (old self).lapse_date(privilege))
  } by {
    entries_only_extend_after_drop(privilege, old self, kept, self)
  }
}

// True if the two have the same entries, in any order. The sizes are compared first, so that many
// short resends of a long flight don't each sort it.
fn are_same(held: [Entry], sent: [Entry]) -> Bool {
  claim result == is_permutation(held, sent)

  held.size == sent.size and in_order(held) == in_order(sent)
}

fn in_order(entries: [Entry]) -> List<Entry> {
  entries.sorted_by(entry => (entry.date, entry.activity[..], entry.count))
}
