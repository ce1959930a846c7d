// One pilot's record of what they've flown.

part logbook_laws

import time { Date }
import ./currency { Entry, Flights, LapseDate, Privilege, Requirement, is_no_earlier }

// Entries under a reference that the club chooses. A flight with no entries is withdrawn, unless
// it has moved away to another pilot.
pub data Flight { reference: Text, entries: List<Entry>, has_moved_away: Bool = false }

pub fn Flight.is_marked_with_entries(self) -> Bool { @has_moved_away and not @entries.is_empty() }

// A flight that's withdrawn or has moved away keeps its reference, so that a resend can't bring it
// back. The map's order is the order in which they were first logged, or moved here.
pub type Logbook {
  pub readonly unreferenced: List<Entry> = [],
  pub readonly flights: Flights = Map(),
  pub readonly moved_away: Set<Text> = Set(),
}
  // A flight that has moved away is still listed, and never has entries.
  claim every reference: Text {
    if @moved_away.has(reference) {
      @flights.get(reference) is some(entries) and entries.size == 0
    }
  }

pub fn Logbook.new() -> Logbook { Logbook {} }

// True if the flight is the pilot's to correct or move, even if it's withdrawn.
pub fn Logbook.owns(self, reference: Str) -> Bool {
  @flights.has(reference) and not @moved_away.has(reference)
}

// Everything that counts toward a privilege.
pub spec fn Logbook.entries(self) -> [Entry] { currency.all_entries(@unreferenced, @flights) }

pub spec fn Logbook.copies_of(self, entry: Entry) -> Int {
  @unreferenced.count(each => each == entry)
    + @flights.values().sum(entries => entries.count(each => each == entry))
}

// True if `longer` has all that this one does, in the same places, and perhaps more after it.
pub spec fn Logbook.is_start_of(self, longer: Logbook) -> Bool {
  @unreferenced.is_prefix_of(longer.unreferenced)
    and @flights.keys().is_prefix_of(longer.flights.keys())
    and @flights.values().is_prefix_of(longer.flights.values())
}

pub fn Logbook.lapse_date(self, privilege: Privilege) -> LapseDate? {
  privilege.lapse_date(@unreferenced, @flights)
}

pub spec fn Logbook.is_listed_as(self, list: [Flight]) -> Bool {
  list.map(flight => flight.reference) == @flights.keys()
    and list.map(flight => flight.entries) == @flights.values()
    and every flight in list { flight.has_moved_away == @moved_away.has(flight.reference) }
}

pub fn Logbook.list_flights(self) -> List<Flight> {
  claim @is_listed_as(result)

  @flights.map((reference, entries) => {
    Flight { reference, entries, has_moved_away: @moved_away.has(reference) }
  })
}

pub fn Logbook.add_entries(edit self, entries: [Entry]) {
  claim every privilege: Privilege {
    is_no_earlier(@lapse_date(privilege), (old self).lapse_date(privilege))
  } by {
    entries_only_extend(privilege, old self, self)
  }

  @unreferenced.extend(entries)
}

// Where a reference first comes in `sent`, or the end if it never does.
spec fn first_place(sent: [Flight], reference: Text) -> Int {
  sent.find_where(flight => flight.reference == reference) else sent.size
}

// True if this is `was`, followed by the first flight sent with each new reference, in that order.
pub spec fn Logbook.has_added(self, was: Logbook, sent: [Flight]) -> Bool {
  references = @flights.keys()
  was.is_start_of(self)
    and @unreferenced == was.unreferenced
    and (every reference: Text {
      if was.flights.has(reference) { @moved_away.has(reference) == was.moved_away.has(reference) }
    })
    and (every flight in sent { @flights.has(flight.reference) })
    and (every i in was.flights.size..references.size {
      sent.get(first_place(sent, references[i])) is some(first)
        and @flights.values()[i] == first.entries
        and @moved_away.has(references[i]) == first.has_moved_away
    })
    and (every j in was.flights.size..references.size {
      every i in was.flights.size..j {
        first_place(sent, references[i]) < first_place(sent, references[j])
      }
    })
}

// True if the reference was sent with entries other than those held.
pub spec fn Logbook.disputes(self, sent: [Flight], reference: Text) -> Bool {
  any flight in sent {
    flight.reference == reference
      and @flights.get(reference) is some(held)
      and not is_permutation(held, flight.entries)
  }
}

// Adds the flights whose references are new, and returns the references that were sent with entries
// other than those held.
pub fn Logbook.add_flights(edit self, sent: [Flight]) -> List<Text> {
  proved require every flight in sent { not flight.is_marked_with_entries() }

  claim @has_added(old self, sent)
  claim every reference: Text { result.has(reference) == @disputes(sent, reference) }
  claim result.all_distinct(reference => reference)
  claim every privilege: Privilege {
    is_no_earlier(@lapse_date(privilege), (old self).lapse_date(privilege))
  } by {
    entries_only_extend(privilege, old self, self)
  }

  var disputed = Set<Text>()
  for at, flight in sent {
    invariant @has_added(old self, sent[..at])
    invariant every reference: Text { disputed.has(reference) == @disputes(sent[..at], reference) }

    if @flights.get(flight.reference) is some(held) {
      if not are_same(held, flight.entries) { disputed.add(flight.reference) }
    } else {
      @flights[flight.reference] = flight.entries
      if flight.has_moved_away { @moved_away.add(flight.reference) }
    }
  }

  disputed.into_list()
}

// True if this has the flight, and is otherwise `was`, except perhaps for the order of its flights.
spec fn Logbook.differs_only_by(self, was: Logbook, flight: Flight) -> Bool {
  @unreferenced == was.unreferenced
    and @flights.get(flight.reference) == flight.entries
    and @moved_away.has(flight.reference) == flight.has_moved_away
    and every other: Text {
      other == flight.reference
        or (@flights.get(other) == was.flights.get(other)
          and @moved_away.has(other) == was.moved_away.has(other))
    }
}

// True if this is `was`, with that one flight replaced.
pub spec fn Logbook.has_corrected(self, was: Logbook, flight: Flight) -> Bool {
  @differs_only_by(was, flight) and @flights.keys() == was.flights.keys()
}

pub fn Logbook.correct(edit self, flight: Flight) {
  proved require @owns(flight.reference) and not flight.is_marked_with_entries()

  claim @has_corrected(old self, flight)

  @flights[flight.reference] = flight.entries
  if flight.has_moved_away { @moved_away.add(flight.reference) }
}

// True if this is `was`, with the flight at the end and no other by its reference.
pub spec fn Logbook.has_received(self, was: Logbook, flight: Flight) -> Bool {
  @differs_only_by(was, flight)
    and @flights.keys()
      == was.flights.keys().filter(other => other != flight.reference) + [flight.reference]
}

// Adds a flight at the end, and drops any that had its reference and moved away.
pub fn Logbook.receive(edit self, flight: Flight) {
  proved require not @owns(flight.reference) and not flight.has_moved_away

  claim @has_received(old self, flight)
  claim every privilege: Privilege {
    is_no_earlier(@lapse_date(privilege), (old self).lapse_date(privilege))
  }

  @moved_away.swap_remove(flight.reference)
  @flights.retain((reference, _) => reference != flight.reference)
  spec kept = self
  proof dropping_moved_away(old self, kept, flight.reference)
  @flights[flight.reference] = flight.entries

  prove every privilege: Privilege {
    is_no_earlier(@lapse_date(privilege), (old self).lapse_date(privilege))
  } by {
    entries_only_extend_after_drop(privilege, old self, kept, self)
  }
}

// True if the two have the same entries, in any order. The sizes are compared first, so that many
// short resends of a long flight don't each sort it.
fn are_same(held: [Entry], sent: [Entry]) -> Bool {
  claim result == is_permutation(held, sent)

  held.size == sent.size and in_order(held) == in_order(sent)
}

fn in_order(entries: [Entry]) -> List<Entry> {
  entries.sorted_by(entry => (entry.date, entry.activity[..], entry.count))
}
