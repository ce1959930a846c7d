// One pilot's record of what they've flown.

part logbook_changes, logbook_laws

import time { Date }
import ./currency { Entry, Flights, LapseDate, Privilege, Requirement, is_no_earlier }

// Entries under a reference that the club chooses. A flight with no entries is withdrawn, unless
// it has moved away to another pilot.
pub data Flight { reference: Text, entries: List<Entry>, has_moved_away: Bool = false }

pub fn Flight.is_marked_with_entries(self) -> Bool { @has_moved_away and not @entries.is_empty() }

// A flight that's withdrawn or has moved away keeps its reference, so that a resend can't bring it
// back. The map's order is the order in which they were first logged, or moved here.
pub type Logbook {
  pub readonly unreferenced: List<Entry> = [],
  pub readonly flights: Flights = Map(),
  pub readonly moved_away: Set<Text> = Set(),
}
  // A flight that has moved away is still listed, and never has entries.
  claim every reference: Text {
    if @moved_away.has(reference) {
      @flights.get(reference) is some(entries) and entries.size == 0
    }
  }

pub fn Logbook.new() -> Logbook { Logbook {} }

// True if the flight is the pilot's to correct or move, even if it's withdrawn.
pub fn Logbook.owns(self, reference: Str) -> Bool {
  @flights.has(reference) and not @moved_away.has(reference)
}

// How many flights it has, and entries with no reference.
pub fn Logbook.size(self) -> Int { @flights.size + @unreferenced.size }

// Everything that counts toward a privilege.
pub spec fn Logbook.entries(self) -> [Entry] { currency.all_entries(@unreferenced, @flights) }

pub spec fn Logbook.copies_of(self, entry: Entry) -> Int {
  @unreferenced.count(each => each == entry)
    + @flights.values().sum(entries => entries.count(each => each == entry))
}

// True if this has all of the other's entries and these as well, each as many times.
spec fn Logbook.has_extra_entries(self, other: Logbook, extra: [Entry]) -> Bool {
  every entry: Entry {
    @copies_of(entry) == other.copies_of(entry) + extra.count(each => each == entry)
  }
}

// True if `longer` has all that this one does, in the same places, and perhaps more after it.
pub spec fn Logbook.is_start_of(self, longer: Logbook) -> Bool {
  @unreferenced.is_prefix_of(longer.unreferenced)
    and @flights.keys().is_prefix_of(longer.flights.keys())
    and @flights.values().is_prefix_of(longer.flights.values())
}

pub fn Logbook.lapse_date(self, privilege: Privilege) -> LapseDate? {
  privilege.lapse_date(@unreferenced, @flights)
}

// True if no privilege's lapse date is earlier than it is for `was`, or has been taken away. A
// claim supposes that its own calls return, but a spec function has to say so.
pub spec fn Logbook.lapses_no_earlier_than(self, was: Logbook) -> Bool {
  every privilege: Privilege {
    if @lapse_date(privilege) returns date { is_no_earlier(date, was.lapse_date(privilege)) }
  }
}

pub spec fn Logbook.is_listed_as(self, list: [Flight]) -> Bool {
  list.map(flight => flight.reference) == @flights.keys()
    and list.map(flight => flight.entries) == @flights.values()
    and every flight in list { flight.has_moved_away == @moved_away.has(flight.reference) }
}

pub fn Logbook.list_flights(self) -> List<Flight> {
  claim @is_listed_as(result)

  @flights.map((reference, entries) => {
    Flight { reference, entries, has_moved_away: @moved_away.has(reference) }
  })
}
