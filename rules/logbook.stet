// One pilot's record of what they've flown.

import ./currency { Entry, Flights, LapseDate, Privilege }

// Entries under a reference that the club chooses. A flight with no entries is withdrawn.
pub data Flight { reference: Text, entries: List<Entry> }

// A withdrawn flight keeps its reference, so that a resend can't bring it back. None is ever
// removed, so the map's order is the order in which they were first logged.
pub type Logbook {
  pub readonly unreferenced: List<Entry> = [],
  pub readonly flights: Flights = Map(),
}

pub fn Logbook.new() -> Logbook { Logbook {} }

// Everything that counts toward a privilege.
pub spec fn Logbook.entries(self) -> [Entry] { currency.all_entries(@unreferenced, @flights) }

// True if `longer` has all that this one does, in the same places, and perhaps more after it.
pub spec fn Logbook.is_start_of(self, longer: Logbook) -> Bool {
  @unreferenced.is_prefix_of(longer.unreferenced)
    and @flights.keys().is_prefix_of(longer.flights.keys())
    and @flights.values().is_prefix_of(longer.flights.values())
}

pub fn Logbook.lapse_date(self, privilege: Privilege) -> LapseDate? {
  privilege.lapse_date(@unreferenced, @flights)
}

pub fn Logbook.list_flights(self) -> List<Flight> {
  @flights.map((reference, entries) => Flight { reference, entries })
}

pub fn Logbook.add_entries(edit self, entries: [Entry]) { @unreferenced.extend(entries) }

// Adds the flights whose references are new, and returns the references that were sent with entries
// other than those held.
pub fn Logbook.add_flights(edit self, sent: [Flight]) -> List<Text> {
  claim (old self).is_start_of(self) and @unreferenced == old @unreferenced

  var disputed = Set<Text>()
  for flight in sent {
    invariant (old self).is_start_of(self)

    if @flights.get(flight.reference) is some(held) {
      if not are_same(held, flight.entries) { disputed.add(flight.reference) }
    } else {
      @flights[flight.reference] = flight.entries
    }
  }

  disputed.into_list()
}

pub fn Logbook.correct(edit self, flight: Flight) {
  proved require @flights.has(flight.reference)

  @flights[flight.reference] = flight.entries
}

// True if the two have the same entries, in any order. The sizes are compared first, so that many
// short resends of a long flight don't each sort it.
fn are_same(held: [Entry], sent: [Entry]) -> Bool {
  held.size == sent.size and in_order(held) == in_order(sent)
}

fn in_order(entries: [Entry]) -> List<Entry> {
  entries.sorted_by(entry => (entry.date, entry.activity[..], entry.count))
}
