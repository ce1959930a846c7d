// Why a call is refused, and the checks that several calls share.

part of lapse

// Why a call was refused. It has then changed nothing.
pub type Refusal =
  | unknown_pilot
  | unknown_privilege
  | entry_in_future(Date)
  | empty_reference
  | unknown_flight(Text)
  | same_pilot
  | reference_in_use(Text)
  | moved_away(Text)
  | marked_with_entries(Text)
  | marked_by_correction(Text)

Refusal is Shown {
  fn text(self) -> Text {
    match self {
      :unknown_pilot => "that pilot isn't registered"
      :unknown_privilege => "that privilege isn't registered"
      :entry_in_future(date) => "an entry is dated {date}, which is in the future"
      :empty_reference => "a flight's reference is empty"
      :unknown_flight(reference) => "that pilot has no flight with the reference \"{reference}\""
      :same_pilot => "a flight can't be moved from a pilot to the same pilot"
      :reference_in_use(reference) => {
        "the pilot who would get the flight already has one with the reference \"{reference}\""
      }
      :moved_away(reference) => "the flight \"{reference}\" was moved to another pilot"
      :marked_with_entries(reference) => {
        "the flight \"{reference}\" is marked as moved away, but has entries"
      }
      :marked_by_correction(reference) => {
        "a correction can't mark the flight \"{reference}\" as moved away"
      }
    }
  }
}

// True if the flight has a reference, and no entry in the future.
spec fn is_valid_flight(flight: Flight, today: Date) -> Bool {
  flight.reference.size > 0 and every entry in flight.entries { entry.date <= today }
}

fn refuse_invalid_flights(flights: [Flight], today: Date) fails Refusal {
  claim succeeds == flights.all(flight => is_valid_flight(flight, today))

  if flights.any(flight => flight.reference.is_empty()) { fail :empty_reference }
  for flight in flights { refuse_future(flight.entries, today) }
}

fn refuse_unowned(logbook: Logbook, reference: Str) fails Refusal {
  claim succeeds == logbook.owns(reference)

  if not logbook.flights.has(reference) { fail :unknown_flight(reference) }
  if logbook.moved_away.has(reference) { fail :moved_away(reference) }
}

// A mistyped year would otherwise keep a pilot current, and silence the reminders, for years.
fn refuse_future(entries: [Entry], today: Date) fails Refusal {
  if entries.first_where(entry => entry.date > today) is some(entry) {
    fail :entry_in_future(entry.date)
  }
}
