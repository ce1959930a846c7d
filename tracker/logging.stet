// Logging entries and flights, and reading back a pilot's flights and lapse dates.

part of lapse

// Adds entries of any past dates, or today's, to a pilot's logbook, and reschedules that pilot's
// reminders. They have no reference, so they can't be corrected. Adding any reads the whole
// logbook, so pass a long history in one call.
pub fn Tracker.log(edit self, pilot: PilotId, entries: [Entry], today: Date) fails Refusal {
  claim never panics
  claim succeeds == ((old self).has_pilot(pilot) and entries.all(entry => entry.date <= today))
  claim if fails { identical(self, old self) }
  claim if succeeds {
    logbook = @pilots.at(pilot.key).logbook
    @changed_only_logbooks(old self, [pilot.key])
      and logbook.has_added_entries((old @pilots).at(pilot.key).logbook, entries)
  }

  // A lapse date only moves later, and that sets a reminder again. The exception is a `fired_for`
  // that's ahead of the logbook, after a restart or a correction, since the date may have just
  // caught up.
  claim every reminder: Id<Reminder> {
    if (old @reminders).has(reminder) {
      was = (old @reminders).at(reminder)
      now = @reminders.at(reminder)
      is_ahead = not currency.is_no_earlier(was.lapse_date, was.fired_for)
      now.lapse_date == was.lapse_date
        or (currency.is_no_earlier(now.lapse_date, was.lapse_date)
          and (now.is_pending() or is_ahead))
    }
  }

  pilot_key = @find(:pilot, @pilots, pilot) else fail :unknown_pilot
  refuse_future(entries, today)
  _ = @change_logbook(pilot_key, :add_entries(entries))
}

// Adds the flights whose references are new to a pilot's logbook, and reschedules that pilot's
// reminders. Any other flight changes nothing. Returns the references that were sent with entries
// other than those held, each once. A flight is added with its `has_moved_away`, so logging what
// `flights` listed restores that too.
pub fn Tracker.log_flights(edit self, pilot: PilotId, flights: [Flight], today: Date) -> List<Text>
    fails Refusal {
  claim never panics
  claim succeeds
    == ((old self).has_pilot(pilot)
      and flights.all(flight => is_valid_flight(flight, today))
      and every flight in flights { not flight.has_moved_away or flight.entries.size == 0 })

  claim if fails { identical(self, old self) }
  claim if succeeds {
    logbook = @pilots.at(pilot.key).logbook
    @changed_only_logbooks(old self, [pilot.key])
      and logbook.has_added((old @pilots).at(pilot.key).logbook, flights)
      and logbook.disputes_exactly(flights, result)
  }

  pilot_key = @find(:pilot, @pilots, pilot) else fail :unknown_pilot
  refuse_invalid_flights(flights, today)
  if flights.first_where(flight => flight.is_marked_with_entries()) is some(flight) {
    fail :marked_with_entries(flight.reference)
  }

  @change_logbook(pilot_key, :add_flights(flights))
}

// Lists a pilot's flights as they stand, in the order that they arrived. That includes those that
// are withdrawn or have moved away.
pub fn Tracker.flights(self, pilot: PilotId) -> List<Flight> fails Refusal {
  claim never panics
  claim succeeds == @has_pilot(pilot)
  claim if succeeds { @pilots.at(pilot.key).logbook.is_listed_as(result) }

  pilot_key = @find(:pilot, @pilots, pilot) else fail :unknown_pilot
  @pilots.at(pilot_key).logbook.list_flights()
}

// Returns the day after the last one on which the pilot is current, which may have passed, or none
// if they have never been current.
pub fn Tracker.lapse_date(self, pilot: PilotId, privilege: PrivilegeId) -> LapseDate?
    fails Refusal {
  claim never panics
  claim succeeds == (@has_pilot(pilot) and @has_privilege(privilege))
  claim if succeeds {
    result == @pilots.at(pilot.key).logbook.lapse_date(@privileges.at(privilege.key))
  }

  pilot_key = @find(:pilot, @pilots, pilot) else fail :unknown_pilot
  privilege_key = @find(:privilege, @privileges, privilege) else fail :unknown_privilege
  @pilots.at(pilot_key).logbook.lapse_date(@privileges.at(privilege_key))
}
