// Correcting, withdrawing and restoring a flight.

part of lapse

// Replaces all the entries of the pilot's flight with this reference, and reschedules that pilot's
// reminders. Giving no entries withdraws it. Returns each privilege whose lapse date changed for
// the pilot, whether or not it has a reminder. It can't change a flight that has moved away, or
// mark one as that.
pub fn Tracker.correct_flight(
  edit self,
  pilot: PilotId,
  flight: Flight,
  today: Date,
) -> List<LapseChange> fails Refusal {
  claim never panics
  claim succeeds
    == ((old self).has_pilot(pilot)
      and is_valid_flight(flight, today)
      and (old @pilots).at(pilot.key).logbook.flights.has(flight.reference)
      and not (old @pilots).at(pilot.key).logbook.moved_away.has(flight.reference)
      and not flight.has_moved_away)

  claim if fails { identical(self, old self) }
  claim if succeeds {
    @changed_only_logbooks(old self, [pilot.key])
      and @pilots.at(pilot.key).logbook.has_corrected((old @pilots).at(pilot.key).logbook, flight)
  }

  // Every lapse date that it changes is reported, once and truly, and nothing else is.
  claim if succeeds {
    @reports(result, (old @pilots).at(pilot.key).logbook, @pilots.at(pilot.key).logbook)
  }

  // If a privilege isn't reported, every day on which the pilot was current is still before its
  // lapse date. They may no longer be current on all of those days, and that isn't reported.
  claim if succeeds {
    every privilege: PrivilegeId {
      every day: Date {
        was_current = (old self).is_current_on(pilot, privilege, day)
        if was_current and not result.any(change => change.privilege == privilege) {
          @lapse_date(pilot, privilege) is some(lapse) and day < lapse
        }
      }
    }
  }

  pilot_key = @find(:pilot, @pilots, pilot) else fail :unknown_pilot
  refuse_invalid_flights([flight], today)
  refuse_unowned(@pilots.at(pilot_key).logbook, flight.reference)
  if flight.has_moved_away { fail :marked_by_correction(flight.reference) }
  @change_and_report(pilot_key, :correct(flight))
}
