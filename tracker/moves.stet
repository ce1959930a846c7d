// Moving a flight to the pilot who flew it.

part of lapse

// Moves a flight to the end of another pilot's flights, and reschedules both pilots' reminders. The
// first pilot keeps its reference, marked as moved away, so that nothing can make it count for
// both. The second can't have that reference, unless it has moved away from them. Returns each
// lapse date that changed for either pilot, whether or not it has a reminder.
pub fn Tracker.move_flight(
  edit self,
  from: PilotId,
  reference: Str,
  to: PilotId,
) -> List<PilotLapseChange> fails Refusal {
  claim never panics
  claim Reminder.fire never called
  claim succeeds
    == ((old self).has_pilot(from)
      and (old self).has_pilot(to)
      and from != to
      and reference.size > 0
      and (old @pilots).at(from.key).logbook.flights.has(reference)
      and not (old @pilots).at(from.key).logbook.moved_away.has(reference)
      and if (old @pilots).at(to.key).logbook.flights.has(reference) {
        (old @pilots).at(to.key).logbook.moved_away.has(reference)
      })

  claim if fails { identical(self, old self) }
  claim if succeeds {
    first = (old @pilots).at(from.key).logbook
    second = (old @pilots).at(to.key).logbook
    moved = Flight { reference, entries: first.flights[reference] }
    @changed_only_logbooks(old self, [from.key, to.key])
      and @pilots.at(from.key).logbook.has_marked_moved_away(first, reference)
      and @pilots.at(to.key).logbook.has_received(second, moved)
  }

  // Every lapse date that it changes is reported, once and truly, and nothing else is.
  claim if succeeds {
    @reports(
      changes_of(from, result),
      (old @pilots).at(from.key).logbook,
      @pilots.at(from.key).logbook,
    )
      and @reports(
        changes_of(to, result),
        (old @pilots).at(to.key).logbook,
        @pilots.at(to.key).logbook,
      )
      and every change in result { change.pilot == from or change.pilot == to }
  }

  // Only the first pilot can get an earlier lapse date, or be told of a date again.
  claim every key: Id<Pilot> { key == from.key or @lapses_no_earlier_than(old self, key) }
  claim every key: Id<Reminder> {
    @by_pilot.owner_of(key) == from.key or @stays_done(old self, key)
  }

  // Nobody gets back a flight that has moved away, unless it's this one and they're its new pilot.
  claim every key: Id<Pilot> {
    if (old @pilots).get(key) is some(was) and @pilots.get(key) is some(now) {
      every other: Text {
        if was.logbook.moved_away.has(other) and not now.logbook.moved_away.has(other) {
          key == to.key and other == reference
        }
      }
    }
  }

  // No entry is lost, or comes to count twice.
  claim if succeeds {
    every entry: Entry {
      @pilots.at(from.key).logbook.copies_of(entry) + @pilots.at(to.key).logbook.copies_of(entry)
        == (old @pilots).at(from.key).logbook.copies_of(entry)
          + (old @pilots).at(to.key).logbook.copies_of(entry)
    }
  }

  from_key = @find(:pilot, @pilots, from) else fail :unknown_pilot
  to_key = @find(:pilot, @pilots, to) else fail :unknown_pilot
  if from_key == to_key { fail :same_pilot }
  if reference.is_empty() { fail :empty_reference }
  refuse_unowned(@pilots.at(from_key).logbook, reference)
  if @pilots.at(to_key).logbook.owns(reference) { fail :reference_in_use(reference) }

  flight = Flight { reference, entries: @pilots.at(from_key).logbook.flights[reference] }
  lost = @change_and_report(from_key, :mark_moved_away(reference))
  gained = @change_and_report(to_key, :receive(flight))

  // These say what the two changes come to together. Without them, the proof takes minutes.
  spec first = @pilots.at(from_key).logbook
  spec second = @pilots.at(to_key).logbook
  prove first.has_marked_moved_away((old @pilots).at(from_key).logbook, reference)
  prove second.has_received((old @pilots).at(to_key).logbook, flight)
  prove @changed_only_logbooks(old self, [from_key, to_key])
  prove not identical(self, old self)
  proof changes_come_apart(from, lost, to, gained)

  for_pilot(from, lost) + for_pilot(to, gained)
}

spec fn changes_of(pilot: PilotId, changes: [PilotLapseChange]) -> [LapseChange] {
  changes.filter(change => change.pilot == pilot).map(change => {
    LapseChange { privilege: change.privilege, before: change.before, after: change.after }
  })
}

// Each pilot's changes can be picked out again after they've been joined.
proof fn changes_come_apart(
  from: PilotId,
  lost: [LapseChange],
  to: PilotId,
  gained: [LapseChange],
) {
  spec all = for_pilot(from, lost) + for_pilot(to, gained)

  require from != to

  claim identical(changes_of(from, all), lost) and identical(changes_of(to, all), gained)
}

fn for_pilot(pilot: PilotId, changes: [LapseChange]) -> List<PilotLapseChange> {
  changes.map(LapseChange { privilege, before, after } => {
    PilotLapseChange { pilot, privilege, before, after }
  })
}
