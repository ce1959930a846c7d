// Reminders that fire before a pilot's privilege lapses.

pub module

must only panic explicitly

part tracker/owners
part tracker/logging
part tracker/reminders
part tracker/firing
part tracker/changes
part tracker/refusals
part tracker/ids

import clock
import idmap { Groups, Id, IdMap }
import time { Date, days_between }
import ./rules/currency
import ./rules/logbook as logbooks { Logbook }

pub type Entry = currency.Entry
pub type Flight = logbooks.Flight
pub type EntryDate = currency.EntryDate
pub type LapseDate = currency.LapseDate
pub type Count = currency.Count
pub type Days = currency.Days
pub type Months = currency.Months
pub type Window = currency.Window
pub type Requirement = currency.Requirement
pub type Privilege = currency.Privilege

// What a correction did to the pilot's lapse date for one privilege.
pub data LapseChange { privilege: PrivilegeId, before: Date?, after: Date? }

// What moving a flight did to one of the two pilots' lapse dates.
pub data PilotLapseChange { pilot: PilotId, privilege: PrivilegeId, before: Date?, after: Date? }

// One operator's pilots, privileges and reminders. It can't be copied, since a copy would send the
// same notices again, miss later entries and give out the same ids.
pub unique type Tracker {
  number: TrackerNumber,
  pilots: IdMap<Pilot> = IdMap.new(),
  privileges: IdMap<Privilege> = IdMap.new(),
  reminders: IdMap<Reminder> = IdMap.new(),
  by_pilot: Groups<Pilot, Reminder> = Groups.new(),
  by_privilege: Groups<Privilege, Reminder> = Groups.new(),
}
  claim @by_pilot.joins(@pilots, @reminders) and @by_privilege.joins(@privileges, @reminders)

  // Every reminder has both owners, and the lapse date that the whole logbook gives.
  claim every reminder: Id<Reminder> {
    if @reminders.has(reminder) {
      @by_pilot.owner_of(reminder) is some(pilot)
        and @by_privilege.owner_of(reminder) is some(privilege)
        and @reminders.at(reminder).lapse_date
          == @pilots.at(pilot).logbook.lapse_date(@privileges.at(privilege))
    }
  }

  // Only a correction moves a lapse date earlier or takes it away, with a reminder or without. A
  // move is one for its first pilot, and `move_flight` claims this for all the others.
  claim every pub method except [correct_flight, move_flight] {
    every key: Id<Pilot> {
      if (old @pilots).get(key) is some(was) and @pilots.get(key) is some(now) {
        every privilege: Privilege {
          currency.is_no_earlier(
            now.logbook.lapse_date(privilege),
            was.logbook.lapse_date(privilege),
          )
        }
      }
    }
  }

  // Once a flight has moved away from a pilot, only a move can change that. `move_flight` claims
  // that it has to be a move to them.
  claim every pub method except [move_flight] {
    every key: Id<Pilot> {
      if (old @pilots).get(key) is some(was) and @pilots.get(key) is some(now) {
        every reference: Text {
          if was.logbook.moved_away.has(reference) { now.logbook.moved_away.has(reference) }
        }
      }
    }
  }

  // Only a correction changes a flight that a pilot could correct. After any other call it's as it
  // was, or it has moved away.
  claim every pub method except [correct_flight] {
    every key: Id<Pilot> {
      if (old @pilots).get(key) is some(was) and @pilots.get(key) is some(now) {
        every reference: Text {
          if was.logbook.owns(reference) and not now.logbook.moved_away.has(reference) {
            now.logbook.flights.get(reference) == was.logbook.flights.get(reference)
          }
        }
      }
    }
  }

  // Working out a lapse date reads the whole logbook, so a call that changes nothing doesn't do it,
  // unless that's what it was asked for.
  claim every pub method except [lapse_date] {
    if identical(self, old self) { Logbook.lapse_date never called }
  }

  // The number never changes, or the ids that were given out would stop working.
  claim every pub method { @number == old @number }

  // Two notices in a row from one reminder never name the same date. It never fires for its
  // `fired_for`, which only `fire_due` changes, and then to the date in a notice that got through.
  claim every pub method {
    before Reminder.fire(reminder, notice) { reminder.fired_for != notice.lapse_date }
  }

  claim every pub method except [fire_due] {
    every key: Id<Reminder> {
      if (old @reminders).has(key) and @reminders.has(key) {
        @reminders.at(key).fired_for == (old @reminders).at(key).fired_for
      }
    }
  }

  // Without a correction, no series of calls sends a reminder twice for one lapse date. It only
  // fires for a date that it isn't done with, sending makes it done with that date, and no other
  // method undoes that. A correction leaves other pilots' reminders alone, and `move_flight` only
  // undoes it for its first pilot.
  claim every pub method {
    before Reminder.fire(reminder, notice) { not reminder.is_done_with(notice.lapse_date) }
  }

  claim every pub method {
    every Reminder.fire(_, notice) returned _ {
      @reminders.get(notice.reminder.key) is some(sent) and sent.is_done_with(notice.lapse_date)
    }
  }

  claim every pub method except [correct_flight, move_flight] {
    every key: Id<Reminder> {
      if (old @reminders).has(key) and @reminders.has(key) {
        every date: Date {
          if (old @reminders).at(key).is_done_with(date) { @reminders.at(key).is_done_with(date) }
        }
      }
    }
  }

// Its number is random, since nothing else tells a tracker from the one before a restart.
pub fn Tracker.new() -> Tracker uses Random {
  claim never panics
  claim result.pilots.size() == 0 and result.privileges.size() == 0 and result.reminders.size() == 0

  Tracker { number: clock.random_id(tracker_numbers) }
}

spec fn Tracker.reports(self, changes: [LapseChange], was: Logbook, now: Logbook) -> Bool {
  changes.all_distinct(change => change.privilege)
    and (every change in changes {
      @has_privilege(change.privilege)
        and change.before == was.lapse_date(@privileges.at(change.privilege.key))
        and change.after == now.lapse_date(@privileges.at(change.privilege.key))
        and change.before != change.after
    })
    and every key: Id<Privilege> {
      if @privileges.get(key) is some(privilege)
          and was.lapse_date(privilege) != now.lapse_date(privilege) {
        any change in changes { change.privilege.key == key }
      }
    }
}

// Replaces all the entries of the pilot's flight with this reference, and moves that pilot's
// reminders to match. Giving no entries withdraws it. Returns each privilege whose lapse date
// changed for the pilot, whether or not it has a reminder. It can't change a flight that has moved
// away, or mark one as that.
pub fn Tracker.correct_flight(
  edit self,
  pilot: PilotId,
  flight: Flight,
  today: Date,
) -> List<LapseChange> fails Refusal {
  claim never panics
  claim succeeds
    == ((old self).has_pilot(pilot)
      and is_valid(flight, today)
      and (old @pilots).at(pilot.key).logbook.flights.has(flight.reference)
      and not (old @pilots).at(pilot.key).logbook.moved_away.has(flight.reference)
      and not flight.has_moved_away)

  claim if fails { identical(self, old self) }
  claim if succeeds {
    @changed_only_logbooks(old self, [pilot.key])
      and @pilots.at(pilot.key).logbook.has_corrected((old @pilots).at(pilot.key).logbook, flight)
  }

  // Every lapse date that it changes is reported, once and truly, and nothing else is.
  claim if succeeds {
    @reports(result, (old @pilots).at(pilot.key).logbook, @pilots.at(pilot.key).logbook)
  }

  // Nobody's currency is cut short without the club being told.
  claim if succeeds {
    every privilege: PrivilegeId {
      every day: Date {
        was_current = (old self).is_current_on(pilot, privilege, day)
        if was_current and not result.any(change => change.privilege == privilege) {
          @lapse_date(pilot, privilege) is some(lapse) and day < lapse
        }
      }
    }
  }

  pilot_key = @find(:pilot, @pilots, pilot) else fail :unknown_pilot
  refuse_invalid([flight], today)
  refuse_unowned(@pilots.at(pilot_key).logbook, flight.reference)
  if flight.has_moved_away { fail :marked_by_correction(flight.reference) }
  if @pilots.at(pilot_key).logbook.flights[flight.reference] == flight.entries { return [] }
  @correct(pilot_key, flight)
}

// Makes a correction that has been checked, and returns the lapse dates that it changed.
fn Tracker.correct(edit self, pilot: Id<Pilot>, flight: Flight) -> List<LapseChange> {
  proved require @pilots.has(pilot) and @pilots.at(pilot).logbook.owns(flight.reference)
  proved require not flight.is_marked_with_entries()

  claim @changed_only_logbooks(old self, [pilot])
  claim @pilots.at(pilot).logbook.has_corrected((old @pilots).at(pilot).logbook, flight)
  claim @reports(result, (old @pilots).at(pilot).logbook, @pilots.at(pilot).logbook)

  before = @lapse_dates(pilot)
  edit logbook = @pilots.at(pilot).logbook
  logbook.correct(flight)
  affected = @by_pilot.members_of(pilot)
  move_reminders(edit @reminders, affected, @by_privilege, @privileges, logbook)
  @changes(before, @lapse_dates(pilot))
}

spec fn Tracker.lapse_of(self, pilot: Id<Pilot>, privilege: Id<Privilege>) -> LapseDate? {
  (try @pilots.get(pilot)).logbook.lapse_date(try @privileges.get(privilege))
}

// Moves a flight to the end of another pilot's flights, and both pilots' reminders to match. The
// first pilot keeps its reference, marked as moved away, so that nothing can make it count for
// both. The second can't have that reference, unless it has moved away from them. Returns each
// lapse date that changed for either pilot, whether or not it has a reminder.
pub fn Tracker.move_flight(
  edit self,
  from: PilotId,
  reference: Str,
  to: PilotId,
) -> List<PilotLapseChange> fails Refusal {
  claim never panics
  claim Reminder.fire never called
  claim succeeds
    == ((old self).has_pilot(from)
      and (old self).has_pilot(to)
      and from != to
      and reference.size > 0
      and (old @pilots).at(from.key).logbook.flights.has(reference)
      and not (old @pilots).at(from.key).logbook.moved_away.has(reference)
      and if (old @pilots).at(to.key).logbook.flights.has(reference) {
        (old @pilots).at(to.key).logbook.moved_away.has(reference)
      })

  claim if fails { identical(self, old self) }
  claim if succeeds {
    first = (old @pilots).at(from.key).logbook
    second = (old @pilots).at(to.key).logbook
    moved = Flight { reference, entries: first.flights[reference] }
    left = Flight { reference, entries: [], has_moved_away: true }
    @changed_only_logbooks(old self, [from.key, to.key])
      and @pilots.at(from.key).logbook.has_corrected(first, left)
      and @pilots.at(to.key).logbook.has_received(second, moved)
  }

  // Every lapse date that it changes is reported, once and truly, and nothing else is.
  claim if succeeds {
    result.all_distinct(change => (change.pilot, change.privilege)) and every change in result {
      @has_pilot(change.pilot)
        and @has_privilege(change.privilege)
        and change.before == (old self).lapse_of(change.pilot.key, change.privilege.key)
        and change.after == @lapse_of(change.pilot.key, change.privilege.key)
        and change.before != change.after
    }
  }

  claim if succeeds {
    every pilot: Id<Pilot> {
      every privilege: Id<Privilege> {
        if (old self).lapse_of(pilot, privilege) != @lapse_of(pilot, privilege) {
          any change in result {
            change.pilot.key == pilot and change.privilege.key == privilege
          }
        }
      }
    }
  }

  // Nobody but the first pilot loses currency, or can be told of a lapse date again.
  claim every key: Id<Pilot> {
    if key != from.key and (old @pilots).get(key) is some(was) and @pilots.get(key) is some(now) {
      every privilege: Privilege {
        currency.is_no_earlier(now.logbook.lapse_date(privilege), was.logbook.lapse_date(privilege))
      }
    }
  }

  claim every key: Id<Reminder> {
    if (old @reminders).has(key) and @reminders.has(key) and @by_pilot.owner_of(key) != from.key {
      every date: Date {
        if (old @reminders).at(key).is_done_with(date) { @reminders.at(key).is_done_with(date) }
      }
    }
  }

  // Nobody gets back a flight that has moved away, unless it's this one and they're its new pilot.
  claim every key: Id<Pilot> {
    if (old @pilots).get(key) is some(was) and @pilots.get(key) is some(now) {
      every other: Text {
        if was.logbook.moved_away.has(other) and not now.logbook.moved_away.has(other) {
          key == to.key and other == reference
        }
      }
    }
  }

  // No entry is lost, or comes to count twice.
  claim if succeeds {
    every entry: Entry {
      @pilots.at(from.key).logbook.copies_of(entry) + @pilots.at(to.key).logbook.copies_of(entry)
        == (old @pilots).at(from.key).logbook.copies_of(entry)
          + (old @pilots).at(to.key).logbook.copies_of(entry)
    }
  }

  from_key = @find(:pilot, @pilots, from) else fail :unknown_pilot
  to_key = @find(:pilot, @pilots, to) else fail :unknown_pilot
  if from_key == to_key { fail :same_pilot }
  if reference.is_empty() { fail :empty_reference }
  refuse_unowned(@pilots.at(from_key).logbook, reference)
  if @pilots.at(to_key).logbook.owns(reference) { fail :reference_in_use(reference) }

  flight = Flight { reference, entries: @pilots.at(from_key).logbook.flights[reference] }
  lost = @correct(from_key, Flight { reference, entries: [], has_moved_away: true })
  gained = @receive(to_key, flight)
  for_pilot(from, lost) + for_pilot(to, gained)
}

// Gives a pilot a flight that was another's, and returns the lapse dates that it changed.
fn Tracker.receive(edit self, pilot: Id<Pilot>, flight: Flight) -> List<LapseChange> {
  proved require @pilots.has(pilot) and not flight.has_moved_away
  proved require not @pilots.at(pilot).logbook.owns(flight.reference)

  claim @changed_only_logbooks(old self, [pilot])
  claim @pilots.at(pilot).logbook.has_received((old @pilots).at(pilot).logbook, flight)
  claim @reports(result, (old @pilots).at(pilot).logbook, @pilots.at(pilot).logbook)

  before = @lapse_dates(pilot)
  edit logbook = @pilots.at(pilot).logbook
  logbook.receive(flight)
  affected = @by_pilot.members_of(pilot)
  move_reminders(edit @reminders, affected, @by_privilege, @privileges, logbook)
  @changes(before, @lapse_dates(pilot))
}

fn for_pilot(pilot: PilotId, changes: [LapseChange]) -> List<PilotLapseChange> {
  changes.map(LapseChange { privilege, before, after } => {
    PilotLapseChange { pilot, privilege, before, after }
  })
}

spec fn Tracker.are_dates_of(self, dates: [LapseDate?], logbook: Logbook) -> Bool {
  dates.size == @privileges.size()
    and every at, privilege in @privileges.values { dates[at] == logbook.lapse_date(privilege) }
}

// Returns the pilot's lapse date for each privilege, in the order of `@privileges.values`.
fn Tracker.lapse_dates(self, pilot: Id<Pilot>) -> List<LapseDate?> {
  proved require @pilots.has(pilot)

  claim @are_dates_of(result, @pilots.at(pilot).logbook)

  @privileges.values.map(privilege => @pilots.at(pilot).logbook.lapse_date(privilege))
}

fn Tracker.changes(self, before: [LapseDate?], after: [LapseDate?]) -> List<LapseChange> {
  proved require before.size == @privileges.size() and after.size == @privileges.size()

  claim every was: Logbook {
    every now: Logbook {
      if @are_dates_of(before, was) and @are_dates_of(after, now) { @reports(result, was, now) }
    }
  }

  var changes = List<LapseChange>()
  ids = @privileges.ids()
  for at, key in ids {
    invariant changes.all_distinct(change => change.privilege)
    invariant every change in changes {
      @has_privilege(change.privilege)
        and @privileges.position_of(change.privilege.key) < at
        and change.before == before[@privileges.position_of(change.privilege.key)]
        and change.after == after[@privileges.position_of(change.privilege.key)]
        and change.before != change.after
    }

    invariant every i in 0..at {
      before[i] == after[i] or any change in changes { change.privilege.key == ids[i] }
    }

    if before[at] != after[at] {
      changes.push(LapseChange {
        privilege: @stamped(:privilege, key),
        before: before[at],
        after: after[at],
      })
    }
  }

  changes
}
