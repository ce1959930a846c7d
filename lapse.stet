// Reminders that fire before a pilot's privilege lapses.
//
// This file has the Tracker, and the rules that all of its calls keep. The calls are in its parts.

pub module

must only panic explicitly

part tracker/registry     // Pilots and privileges.
part tracker/logging      // Entries, flights and lapse dates.
part tracker/reminders    // Adding, listing and removing reminders.
part tracker/firing       // Sending notices.
part tracker/corrections  // Correcting a flight.
part tracker/moves        // Giving a flight to another pilot.
part tracker/changes      // How logging, corrections and moves all change a logbook.
part tracker/reports      // The lapse dates that a correction or a move changed.
part tracker/refusals     // Why a call is refused.
part tracker/ids          // What an id is, and how it's checked.

import clock
import idmap { Groups, Id, IdMap }
import time { Date, days_between }
import ./rules/currency
import ./rules/logbook as logbooks { Change, Logbook }

pub type Entry = currency.Entry
pub type Flight = logbooks.Flight
pub type EntryDate = currency.EntryDate
pub type LapseDate = currency.LapseDate
pub type Count = currency.Count
pub type Days = currency.Days
pub type Months = currency.Months
pub type Window = currency.Window
pub type Requirement = currency.Requirement
pub type Privilege = currency.Privilege

// One operator's pilots, privileges and reminders. It can't be copied, since a copy would send the
// same notices again, miss later entries and give out the same ids.
pub unique type Tracker {
  number: TrackerNumber,
  pilots: IdMap<Pilot> = IdMap.new(),
  privileges: IdMap<Privilege> = IdMap.new(),
  reminders: IdMap<Reminder> = IdMap.new(),
  by_pilot: Groups<Pilot, Reminder> = Groups.new(),
  by_privilege: Groups<Privilege, Reminder> = Groups.new(),
}
  claim @by_pilot.joins(@pilots, @reminders) and @by_privilege.joins(@privileges, @reminders)

  // Every reminder has both owners, and the lapse date that the whole logbook gives.
  claim every reminder: Id<Reminder> {
    if @reminders.has(reminder) {
      @by_pilot.owner_of(reminder) is some(pilot)
        and @by_privilege.owner_of(reminder) is some(privilege)
        and @reminders.at(reminder).lapse_date
          == @pilots.at(pilot).logbook.lapse_date(@privileges.at(privilege))
    }
  }

  // Only a correction moves a lapse date earlier or takes it away, with a reminder or without. A
  // move is one for its first pilot, and `move_flight` claims this for all the others.
  claim every pub method except [correct_flight, move_flight] {
    every key: Id<Pilot> { @lapses_no_earlier_than(old self, key) }
  }

  // Once a flight has moved away from a pilot, only a move can change that. `move_flight` claims
  // that it has to be a move to them.
  claim every pub method except [move_flight] {
    every key: Id<Pilot> {
      if (old @pilots).get(key) is some(was) and @pilots.get(key) is some(now) {
        every reference: Text {
          if was.logbook.moved_away.has(reference) { now.logbook.moved_away.has(reference) }
        }
      }
    }
  }

  // Only a correction changes a flight that a pilot could correct. After any other call it's as it
  // was, or it has moved away.
  claim every pub method except [correct_flight] {
    every key: Id<Pilot> {
      if (old @pilots).get(key) is some(was) and @pilots.get(key) is some(now) {
        every reference: Text {
          if was.logbook.owns(reference) and not now.logbook.moved_away.has(reference) {
            now.logbook.flights.get(reference) == was.logbook.flights.get(reference)
          }
        }
      }
    }
  }

  // Working out a lapse date reads the whole logbook, so a call that changes nothing doesn't do it,
  // unless that's what it was asked for.
  claim every pub method except [lapse_date] {
    if identical(self, old self) { Logbook.lapse_date never called }
  }

  // The number never changes, or the ids that were given out would stop working.
  claim every pub method { @number == old @number }

  // Two notices in a row from one reminder never name the same date. It never fires for its
  // `fired_for`, which only `fire_due` changes, and then to the date in a notice that got through.
  claim every pub method {
    before Reminder.fire(reminder, notice) { reminder.fired_for != notice.lapse_date }
  }

  claim every pub method except [fire_due] {
    every key: Id<Reminder> {
      if (old @reminders).has(key) and @reminders.has(key) {
        @reminders.at(key).fired_for == (old @reminders).at(key).fired_for
      }
    }
  }

  // Without a correction, no series of calls sends a reminder twice for one lapse date. It only
  // fires for a date that it isn't done with, sending makes it done with that date, and no other
  // method undoes that. A correction leaves other pilots' reminders alone, and `move_flight` only
  // undoes it for its first pilot.
  claim every pub method {
    before Reminder.fire(reminder, notice) { not reminder.is_done_with(notice.lapse_date) }
  }

  claim every pub method {
    every Reminder.fire(_, notice) returned _ {
      @reminders.get(notice.reminder.key) is some(sent) and sent.is_done_with(notice.lapse_date)
    }
  }

  claim every pub method except [correct_flight, move_flight] {
    every key: Id<Reminder> { @stays_done(old self, key) }
  }

// True if none of the pilot's lapse dates is earlier than in `was`, or has been taken away.
spec fn Tracker.lapses_no_earlier_than(self, was: Tracker, key: Id<Pilot>) -> Bool {
  if was.pilots.get(key) is some(before) and @pilots.get(key) is some(now) {
    now.logbook.lapses_no_earlier_than(before.logbook)
  }
}

// True if the reminder is still done with every date that it was done with in `was`.
spec fn Tracker.stays_done(self, was: Tracker, key: Id<Reminder>) -> Bool {
  if was.reminders.has(key) and @reminders.has(key) {
    every date: Date {
      if was.reminders.at(key).is_done_with(date) { @reminders.at(key).is_done_with(date) }
    }
  }
}

// True if the pilot meets all of the privilege's requirements on that day.
spec fn Tracker.is_current_on(self, pilot: PilotId, privilege: PrivilegeId, day: Date) -> Bool {
  @has_pilot(pilot)
    and @has_privilege(privilege)
    and @privileges.at(privilege.key).is_current_on(@pilots.at(pilot.key).logbook.entries(), day)
}

// Its number is random, since nothing else tells a tracker from the one before a restart.
pub fn Tracker.new() -> Tracker uses Random {
  claim never panics
  claim result.pilots.size() == 0 and result.privileges.size() == 0 and result.reminders.size() == 0

  Tracker { number: clock.random_id(tracker_numbers) }
}
