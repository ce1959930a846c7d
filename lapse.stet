// Reminders that fire before a pilot's privilege lapses.

pub module

import idmap { Id, IdMap }
import time { Date }
import ./rules/currency

pub type Entry = currency.Entry
pub type EntryDate = currency.EntryDate
pub type LapseDate = currency.LapseDate
pub type Count = currency.Count
pub type Days = currency.Days
pub type Months = currency.Months
pub type Window = currency.Window
pub type Requirement = currency.Requirement
pub type Privilege = currency.Privilege

// An id belongs to the tracker that gave it out. Once its owner is removed, it finds nothing.
pub type PilotId = Id<Pilot>
pub type PrivilegeId = Id<Privilege>

pub type Pilot { name: Text, logbook: List<Entry> = [] }

// Why a call was refused. It has then changed nothing.
pub type Refusal = unknown_pilot | unknown_privilege | entry_in_future(Date)

Refusal is Shown {
  fn text(self) -> Text {
    match self {
      :unknown_pilot => "that pilot isn't registered"
      :unknown_privilege => "that privilege isn't registered"
      :entry_in_future(date) => "an entry is dated {date}, which is in the future"
    }
  }
}

// One operator's pilots and privileges.
pub type Tracker { pilots: IdMap<Pilot> = IdMap.new(), privileges: IdMap<Privilege> = IdMap.new() }

pub fn Tracker.new() -> Tracker { Tracker {} }

// Registers a pilot with an empty logbook. Two pilots may have the same name.
pub fn Tracker.add_pilot(edit self, take name: Text) -> PilotId { @pilots.add(Pilot { name }) }

// Registers a privilege for all pilots. Entries that were logged earlier count toward it too.
pub fn Tracker.add_privilege(edit self, take privilege: Privilege) -> PrivilegeId {
  @privileges.add(privilege)
}

// Adds entries of any past dates, or today's, to a pilot's logbook.
pub fn Tracker.log(edit self, pilot: PilotId, entries: [Entry], today: Date) fails Refusal {
  if not @pilots.has(pilot) { fail :unknown_pilot }

  // A mistyped year would otherwise keep a pilot current, and silence the reminders, for years.
  if entries.first_where(entry => entry.date > today) is some(entry) {
    fail :entry_in_future(entry.date)
  }

  @pilots.at(pilot).logbook.extend(entries)
}

// Returns the first day on which the pilot isn't current, which may have passed, or none if the
// logbook has never been enough.
pub fn Tracker.lapse_date(self, pilot: PilotId, privilege: PrivilegeId) -> LapseDate?
    fails Refusal {
  if not @pilots.has(pilot) { fail :unknown_pilot }
  if not @privileges.has(privilege) { fail :unknown_privilege }
  @privileges.at(privilege).lapse_date(@pilots.at(pilot).logbook)
}
