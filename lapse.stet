// Reminders that fire before a pilot's privilege lapses.

pub module

import idmap { Groups, Id, IdMap }
import time { Date }
import ./rules/currency

pub type Entry = currency.Entry
pub type EntryDate = currency.EntryDate
pub type LapseDate = currency.LapseDate
pub type Count = currency.Count
pub type Days = currency.Days
pub type Months = currency.Months
pub type Window = currency.Window
pub type Requirement = currency.Requirement
pub type Privilege = currency.Privilege

// An id belongs to the tracker that gave it out. Once its owner is removed, it finds nothing.
pub type PilotId = Id<Pilot>
pub type PrivilegeId = Id<Privilege>
pub type ReminderId = Id<Reminder>

pub type Pilot { name: Text, logbook: List<Entry> = [] }

// What a reminder's action is told. `days_left` is 0 or less if the privilege has already lapsed.
pub data Notice {
  reminder: ReminderId,
  pilot: PilotId,
  pilot_name: Text,
  privilege: PrivilegeId,
  privilege_name: Text,
  lapse_date: Date,
  days_left: Int,
}

// What an action fails with if its notice didn't get through.
pub data NotSent { reason: Text }

pub type Notify = later fn(Notice) fails NotSent

// The reminders whose actions failed in one call of `fire_due`. They're still pending.
pub data Undelivered { failures: List<Failure> }
pub data Failure { notice: Notice, reason: Text }

Undelivered is Shown {
  fn text(self) -> Text {
    lines = @failures.map(Failure { notice, reason } => {
      "couldn't remind {notice.pilot_name} about {notice.privilege_name}: {reason}"
    })

    lines.join("; ")
  }
}

// `fired_for` is the lapse date in its last notice, so a new lapse date makes it pending again.
pub type Reminder { lead: Days, notify: Notify, lapse_date: LapseDate?, fired_for: Date? }

// Returns the day that the reminder is set for, or none if it isn't pending.
fn Reminder.fires_on(self) -> Date? {
  lapse = try @lapse_date
  if @fired_for == lapse { return none }
  lapse.plus_days(-@lead) else panic("a lapse date is more than a lead from the calendar's start")
}

fn Reminder.fire(edit self, notice: Notice) fails NotSent {
  @notify(notice)
  @fired_for = notice.lapse_date
}

pub data Pending { reminder: ReminderId, pilot: PilotId, privilege: PrivilegeId, fires_on: Date }

// Why a call was refused. It has then changed nothing.
pub type Refusal = unknown_pilot | unknown_privilege | entry_in_future(Date)

Refusal is Shown {
  fn text(self) -> Text {
    match self {
      :unknown_pilot => "that pilot isn't registered"
      :unknown_privilege => "that privilege isn't registered"
      :entry_in_future(date) => "an entry is dated {date}, which is in the future"
    }
  }
}

// One operator's pilots, privileges and reminders.
pub type Tracker {
  pilots: IdMap<Pilot> = IdMap.new(),
  privileges: IdMap<Privilege> = IdMap.new(),
  reminders: IdMap<Reminder> = IdMap.new(),
  by_pilot: Groups<Pilot, Reminder> = Groups.new(),
  by_privilege: Groups<Privilege, Reminder> = Groups.new(),
}

pub fn Tracker.new() -> Tracker { Tracker {} }

// Registers a pilot with an empty logbook. Two pilots may have the same name.
pub fn Tracker.add_pilot(edit self, take name: Text) -> PilotId { @pilots.add(Pilot { name }) }

// Registers a privilege for all pilots. Entries that were logged earlier count toward it too.
pub fn Tracker.add_privilege(edit self, take privilege: Privilege) -> PrivilegeId {
  @privileges.add(privilege)
}

// Adds entries of any past dates, or today's, to a pilot's logbook, and moves that pilot's
// reminders to match. Each call reads the whole logbook, so pass a long history in one.
pub fn Tracker.log(edit self, pilot: PilotId, entries: [Entry], today: Date) fails Refusal {
  if not @pilots.has(pilot) { fail :unknown_pilot }

  // A mistyped year would otherwise keep a pilot current, and silence the reminders, for years.
  if entries.first_where(entry => entry.date > today) is some(entry) {
    fail :entry_in_future(entry.date)
  }

  @pilots.at(pilot).logbook.extend(entries)
  for reminder in @by_pilot.members_of(pilot) {
    privilege = @by_privilege.owner_of(reminder) else panic("every reminder has a privilege")
    lapse_date = @privileges.at(privilege).lapse_date(@pilots.at(pilot).logbook)
    @reminders.at(reminder).lapse_date = lapse_date
  }
}

// Returns the first day on which the pilot isn't current, which may have passed, or none if the
// logbook has never been enough.
pub fn Tracker.lapse_date(self, pilot: PilotId, privilege: PrivilegeId) -> LapseDate?
    fails Refusal {
  if not @pilots.has(pilot) { fail :unknown_pilot }
  if not @privileges.has(privilege) { fail :unknown_privilege }
  @privileges.at(privilege).lapse_date(@pilots.at(pilot).logbook)
}

// Registers a reminder to call `notify` `lead` days before the pilot's privilege lapses, once
// for each lapse date. After a restart, pass the lapse date in its last notice as `fired_for`, so
// that the notice isn't sent again.
pub fn Tracker.add_reminder(
  edit self,
  pilot: PilotId,
  privilege: PrivilegeId,
  lead: Days,
  take notify: Notify,
  fired_for: Date? = none,
) -> ReminderId fails Refusal {
  lapse_date = @lapse_date(pilot, privilege)
  reminder = @reminders.add(Reminder { lead, notify, lapse_date, fired_for })
  @by_pilot.put(pilot, reminder)
  @by_privilege.put(privilege, reminder)
  reminder
}

// Lists the reminders that are set for a day, earliest first.
pub fn Tracker.pending(self) -> List<Pending> {
  var pending = List<Pending>()
  for reminder in @reminders.ids() {
    fires_on = @reminders.at(reminder).fires_on() else continue
    pilot = @by_pilot.owner_of(reminder) else panic("every reminder has a pilot")
    privilege = @by_privilege.owner_of(reminder) else panic("every reminder has a privilege")
    pending.push(Pending { reminder, pilot, privilege, fires_on })
  }

  pending.sort_by(each => each.fires_on)
  pending
}

// Calls the action of each reminder that's set for today or earlier, earliest first. If some of
// them fail, the rest are still called, and the next call tries those again.
pub fn Tracker.fire_due(edit self, today: Date) fails Undelivered uses tasks {
  var failures = List<Failure>()
  for due in @pending() {
    if due.fires_on > today { break }
    notice = @notice(due, today)
    @reminders.at(due.reminder).fire(notice) catch NotSent { reason } {
      failures.push(Failure { notice, reason })
    }
  }

  if not failures.is_empty() { fail Undelivered { failures } }
}

fn Tracker.notice(self, due: Pending, today: Date) -> Notice {
  lapse_date = @reminders.at(due.reminder).lapse_date else panic("a pending reminder has a date")
  Notice {
    reminder: due.reminder,
    pilot: due.pilot,
    pilot_name: @pilots.at(due.pilot).name,
    privilege: due.privilege,
    privilege_name: @privileges.at(due.privilege).name,
    lapse_date,
    days_left: time.days_between(today, lapse_date),
  }
}

// Returns false if there was no such reminder.
pub fn Tracker.remove_reminder(edit self, reminder: ReminderId) -> Bool {
  _ = @by_pilot.remove_member(reminder)
  _ = @by_privilege.remove_member(reminder)
  @reminders.remove(reminder) is not none
}

// Removes a pilot, with their logbook and reminders. Returns false if there was no such pilot.
pub fn Tracker.remove_pilot(edit self, pilot: PilotId) -> Bool {
  while @by_pilot.members_of(pilot).last() is some(reminder) { _ = @remove_reminder(reminder) }
  @pilots.remove(pilot) is not none
}

// Removes a privilege, with every pilot's reminders for it. The logbooks keep their entries.
// Returns false if there was no such privilege.
pub fn Tracker.remove_privilege(edit self, privilege: PrivilegeId) -> Bool {
  while @by_privilege.members_of(privilege).last() is some(reminder) {
    _ = @remove_reminder(reminder)
  }

  @privileges.remove(privilege) is not none
}
