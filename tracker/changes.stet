// The one way in which a tracker changes a logbook, so that the pilot's reminders always follow.

part of lapse

// True if nothing differs from `was` but these pilots' logbooks, and their reminders' lapse dates.
spec fn Tracker.changed_only_logbooks(self, was: Tracker, pilots: [Id<Pilot>]) -> Bool {
  identical(self, Tracker { ..was, pilots: @pilots, reminders: @reminders })
    and (every pilot in pilots {
      @pilots.has(pilot)
        and was.pilots.has(pilot)
        and @pilots.at(pilot).name == was.pilots.at(pilot).name
    })
    and (every other: Id<Pilot> { pilots.has(other) or @keeps_pilot(was, other) })
    and every key: Id<Reminder> {
      if was.by_pilot.owner_of(key) is some(owner) and pilots.has(owner) {
        now = @reminders.at(key)
        identical(now, Reminder { ..was.reminders.at(key), lapse_date: now.lapse_date })
      } else {
        @keeps_reminder(was, key)
      }
    }
}

// True if this is `was`, with the change made to the pilot's logbook. Unless the change can take
// entries away, no lapse date is earlier, and no reminder can repeat a date.
spec fn Tracker.has_applied(self, was: Tracker, pilot: Id<Pilot>, change: Change) -> Bool {
  @changed_only_logbooks(was, [pilot])
    and @pilots.at(pilot).logbook.has_applied(was.pilots.at(pilot).logbook, change)
    and if change.keeps_entries() {
      @lapses_no_earlier_than(was, pilot) and every key: Id<Reminder> { @stays_done(was, key) }
    }
}

// Makes a change that has been checked, and reschedules the pilot's reminders. Returns the
// references that were resent with other entries.
fn Tracker.change_logbook(edit self, pilot: Id<Pilot>, change: Change) -> List<Text> {
  proved require @pilots.has(pilot) and @pilots.at(pilot).logbook.allows(change)

  claim @has_applied(old self, pilot, change)
  claim if change is :add_flights(sent) { @pilots.at(pilot).logbook.disputes_exactly(sent, result) }

  edit logbook = @pilots.at(pilot).logbook
  held = logbook.size()
  disputed = logbook.apply(change)

  // This is only for speed. Rescheduling reads the whole logbook, and resends are common.
  if change.only_adds() and logbook.size() == held { return disputed }

  reschedule(edit @reminders, @by_pilot.members_of(pilot), @by_privilege, @privileges, logbook)
  disputed
}

// Makes a change in the same way, and returns the lapse dates that it changed.
fn Tracker.change_and_report(edit self, pilot: Id<Pilot>, change: Change) -> List<LapseChange> {
  proved require @pilots.has(pilot) and @pilots.at(pilot).logbook.allows(change)

  claim @has_applied(old self, pilot, change)
  claim @reports(result, (old @pilots).at(pilot).logbook, @pilots.at(pilot).logbook)

  // This is only for speed too. It has to come first, since a report reads the whole logbook before
  // the change as well as after it.
  if change is :correct(flight)
      and @pilots.at(pilot).logbook.flights[flight.reference] == flight.entries {
    return []
  }

  before = @lapse_dates(pilot)
  _ = @change_logbook(pilot, change)
  @lapse_changes(before, @lapse_dates(pilot))
}

// True if the reminder is as it was, except that it has the logbook's lapse date.
spec fn is_rescheduled(
  reminders: IdMap<Reminder>,
  was: IdMap<Reminder>,
  key: Id<Reminder>,
  by_privilege: Groups<Privilege, Reminder>,
  privileges: IdMap<Privilege>,
  logbook: Logbook,
) -> Bool {
  reminders.get(key) is some(now)
    and was.get(key) is some(before)
    and identical(now, Reminder { ..before, lapse_date: now.lapse_date })
    and by_privilege.owner_of(key) is some(privilege)
    and privileges.has(privilege)
    and now.lapse_date == logbook.lapse_date(privileges.at(privilege))
}

// Gives the affected reminders the lapse dates of a logbook that has changed. It takes a tracker's
// fields, since the tracker's claims don't hold until it returns.
fn reschedule(
  edit reminders: IdMap<Reminder>,
  affected: [Id<Reminder>],
  by_privilege: Groups<Privilege, Reminder>,
  privileges: IdMap<Privilege>,
  logbook: Logbook,
) {
  proved require every key in affected {
    reminders.has(key)
      and by_privilege.owner_of(key) is some(privilege)
      and privileges.has(privilege)
  }

  claim every key: Id<Reminder> {
    if affected.has(key) {
      is_rescheduled(reminders, old reminders, key, by_privilege, privileges, logbook)
    } else {
      identical(reminders.get(key), (old reminders).get(key))
    }
  }

  for at, reminder in affected {
    invariant every key: Id<Reminder> {
      if affected[..at].has(key) {
        is_rescheduled(reminders, old reminders, key, by_privilege, privileges, logbook)
      } else {
        identical(reminders.get(key), (old reminders).get(key))
      }
    }

    privilege = by_privilege.owner_of(reminder) else panic("every reminder has a privilege")
    reminders.at(reminder).lapse_date = logbook.lapse_date(privileges.at(privilege))
  }
}
