// Adding, listing and removing reminders, and the day that each is set for.

part of lapse

// `fired_for` is the lapse date in its last notice, so a new lapse date makes it pending again.
pub type Reminder { lead: Days, notify: Notify, lapse_date: LapseDate?, fired_for: Date? }

spec fn Reminder.is_pending(self) -> Bool { @lapse_date is some(date) and @fired_for != date }

// True if the reminder has fired for this lapse date, or now has a later one.
spec fn Reminder.is_done_with(self, date: Date) -> Bool {
  @lapse_date is some(lapse) and (date < lapse or (date == lapse and @fired_for == date))
}

// Returns the day that the reminder is set for, or none if it isn't pending.
fn Reminder.fires_on(self) -> Date? {
  claim (result is not none) == @is_pending()
  claim if result is some(day) and @lapse_date is some(date) { days_between(day, date) == @lead }

  lapse = try @lapse_date
  if @fired_for == lapse { return none }
  lapse.plus_days(-@lead) else panic("a lapse date is more than a lead from the calendar's start")
}

// True if the key finds just what it did in `was`, which may be nothing.
spec fn Tracker.keeps_reminder(self, was: Tracker, key: Id<Reminder>) -> Bool {
  identical(@reminders.get(key), was.reminders.get(key))
    and @by_pilot.owner_of(key) == was.by_pilot.owner_of(key)
    and @by_privilege.owner_of(key) == was.by_privilege.owner_of(key)
}

// Registers a reminder to call `notify` `lead` days before the pilot's privilege lapses, unless
// its last notice named that date. After a restart, pass the lapse date in its last notice as
// `fired_for`, so that the notice isn't sent again.
pub fn Tracker.add_reminder(
  edit self,
  pilot: PilotId,
  privilege: PrivilegeId,
  lead: Days,
  take notify: Notify,
  fired_for: Date? = none,
) -> ReminderId fails Refusal {
  claim never panics
  claim succeeds == (@has_pilot(pilot) and @has_privilege(privilege))
  claim if fails { identical(self, old self) }
  claim if succeeds {
    @has_reminder(result)
      and not (old self).has_reminder(result)
      and @reminders.at(result.key).lead == lead
      and identical(@reminders.at(result.key).notify, notify)
      and @reminders.at(result.key).fired_for == fired_for
      and @by_pilot.owner_of(result.key) == pilot.key
      and @by_privilege.owner_of(result.key) == privilege.key
  }

  claim if succeeds {
    every other: Id<Reminder> { other == result.key or @keeps_reminder(old self, other) }
  }

  claim identical(@pilots, old @pilots) and identical(@privileges, old @privileges)

  lapse_date = @lapse_date(pilot, privilege)
  reminder = @reminders.add(Reminder { lead, notify, lapse_date, fired_for })
  @by_pilot.put(pilot.key, reminder)
  @by_privilege.put(privilege.key, reminder)
  @stamped(:reminder, reminder)
}

pub data Pending { reminder: ReminderId, pilot: PilotId, privilege: PrivilegeId, fires_on: Date }

// True if this names a reminder and its owners, and the day that's its lead before the lapse.
spec fn Tracker.is_set_for(self, pending: Pending) -> Bool {
  key = pending.reminder.key
  @has_reminder(pending.reminder)
    and @has_pilot(pending.pilot)
    and @has_privilege(pending.privilege)
    and @by_pilot.owner_of(key) == pending.pilot.key
    and @by_privilege.owner_of(key) == pending.privilege.key
    and @reminders.at(key).lapse_date is some(lapse)
    and time.epoch_day(pending.fires_on) == time.epoch_day(lapse) - @reminders.at(key).lead
}

// Lists the reminders that are set for a day, earliest first.
pub fn Tracker.pending(self) -> List<Pending> {
  claim never panics
  claim every each in result {
    @is_set_for(each) and @reminders.at(each.reminder.key).is_pending()
  }

  claim result.all_distinct(each => each.reminder)
  claim every j in 0..result.size {
    every i in 0..j { result[i].fires_on <= result[j].fires_on }
  }

  claim every reminder: Id<Reminder> {
    if @reminders.has(reminder) and @reminders.at(reminder).is_pending() {
      any each in result { each.reminder.key == reminder }
    }
  }

  var pending = List<Pending>()
  ids = @reminders.ids()
  for at, reminder in ids {
    invariant every other in ids[..at] {
      if @reminders.at(other).is_pending() {
        any each in pending { each.reminder.key == other }
      }
    }

    invariant every each in pending {
      @is_set_for(each)
        and @reminders.at(each.reminder.key).is_pending()
        and ids[..at].has(each.reminder.key)
    }

    invariant pending.all_distinct(each => each.reminder)

    fires_on = @reminders.at(reminder).fires_on() else continue
    pilot = @by_pilot.owner_of(reminder) else panic("every reminder has a pilot")
    privilege = @by_privilege.owner_of(reminder) else panic("every reminder has a privilege")
    pending.push(Pending {
      reminder: @stamped(:reminder, reminder),
      pilot: @stamped(:pilot, pilot),
      privilege: @stamped(:privilege, privilege),
      fires_on,
    })
  }

  pending.sort_by(each => each.fires_on)
  pending
}

// Returns false if there was no such reminder.
pub fn Tracker.remove_reminder(edit self, reminder: ReminderId) -> Bool {
  claim never panics
  claim result == (old self).has_reminder(reminder)
  claim result or identical(self, old self)
  claim not @has_reminder(reminder)
  claim every other: Id<Reminder> { other == reminder.key or @keeps_reminder(old self, other) }
  claim identical(@pilots, old @pilots) and identical(@privileges, old @privileges)

  key = @find(:reminder, @reminders, reminder) else return false
  @drop_reminder(key)
  true
}

fn Tracker.drop_reminder(edit self, reminder: Id<Reminder>) {
  _ = @by_pilot.remove_member(reminder)
  _ = @by_privilege.remove_member(reminder)
  _ = @reminders.remove(reminder)
}
