// Calling the actions of the reminders that are due.

part of lapse

// What a reminder's action is told. `days_left` is 0 or less if the privilege has already lapsed.
// `replaces` is the date in the reminder's last delivered notice, if this one's is earlier.
pub data Notice {
  reminder: ReminderId,
  pilot: PilotId,
  pilot_name: Text,
  privilege: PrivilegeId,
  privilege_name: Text,
  lapse_date: Date,
  days_left: Int,
  replaces: Date? = none,
}

// What an action fails with if its notice didn't get through.
pub data NotSent { reason: Text }

pub type Notify = later fn(Notice) fails NotSent

// The reminders whose actions failed in one call of `fire_due`. They're still pending.
pub data Undelivered { failures: List<Failure> }
pub data Failure { notice: Notice, reason: Text }

Undelivered is Shown {
  fn text(self) -> Text {
    lines = @failures.map(Failure { notice, reason } => {
      "couldn't remind {notice.pilot_name} about {notice.privilege_name}: {reason}"
    })

    lines.join("; ")
  }
}

spec fn Reminder.is_due(self, today: Date) -> Bool {
  @is_pending()
    and @lapse_date is some(date)
    and time.epoch_day(date) - time.epoch_day(today) <= @lead
}

spec fn Tracker.is_due(self, key: Id<Reminder>, today: Date) -> Bool {
  @reminders.has(key) and @reminders.at(key).is_due(today)
}

// True if the notice names a reminder and its owners, and tells the truth about them.
spec fn Tracker.is_true_notice(self, notice: Notice, today: Date) -> Bool {
  @has_reminder(notice.reminder)
    and @has_pilot(notice.pilot)
    and @has_privilege(notice.privilege)
    and @by_pilot.owner_of(notice.reminder.key) == notice.pilot.key
    and @by_privilege.owner_of(notice.reminder.key) == notice.privilege.key
    and notice.pilot_name == @pilots.at(notice.pilot.key).name
    and notice.privilege_name == @privileges.at(notice.privilege.key).name
    and notice.lapse_date == @reminders.at(notice.reminder.key).lapse_date
    and notice.days_left == time.epoch_day(notice.lapse_date) - time.epoch_day(today)
    and notice.replaces
      == date_replaced(@reminders.at(notice.reminder.key).fired_for, notice.lapse_date)
}

spec fn date_replaced(last_told: Date?, date: Date) -> Date? {
  told = try last_told
  if time.epoch_day(told) - time.epoch_day(date) > 0 { told } else { none }
}

// True if the notice's reminder is set for no later a day than the other's, and isn't the same one.
spec fn Tracker.may_precede(self, notice: Notice, other: Notice) -> Bool {
  notice.reminder != other.reminder
    and @has_reminder(notice.reminder)
    and @has_reminder(other.reminder)
    and notice.days_left - @reminders.at(notice.reminder.key).lead
      <= other.days_left - @reminders.at(other.reminder.key).lead
}

spec fn was_sent(key: Id<Reminder>) -> Bool {
  any Reminder.fire(_, notice) returned _ { notice.reminder.key == key }
}

// True if the reminder is as it was, except that it has fired for its lapse date if it was sent.
spec fn Tracker.records_sending(self, was: Tracker, key: Id<Reminder>) -> Bool {
  if was_sent(key) {
    was.reminders.get(key) is some(reminder)
      and @reminders.has(key)
      and identical(@reminders.at(key), Reminder { ..reminder, fired_for: reminder.lapse_date })
  } else {
    @keeps_reminder(was, key)
  }
}

spec fn is_true_failure(failure: Failure) -> Bool {
  not was_sent(failure.notice.reminder.key)
    and any Reminder.fire(_, notice) failed problem {
      notice == failure.notice and problem.reason == failure.reason
    }
}

spec fn has_failure_for(key: Id<Reminder>, failures: [Failure]) -> Bool {
  any failure in failures { failure.notice.reminder.key == key }
}

// Calls the action of each reminder that's set for today or earlier, earliest first. If some of
// them fail, the rest are still called, and the next call tries those again.
pub fn Tracker.fire_due(edit self, today: Date) fails Undelivered uses tasks {
  // Nobody is reminded who will still be current when the lead has gone by.
  claim before Reminder.fire(reminder, notice) {
    every day: Date {
      if (old self).is_current_on(notice.pilot, notice.privilege, day) {
        days_between(today, day) < reminder.lead
      }
    }
  }

  // A notice only names the end of currency that the pilot really had.
  claim before Reminder.fire(_, notice) {
    (old self).is_current_on(notice.pilot, notice.privilege, currency.day_before(notice.lapse_date))
  }

  // Only a reminder that's due fires, and it's given its own notice.
  claim before Reminder.fire(reminder, notice) {
    (old self).is_due(notice.reminder.key, today)
      and (old self).is_true_notice(notice, today)
      and identical(reminder, (old @reminders).at(notice.reminder.key))
  }

  // They fire earliest first, and none fires twice.
  claim before Reminder.fire(_, notice) {
    every earlier: Notice {
      if Reminder.fire(notice: earlier) called { (old self).may_precede(earlier, notice) }
    }
  }

  // If no action failed, nothing that's due is left.
  claim if succeeds {
    every reminder: Id<Reminder> {
      if @reminders.has(reminder) { not @reminders.at(reminder).is_due(today) }
    }
  }

  // A reminder whose notice got through records that, and nothing else changes. So one that isn't
  // due is left alone, and one whose action failed stays pending.
  claim identical(self, Tracker { ..old self, reminders: @reminders })
  claim every key: Id<Reminder> { @records_sending(old self, key) }

  // Each due reminder's notice either gets through or is reported, with the action's own reason.
  claim every key: Id<Reminder> {
    (old self).is_due(key, today)
      == (was_sent(key) or (fails Undelivered { failures } and has_failure_for(key, failures)))
  }

  claim if fails Undelivered { failures } {
    not failures.is_empty() and every failure in failures { is_true_failure(failure) }
  }

  var failures = List<Failure>()
  pending = @pending()
  for at, due in pending {
    invariant every reminder: Id<Reminder> {
      if failures.is_empty()
          and @reminders.has(reminder)
          and @reminders.at(reminder).is_due(today) {
        any each in pending[at..] { each.reminder.key == reminder }
      }
    }

    invariant every i in at..pending.size { @keeps_reminder(old self, pending[i].reminder.key) }
    invariant every earlier: Notice {
      if Reminder.fire(notice: earlier) called {
        (old self).is_true_notice(earlier, today)
          and any i in 0..at { pending[i].reminder == earlier.reminder }
      }
    }

    invariant every key: Id<Reminder> { @records_sending(old self, key) }
    invariant every failure in failures { is_true_failure(failure) }
    invariant every i in 0..at {
      key = pending[i].reminder.key
      (old self).is_due(key, today) and (was_sent(key) or has_failure_for(key, failures))
    }

    if due.fires_on > today { break }
    notice = @notice(due, today)
    @reminders.at(due.reminder.key).fire(notice) catch NotSent { reason } {
      failures.push(Failure { notice, reason })
    }
  }

  if not failures.is_empty() { fail Undelivered { failures } }
}

fn Tracker.notice(self, due: Pending, today: Date) -> Notice {
  proved require @is_set_for(due)

  reminder = @reminders.at(due.reminder.key)
  lapse_date = reminder.lapse_date else panic("a pending reminder has a date")
  Notice {
    reminder: due.reminder,
    pilot: due.pilot,
    pilot_name: @pilots.at(due.pilot.key).name,
    privilege: due.privilege,
    privilege_name: @privileges.at(due.privilege.key).name,
    lapse_date,
    days_left: days_between(today, lapse_date),
    replaces: if reminder.fired_for is some(told) and lapse_date < told { told } else { none },
  }
}

fn Reminder.fire(edit self, notice: Notice) fails NotSent {
  claim @fired_for == if succeeds { some(notice.lapse_date) } else { old @fired_for }

  @notify(notice)
  @fired_for = notice.lapse_date
}
