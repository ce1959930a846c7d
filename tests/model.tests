// Compares a Tracker with a plain model, which counts entries day by day and stores no lapse date.

import lapse { Entry, PilotId, Privilege, PrivilegeId, ReminderId, Requirement, Tracker, Window }
import runs
import time { Date }
import ./club { Mail, Outbox, mail }

with Mail = Outbox {}

// With few values, random steps often meet.
type Slot = Int where 0 <= it <= 1
type Few = Int where 1 <= it <= 3
type Span = Int where 0 <= it <= 40
type Activity = landing | night | approach
data Need { activity: Activity, other: Activity, count: Few, span: Span, is_in_months: Bool }
data Flight { activity: Activity, count: Few, days_ago: Span }

type Step =
  | log(Slot, Flight, Flight)
  | remind(Slot, Slot, Span)
  | forget(Span)
  | replace_pilot(Slot)
  | replace_privilege(Slot, Need, Need?)
  | wait(Span)
  | restart
  | fire(Slot?)  // Mail to this pilot fails.

data ModelReminder {
  id: ReminderId,
  pilot: Slot,
  privilege: Slot,
  lead: Int,
  told: List<Date> = [],
}

const start = Date { year: 2027, month: 12, day: 20 }

fn shift(date: Date, days: Int) -> Date { date.plus_days(days) else panic("it stays near 2028") }

fn privilege_of(first: Need, second: Need?) -> Privilege {
  var needs: List<Need> = [first]
  if second is some(need) { needs.push(need) }
  requirements = needs.map(need => Requirement {
    activities: [need.activity.name, need.other.name],
    count: need.count,
    window: if need.is_in_months { :calendar_months(need.span % 3) } else { :days(need.span) },
  })

  Privilege { name: "privilege", requirements }
}

fn counts_on(window: Window, flown: Date, day: Date) -> Bool {
  if flown > day { return false }
  match window {
    :days(days) => flown > shift(day, -days)
    :calendar_months(months) => flown.year_month().months_until(day.year_month()) <= months
  }
}

fn is_current(privilege: Privilege, logbook: [Entry], day: Date) -> Bool {
  privilege.requirements.all(need => {
    counted = logbook.filter(entry => {
      need.activities.has(entry.activity) and counts_on(need.window, entry.date, day)
    })

    counted.sum(entry => entry.count) >= need.count
  })
}

fn day_after_last_current(privilege: Privilege, logbook: [Entry]) -> Date? {
  dates = logbook.map(entry => entry.date)
  days = (try dates.min()).through(shift(try dates.max(), 100))  // No window here is that long.
  shift(try days.last_where(day => is_current(privilege, logbook, day)), 1)
}

// A tracker and its model, each with two pilots and two privileges.
type Club {
  tracker: Tracker,
  pilot_ids: List<PilotId>,
  privilege_ids: List<PrivilegeId>,
  today: Date = start,
  logbooks: List<List<Entry>> = [[], []],
  privileges: List<Privilege>,
  reminders: List<ModelReminder> = [],

  // Ids that were removed, or were given out before a restart.
  stale_pilots: List<PilotId> = [],
  stale_privileges: List<PrivilegeId> = [],
  stale_reminders: List<ReminderId> = [],
}

// Each pilot starts with a reminder for each privilege, so that short runs have some to fire.
fn Club.new(one: Need, other: Need, lead: Span) -> Club {
  var tracker = Tracker.new()
  privileges: List<Privilege> = [privilege_of(one, none), privilege_of(other, one)]
  pilot_ids = ["0", "1"].map(name => tracker.add_pilot(name))
  privilege_ids = privileges.map(privilege => tracker.add_privilege(privilege))
  var club = Club { tracker, pilot_ids, privilege_ids, privileges }
  for pilot in 0..2 {
    for privilege in 0..2 { club.take_step(:remind(pilot, privilege, lead)) }
  }

  club
}

// Returns the lapse dates by pilot, and then by privilege.
fn Club.lapse_dates(self) -> List<List<Date?>> {
  @logbooks.map(logbook => @privileges.map(privilege => day_after_last_current(privilege, logbook)))
}

fn Club.take_step(edit self, step: Step) {
  was = copy @reminders
  match step {
    :log(pilot, one, other) => {
      entries = [one, other].map(Flight { activity, count, days_ago } => {
        Entry { date: shift(@today, -days_ago), activity: activity.name, count }
      })

      @tracker.log(@pilot_ids[pilot], entries, @today)
      @logbooks[pilot].extend(entries)
    }
    :remind(pilot, privilege, lead) => {
      id = @tracker.add_reminder(@pilot_ids[pilot], @privilege_ids[privilege], lead, mail)
      @reminders.push(ModelReminder { id, pilot, privilege, lead })
    }
    :forget(at) => {
      if at < @reminders.size { expect @tracker.remove_reminder(@reminders.remove(at).id) }
    }
    :replace_pilot(pilot) => {
      expect @tracker.remove_pilot(@pilot_ids[pilot])
      @stale_pilots.push(@pilot_ids[pilot])
      @pilot_ids[pilot] = @tracker.add_pilot("{pilot}")
      @logbooks[pilot].clear()
      @reminders.retain(reminder => reminder.pilot != pilot)
    }
    :replace_privilege(privilege, first, second) => {
      expect @tracker.remove_privilege(@privilege_ids[privilege])
      @stale_privileges.push(@privilege_ids[privilege])
      @privileges[privilege] = privilege_of(first, second)
      @privilege_ids[privilege] = @tracker.add_privilege(@privileges[privilege])
      @reminders.retain(reminder => reminder.privilege != privilege)
    }
    :wait(days) => @today = shift(@today, days)
    :restart => @restart()
    :fire(unreachable) => @fire(unreachable)
  }

  for gone in was {
    if not @reminders.any(reminder => reminder.id == gone.id) { @stale_reminders.push(gone.id) }
  }
}

// Rebuilds the tracker as README.md says to. The model remembers every notice, not just the last.
fn Club.restart(edit self) {
  @stale_pilots.extend(@pilot_ids)
  @stale_privileges.extend(@privilege_ids)
  @tracker = Tracker.new()
  for slot in 0..2 {
    @pilot_ids[slot] = @tracker.add_pilot("{slot}")
    @privilege_ids[slot] = @tracker.add_privilege(@privileges[slot])
    @tracker.log(@pilot_ids[slot], @logbooks[slot], @today)
  }

  for edit reminder in @reminders {
    pilot = @pilot_ids[reminder.pilot]
    privilege = @privilege_ids[reminder.privilege]
    reminder.id = @tracker.add_reminder(pilot, privilege, reminder.lead, mail, reminder.told.last())
  }
}

fn Club.try_stale_ids(edit self) {
  for pilot in @stale_pilots {
    expect @tracker.log(pilot, [], @today) fails :unknown_pilot
    expect not @tracker.remove_pilot(pilot)
  }

  for privilege in @stale_privileges {
    expect @tracker.add_reminder(@pilot_ids[0], privilege, 0, mail) fails :unknown_privilege
    expect not @tracker.remove_privilege(privilege)
  }

  for reminder in @stale_reminders { expect not @tracker.remove_reminder(reminder) }
}

fn Club.fire(edit self, unreachable: Slot?) {
  var to_send = Set<(ReminderId, Date)>(), to_fail = Set<ReminderId>()
  lapse_dates = @lapse_dates()
  for at in 0..@reminders.size {
    reminder = copy @reminders[at]
    lapse = lapse_dates[reminder.pilot][reminder.privilege] else continue
    horizon = shift(@today, reminder.lead)
    if is_current(@privileges[reminder.privilege], @logbooks[reminder.pilot], horizon) { continue }
    if reminder.told.has(lapse) { continue }
    if unreachable == reminder.pilot {
      to_fail.add(reminder.id)
    } else {
      to_send.add((reminder.id, lapse))
      @reminders[at].told.push(lapse)
    }
  }

  Mail.sent = []
  Mail.unreachable = if unreachable is some(pilot) { ["{pilot}"] } else { [] }
  var failed = Set<ReminderId>()
  @tracker.fire_due(@today) catch problem {
    failed = Set.of(problem.failures.map(failure => failure.notice.reminder))
  }

  expect Set.of(Mail.sent.map(notice => (notice.reminder, notice.lapse_date))) == to_send
  expect Mail.sent.size == to_send.size and failed == to_fail
}

fn Club.compare_pending(self) {
  var expected = Set<lapse.Pending>()
  lapse_dates = @lapse_dates()
  for reminder in @reminders {
    pilot = @pilot_ids[reminder.pilot]
    privilege = @privilege_ids[reminder.privilege]
    lapse_date = lapse_dates[reminder.pilot][reminder.privilege]
    expect @tracker.lapse_date(pilot, privilege) == lapse_date
    if lapse_date is some(date) and not reminder.told.has(date) {
      fires_on = shift(date, -reminder.lead)
      expected.add(lapse.Pending { reminder: reminder.id, pilot, privilege, fires_on })
    }
  }

  pending = @tracker.pending()
  expect Set.of(pending) == expected and pending.size == expected.size
  expect pending.map(each => each.fires_on).is_sorted()
}

test "a tracker agrees with the model" (one: Need, other: Need, lead: Span, steps: List<Step>) {
  runs.keeping(() => {
    var club = Club.new(one, other, lead)
    for step in steps {
      club.take_step(step)
      club.try_stale_ids()
      club.compare_pending()
    }

    club.fire(none)
  })
}
