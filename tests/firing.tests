import lapse { Notice, NotSent, PilotId, PrivilegeId, Tracker }
import runs
import tasks
import ./club { Mail, Outbox, day, landings, mail, passengers, today }

with Mail = Outbox {}

// The pilot's privilege lapses on 2027-01-18.
fn enroll(edit tracker: Tracker, name: Str) -> (PilotId, PrivilegeId) {
  pilot = tracker.add_pilot(name)
  tracker.log(pilot, [landings("2026-10-20", 3)], today)
  (pilot, tracker.add_privilege(passengers()))
}

test "a reminder fires on its day, and only once" {
  runs.keeping(() => {
    var tracker = Tracker.new()
    (pilot, privilege) = enroll(edit tracker, "Ann")
    reminder = tracker.add_reminder(pilot, privilege, 7, mail)
    tracker.fire_due(day("2027-01-10"))
    expect Mail.sent == []

    notice = Notice {
      reminder,
      pilot,
      pilot_name: "Ann",
      privilege,
      privilege_name: "passengers",
      lapse_date: day("2027-01-18"),
      days_left: 7,
    }

    for date in ["2027-01-11", "2027-01-11", "2027-01-12", "2028-01-01"] {
      tracker.fire_due(day(date))
      expect Mail.sent == [notice] and tracker.pending() == []
    }
  })
}

test "a late entry that restores currency stops a reminder that was overdue" {
  runs.keeping(() => {
    var tracker = Tracker.new()
    (pilot, privilege) = enroll(edit tracker, "Ann")
    _ = tracker.add_reminder(pilot, privilege, 7, mail)
    tracker.log(pilot, [landings("2027-01-02", 3)], day("2027-01-20"))
    tracker.fire_due(day("2027-01-20"))
    expect Mail.sent == []
    expect tracker.pending().map(each => each.fires_on) == [day("2027-03-26")]
  })
}

test "a reminder that has fired is set again only by a new lapse date" {
  runs.keeping(() => {
    var tracker = Tracker.new()
    (pilot, privilege) = enroll(edit tracker, "Ann")
    _ = tracker.add_reminder(pilot, privilege, 14, mail)
    tracker.fire_due(today)
    tracker.log(pilot, [landings("2027-01-02", 2)], today)
    expect tracker.pending() == []

    tracker.log(pilot, [landings("2027-01-02", 1)], today)
    tracker.fire_due(day("2027-03-19"))
    expect Mail.sent.map(notice => notice.lapse_date) == [day("2027-01-18"), day("2027-04-02")]
  })
}

test "reminders that were missed fire late, earliest first" {
  runs.keeping(() => {
    var tracker = Tracker.new()
    (pilot, privilege) = enroll(edit tracker, "Ann")
    last = tracker.add_reminder(pilot, privilege, 0, mail)
    first = tracker.add_reminder(pilot, privilege, 30, mail)
    tracker.fire_due(day("2027-01-20"))
    expect Mail.sent.map(notice => (notice.reminder, notice.days_left)) == [(first, -2), (last, -2)]
  })
}

test "an action that fails holds up no other, and is tried again" {
  runs.keeping(() => {
    var tracker = Tracker.new()
    for name in ["Ann", "Bo"] {
      (pilot, privilege) = enroll(edit tracker, name)
      _ = tracker.add_reminder(pilot, privilege, 14, mail)
    }

    Mail.unreachable = ["Ann"]
    var message = ""
    tracker.fire_due(today) catch problem { message = "{problem}" }
    expect message == "couldn't remind Ann about passengers: mailbox full"
    expect Mail.sent.map(notice => notice.pilot_name) == ["Bo"]

    Mail.unreachable = []
    tracker.fire_due(today)
    expect Mail.sent.map(notice => notice.pilot_name) == ["Bo", "Ann"]
  })
}

fn bounce(notice: Notice, reason: Str) fails NotSent {
  mail(notice)
  fail NotSent { reason }
}

test "each call tries a failing action once, and reports that action's own reason" {
  runs.keeping(() => {
    var tracker = Tracker.new()
    (pilot, privilege) = enroll(edit tracker, "Ann")
    second = tracker.add_reminder(pilot, privilege, 14, notice => bounce(notice, "no signal"))
    first = tracker.add_reminder(pilot, privilege, 30, notice => bounce(notice, "bounced"))
    for _ in 0..2 {
      var message = ""
      tracker.fire_due(today) catch problem { message = "{problem}" }
      expect message.split_text("; ").list() == [
        "couldn't remind Ann about passengers: bounced",
        "couldn't remind Ann about passengers: no signal",
      ]
    }

    expect Mail.sent.map(notice => notice.reminder) == [first, second, first, second]
  })
}

test "a notice from before a restart isn't sent again" {
  runs.keeping(() => {
    var tracker = Tracker.new()
    (pilot, privilege) = enroll(edit tracker, "Ann")
    _ = tracker.add_reminder(pilot, privilege, 14, mail, fired_for: day("2027-01-18"))
    stale = tracker.add_reminder(pilot, privilege, 14, mail, fired_for: day("2026-11-30"))
    tracker.fire_due(today)
    expect Mail.sent.map(notice => notice.reminder) == [stale]
  })
}

test "a notice from before a restart isn't sent again if the logbook is replayed afterward" {
  runs.keeping(() => {
    var tracker = Tracker.new()
    pilot = tracker.add_pilot("Ann")
    privilege = tracker.add_privilege(passengers())
    _ = tracker.add_reminder(pilot, privilege, 14, mail, fired_for: day("2027-01-18"))
    for date in ["2026-08-01", "2026-10-20"] { tracker.log(pilot, [landings(date, 3)], today) }
    tracker.fire_due(today)
    expect Mail.sent == [] and tracker.pending() == []
  })
}

fn slow_mail(notice: Notice) fails NotSent {
  if tasks.sleep(10s) is not :woke { fail NotSent { reason: "out of time" } }
  mail(notice)
}

test "actions can wait, and a deadline leaves the rest pending" {
  runs.keeping(() => {
    var tracker = Tracker.new()
    (pilot, privilege) = enroll(edit tracker, "Ann")
    reminders = [30, 20, 14].map(lead => tracker.add_reminder(pilot, privilege, lead, slow_mail))
    expect tasks.within(15s, () => tracker.fire_due(today)) fails lapse.Undelivered { .. }
    expect tracker.pending().map(each => each.reminder) == reminders[1..]

    tracker.fire_due(today)
    expect Mail.sent.map(notice => notice.reminder) == reminders
  })
}

test "trackers that are kept in a list each remember what they sent" {
  runs.keeping(() => {
    var trackers = List<Tracker>()
    for name in ["Ann", "Bo"] {
      var tracker = Tracker.new()
      (pilot, privilege) = enroll(edit tracker, name)
      _ = tracker.add_reminder(pilot, privilege, 14, mail)
      trackers.push(tracker)
    }

    edit first = trackers[0]
    first.fire_due(today)
    for edit tracker in trackers { tracker.fire_due(day("2027-01-08")) }
    expect Mail.sent.map(notice => (notice.pilot_name, notice.days_left))
      == [("Ann", 11), ("Bo", 10)]
  })
}
