// Firing reminders. A pilot who has flight A lapses on 2027-01-18.

import lapse { Notice, NotSent, Tracker }
import runs
import tasks
import ./club {
  Airfield, Mail, Outbox, day, flight_a, landings, mail, open_airfield, three_pilots, today,
}

with Mail = Outbox {}

test "a reminder fires on its day, and only once" {
  runs.keeping(() => {
    var club = Airfield.new()
    ann = club.enroll("Ann", [flight_a()], leads: [])
    reminder = club.remind(ann, 7)
    club.tracker.fire_due(day("2027-01-10"))
    expect Mail.sent == []

    notice = Notice {
      reminder,
      pilot: ann,
      pilot_name: "Ann",
      privilege: club.passengers,
      privilege_name: "passengers",
      lapse_date: day("2027-01-18"),
      days_left: 7,
    }

    for date in ["2027-01-11", "2027-01-11", "2027-01-12", "2028-01-01"] {
      club.tracker.fire_due(day(date))
      expect Mail.sent == [notice] and club.tracker.pending() == []
    }
  })
}

test "a late entry that restores currency stops a reminder that was overdue" {
  runs.keeping(() => {
    var club = Airfield.new()
    ann = club.enroll("Ann", [flight_a()], leads: [7])
    club.tracker.log(ann, [landings("2027-01-02", 3)], day("2027-01-20"))
    club.tracker.fire_due(day("2027-01-20"))
    expect Mail.sent == []
    expect club.tracker.pending().map(each => each.fires_on) == [day("2027-03-26")]
  })
}

test "a reminder that has fired is set again only by a new lapse date" {
  runs.keeping(() => {
    var (club, ann) = open_airfield()
    club.tracker.fire_due(today)
    club.tracker.log(ann, [landings("2027-01-02", 2)], today)
    expect club.tracker.pending() == []

    club.tracker.log(ann, [landings("2027-01-02", 1)], today)
    club.tracker.fire_due(day("2027-03-19"))
    expect Mail.sent.map(notice => notice.lapse_date) == [day("2027-01-18"), day("2027-04-02")]
  })
}

test "reminders that were missed fire late, earliest first" {
  runs.keeping(() => {
    var club = Airfield.new()
    ann = club.enroll("Ann", [flight_a()], leads: [])
    last = club.remind(ann, 0)
    first = club.remind(ann, 30)
    club.tracker.fire_due(day("2027-01-20"))
    expect Mail.sent.map(notice => (notice.reminder, notice.days_left)) == [(first, -2), (last, -2)]
  })
}

test "a firing that's given too late a date sends notices early, and they aren't sent again" {
  runs.keeping(() => {
    var (club, ann, bo, _) = three_pilots()
    expect club.fire("2027-03-19")
      == [(bo, day("2027-01-30"), -48, none), (ann, day("2027-04-02"), 14, none)]
    for date in ["2027-01-07", "2027-01-16", "2027-03-19"] { expect club.fire(date) == [] }
  })
}

test "an action that fails holds up no other, and is tried again" {
  runs.keeping(() => {
    var club = Airfield.new()
    for name in ["Ann", "Bo"] { _ = club.enroll(name, [flight_a()]) }

    Mail.unreachable = ["Ann"]
    var message = ""
    club.tracker.fire_due(today) catch problem { message = "{problem}" }
    expect message == "couldn't remind Ann about passengers: mailbox full"
    expect Mail.sent.map(notice => notice.pilot_name) == ["Bo"]

    Mail.unreachable = []
    club.tracker.fire_due(today)
    expect Mail.sent.map(notice => notice.pilot_name) == ["Bo", "Ann"]
  })
}

fn bounce(notice: Notice, reason: Str) fails NotSent {
  mail(notice)
  fail NotSent { reason }
}

test "each call tries a failing action once, and reports that action's own reason" {
  runs.keeping(() => {
    var club = Airfield.new()
    ann = club.enroll("Ann", [flight_a()], leads: [])
    privilege = club.passengers
    second = club.tracker.add_reminder(ann, privilege, 14, notice => bounce(notice, "no signal"))
    first = club.tracker.add_reminder(ann, privilege, 30, notice => bounce(notice, "bounced"))
    for _ in 0..2 {
      var message = ""
      club.tracker.fire_due(today) catch problem { message = "{problem}" }
      expect message.split_text("; ").list() == [
        "couldn't remind Ann about passengers: bounced",
        "couldn't remind Ann about passengers: no signal",
      ]
    }

    expect Mail.sent.map(notice => notice.reminder) == [first, second, first, second]
  })
}

fn slow_mail(notice: Notice) fails NotSent {
  if tasks.sleep(10s) is not :woke { fail NotSent { reason: "out of time" } }
  mail(notice)
}

test "actions can wait, and a deadline leaves the rest pending" {
  runs.keeping(() => {
    var club = Airfield.new()
    ann = club.enroll("Ann", [flight_a()], leads: [])
    reminders =
      [30, 20, 14].map(lead => club.tracker.add_reminder(ann, club.passengers, lead, slow_mail))
    expect tasks.within(15s, () => club.tracker.fire_due(today)) fails lapse.Undelivered { .. }
    expect club.tracker.pending().map(each => each.reminder) == reminders[1..]

    club.tracker.fire_due(today)
    expect Mail.sent.map(notice => notice.reminder) == reminders
  })
}

test "trackers that are kept in a list each remember what they sent" {
  runs.keeping(() => {
    var trackers = List<Tracker>()
    for name in ["Ann", "Bo"] {
      var club = Airfield.new()
      _ = club.enroll(name, [flight_a()])
      trackers.push(take club.tracker)
    }

    edit first = trackers[0]
    first.fire_due(today)
    for edit tracker in trackers { tracker.fire_due(day("2027-01-08")) }
    expect Mail.sent.map(notice => (notice.pilot_name, notice.days_left))
      == [("Ann", 11), ("Bo", 10)]
  })
}
