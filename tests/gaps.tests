// Pilots whose entries are too far apart to count together.

import lapse { Entry, PilotId, Privilege, Requirement }
import runs
import time { Date }
import ./club { Airfield, Mail, Outbox, day, landings, mail }

with Mail = Outbox {}

fn Airfield.log_and_fire(edit self, pilot: PilotId, date: Str, entries: [Entry]) {
  @tracker.log(pilot, entries, day(date))
  @tracker.fire_due(day(date))
}

fn one_landing_on(dates: [Str]) -> List<Entry> { dates.map(date => landings(date, 1)) }

fn dates_sent() -> List<Date> { Mail.sent.map(notice => notice.lapse_date) }

// Bo was reminded of his lapse on 2026-04-01, and has landed once since.
fn lapsed_bo() -> (Airfield, PilotId) {
  var club = Airfield.new()
  bo = club.enroll("Bo")
  club.log_and_fire(bo, "2026-01-20", one_landing_on(["2026-01-01", "2026-01-10", "2026-01-20"]))
  expect club.set_for(bo) == [day("2026-03-18")]
  club.tracker.fire_due(day("2026-03-18"))
  club.log_and_fire(bo, "2026-06-01", [landings("2026-06-01", 1)])
  expect_only_the_first_lapse(club, bo)
  (club, bo)
}

fn expect_only_the_first_lapse(club: Airfield, bo: PilotId) {
  expect club.lapse_date(bo) == day("2026-04-01")
  expect club.set_for(bo) == [] and dates_sent() == [day("2026-04-01")]
}

test "a pilot who was never current has no lapse date, and isn't reminded" {
  runs.keeping(() => {
    var club = Airfield.new()
    ann = club.enroll("Ann")
    club.log_and_fire(ann, "2026-11-01", one_landing_on(["2026-01-10", "2026-06-01", "2026-11-01"]))
    expect club.lapse_date(ann) is none
    expect club.set_for(ann) == [] and dates_sent() == []

    club.log_and_fire(ann, "2026-11-20", [landings("2026-11-20", 2)])
    expect club.lapse_date(ann) == day("2027-01-30") and club.set_for(ann) == [day("2027-01-16")]
  })
}

test "landings after a lapse change nothing until they restore currency" {
  runs.keeping(() => {
    var (club, bo) = lapsed_bo()
    club.log_and_fire(bo, "2026-06-08", [landings("2026-06-08", 1)])
    expect_only_the_first_lapse(club, bo)

    club.log_and_fire(bo, "2026-06-15", [landings("2026-06-15", 1)])
    expect club.lapse_date(bo) == day("2026-08-30") and club.set_for(bo) == [day("2026-08-16")]
  })
}

test "a late entry can restore currency together with newer ones" {
  runs.keeping(() => {
    var (club, bo) = lapsed_bo()
    club.log_and_fire(bo, "2026-06-08", [landings("2026-06-08", 1)])
    club.log_and_fire(bo, "2026-06-08", [landings("2026-03-25", 1)])
    expect club.lapse_date(bo) == day("2026-06-23") and club.set_for(bo) == [day("2026-06-09")]
  })
}

test "a late entry that lengthens past currency fires the reminder once more" {
  runs.keeping(() => {
    var (club, bo) = lapsed_bo()
    club.log_and_fire(bo, "2026-06-01", [landings("2026-02-01", 1)])
    expect club.lapse_date(bo) == day("2026-04-10")
    expect club.set_for(bo) == [] and dates_sent() == [day("2026-04-01"), day("2026-04-10")]
  })
}

test "all requirements have to be met on the same day" {
  instrument = Privilege {
    name: "instrument",
    requirements: [
      Requirement { activities: ["approach"], count: 6, window: :calendar_months(6) },
      Requirement { activities: ["hold"], count: 1, window: :calendar_months(6) },
    ],
  }

  runs.keeping(() => {
    var club = Airfield.new()
    cy = club.enroll("Cy", leads: [])
    privilege = club.tracker.add_privilege(instrument)
    _ = club.tracker.add_reminder(cy, privilege, 14, mail)
    approaches = Entry { date: day("2026-01-15"), activity: "approach", count: 6 }
    club.log_and_fire(cy, "2026-12-01", [approaches])
    for date in ["2026-12-01", "2026-08-01"] {
      club.log_and_fire(cy, "2026-12-01", [Entry { date: day(date), activity: "hold" }])
      expect club.tracker.lapse_date(cy, privilege) is none
    }

    club.log_and_fire(cy, "2026-12-01", [Entry { date: day("2026-07-31"), activity: "hold" }])
    expect club.tracker.lapse_date(cy, privilege) == day("2026-08-01")
  })
}
