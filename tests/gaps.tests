// Pilots whose entries are too far apart to count together.

import lapse { Entry, PilotId, Privilege, PrivilegeId, Requirement, Tracker }
import runs
import time { Date }
import ./club { Mail, Outbox, day, landings, mail, passengers }

with Mail = Outbox {}

// One pilot, with a reminder 14 days before one privilege lapses.
type Member { tracker: Tracker, pilot: PilotId, privilege: PrivilegeId }

fn Member.new(wanted: Privilege) -> Member {
  var tracker = Tracker.new()
  pilot = tracker.add_pilot("pilot")
  privilege = tracker.add_privilege(wanted)
  _ = tracker.add_reminder(pilot, privilege, 14, mail)
  Member { tracker, pilot, privilege }
}

// Logs the entries, and then fires what's due that day.
fn Member.log(edit self, today: Str, entries: [Entry]) {
  @tracker.log(@pilot, entries, day(today))
  @tracker.fire_due(day(today))
}

fn Member.lapse_date(self) -> Date? { @tracker.lapse_date(@pilot, @privilege) }

fn Member.set_for(self) -> List<Date> { @tracker.pending().map(each => each.fires_on) }

fn dates_sent() -> List<Date> { Mail.sent.map(notice => notice.lapse_date) }

// Bo was reminded of his lapse on 2026-04-01, and has landed once since.
fn lapsed_bo() -> Member {
  var bo = Member.new(passengers())
  bo.log("2026-01-20", ["2026-01-01", "2026-01-10", "2026-01-20"].map(date => landings(date, 1)))
  expect bo.set_for() == [day("2026-03-18")]
  bo.tracker.fire_due(day("2026-03-18"))
  bo.log("2026-06-01", [landings("2026-06-01", 1)])
  expect_only_the_first_lapse(bo)
  bo
}

fn expect_only_the_first_lapse(bo: Member) {
  expect bo.lapse_date() == day("2026-04-01")
  expect bo.set_for() == [] and dates_sent() == [day("2026-04-01")]
}

test "a pilot who was never current has no lapse date, and isn't reminded" {
  runs.keeping(() => {
    var ann = Member.new(passengers())
    ann.log("2026-11-01", ["2026-01-10", "2026-06-01", "2026-11-01"].map(date => landings(date, 1)))
    expect ann.lapse_date() is none
    expect ann.set_for() == [] and dates_sent() == []

    ann.log("2026-11-20", [landings("2026-11-20", 2)])
    expect ann.lapse_date() == day("2027-01-30") and ann.set_for() == [day("2027-01-16")]
  })
}

test "landings after a lapse change nothing until they restore currency" {
  runs.keeping(() => {
    var bo = lapsed_bo()
    bo.log("2026-06-08", [landings("2026-06-08", 1)])
    expect_only_the_first_lapse(bo)

    bo.log("2026-06-15", [landings("2026-06-15", 1)])
    expect bo.lapse_date() == day("2026-08-30") and bo.set_for() == [day("2026-08-16")]
  })
}

test "a late entry can restore currency together with newer ones" {
  runs.keeping(() => {
    var bo = lapsed_bo()
    bo.log("2026-06-08", [landings("2026-06-08", 1)])
    bo.log("2026-06-08", [landings("2026-03-25", 1)])
    expect bo.lapse_date() == day("2026-06-23") and bo.set_for() == [day("2026-06-09")]
  })
}

test "a late entry that lengthens past currency fires the reminder once more" {
  runs.keeping(() => {
    var bo = lapsed_bo()
    bo.log("2026-06-01", [landings("2026-02-01", 1)])
    expect bo.lapse_date() == day("2026-04-10")
    expect bo.set_for() == [] and dates_sent() == [day("2026-04-01"), day("2026-04-10")]
  })
}

test "all requirements have to be met on the same day" {
  instrument = Privilege {
    name: "instrument",
    requirements: [
      Requirement { activities: ["approach"], count: 6, window: :calendar_months(6) },
      Requirement { activities: ["hold"], count: 1, window: :calendar_months(6) },
    ],
  }

  runs.keeping(() => {
    var cy = Member.new(instrument)
    cy.log("2026-12-01", [Entry { date: day("2026-01-15"), activity: "approach", count: 6 }])
    for date in ["2026-12-01", "2026-08-01"] {
      cy.log("2026-12-01", [Entry { date: day(date), activity: "hold" }])
      expect cy.lapse_date() is none
    }

    cy.log("2026-12-01", [Entry { date: day("2026-07-31"), activity: "hold" }])
    expect cy.lapse_date() == day("2026-08-01")
  })
}
