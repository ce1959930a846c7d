import idmap { Id }
import lapse { Count, Entry, Privilege, Requirement, Tracker }
import time { Date }

const today = Date { year: 2027, month: 1, day: 7 }

fn day(text: Str) -> Date { Date.parse(text) else panic("a test's dates are valid") }

fn landings(date: Str, count: Count) -> Entry {
  Entry { date: day(date), activity: "landing", count }
}

fn passengers() -> Privilege {
  Privilege {
    name: "passengers",
    requirements: [Requirement { activities: ["landing"], count: 3, window: :days(90) }],
  }
}

test "a backdated entry extends only its own pilot's privilege" {
  var tracker = Tracker.new()
  ann = tracker.add_pilot("Ann")
  bo = tracker.add_pilot("Bo")
  tracker.log(ann, [landings("2026-10-20", 3), landings("2027-01-07", 1)], today)
  privilege = tracker.add_privilege(passengers())
  expect tracker.lapse_date(ann, privilege) == day("2027-01-18")

  tracker.log(ann, [landings("2026-12-01", 2)], today)
  expect tracker.lapse_date(ann, privilege) == day("2027-03-01")
  expect tracker.lapse_date(bo, privilege) is none
}

test "a batch with an entry in the future is refused whole" {
  var tracker = Tracker.new()
  ann = tracker.add_pilot("Ann")
  privilege = tracker.add_privilege(passengers())
  batch = [landings("2027-01-01", 3), landings("2027-01-08", 1)]
  expect tracker.log(ann, batch, today) fails :entry_in_future(Date { day: 8, .. })
  expect tracker.lapse_date(ann, privilege) is none
}

test "an id that wasn't given out is refused" {
  var tracker = Tracker.new()
  ann = tracker.add_pilot("Ann")
  privilege = tracker.add_privilege(passengers())
  expect tracker.log(Id.from_number(99), [], today) fails :unknown_pilot
  expect tracker.lapse_date(Id.from_number(99), privilege) fails :unknown_pilot
  expect tracker.lapse_date(ann, Id.from_number(99)) fails :unknown_privilege
}
