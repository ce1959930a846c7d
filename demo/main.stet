// A few months at a flying club, in which a late logbook entry heads off a reminder.

import lapse { Entry, Notice, Privilege, Requirement, Tracker }
import runs
import time { Date }

fn date(text: Str) -> Date { Date.parse(text) else panic("the demo's dates are valid") }

fn passengers() -> Privilege {
  landings = Requirement { activities: ["landing", "night landing"], count: 3, window: :days(90) }
  Privilege { name: "passenger currency", requirements: [landings] }
}

fn instrument() -> Privilege {
  approaches = Requirement { activities: ["approach"], count: 6, window: :calendar_months(6) }
  holding = Requirement { activities: ["hold"], count: 1, window: :calendar_months(6) }
  Privilege { name: "instrument currency", requirements: [approaches, holding] }
}

fn tell(address: Str, notice: Notice) {
  days = notice.days_left.with_noun("day", "days")
  Console.print("  to {address}: {notice.privilege_name} lapses in {days}, on {notice.lapse_date}")
}

// A real program would call `fire_due` once a day, with its own local date.
fn pass_days(edit tracker: Tracker, first: Str, last: Str) {
  Console.print("From {first} to {last}:")
  for today in date(first).through(date(last)) { tracker.fire_due(today) }
}

fn run_club() {
  var tracker = Tracker.new()
  privileges = [tracker.add_privilege(passengers()), tracker.add_privilege(instrument())]
  ann = tracker.add_pilot("Ann")
  bo = tracker.add_pilot("Bo")
  for (pilot, address) in [(ann, "ann@club.example"), (bo, "bo@club.example")] {
    for privilege in privileges {
      _ = tracker.add_reminder(pilot, privilege, 14, notice => tell(address, notice))
      _ = tracker.add_reminder(pilot, privilege, 3, notice => tell(address, notice))
    }
  }

  ann_flew = [
    Entry { date: date("2026-10-24"), activity: "landing", count: 3 },
    Entry { date: date("2026-08-15"), activity: "approach", count: 6 },
    Entry { date: date("2026-08-15"), activity: "hold" },
  ]

  bo_flew = [Entry { date: date("2026-10-28"), activity: "landing", count: 4 }]
  tracker.log(ann, ann_flew, date("2027-01-01"))
  tracker.log(bo, bo_flew, date("2027-01-01"))
  pass_days(edit tracker, "2027-01-01", "2027-01-14")

  Console.print("Ann logs three night landings from December, so she isn't reminded on the 19th.")
  late = Entry { date: date("2026-12-20"), activity: "night landing", count: 3 }
  tracker.log(ann, [late], date("2027-01-15"))
  pass_days(edit tracker, "2027-01-15", "2027-03-10")
}

fn main() { runs.keeping(() => run_club()) }
