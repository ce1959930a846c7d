// A pilot with 100,000 flights, which are logged, resent, disputed, corrected and moved. It
// wouldn't end in time if any of those were quadratic.

import lapse { Entry, Flight, LapseChange, Privilege, Requirement, Tracker }
import runs
import time { Date }

const today = Date { year: 2027, month: 1, day: 7 }
const size = 100_000
const activities: List<Text> = ["landing", "night landing", "approach"]

fn on_day(days: Int) -> Date {
  today.plus_days(days) else panic("it stays after the year 1900")
}

fn check(what: Str, holds: Bool) {
  if not holds { panic("wrong answer for {what}") }
}

fn flight(n: Int) -> Flight {
  date = on_day(-10 - n * 7 % 20_000)
  Flight { reference: "booking {n}", entries: activities.map(activity => Entry { date, activity }) }
}

fn ignore(_notice: lapse.Notice) {}

fn run() {
  var tracker = Tracker.new()
  ann = tracker.add_pilot("Ann")
  privileges = activities.map(activity => {
    requirement = Requirement { activities: [activity], count: 3, window: :days(90) }
    tracker.add_privilege(Privilege { name: activity, requirements: [requirement] })
  })

  for privilege in privileges {
    for lead in [30, 7] { _ = tracker.add_reminder(ann, privilege, lead, ignore) }
  }

  flights = List.filled_by(size, flight)
  check("new flights", tracker.log_flights(ann, flights, today).is_empty())
  reordered = flights.map(each => Flight { ..each, entries: each.entries.reversed() })
  check("resent flights", tracker.log_flights(ann, reordered, today).is_empty())
  altered = flights.map(each => Flight {
    ..each,
    entries: each.entries.map(entry => Entry { ..entry, count: 2 }),
  })

  check("disputed flights", tracker.log_flights(ann, altered, today).size == size)
  check("the list of flights", tracker.flights(ann) == flights)

  long = Flight {
    ..flights[0],
    entries: List.filled(size, Entry { date: today, activity: "landing" }),
  }

  extended = LapseChange { privilege: privileges[0], before: on_day(80), after: on_day(90) }
  check("a correction", tracker.correct_flight(ann, long, today) == [extended])
  short_resends = List.filled(size, flights[0])
  check(
    "resends of a long flight",
    tracker.log_flights(ann, short_resends, today) == [long.reference],
  )

  bo = tracker.add_pilot("Bo")
  _ = tracker.log_flights(bo, flights[1..], today)
  listed = flights[1..] + [long]
  for (from, to) in [(ann, bo), (bo, ann)] {
    changes = tracker.move_flight(from, long.reference, to)
    lost = changes.filter(change => change.pilot == from).map(change => change.after)
    gained = changes.filter(change => change.pilot == to).map(change => change.after)
    check("a move", lost == [on_day(80)] and gained == [on_day(90)])
    check("the flights after a move", tracker.flights(to) == listed)
  }
}

fn main() { runs.keeping(() => run()) }
