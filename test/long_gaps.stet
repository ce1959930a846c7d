// Logbooks of a million entries, whose pilots were only current at the very start. The search for a
// lapse date has to go back through all of them, and wouldn't end in time if it were quadratic.

import lapse { Entry, Privilege, Requirement, Tracker }
import time { Date }

const start = Date { year: 1000, month: 1, day: 1 }
const size = 1_000_000

fn on_day(days: Int) -> Date {
  start.plus_days(days) else panic("it stays before the year 4000")
}

// The logbook has one entry a day, of each activity in turn, and one more for the first day.
fn check(privilege: Privilege, activities: [Text], extra: Str, expected: Date) {
  var logbook = List.filled_by(size, n => {
    day = n * 7 % size
    Entry { date: on_day(day), activity: activities[day % activities.size] }
  })

  logbook.push(Entry { date: start, activity: extra })

  var tracker = Tracker.new()
  pilot = tracker.add_pilot("Ann")
  tracker.log(pilot, logbook, on_day(size))
  if tracker.lapse_date(pilot, tracker.add_privilege(privilege)) != expected {
    panic("the lapse date for {privilege.name} is wrong")
  }
}

fn main() {
  landings = Requirement { activities: ["landing"], count: 36_501, window: :days(36_500) }
  one_short = Privilege { name: "always one short", requirements: [landings] }
  check(one_short, ["landing"], "landing", on_day(36_500))

  approach = Requirement { activities: ["approach"], count: 1, window: :days(1) }
  hold = Requirement { activities: ["hold"], count: 1, window: :days(1) }
  in_turn = Privilege { name: "requirements met in turn", requirements: [approach, hold] }
  check(in_turn, ["approach", "hold"], "hold", on_day(1))
}
