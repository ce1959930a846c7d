// An operator far larger than a club: 1,000 pilots with 2,000 entries and six reminders each, whose
// late entries arrive one at a time through a year.

import lapse { Entry, Privilege, Requirement, Tracker }
import runs
import time { Date }

const start = Date { year: 2027, month: 1, day: 1 }
const activities: List<Text> = ["landing", "night landing", "approach"]

fn on_day(days: Int) -> Date { start.plus_days(days) else panic("it stays near 2027") }

fn check_notice(notice: lapse.Notice, lead: Int) {
  if notice.days_left != lead { panic("a reminder fired on the wrong day") }
}

fn run_year() {
  var tracker = Tracker.new()
  privileges = activities.map(activity => {
    requirement = Requirement { activities: [activity], count: 3, window: :days(90) }
    tracker.add_privilege(Privilege { name: activity, requirements: [requirement] })
  })

  history = List.filled_by(2000, n => {
    Entry { date: on_day(-(n * 7 % 2000)), activity: activities[n % 3] }
  })

  pilots = List.filled_by(1000, n => tracker.add_pilot("pilot {n}"))
  for pilot in pilots {
    tracker.log(pilot, history, start)
    for privilege in privileges {
      _ = tracker.add_reminder(pilot, privilege, 30, notice => check_notice(notice, 30))
      _ = tracker.add_reminder(pilot, privilege, 7, notice => check_notice(notice, 7))
    }
  }

  if tracker.pending().size != 6000 { panic("every reminder should be pending") }
  for day in 0..365 {
    if day < 200 {
      late = Entry { date: on_day(day - 10), activity: "landing", count: 3 }
      for pilot in pilots[day * 5..day * 5 + 5] { tracker.log(pilot, [late], on_day(day)) }
    }

    tracker.fire_due(on_day(day))
  }

  if not tracker.pending().is_empty() { panic("every reminder should have fired") }
}

fn main() { runs.keeping(() => run_year()) }
