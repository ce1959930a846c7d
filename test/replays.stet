// A booking system replays a pilot's flights, one to a call. The clock is only real in a script.

import lapse { Entry, Flight, PilotId, Privilege, PrivilegeId, Requirement, Tracker }
import random
import runs
import time { Date }

const today = Date { year: 2027, month: 1, day: 7 }

fn check(what: Str, holds: Bool) {
  if not holds { panic("wrong answer for {what}") }
}

fn flight(days_ago: Int, count: lapse.Count = 1) -> Flight {
  date = today.plus_days(-days_ago) else panic("it stays after the year 1700")
  Flight { reference: "booking {days_ago}", entries: [Entry { date, activity: "landing", count }] }
}

fn ignore(_notice: lapse.Notice) {}

type Replay { tracker: Tracker, cy: PilotId, passengers: PrivilegeId }

// Cy has these flights, six privileges and twelve reminders.
fn Replay.new(flights: [Flight]) -> Replay {
  var tracker = Tracker.new()
  cy = tracker.add_pilot("Cy")
  windows: List<lapse.Days> = [90, 30, 60, 120, 180, 365]
  privileges = windows.map(days => {
    requirement = Requirement { activities: ["landing"], count: 3, window: :days(days) }
    tracker.add_privilege(Privilege { name: "{days} days", requirements: [requirement] })
  })

  for privilege in privileges {
    for lead in [14, 3] { _ = tracker.add_reminder(cy, privilege, lead, ignore) }
  }

  check("new flights", tracker.log_flights(cy, flights, today).is_empty())
  Replay { tracker, cy, passengers: privileges[0] }
}

fn Replay.send(edit self, flights: [Flight]) -> List<Text> {
  @tracker.log_flights(@cy, flights, today)
}

fn Replay.check_lapse_date(self) {
  lapse_date = @tracker.lapse_date(@cy, @passengers)
  check("the lapse date", lapse_date == Date { year: 2027, month: 4, day: 4 })
}

// Makes 10,000 calls, and stops as soon as they've taken a second.
fn check_time<E>(what: Str, call: fn(Int) fails E) {
  start = Clock.monotonic()
  for n in 0..10_000 {
    call(n)
    if Clock.monotonic() - start >= 1s { panic("a second was only enough for {n} {what}") }
  }
}

fn replay_in_any_order() {
  var rng = random.new(1), flights = List.filled_by(10_000, n => flight(n + 1))
  rng.shuffle(edit flights)
  var replay = Replay.new(flights)
  replay.check_lapse_date()

  rng.shuffle(edit flights)
  check_time("resends", n => check("a resend", replay.send([flights[n]]).is_empty()))
  replay.check_lapse_date()

  check("a resend with two landings", replay.send([flight(1, 2)]) == ["booking 1"])
  replay.check_lapse_date()
}

// These wouldn't end in time if they read or copied the logbook, for any purpose.
fn change_nothing_in_a_long_logbook() {
  flights = List.filled_by(100_000, n => flight(n + 1))
  var replay = Replay.new(flights)
  check_time("resends", n => check("a resend", replay.send([flights[n * 10]]).is_empty()))
  check_time("disputes", n => check("a dispute", replay.send([flight(n * 10 + 1, 2)]).size == 1))
  check_time("calls with no flights", _ => check("no flights", replay.send([]).is_empty()))
  check_time("calls with no entries", _ => replay.tracker.log(replay.cy, [], today))
  check_time("corrections to the same entries", n => {
    changes = replay.tracker.correct_flight(replay.cy, flights[n * 10], today)
    check("a correction", changes.is_empty())
  })

  replay.check_lapse_date()
}

fn main() {
  runs.keeping(() => {
    replay_in_any_order()
    change_nothing_in_a_long_logbook()
  })
}
