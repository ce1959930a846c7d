// What the tests share.

import bytes { Bytes }
import json { Json }
import lapse {
  Count, Days, Entry, Flight, LapseChange, Notice, NotSent, PilotId, PilotLapseChange, Privilege,
  PrivilegeId, ReminderId, Requirement, Tracker,
}
import time { Date }

pub const today = Date { year: 2027, month: 1, day: 7 }

pub fn day(text: Str) -> Date { Date.parse(text) else panic("a test's dates are valid") }

pub fn landings(date: Str, count: Count) -> Entry {
  Entry { date: day(date), activity: "landing", count }
}

pub fn night_landings(date: Str, count: Count) -> Entry {
  Entry { date: day(date), activity: "night landing", count }
}

pub fn passengers() -> Privilege {
  needed = Requirement { activities: ["landing", "night landing"], count: 3, window: :days(90) }
  Privilege { name: "passengers", requirements: [needed] }
}

pub fn night_passengers() -> Privilege {
  needed = Requirement { activities: ["night landing"], count: 3, window: :days(90) }
  Privilege { name: "night", requirements: [needed] }
}

pub port Mail {
  send(notice: Notice) -> Bool
}

// Keeps the notices that got through. It refuses those for the pilots in `unreachable`.
pub shared type Outbox { pub sent: List<Notice> = [], pub unreachable: List<Text> = [] }

pub Outbox is Mail {
  fn send(edit self, notice: Notice) -> Bool {
    if @unreachable.has(notice.pilot_name) { return false }
    @sent.push(notice)
    true
  }
}

with Mail = Outbox {}

pub fn mail(notice: Notice) fails NotSent {
  if not Mail.send(notice) { fail NotSent { reason: "mailbox full" } }
}

pub fn flight_a() -> Flight {
  Flight { reference: "A", entries: [landings("2026-10-20", 3)] }
}

pub fn flight_b(count: Count) -> Flight {
  Flight { reference: "B", entries: [landings("2027-01-02", count)] }
}

pub fn flight_c() -> Flight {
  Flight { reference: "C", entries: [landings("2026-11-01", 3)] }
}

pub fn withdrawn(reference: Str) -> Flight { Flight { reference, entries: [] } }

pub fn moved_away(reference: Str) -> Flight {
  Flight { reference, entries: [], has_moved_away: true }
}

// A club with one privilege, for passengers. Unless a test gives other leads, each pilot has a
// reminder 14 days before it lapses.
pub data Airfield { tracker: Tracker, passengers: PrivilegeId }

pub fn Airfield.new() -> Airfield {
  var tracker = Tracker.new()
  privilege = tracker.add_privilege(passengers())
  Airfield { tracker, passengers: privilege }
}

// Also returns Ann, who has flight A, and so lapses on 2027-01-18.
pub fn open_airfield() -> (Airfield, PilotId) {
  var airfield = Airfield.new()
  ann = airfield.enroll("Ann", [flight_a()])
  expect airfield.set_for(ann) == [day("2027-01-04")]
  (airfield, ann)
}

// Ann has flights A and B, Bo has C, and Cy has none.
pub fn three_pilots() -> (Airfield, PilotId, PilotId, PilotId) {
  var (club, ann) = open_airfield()
  expect club.send(ann, [flight_b(3)]) == []
  bo = club.enroll("Bo", [flight_c()])
  cy = club.enroll("Cy")
  expect club.lapse_date(ann) == day("2027-04-02") and club.lapse_date(bo) == day("2027-01-30")
  (club, ann, bo, cy)
}

// Adds a pilot who has a reminder for each lead, and then sends their flights.
pub fn Airfield.enroll(
  edit self,
  name: Str,
  flights: [Flight] = [],
  leads: [Days] = [14],
) -> PilotId {
  pilot = @tracker.add_pilot(name)
  for lead in leads { _ = @remind(pilot, lead) }
  expect @send(pilot, flights) == []
  pilot
}

pub fn Airfield.remind(
  edit self,
  pilot: PilotId,
  lead: Days,
  fired_for: Str? = none,
) -> ReminderId {
  @tracker.add_reminder(pilot, @passengers, lead, mail, fired_for.map(day))
}

pub fn Airfield.send(edit self, pilot: PilotId, flights: [Flight]) -> List<Text> {
  @tracker.log_flights(pilot, flights, today)
}

pub fn Airfield.correct(edit self, pilot: PilotId, flight: Flight) -> List<LapseChange> {
  @tracker.correct_flight(pilot, flight, today)
}

// What a correction returns if it changes the lapse date for passengers alone.
pub fn Airfield.corrected(self, before: Str?, after: Str?) -> List<LapseChange> {
  [LapseChange { privilege: @passengers, before: before.map(day), after: after.map(day) }]
}

// Returns the changes in no order, and checks that none is repeated.
pub fn Airfield.move_b(edit self, from: PilotId, to: PilotId) -> Set<PilotLapseChange> {
  changes = @tracker.move_flight(from, "B", to)
  expect Set.of(changes).size == changes.size
  Set.of(changes)
}

// What a move returns for a change to one pilot's lapse date for passengers.
pub fn Airfield.change(self, pilot: PilotId, before: Str?, after: Str?) -> PilotLapseChange {
  PilotLapseChange { pilot, privilege: @passengers, before: before.map(day), after: after.map(day) }
}

// Returns the pilot, lapse date, days left and replaced date of each notice that one firing sends.
pub fn Airfield.fire(edit self, date: Str) -> List<(PilotId, Date, Int, Date?)> {
  earlier = Mail.sent.size
  @tracker.fire_due(day(date))
  Mail.sent[earlier..].map(notice => {
    (notice.pilot, notice.lapse_date, notice.days_left, notice.replaces)
  })
}

pub fn Airfield.lapse_date(self, pilot: PilotId) -> Date? {
  @tracker.lapse_date(pilot, @passengers)
}

pub fn Airfield.set_for(self, pilot: PilotId) -> List<Date> {
  @tracker.pending().filter(each => each.pilot == pilot).map(each => each.fires_on)
}

// How a club might save a pilot's flights.
pub data Saved is Json, Bytes { flights: List<Flight> }

pub fn Airfield.save(self, pilot: PilotId) -> Text {
  json.encode(Saved { flights: @tracker.flights(pilot) })
}

// Enrolls a pilot after a restart, and logs what was saved for them.
pub fn Airfield.restore(edit self, name: Str, saved: Str) -> PilotId {
  @enroll(name, json.decode<Saved>(saved).flights)
}
