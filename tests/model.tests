// Compares a Tracker with a plain model, which counts entries day by day and stores no lapse date.

import lapse {
  Entry, Flight, LapseChange, PilotId, PilotLapseChange, Privilege, PrivilegeId, ReminderId,
  Requirement, Tracker, Window,
}
import runs
import time { Date }
import ./club { Mail, Outbox, mail }

with Mail = Outbox {}

// With few values, random steps often meet.
type Slot = Int where 0 <= it <= 1
type Few = Int where 1 <= it <= 3
type Span = Int where 0 <= it <= 40
type Activity = landing | night | approach
data Need { activity: Activity, other: Activity, count: Few, span: Span, is_in_months: Bool }
data Line { activity: Activity, count: Few, days_ago: Span }
data Sheet { reference: Few, first: Line?, second: Line? }

type Step =
  | log(Slot, Line, Line)
  | send(Slot, Sheet, Sheet)
  | resend(Slot)  // All of the pilot's flights are sent as they stand, but backward.
  | correct(Slot, Sheet)
  | move(Slot, Few, Slot)
  | remind(Slot, Slot, Span)
  | forget(Span)
  | replace_pilot(Slot)
  | replace_privilege(Slot, Need, Need?)
  | wait(Span)
  | restart
  | fire(Slot?)  // Mail to this pilot fails.

data ModelReminder {
  id: ReminderId,
  pilot: Slot,
  privilege: Slot,
  lead: Int,
  told: List<Date> = [],
}

data ModelPilot {
  unreferenced: List<Entry> = [],
  flights: List<Flight> = [],
  was_corrected: Bool = false,
}

fn ModelPilot.logbook(self) -> List<Entry> {
  @unreferenced + @flights.flat_map(flight => flight.entries)
}

fn ModelPilot.find(self, reference: Str) -> Int? {
  @flights.find_where(flight => flight.reference == reference)
}

fn have_same_entries(one: Flight, other: Flight) -> Bool {
  (one.entries + other.entries).all(entry => {
    one.entries.count(each => each == entry) == other.entries.count(each => each == entry)
  })
}

const start = Date { year: 2027, month: 12, day: 20 }

fn shift(date: Date, days: Int) -> Date { date.plus_days(days) else panic("it stays near 2028") }

fn privilege_of(first: Need, second: Need?) -> Privilege {
  var needs: List<Need> = [first]
  if second is some(need) { needs.push(need) }
  requirements = needs.map(need => Requirement {
    activities: [need.activity.name, need.other.name],
    count: need.count,
    window: if need.is_in_months { :calendar_months(need.span % 3) } else { :days(need.span) },
  })

  Privilege { name: "privilege", requirements }
}

fn counts_on(window: Window, flown: Date, day: Date) -> Bool {
  if flown > day { return false }
  match window {
    :days(days) => flown > shift(day, -days)
    :calendar_months(months) => flown.year_month().months_until(day.year_month()) <= months
  }
}

fn is_current(privilege: Privilege, logbook: [Entry], day: Date) -> Bool {
  privilege.requirements.all(need => {
    counted = logbook.filter(entry => {
      need.activities.has(entry.activity) and counts_on(need.window, entry.date, day)
    })

    counted.sum(entry => entry.count) >= need.count
  })
}

fn day_after_last_current(privilege: Privilege, logbook: [Entry]) -> Date? {
  dates = logbook.map(entry => entry.date)
  days = (try dates.min()).through(shift(try dates.max(), 100))  // No window here is that long.
  shift(try days.last_where(day => is_current(privilege, logbook, day)), 1)
}

// A tracker and its model, each with two pilots and two privileges.
type Comparison {
  tracker: Tracker,
  pilot_ids: List<PilotId>,
  privilege_ids: List<PrivilegeId>,
  today: Date = start,
  pilots: List<ModelPilot> = [ModelPilot {}, ModelPilot {}],
  privileges: List<Privilege>,
  reminders: List<ModelReminder> = [],

  // Ids that were removed, or were given out before a restart.
  stale_pilots: List<PilotId> = [],
  stale_privileges: List<PrivilegeId> = [],
  stale_reminders: List<ReminderId> = [],
}

// Each pilot starts with a reminder for each privilege, so that short runs have some to fire.
fn Comparison.new(one: Need, other: Need, lead: Span) -> Comparison {
  var tracker = Tracker.new()
  privileges: List<Privilege> = [privilege_of(one, none), privilege_of(other, one)]
  pilot_ids = ["0", "1"].map(name => tracker.add_pilot(name))
  privilege_ids = privileges.map(privilege => tracker.add_privilege(privilege))
  var both = Comparison { tracker, pilot_ids, privilege_ids, privileges }
  for pilot in 0..2 {
    for privilege in 0..2 { both.take_step(:remind(pilot, privilege, lead)) }
  }

  both
}

// Returns the lapse dates by pilot, and then by privilege.
fn Comparison.lapse_dates(self) -> List<List<Date?>> {
  @pilots.map(
    pilot => @privileges.map(privilege => day_after_last_current(privilege, pilot.logbook()))
  )
}

fn Comparison.entry_of(self, line: Line) -> Entry {
  Entry { date: shift(@today, -line.days_ago), activity: line.activity.name, count: line.count }
}

fn Comparison.flight_of(self, sheet: Sheet) -> Flight {
  entries = [sheet.first, sheet.second].filter_map(line => @entry_of(try line))
  Flight { reference: "{sheet.reference}", entries }
}

fn Comparison.take_step(edit self, step: Step) {
  was = copy @reminders
  match step {
    :log(pilot, one, other) => {
      entries = [@entry_of(one), @entry_of(other)]
      @tracker.log(@pilot_ids[pilot], entries, @today)
      @pilots[pilot].unreferenced.extend(entries)
    }
    :send(pilot, one, other) => @send(pilot, [@flight_of(one), @flight_of(other)])
    :resend(pilot) => {
      flights = @pilots[pilot].flights.reversed()
      @send(pilot, flights.map(flight => Flight { ..flight, entries: flight.entries.reversed() }))
    }
    :correct(pilot, sheet) => @correct(pilot, @flight_of(sheet))
    :move(from, reference, to) => @move(from, "{reference}", to)
    :remind(pilot, privilege, lead) => {
      id = @tracker.add_reminder(@pilot_ids[pilot], @privilege_ids[privilege], lead, mail)
      @reminders.push(ModelReminder { id, pilot, privilege, lead })
    }
    :forget(at) => {
      if at < @reminders.size { expect @tracker.remove_reminder(@reminders.remove(at).id) }
    }
    :replace_pilot(pilot) => {
      expect @tracker.remove_pilot(@pilot_ids[pilot])
      @stale_pilots.push(@pilot_ids[pilot])
      @pilot_ids[pilot] = @tracker.add_pilot("{pilot}")
      @pilots[pilot] = ModelPilot {}
      @reminders.retain(reminder => reminder.pilot != pilot)
    }
    :replace_privilege(privilege, first, second) => {
      expect @tracker.remove_privilege(@privilege_ids[privilege])
      @stale_privileges.push(@privilege_ids[privilege])
      @privileges[privilege] = privilege_of(first, second)
      @privilege_ids[privilege] = @tracker.add_privilege(@privileges[privilege])
      @reminders.retain(reminder => reminder.privilege != privilege)
    }
    :wait(days) => @today = shift(@today, days)
    :restart => @restart()
    :fire(unreachable) => @fire(unreachable)
  }

  for gone in was {
    if not @reminders.any(reminder => reminder.id == gone.id) { @stale_reminders.push(gone.id) }
  }
}

fn Comparison.send(edit self, pilot: Slot, flights: [Flight]) {
  var disputed = List<Text>()
  edit model = @pilots[pilot]
  for flight in flights {
    if model.find(flight.reference) is some(at) {
      if not have_same_entries(model.flights[at], flight) { disputed.push_unique(flight.reference) }
    } else {
      model.flights.push(flight)
    }
  }

  expect @tracker.log_flights(@pilot_ids[pilot], flights, @today).sorted() == disputed.sorted()
}

fn Comparison.correct(edit self, pilot: Slot, flight: Flight) {
  at = @pilots[pilot].find(flight.reference) else {
    expect @tracker.correct_flight(@pilot_ids[pilot], flight, @today) fails :unknown_flight(_)
    return
  }

  if @pilots[pilot].flights[at].has_moved_away {
    expect @tracker.correct_flight(@pilot_ids[pilot], flight, @today) fails :moved_away(_)
    return
  }

  before = @lapse_dates()[pilot]
  @pilots[pilot].flights[at] = flight
  @pilots[pilot].was_corrected = true
  after = @lapse_dates()[pilot]
  expected = [0, 1].filter(slot => before[slot] != after[slot]).map(slot => {
    LapseChange { privilege: @privilege_ids[slot], before: before[slot], after: after[slot] }
  })

  changes = @tracker.correct_flight(@pilot_ids[pilot], flight, @today)
  expect Set.of(changes) == Set.of(expected) and changes.size == expected.size
}

fn Comparison.move(edit self, from: Slot, reference: Str, to: Slot) {
  (from_id, to_id) = (@pilot_ids[from], @pilot_ids[to])
  if from == to {
    expect @tracker.move_flight(from_id, reference, to_id) fails :same_pilot
    return
  }

  at = @pilots[from].find(reference) else {
    expect @tracker.move_flight(from_id, reference, to_id) fails :unknown_flight(_)
    return
  }

  if @pilots[from].flights[at].has_moved_away {
    expect @tracker.move_flight(from_id, reference, to_id) fails :moved_away(_)
    return
  }

  if @pilots[to].find(reference) is some(taken) {
    if not @pilots[to].flights[taken].has_moved_away {
      expect @tracker.move_flight(from_id, reference, to_id) fails :reference_in_use(_)
      return
    }

    _ = @pilots[to].flights.remove(taken)
  }

  before = @lapse_dates()
  @pilots[to].flights.push(@pilots[from].flights[at])
  @pilots[from].flights[at].entries.clear()
  @pilots[from].flights[at].has_moved_away = true
  @pilots[from].was_corrected = true
  after = @lapse_dates()
  var expected = Set<PilotLapseChange>()
  for pilot in 0..2 {
    for privilege in 0..2 {
      change = PilotLapseChange {
        pilot: @pilot_ids[pilot],
        privilege: @privilege_ids[privilege],
        before: before[pilot][privilege],
        after: after[pilot][privilege],
      }

      if change.before != change.after { expected.add(change) }
    }
  }

  changes = @tracker.move_flight(from_id, reference, to_id)
  expect Set.of(changes) == expected and changes.size == expected.size
}

// Rebuilds the tracker as README.md says to. The model remembers every notice, not just the last.
fn Comparison.restart(edit self) {
  saved = @pilot_ids.map(pilot => @tracker.flights(pilot))
  @stale_pilots.extend(@pilot_ids)
  @stale_privileges.extend(@privilege_ids)
  @tracker = Tracker.new()
  for slot in 0..2 {
    @pilot_ids[slot] = @tracker.add_pilot("{slot}")
    @privilege_ids[slot] = @tracker.add_privilege(@privileges[slot])
    @tracker.log(@pilot_ids[slot], @pilots[slot].unreferenced, @today)
    expect @tracker.log_flights(@pilot_ids[slot], saved[slot], @today) == []
  }

  for edit reminder in @reminders {
    pilot = @pilot_ids[reminder.pilot]
    privilege = @privilege_ids[reminder.privilege]
    reminder.id = @tracker.add_reminder(pilot, privilege, reminder.lead, mail, reminder.told.last())
  }
}

fn Comparison.try_stale_ids(edit self) {
  for pilot in @stale_pilots {
    expect @tracker.log(pilot, [], @today) fails :unknown_pilot
    expect @tracker.log_flights(pilot, [], @today) fails :unknown_pilot
    expect @tracker.correct_flight(
      pilot,
      Flight { reference: "1", entries: [] },
      @today,
    ) fails :unknown_pilot
    expect @tracker.move_flight(pilot, "1", @pilot_ids[0]) fails :unknown_pilot
    expect @tracker.move_flight(@pilot_ids[0], "1", pilot) fails :unknown_pilot
    expect @tracker.flights(pilot) fails :unknown_pilot
    expect not @tracker.remove_pilot(pilot)
  }

  for privilege in @stale_privileges {
    expect @tracker.add_reminder(@pilot_ids[0], privilege, 0, mail) fails :unknown_privilege
    expect not @tracker.remove_privilege(privilege)
  }

  for reminder in @stale_reminders { expect not @tracker.remove_reminder(reminder) }
}

fn Comparison.fire(edit self, unreachable: Slot?) {
  var to_send = Set<(ReminderId, Date, Date?)>(), to_fail = Set<ReminderId>()
  lapse_dates = @lapse_dates()
  for at in 0..@reminders.size {
    reminder = copy @reminders[at]
    lapse = lapse_dates[reminder.pilot][reminder.privilege] else continue
    horizon = shift(@today, reminder.lead)
    logbook = @pilots[reminder.pilot].logbook()
    if is_current(@privileges[reminder.privilege], logbook, horizon) { continue }
    if reminder.told.last() == lapse { continue }
    if unreachable == reminder.pilot {
      to_fail.add(reminder.id)
    } else {
      replaces = reminder.told.last_items(1).filter(told => lapse < told)
      to_send.add((reminder.id, lapse, replaces.first()))
      @reminders[at].told.push(lapse)
    }
  }

  Mail.sent = []
  Mail.unreachable = if unreachable is some(pilot) { ["{pilot}"] } else { [] }
  var failed = Set<ReminderId>()
  @tracker.fire_due(@today) catch problem {
    failed = Set.of(problem.failures.map(failure => failure.notice.reminder))
  }

  expect Set.of(Mail.sent.map(notice => (notice.reminder, notice.lapse_date, notice.replaces)))
    == to_send
  expect Mail.sent.size == to_send.size and failed == to_fail
}

fn Comparison.compare_pending(self) {
  var expected = Set<lapse.Pending>()
  lapse_dates = @lapse_dates()
  for reminder in @reminders {
    pilot = @pilot_ids[reminder.pilot]
    privilege = @privilege_ids[reminder.privilege]
    lapse_date = lapse_dates[reminder.pilot][reminder.privilege]
    expect @tracker.lapse_date(pilot, privilege) == lapse_date
    if lapse_date is some(date) and reminder.told.last() != date {
      // Only a correction, or a move away, can bring back a date that was ever told.
      expect @pilots[reminder.pilot].was_corrected or not reminder.told.has(date)
      fires_on = shift(date, -reminder.lead)
      expected.add(lapse.Pending { reminder: reminder.id, pilot, privilege, fires_on })
    }
  }

  pending = @tracker.pending()
  expect Set.of(pending) == expected and pending.size == expected.size
  expect pending.map(each => each.fires_on).is_sorted()
}

fn Comparison.compare_flights(self) {
  for slot, pilot in @pilots { expect @tracker.flights(@pilot_ids[slot]) == pilot.flights }
}

test "a tracker agrees with the model" (one: Need, other: Need, lead: Span, steps: List<Step>) {
  runs.keeping(() => {
    var both = Comparison.new(one, other, lead)
    for step in steps {
      both.take_step(step)
      both.try_stale_ids()
      both.compare_pending()
      both.compare_flights()
    }

    both.fire(none)
  })
}

// The steps above seldom fire on both sides of a correction, which a replaced date needs.
test "it agrees when each correction is followed by a firing" (need: Need, sheets: List<Sheet>) {
  runs.keeping(() => {
    var both = Comparison.new(need, need, 40)
    for sheet in sheets {
      both.send(0, [both.flight_of(sheet)])
      both.correct(0, both.flight_of(sheet))
      both.fire(none)
      both.compare_pending()
    }
  })
}

// Most of the moves in the first test are refused, since the flight isn't there.
test "it agrees when each flight that's sent is then moved" (
  need: Need,
  sent: List<(Slot, Sheet)>,
) {
  runs.keeping(() => {
    var both = Comparison.new(need, need, 40)
    for (pilot, sheet) in sent {
      flight = both.flight_of(sheet)
      both.send(pilot, [flight])
      both.move(pilot, flight.reference, 1 - pilot)
      both.compare_pending()
      both.compare_flights()
      both.fire(none)
    }
  })
}
