// Works out from a logbook when a privilege lapses.

import time { Date }

// A window or a lead is at most a century, and an entry is more than a century from either end of
// the calendar. So every lapse date and every reminder's date is one that a Date can hold.
pub type Days = Int where 0 <= it <= 36_500
pub type Months = Int where 0 <= it <= 1200
pub type EntryDate = Date where 101 <= it.year <= 9898
pub type LapseDate = Date where 101 <= it.year

pub type Count = Int where it >= 1

// One line of a logbook, such as three night landings. A flight with several activities is several
// entries.
pub data Entry { date: EntryDate, activity: Text, count: Count = 1 }

// Each flight's entries, by its reference.
pub type Flights = Map<Text, List<Entry>>

pub spec fn all_entries(unreferenced: [Entry], flights: Flights) -> [Entry] {
  unreferenced + flights.values().flat_map(entries => entries)
}

// How long an entry counts for. Days begin with the entry's own, and calendar months run to the end
// of the last one, not counting the entry's own.
pub type Window = days(Days) | calendar_months(Months)

// At least `count` of these activities, in any mix, within the window.
pub data Requirement { activities: List<Text>, count: Count, window: Window }
  where not activities.is_empty()

// A pilot is current while all of the requirements are met.
pub data Privilege { name: Text, requirements: List<Requirement> } where not requirements.is_empty()

// Currency as an examiner would check it, for any one day.
pub spec fn Privilege.is_current_on(self, logbook: [Entry], day: Date) -> Bool {
  every requirement in @requirements { requirement.total_on(logbook, day) >= requirement.count }
}

pub spec fn Requirement.total_on(self, logbook: [Entry], day: Date) -> Int {
  logbook.sum(entry => @counted_on(entry, day))
}

spec fn Requirement.counted_on(self, entry: Entry, day: Date) -> Int {
  is_in_force = entry.date <= day and @window.covers(entry.date, day)
  if @activities.has(entry.activity) and is_in_force { entry.count } else { 0 }
}

spec fn Window.covers(self, flown: Date, day: Date) -> Bool {
  match self {
    :days(days) => time.epoch_day(day) - time.epoch_day(flown) < days
    :calendar_months(months) => (day.year - flown.year) * 12 + day.month - flown.month <= months
  }
}

spec fn is_before(day: Date, lapse: Date?) -> Bool { lapse is some(date) and day < date }

pub spec fn day_before(day: Date) -> Date { time.date_of_epoch_day(time.epoch_day(day) - 1) }

// True if `later` is the same lapse date as `earlier`, or a better one for the pilot.
pub spec fn is_no_earlier(later: Date?, earlier: Date?) -> Bool {
  if earlier is some(was) { later is some(now) and was <= now }
}

// Every entry has expired by this day.
const last_day = Date { year: 9999, month: 12, day: 31 }

// Returns the day after the last one on which the pilot is current, or none if there's no such day.
// The entries may be in any order. Flights are passed apart, since joining them would copy them
// all.
pub fn Privilege.lapse_date(self, unreferenced: [Entry], flights: Flights = Map()) -> LapseDate? {
  spec logbook = all_entries(unreferenced, flights)

  claim if result is some(lapse) { @is_current_on(logbook, day_before(lapse)) }
  claim every day: Date {
    if @is_current_on(logbook, day) { is_before(day, result) }
  }

  tallies = @requirements.map(requirement => requirement.tally(unreferenced, flights))

  // Work back from the end of the calendar. Each pass skips days on which some requirement isn't
  // met, until all of them last as far as the same day.
  var lapse: LapseDate = last_day
  prove every entry in logbook { not @requirements[0].window.covers(entry.date, last_day) }
  loop {
    decreases time.days_between(Date { year: 0, month: 1, day: 1 }, lapse)

    // No day that has been skipped is one on which the pilot is current.
    invariant every day: Date {
      if @is_current_on(logbook, day) { day < lapse }
    }

    var earliest = lapse
    for at, tally in tallies {
      invariant if earliest == lapse {
        every i in 0..at { tallies[i].is_met_on(day_before(lapse)) }
      }

      runs_out = try tally.runs_out(lapse)
      if runs_out < earliest { earliest = runs_out }
    }

    if earliest == lapse { return lapse }
    lapse = earliest
  }
}

// What one entry gives toward a requirement.
data Credit { flown: EntryDate, count: Count }

// The entries that a requirement counts, oldest first. `totals[n]` adds up the first n of them.
type Tally { needed: Count, window: Window, credits: List<Credit>, totals: List<i128> }
  claim every j in 0..@credits.size {
    every i in 0..j { @credits[i].flown <= @credits[j].flown }
  }
  claim @totals.size == @credits.size + 1
    and every n in 0..@totals.size { @totals[n] == @credits[..n].sum(credit => credit.count) }

spec fn in_force(credits: [Credit], window: Window, day: Date) -> Int {
  credits.sum(credit => {
    if credit.flown <= day and window.covers(credit.flown, day) { credit.count } else { 0 }
  })
}

spec fn Tally.is_met_on(self, day: Date) -> Bool { in_force(@credits, @window, day) >= @needed }

fn Requirement.add_credits(self, edit credits: List<Credit>, entries: [Entry]) {
  claim every day: Date {
    in_force(credits, @window, day) == in_force(old credits, @window, day) + @total_on(entries, day)
  }

  for at, entry in entries {
    invariant every day: Date {
      in_force(credits, @window, day)
        == in_force(old credits, @window, day) + @total_on(entries[..at], day)
    }

    if @activities.has(entry.activity) {
      credits.push(Credit { flown: entry.date, count: entry.count })
    }
  }
}

fn Requirement.tally(self, unreferenced: [Entry], flights: Flights) -> Tally {
  claim every day: Date {
    result.is_met_on(day) == (@total_on(all_entries(unreferenced, flights), day) >= @count)
  }

  var credits = List<Credit>()
  @add_credits(edit credits, unreferenced)
  for at in 0..flights.size {
    invariant every day: Date {
      in_force(credits, @window, day)
        == @total_on(unreferenced, day)
          + flights.values()[..at].sum(entries => @total_on(entries, day))
    }

    @add_credits(edit credits, flights.value_at(at))
  }

  prove every day: Date {
    in_force(credits, @window, day) == @total_on(all_entries(unreferenced, flights), day)
  } by {
    total_by_flights(self, unreferenced, flights, day)
  }

  credits.sort_by(credit => credit.flown)

  var totals: List<i128> = [0]
  for at, credit in credits {
    // No logbook is long enough for its total to overflow.
    invariant 0 <= totals[at] <= i128(at) * Int.max_value()

    totals.push(totals[at] + credit.count)
  }

  Tally { needed: @count, window: @window, credits, totals }
}

// A total can be added up a flight at a time.
pub proof fn total_by_flights(
  need: Requirement,
  unreferenced: [Entry],
  flights: Flights,
  day: Date,
) {
  spec each = flights.values()

  claim need.total_on(all_entries(unreferenced, flights), day)
    == need.total_on(unreferenced, day) + each.sum(entries => need.total_on(entries, day))

  sum_by_pieces(each.flat_map(entries => entries), each, entry => need.counted_on(entry, day))
}

// Of the entries dated before `cutoff`, takes the newest that add up to the count, and returns the
// day on which the oldest of those expires. That may be before the newest was flown. Returns none
// if there aren't enough.
fn Tally.runs_out(self, cutoff: LapseDate) -> LapseDate? {
  claim every day: Date {
    if day < cutoff and @is_met_on(day) { is_before(day, result) }
  }

  claim if result is some(date) and cutoff <= date { @is_met_on(day_before(cutoff)) }

  flown = @credits.partition_point(credit => credit.flown < cutoff)
  spare = @totals[flown] - @needed
  if spare < 0 { return none }
  oldest = @totals[..flown].partition_point(total => total <= spare) - 1
  expires = @window.expiry(@credits[oldest].flown)

  prove every day: Date {
    if expires <= day and day < cutoff { not @is_met_on(day) }
  } by {
    only_these_count(self, oldest + 1, flown, day)
  }

  prove if cutoff <= expires { @is_met_on(day_before(cutoff)) } by {
    all_these_count(self, oldest, flown, day_before(cutoff))
  }

  expires
}

// If the credits before `from` have expired, and those from `to` on are still to be flown, a day
// has at most those in between.
proof fn only_these_count(tally: Tally, from: Int, to: Int, day: Date) {
  spec credits = tally.credits

  require 0 < from <= to <= credits.size
  require not tally.window.covers(credits[from - 1].flown, day)
  require every i in to..credits.size { day < credits[i].flown }

  claim in_force(credits, tally.window, day) <= tally.totals[to] - tally.totals[from]

  prove in_force(credits[..from], tally.window, day) == 0
  prove in_force(credits[to..], tally.window, day) == 0
}

// If the credit at `from` hasn't expired, and those before `to` have been flown, a day has at least
// those in between.
proof fn all_these_count(tally: Tally, from: Int, to: Int, day: Date) {
  spec credits = tally.credits

  require 0 <= from < to <= credits.size
  require tally.window.covers(credits[from].flown, day)
  require every i in 0..to { credits[i].flown <= day }

  claim in_force(credits, tally.window, day) >= tally.totals[to] - tally.totals[from]

  prove in_force(credits[from..to], tally.window, day)
    == credits[from..to].sum(credit => credit.count)
}

// Returns the first day on which an entry of this date no longer counts.
fn Window.expiry(self, flown: EntryDate) -> LapseDate {
  claim every day: Date { @covers(flown, day) == (day < result) }

  expires = match self {
    :days(days) => flown.plus_days(days)
    :calendar_months(months) => flown.with_day(1).plus_months(months + 1)
  }

  expires else panic("an entry is more than a window from the end of the calendar")
}
