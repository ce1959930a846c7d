// Works out from a logbook when a privilege lapses.

part laws

import time { Date }

// A window or a lead is at most a century, and an entry is more than a century from either end of
// the calendar. So every lapse date and every reminder's date is one that a Date can hold.
pub type Days = Int where 0 <= it <= 36_500
pub type Months = Int where 0 <= it <= 1200
pub type EntryDate = Date where 101 <= it.year <= 9898
pub type LapseDate = Date where 101 <= it.year

pub type Count = Int where it >= 1

// One line of a logbook, such as three night landings. A flight with several activities is several
// entries.
pub data Entry { date: EntryDate, activity: Text, count: Count = 1 }

// How long an entry counts for. Days begin with the entry's own, and calendar months run to the end
// of the last one, not counting the entry's own.
pub type Window = days(Days) | calendar_months(Months)

// At least `count` of these activities, in any mix, within the window.
pub data Requirement { activities: List<Text>, count: Count, window: Window }
  where not activities.is_empty()

// A pilot is current while all of the requirements are met.
pub data Privilege { name: Text, requirements: List<Requirement> } where not requirements.is_empty()

// Currency as an examiner would check it, for any one day.
pub spec fn Privilege.is_current_on(self, logbook: [Entry], day: Date) -> Bool {
  every requirement in @requirements { requirement.total_on(logbook, day) >= requirement.count }
}

spec fn Requirement.total_on(self, logbook: [Entry], day: Date) -> Int {
  logbook.sum(entry => @counted_on(entry, day))
}

spec fn Requirement.counted_on(self, entry: Entry, day: Date) -> Int {
  is_in_force = entry.date <= day and @window.covers(entry.date, day)
  if @activities.has(entry.activity) and is_in_force { entry.count } else { 0 }
}

spec fn Window.covers(self, flown: Date, day: Date) -> Bool {
  match self {
    :days(days) => time.epoch_day(day) - time.epoch_day(flown) < days
    :calendar_months(months) => (day.year - flown.year) * 12 + day.month - flown.month <= months
  }
}

spec fn is_before(day: Date, lapse: Date?) -> Bool { lapse is some(date) and day < date }

pub spec fn day_before(day: Date) -> Date { time.date_of_epoch_day(time.epoch_day(day) - 1) }

// Returns the day after the last one on which the pilot is current, or none if there's no such day.
// The entries may be in any order.
pub fn Privilege.lapse_date(self, logbook: [Entry]) -> LapseDate? {
  claim if result is some(lapse) { @is_current_on(logbook, day_before(lapse)) }
  claim every day: Date {
    if @is_current_on(logbook, day) { is_before(day, result) }
  }

  var earliest = try @requirements[0].lapse_date(logbook)
  for requirement in @requirements[1..] {
    lapse = try requirement.lapse_date(logbook)
    if lapse < earliest { earliest = lapse }
  }

  earliest
}

// What one entry gives toward a requirement, and the first day on which it no longer does.
data Credit { count: Count, expires: LapseDate }

spec fn unexpired(credits: [Credit], day: Date) -> Int {
  credits.sum(credit => if day < credit.expires { credit.count } else { 0 })
}

// Among sorted credits, the one at `at` and all that follow it count until it expires. From then
// on, only some of those that follow it can.
proof fn split_at(credits: [Credit], at: Int, day: Date) {
  require 0 <= at < credits.size
  require every i in 0..at { credits[i].expires <= credits[at].expires }
  require every i in at..credits.size { credits[at].expires <= credits[i].expires }

  claim if day < credits[at].expires {
    unexpired(credits, day) >= credits[at..].sum(credit => credit.count)
  } else {
    unexpired(credits, day) <= credits[at + 1..].sum(credit => credit.count)
  }
}

// The newest entries that add up to the count keep the requirement met, until the oldest of them
// expires.
fn Requirement.lapse_date(self, logbook: [Entry]) -> LapseDate? {
  claim every day: Date {
    (@total_on(logbook, day) >= @count) == is_before(day, result)
  }

  var credits = List<Credit>()
  for at, entry in logbook {
    invariant every day: Date { unexpired(credits, day) == @total_on(logbook[..at], day) }

    if @activities.has(entry.activity) {
      credits.push(Credit { count: entry.count, expires: @window.expiry(entry.date) })
    }
  }

  credits.sort_by(credit => credit.expires)

  var missing: Int = @count
  prove every day: Date { unexpired(credits, day) == @total_on(logbook, day) }
  for at, credit in reverse credits {
    invariant missing >= 1 and missing == @count - credits[at..].sum(newer => newer.count)

    if credit.count >= missing {
      prove every day: Date {
        (unexpired(credits, day) >= @count) == (day < credit.expires)
      } by {
        split_at(credits, at, day)
      }

      return credit.expires
    }

    missing -= credit.count
  }

  none
}

// Returns the first day on which an entry of this date no longer counts.
fn Window.expiry(self, flown: EntryDate) -> LapseDate {
  claim every day: Date { @covers(flown, day) == (day < result) }

  expires = match self {
    :days(days) => flown.plus_days(days)
    :calendar_months(months) => flown.with_day(1).plus_months(months + 1)
  }

  expires else panic("an entry is more than a window from the end of the calendar")
}
