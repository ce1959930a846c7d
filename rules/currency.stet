// Works out from a logbook when a privilege lapses.

import time { Date }

// A window or a lead is at most a century, and an entry is more than a century from either end of
// the calendar. So every lapse date and every reminder's date is one that a Date can hold.
pub type Days = Int where 0 <= it <= 36_500
pub type Months = Int where 0 <= it <= 1200
pub type EntryDate = Date where 101 <= it.year <= 9898

pub type Count = Int where it >= 1

// One line of a logbook, such as three night landings. A flight with several activities is several
// entries.
pub data Entry { date: EntryDate, activity: Text, count: Count = 1 }

// How long an entry counts for. Days begin with the entry's own, and calendar months run to the end
// of the last one, not counting the entry's own.
pub type Window = days(Days) | calendar_months(Months)

// At least `count` of these activities, in any mix, within the window.
pub data Requirement { activities: List<Text>, count: Count, window: Window }
  where not activities.is_empty()

// A pilot is current while all of the requirements are met.
pub data Privilege { name: Text, requirements: List<Requirement> } where not requirements.is_empty()

// Returns the first day on which the pilot isn't current, or none if the logbook has never been
// enough. The entries may be in any order.
pub fn Privilege.lapse_date(self, logbook: [Entry]) -> Date? {
  var earliest = try @requirements[0].lapse_date(logbook)
  for requirement in @requirements[1..] {
    lapse = try requirement.lapse_date(logbook)
    if lapse < earliest { earliest = lapse }
  }

  earliest
}

// What one entry gives toward a requirement, and the first day on which it no longer does.
data Credit { count: Count, expires: Date }

// The newest entries that add up to the count keep the requirement met, until the oldest of them
// expires.
fn Requirement.lapse_date(self, logbook: [Entry]) -> Date? {
  var credits = List<Credit>()
  for entry in logbook {
    if @activities.has(entry.activity) {
      credits.push(Credit { count: entry.count, expires: @window.expiry(entry.date) })
    }
  }

  credits.sort_by(credit => credit.expires)

  var missing: Int = @count
  for credit in reverse credits {
    if credit.count >= missing { return credit.expires }
    missing -= credit.count
  }

  none
}

// Returns the first day on which an entry of this date no longer counts.
fn Window.expiry(self, flown: EntryDate) -> Date {
  expires = match self {
    :days(days) => flown.plus_days(days)
    :calendar_months(months) => flown.with_day(1).plus_months(months + 1)
  }

  expires else panic("an entry is more than a window from the end of the calendar")
}
