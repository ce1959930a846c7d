fn day(text: Str) -> Date { Date.parse(text) else panic("a test's dates are valid") }

fn flew(date: Str, activity: Str, count: Count = 1) -> Entry {
  Entry { date: day(date), activity, count }
}

fn needing(count: Count, window: Window) -> Privilege {
  Privilege {
    name: "passengers",
    requirements: [Requirement { activities: ["landing", "night landing"], count, window }],
  }
}

test "a privilege lapses when the third newest landing is 90 days old" {
  logbook = [
    flew("2027-01-05", "landing"),
    flew("2026-11-01", "landing", 9),
    flew("2026-12-01", "night landing"),
    flew("2026-12-20", "landing"),
  ]

  expect needing(3, :days(90)).lapse_date(logbook) == day("2027-03-01")
}

test "there's no lapse date until there are enough qualifying entries" {
  passengers = needing(3, :days(90))
  expect passengers.lapse_date([]) is none
  logbook = [flew("2027-01-05", "landing", 2), flew("2027-01-05", "approach", 6)]
  expect passengers.lapse_date(logbook) is none
}

test "the last landing has to come before the first one expires" {
  passengers = needing(3, :days(90))
  first = flew("2026-01-01", "landing", 2)
  expect passengers.lapse_date([first, flew("2026-03-31", "landing")]) == day("2026-04-01")
  expect passengers.lapse_date([first, flew("2026-04-01", "landing")]) is none
}

test "a window of zero days is never met" {
  logbook = [flew("2027-01-05", "landing")]
  expect needing(1, :days(0)).lapse_date(logbook) is none
  expect needing(1, :days(1)).lapse_date(logbook) == day("2027-01-06")
  expect needing(1, :calendar_months(0)).lapse_date(logbook) == day("2027-02-01")
}

test "calendar months run to the end of the last month" {
  six_months = needing(1, :calendar_months(6))
  expect six_months.lapse_date([flew("2027-01-01", "landing")]) == day("2027-08-01")
  expect six_months.lapse_date([flew("2027-01-31", "landing")]) == day("2027-08-01")
  expect six_months.lapse_date([flew("2027-08-31", "landing")]) == day("2028-03-01")
}

test "the requirement that runs out first decides" {
  instrument = Privilege {
    name: "instrument",
    requirements: [
      Requirement { activities: ["approach"], count: 6, window: :calendar_months(6) },
      Requirement { activities: ["hold"], count: 1, window: :calendar_months(6) },
    ],
  }

  approaches = flew("2027-01-05", "approach", 6)
  expect instrument.lapse_date([approaches]) is none
  expect instrument.lapse_date([approaches, flew("2026-10-09", "hold")]) == day("2027-05-01")
  expect instrument.lapse_date([approaches, flew("2027-02-09", "hold")]) == day("2027-08-01")
}

test "the largest counts, windows and dates fit" {
  most = Int.max_value()
  logbook = [flew("9898-12-31", "landing", most - 1), flew("9898-12-31", "landing", most)]
  expect needing(most, :calendar_months(1200)).lapse_date(logbook) == day("9999-01-01")
  expect needing(most, :days(36_500)).lapse_date(logbook) == day("9998-12-07")
}
