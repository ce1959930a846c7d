// Correcting and withdrawing flights.

import lapse { Entry, Flight, LapseChange }
import runs
import time { Date }
import ./club {
  Mail, Outbox, day, flight_a, flight_b, flight_c, landings, night_landings, night_passengers,
  open_airfield, three_pilots, today, withdrawn,
}

with Mail = Outbox {}

test "a correction brings back a warning, and a resend doesn't undo it" {
  runs.keeping(() => {
    var (club, ann) = open_airfield()
    expect club.send(ann, [flight_b(3)]) == []
    expect club.fire("2027-01-07") == []
    expect club.correct(ann, flight_b(1)) == club.corrected("2027-04-02", "2027-01-18")
    expect club.fire("2027-01-07") == [(ann, day("2027-01-18"), 11, none)]
    expect club.send(ann, [flight_b(3)]) == ["B"]
    expect club.lapse_date(ann) == day("2027-01-18")
  })
}

test "a correction back to the date last told sets nothing, and a flight can be restored" {
  runs.keeping(() => {
    var (club, ann) = open_airfield()
    expect club.fire("2027-01-04") == [(ann, day("2027-01-18"), 14, none)]
    expect club.send(ann, [flight_b(3)]) == []
    expect club.correct(ann, withdrawn("B")) == club.corrected("2027-04-02", "2027-01-18")
    expect club.tracker.pending() == []
    expect club.correct(ann, flight_b(3)) == club.corrected("2027-01-18", "2027-04-02")
    expect club.set_for(ann) == [day("2027-03-19")]
  })
}

test "a lapse date that's taken away and then restored isn't told again" {
  runs.keeping(() => {
    var (club, ann, bo, _) = three_pilots()
    expect club.fire("2027-01-16") == [(bo, day("2027-01-30"), 14, none)]
    next_day = day("2027-01-17")
    expect club.tracker.correct_flight(bo, withdrawn("C"), next_day)
      == club.corrected("2027-01-30", none)
    expect club.fire("2027-01-17") == []
    expect club.tracker.correct_flight(bo, flight_c(), next_day)
      == club.corrected(none, "2027-01-30")
    expect club.tracker.pending().map(each => each.pilot) == [ann]
    expect club.fire("2027-01-18") == []
  })
}

test "a date is told again if another was told in between, even after the lapse" {
  runs.keeping(() => {
    var (club, ann) = open_airfield()
    expect club.fire("2027-01-04") == [(ann, day("2027-01-18"), 14, none)]
    expect club.send(ann, [flight_b(3)]) == []
    expect club.fire("2027-03-19") == [(ann, day("2027-04-02"), 14, none)]
    expect club.tracker.correct_flight(ann, withdrawn("B"), day("2027-03-20"))
      == club.corrected("2027-04-02", "2027-01-18")
    expect club.fire("2027-03-20") == [(ann, day("2027-01-18"), -61, day("2027-04-02"))]
    expect club.fire("2027-03-21") == []
  })
}

test "a notice only replaces the date of one that got through" {
  runs.keeping(() => {
    var (club, ann) = open_airfield()
    expect club.send(ann, [flight_b(3)]) == []
    expect club.fire("2027-03-19") == [(ann, day("2027-04-02"), 14, none)]

    Mail.unreachable = ["Ann"]
    earlier = Flight { reference: "B", entries: [landings("2026-12-01", 3)] }
    expect club.correct(ann, earlier) == club.corrected("2027-04-02", "2027-03-01")
    expect club.fire("2027-03-20") fails lapse.Undelivered { .. }

    Mail.unreachable = []
    expect club.correct(ann, withdrawn("B")) == club.corrected("2027-03-01", "2027-01-18")
    expect club.fire("2027-03-20") == [(ann, day("2027-01-18"), -61, day("2027-04-02"))]
  })
}

test "a correction reports lost currency, with a reminder or without" {
  by_day = Flight { reference: "C", entries: [landings("2026-12-01", 3)] }
  by_night = Flight { reference: "C", entries: [night_landings("2026-12-01", 3)] }
  runs.keeping(() => {
    var (club, ann) = open_airfield()
    night = club.tracker.add_privilege(night_passengers())
    cy = club.enroll("Cy")
    expect club.send(cy, [by_night]) == []
    lapse = day("2027-03-01")
    expect club.correct(cy, by_day)
      == [LapseChange { privilege: night, before: lapse, after: none }]
    expect club.set_for(cy) == [day("2027-02-15")]
    expect club.correct(cy, withdrawn("C"))
      == [LapseChange { privilege: club.passengers, before: lapse, after: none }]
    expect club.set_for(cy) == []

    expect Set.of(club.correct(cy, by_night)) == Set.of([night, club.passengers].map(privilege => {
      LapseChange { privilege, before: none, after: lapse }
    }))

    expect club.set_for(ann) == [day("2027-01-04")]
  })
}

test "a correction doesn't report past days of currency, if the lapse date stays the same" {
  runs.keeping(() => {
    var (club, ann, _, _) = three_pilots()
    expect club.correct(ann, withdrawn("A")) == []
    expect club.lapse_date(ann) == day("2027-04-02") and club.set_for(ann) == [day("2027-03-19")]
  })
}

test "a corrected flight counts together with entries that have no reference" {
  runs.keeping(() => {
    var (club, ann) = open_airfield()
    club.tracker.log(ann, [landings("2026-12-01", 1)], today)
    expect club.send(ann, [flight_b(2)]) == []
    expect club.lapse_date(ann) == day("2027-03-01")

    earlier = Flight { reference: "B", entries: [landings("2026-11-15", 2)] }
    expect club.correct(ann, earlier) == club.corrected("2027-03-01", "2027-02-13")
    expect club.set_for(ann) == [day("2027-01-30")]
    expect club.correct(ann, withdrawn("B")) == club.corrected("2027-02-13", "2027-01-18")
    expect club.correct(ann, withdrawn("B")) == []
  })
}

test "a correction leaves the same entries in other flights and logbooks alone" {
  runs.keeping(() => {
    var (club, ann) = open_airfield()
    bo = club.enroll("Bo")
    twin = Flight { ..flight_a(), reference: "twin" }
    expect club.send(ann, [twin]) == [] and club.send(bo, [flight_a()]) == []
    expect club.correct(ann, withdrawn("A")) == []
    expect club.tracker.flights(ann) == [withdrawn("A"), twin]
    expect club.tracker.flights(bo) == [flight_a()]
  })
}

test "a correction can reorder a flight's entries, and a resend can't" {
  entries: List<Entry> = [landings("2027-01-02", 1), night_landings("2027-01-02", 2)]
  day_first = Flight { reference: "B", entries }
  night_first = Flight { reference: "B", entries: entries.reversed() }
  runs.keeping(() => {
    var (club, ann, _, _) = three_pilots()
    expect club.correct(ann, day_first) == [] and club.correct(ann, night_first) == []
    expect club.tracker.flights(ann) == [flight_a(), night_first]
    expect club.send(ann, [day_first]) == []
    expect club.tracker.flights(ann) == [flight_a(), night_first]
  })
}

test "a correction that's refused changes nothing" {
  runs.keeping(() => {
    var (club, ann) = open_airfield()
    bo = club.enroll("Bo")
    early = Flight { reference: "A", entries: [landings("2027-01-08", 3)] }
    expect club.correct(ann, withdrawn("a")) fails :unknown_flight("a")
    expect club.correct(bo, withdrawn("A")) fails :unknown_flight("A")
    expect club.correct(ann, early) fails :entry_in_future(Date { day: 8, .. })
    expect club.correct(bo, early) fails :entry_in_future(Date { day: 8, .. })
    expect club.correct(ann, Flight { ..early, reference: "" }) fails :empty_reference
    expect club.tracker.remove_pilot(bo)
    expect club.correct(bo, withdrawn("")) fails :unknown_pilot

    expect club.tracker.flights(ann) == [flight_a()]
    expect club.lapse_date(ann) == day("2027-01-18") and club.set_for(ann) == [day("2027-01-04")]
  })
}
