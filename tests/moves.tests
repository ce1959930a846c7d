// Moving a flight to another pilot.

import lapse { Flight, PilotLapseChange }
import runs
import time { Date }
import ./club {
  Mail, Outbox, day, flight_a, flight_b, flight_c, landings, moved_away, night_landings,
  night_passengers, open_airfield, passengers, three_pilots, today, withdrawn,
}

with Mail = Outbox {}

// What a move reports, and the notices that follow it.

test "a move reports both pilots' lapse dates, and their reminders follow" {
  runs.keeping(() => {
    var (club, ann, bo, _) = three_pilots()
    lost = club.change(ann, "2027-04-02", "2027-01-18")
    gained = club.change(bo, "2027-01-30", "2027-04-02")
    expect club.move_b(ann, bo) == Set.of([lost, gained]) and Mail.sent == []
    expect club.tracker.flights(bo) == [flight_c(), flight_b(3)]
    expect club.set_for(bo) == [day("2027-03-19")]
    expect club.fire("2027-01-07") == [(ann, day("2027-01-18"), 11, none)]
  })
}

test "a move reports privileges with no reminder, and leaves other pilots alone" {
  runs.keeping(() => {
    var (club, ann, bo, cy) = three_pilots()
    night = club.tracker.add_privilege(night_passengers())
    _ = club.correct(ann, Flight { reference: "B", entries: [night_landings("2027-01-02", 3)] })
    expect club.move_b(ann, cy) == Set.of([
      club.change(ann, "2027-04-02", "2027-01-18"),
      PilotLapseChange { pilot: ann, privilege: night, before: day("2027-04-02"), after: none },
      club.change(cy, none, "2027-04-02"),
      PilotLapseChange { pilot: cy, privilege: night, before: none, after: day("2027-04-02") },
    ])

    expect club.lapse_date(bo) == day("2027-01-30")
  })
}

test "a move reports a privilege that was registered again under its new id" {
  runs.keeping(() => {
    var (club, ann, bo, _) = three_pilots()
    removed = club.passengers
    expect club.tracker.remove_privilege(removed)
    club.passengers = club.tracker.add_privilege(passengers())
    expect club.passengers != removed
    expect club.tracker.pending() == [] and club.lapse_date(ann) == day("2027-04-02")

    lost = club.change(ann, "2027-04-02", "2027-01-18")
    gained = club.change(bo, "2027-01-30", "2027-04-02")
    expect club.move_b(ann, bo) == Set.of([lost, gained])
  })
}

test "after a move, only the first pilot's notice replaces a date" {
  runs.keeping(() => {
    var (club, ann, bo, _) = three_pilots()
    expect club.fire("2027-03-19")
      == [(bo, day("2027-01-30"), -48, none), (ann, day("2027-04-02"), 14, none)]
    _ = club.move_b(ann, bo)
    expect club.fire("2027-03-20")
      == [(ann, day("2027-01-18"), -61, day("2027-04-02")), (bo, day("2027-04-02"), 13, none)]
  })
}

// What goes with the flight.

test "a flight is moved as last corrected, and counts together with later ones" {
  runs.keeping(() => {
    var (club, ann, bo, _) = three_pilots()
    _ = club.correct(ann, flight_b(2))
    expect club.move_b(ann, bo).is_empty()
    expect club.lapse_date(ann) == day("2027-01-18") and club.lapse_date(bo) == day("2027-01-30")
    expect club.send(bo, [Flight { reference: "D", entries: [landings("2027-01-05", 1)] }]) == []
    expect club.lapse_date(bo) == day("2027-04-02")
  })
}

test "entries with no reference stay where they are" {
  runs.keeping(() => {
    var (club, ann, _, cy) = three_pilots()
    club.tracker.log(ann, [landings("2026-12-01", 3)], today)
    _ = club.move_b(ann, cy)
    expect club.lapse_date(ann) == day("2027-03-01")
    _ = club.correct(cy, withdrawn("B"))
    expect club.lapse_date(cy) is none and club.set_for(cy) == []
  })
}

test "a withdrawn flight arrives withdrawn, and only its new pilot can restore it" {
  runs.keeping(() => {
    var (club, ann, bo, _) = three_pilots()
    _ = club.correct(ann, withdrawn("B"))
    expect club.move_b(ann, bo).is_empty()
    expect club.tracker.flights(bo) == [flight_c(), withdrawn("B")]
    expect club.correct(ann, flight_b(3)) fails :moved_away("B")
    expect club.correct(bo, flight_b(3)) == club.corrected("2027-01-30", "2027-04-02")
    expect club.lapse_date(bo) == day("2027-04-02") and club.lapse_date(ann) == day("2027-01-18")
  })
}

// Whose the flight is afterward.

test "a flight that has moved away can't be corrected or withdrawn under its first pilot" {
  runs.keeping(() => {
    var (club, ann, bo, _) = three_pilots()
    _ = club.move_b(ann, bo)
    expect club.correct(ann, flight_b(4)) fails :moved_away("B")
    expect club.correct(ann, withdrawn("B")) fails :moved_away("B")
    expect club.lapse_date(ann) == day("2027-01-18") and club.lapse_date(bo) == day("2027-04-02")
    expect club.fire("2027-01-07") == [(ann, day("2027-01-18"), 11, none)]
  })
}

test "only the pilot who has a flight now can pass it on" {
  runs.keeping(() => {
    var (club, ann, bo, cy) = three_pilots()
    _ = club.move_b(ann, bo)
    expect club.move_b(ann, cy) fails :moved_away("B")
    expect club.tracker.flights(cy) == []
    expect club.send(ann, [flight_b(3)]) == ["B"] and club.lapse_date(ann) == day("2027-01-18")

    lost = club.change(bo, "2027-04-02", "2027-01-30")
    gained = club.change(cy, none, "2027-04-02")
    expect club.move_b(bo, cy) == Set.of([lost, gained])
    expect club.set_for(bo) == [day("2027-01-16")] and club.set_for(cy) == [day("2027-03-19")]
  })
}

test "a flight that's moved back goes to the end, and is only the first pilot's to correct" {
  later = ["D", "E"].map(reference => Flight { ..flight_a(), reference })
  runs.keeping(() => {
    var (club, ann, bo, _) = three_pilots()
    expect club.send(ann, later) == []
    _ = club.move_b(ann, bo)
    expect club.tracker.flights(ann) == [flight_a(), moved_away("B")] + later

    lost = club.change(bo, "2027-04-02", "2027-01-30")
    gained = club.change(ann, "2027-01-18", "2027-04-02")
    expect club.move_b(bo, ann) == Set.of([lost, gained])
    expect club.tracker.flights(ann) == [flight_a()] + later + [flight_b(3)]
    expect club.tracker.flights(bo) == [flight_c(), moved_away("B")]

    expect club.correct(ann, flight_b(1)) == club.corrected("2027-04-02", "2027-01-18")
    expect club.correct(bo, flight_b(3)) fails :moved_away("B")
    expect club.lapse_date(bo) == day("2027-01-30")
  })
}

test "if its new pilot is removed, a flight can only come back under a new reference" {
  runs.keeping(() => {
    var (club, ann, bo, _) = three_pilots()
    _ = club.move_b(ann, bo)
    expect club.tracker.remove_pilot(bo)
    expect club.correct(ann, flight_b(3)) fails :moved_away("B")
    expect club.send(ann, [flight_b(3)]) == ["B"] and club.lapse_date(ann) == day("2027-01-18")

    again = Flight { ..flight_b(3), reference: "B2" }
    expect club.send(ann, [again]) == [] and club.lapse_date(ann) == day("2027-04-02")
    expect club.tracker.flights(ann) == [flight_a(), moved_away("B"), again]
  })
}

// Moves that are refused.

test "a move that's refused changes nothing" {
  runs.keeping(() => {
    var (club, ann, bo, cy) = three_pilots()
    pending = club.tracker.pending()
    expect club.tracker.remove_pilot(cy)
    expect club.move_b(ann, cy) fails :unknown_pilot
    expect club.move_b(cy, ann) fails :unknown_pilot
    expect club.move_b(cy, cy) fails :unknown_pilot
    expect club.move_b(ann, ann) fails :same_pilot
    expect club.tracker.move_flight(ann, "", ann) fails :same_pilot
    expect club.tracker.move_flight(ann, "", bo) fails :empty_reference
    expect club.tracker.move_flight(ann, "b", bo) fails :unknown_flight("b")
    expect club.move_b(bo, ann) fails :unknown_flight("B")

    expect club.tracker.flights(ann) == [flight_a(), flight_b(3)]
    expect club.tracker.flights(bo) == [flight_c()]
    expect club.lapse_date(ann) == day("2027-04-02") and club.tracker.pending() == pending
  })
}

test "a move never takes the place of a flight that the second pilot could correct" {
  bos_own = Flight { reference: "B", entries: [landings("2026-12-01", 1)] }
  runs.keeping(() => {
    var (club, ann, bo, _) = three_pilots()
    anns = each(flight_b(3), withdrawn("B"))
    _ = club.correct(ann, anns)
    lapse_date = club.lapse_date(ann)

    // Bo's B is as it was sent, or has been withdrawn since.
    sent = each(flight_b(3), flight_b(1), withdrawn("B"), bos_own)
    bos = each(sent, withdrawn("B"))
    expect club.send(bo, [sent]) == []
    _ = club.correct(bo, bos)

    expect club.move_b(ann, bo) fails :reference_in_use("B")
    expect club.tracker.flights(ann) == [flight_a(), anns] and club.lapse_date(ann) == lapse_date
    expect club.tracker.flights(bo) == [flight_c(), bos]
    if bos.entries.is_empty() { expect club.correct(bo, bos_own) == [] }
  })
}

test "the refusal says that the flight was moved, whatever else is wrong with the move or mark" {
  runs.keeping(() => {
    var (club, ann, bo, _) = three_pilots()
    _ = club.move_b(ann, bo)
    expect club.move_b(ann, bo) fails :moved_away("B")
    expect club.correct(ann, moved_away("B")) fails :moved_away("B")
    expect club.correct(ann, Flight { ..flight_b(3), has_moved_away: true }) fails :moved_away("B")
  })
}

// The mark on a flight that has moved away.

test "neither a correction nor a resend marks a flight as moved away, or takes the mark off" {
  runs.keeping(() => {
    var (club, ann, bo, _) = three_pilots()
    marked = Flight { ..flight_b(3), has_moved_away: true }
    expect club.correct(ann, each(moved_away("B"), marked)) fails :marked_by_correction("B")
    expect club.send(ann, [moved_away("B")]) == ["B"]
    expect club.tracker.flights(ann) == [flight_a(), flight_b(3)]

    _ = club.correct(ann, withdrawn("A"))
    _ = club.move_b(ann, bo)
    expect club.send(ann, [moved_away("A"), withdrawn("B"), moved_away("B")]) == []
    expect club.tracker.flights(ann) == [withdrawn("A"), moved_away("B")]
  })
}

test "a list that has entries in a flight that has moved away is refused whole" {
  runs.keeping(() => {
    var (club, ann) = open_airfield()
    marked = Flight { ..flight_b(3), reference: each("A", "B"), has_moved_away: true }
    expect club.send(ann, [flight_c(), marked]) fails :marked_with_entries(_)
    expect club.tracker.flights(ann) == [flight_a()]
  })
}

test "an entry in the future or an unknown flight is refused before a wrong mark" {
  marked = Flight { reference: "D", entries: [landings("2027-01-05", 1)], has_moved_away: true }
  early = Flight { reference: "E", entries: [landings("2027-01-08", 1)] }
  runs.keeping(() => {
    var (club, ann, _, cy) = three_pilots()
    expect club.send(cy, [marked]) fails :marked_with_entries("D")
    expect club.send(cy, [marked, early]) fails :entry_in_future(Date { day: 8, .. })
    expect club.tracker.flights(cy) == []
    expect club.correct(ann, moved_away("B")) fails :marked_by_correction("B")
    expect club.correct(ann, moved_away("D")) fails :unknown_flight("D")
  })
}
