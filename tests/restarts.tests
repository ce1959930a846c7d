// Rebuilding a tracker from the dates last told and the lists of flights that the club saved.

import bytes
import codec
import lapse { Flight }
import runs
import ./club {
  Airfield, Mail, Outbox, Saved, day, flight_a, flight_b, landings, moved_away, open_airfield,
  three_pilots, today, withdrawn,
}

with Mail = Outbox {}

test "a notice from before a restart isn't sent again" {
  runs.keeping(() => {
    var club = Airfield.new()
    ann = club.enroll("Ann", [flight_a()], leads: [])
    _ = club.remind(ann, 14, fired_for: "2027-01-18")
    stale = club.remind(ann, 14, fired_for: "2026-11-30")
    club.tracker.fire_due(today)
    expect Mail.sent.map(notice => notice.reminder) == [stale]
  })
}

test "a notice from before a restart isn't sent again if the logbook is replayed afterward" {
  runs.keeping(() => {
    var club = Airfield.new()
    ann = club.enroll("Ann", leads: [])
    _ = club.remind(ann, 14, fired_for: "2027-01-18")
    for date in ["2026-08-01", "2026-10-20"] { club.tracker.log(ann, [landings(date, 3)], today) }
    club.tracker.fire_due(today)
    expect Mail.sent == [] and club.tracker.pending() == []
  })
}

test "the date that's handed over after a restart counts as the last notice's" {
  runs.keeping(() => {
    var (club, ann) = open_airfield()
    for (lead, told) in [(20, "2027-01-19"), (19, "2027-01-18"), (18, "2027-01-17")] {
      _ = club.remind(ann, lead, fired_for: told)
    }

    lapse = day("2027-01-18")
    expect club.fire("2027-01-03") == [(ann, lapse, 15, day("2027-01-19")), (ann, lapse, 15, none)]
  })
}

test "a withdrawal outlasts a restart" {
  runs.keeping(() => {
    var (was, was_ann, _, _) = three_pilots()
    _ = was.correct(was_ann, withdrawn("B"))
    saved = was.tracker.flights(was_ann)
    expect saved == [flight_a(), withdrawn("B")]

    var club = Airfield.new()
    ann = club.enroll("Ann", saved, leads: [])
    _ = club.remind(ann, 14, fired_for: "2027-01-18")
    expect club.send(ann, [flight_a(), flight_b(3)]) == ["B"]
    expect club.lapse_date(ann) == day("2027-01-18")
    expect club.tracker.pending() == [] and club.tracker.flights(ann) == saved
  })
}

test "a resend doesn't give a flight back to its first pilot, even after a restart" {
  runs.keeping(() => {
    var (club, ann, bo, _) = three_pilots()
    _ = club.move_b(ann, bo)
    expect club.send(ann, [flight_b(3)]) == ["B"] and club.send(bo, [flight_b(3)]) == []
    expect club.lapse_date(ann) == day("2027-01-18")
    saved = club.tracker.flights(ann)
    expect saved == [flight_a(), moved_away("B")]

    var (restarted, new_ann) = open_airfield()
    expect restarted.send(new_ann, saved) == []
    expect restarted.send(new_ann, [flight_b(3)]) == ["B"]
    expect restarted.lapse_date(new_ann) == day("2027-01-18")
  })
}

test "a restart still tells a flight that has moved away from a withdrawn one" {
  runs.keeping(() => {
    var (was, was_ann, was_bo, _) = three_pilots()
    _ = was.correct(was_ann, withdrawn("A"))
    _ = was.move_b(was_ann, was_bo)
    expect was.tracker.flights(was_ann) == [withdrawn("A"), moved_away("B")]

    var club = Airfield.new()
    ann = club.restore("Ann", was.save(was_ann))
    bo = club.restore("Bo", was.save(was_bo))
    cy = club.enroll("Cy")
    expect club.correct(ann, flight_b(3)) fails :moved_away("B")
    expect club.move_b(ann, cy) fails :moved_away("B")
    expect club.correct(ann, flight_a()) == club.corrected(none, "2027-01-18")
    _ = club.move_b(bo, ann)
    expect club.lapse_date(ann) == day("2027-04-02")
  })
}

test "a withdrawn flight that's sent before the saved list drops the mark, with no report" {
  runs.keeping(() => {
    var (club, _, _, cy) = three_pilots()
    expect club.send(cy, [withdrawn("B")]) == []
    expect club.send(cy, [flight_a(), moved_away("B")]) == []
    expect club.tracker.flights(cy) == [withdrawn("B"), flight_a()]
    expect club.correct(cy, flight_b(3)) == club.corrected("2027-01-18", "2027-04-02")
  })
}

// These are A and an empty B, as they were written when a Flight had no `has_moved_away`.
const unmarked_json = `{"flights":[{"reference":"A","entries":[`
  + `{"date":"2026-10-20","activity":"landing","count":3}]},{"reference":"B","entries":[]}]}`

const unmarked_bytes = "81e1f6a2021ba9abed4141a1032b08c57045e4190a51476c616e64696e6703414260"

test "a list with no marks still loads, and its empty flights are withdrawn" {
  flights: List<Flight> = [flight_a(), withdrawn("B")]
  written = codec.from_hex(unmarked_bytes) else panic("it's hex")
  expect bytes.try_decode<Saved>(written) == Saved { flights }
  runs.keeping(() => {
    var club = Airfield.new()
    ann = club.restore("Ann", unmarked_json)
    expect club.tracker.flights(ann) == flights
    expect club.correct(ann, flight_b(3)) == club.corrected("2027-01-18", "2027-04-02")
  })
}
