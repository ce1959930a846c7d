// Logging and listing flights.

import lapse { Entry, Flight }
import runs
import time { Date }
import ./club { Mail, Outbox, day, flight_a, flight_b, landings, open_airfield, today, withdrawn }

with Mail = Outbox {}

test "a resent flight counts once, and a reference belongs to one pilot" {
  runs.keeping(() => {
    var (club, ann) = open_airfield()
    expect club.send(ann, [flight_b(2), flight_b(2)]) == []
    expect club.send(ann, [flight_b(2)]) == []
    expect club.lapse_date(ann) == day("2027-01-18")

    bo = club.enroll("Bo")
    expect club.send(bo, [flight_b(3)]) == []
    expect club.lapse_date(bo) == day("2027-04-02") and club.set_for(bo) == [day("2027-03-19")]
    expect club.tracker.flights(ann) == [flight_a(), flight_b(2)]
    expect club.tracker.flights(bo) == [flight_b(3)]
  })
}

test "a resend with other entries changes nothing, and is reported once" {
  runs.keeping(() => {
    var (club, ann) = open_airfield()
    sent = [flight_b(1), flight_b(3), withdrawn("A"), flight_b(2), flight_b(1)]
    expect club.send(ann, sent).sorted() == ["A", "B"]
    expect club.tracker.flights(ann) == [flight_a(), flight_b(1)]
    expect club.lapse_date(ann) == day("2027-01-18")
  })
}

test "the order of a flight's entries doesn't matter, but all else about them does" {
  one = landings("2027-01-02", 1)
  two = landings("2027-01-02", 2)
  older = landings("2027-01-01", 1)
  hold = Entry { ..one, activity: "hold" }
  cases: List<(List<Entry>, List<Entry>, List<Text>)> = [
    ([one, two, older, hold], [hold, older, two, one], []),
    ([one, two, one], [one, one, two], []),
    ([one, two, one], [one, two, two], ["B"]),
    ([one], [one, one], ["B"]),
    ([two], [one, one], ["B"]),
    ([one], [older], ["B"]),
    ([one], [hold], ["B"]),
  ]

  runs.keeping(() => {
    for (held, resent, disputed) in cases {
      var (club, ann) = open_airfield()
      first = Flight { reference: "B", entries: held }
      expect club.send(ann, [first, Flight { reference: "B", entries: resent }]) == disputed
      expect club.tracker.flights(ann) == [flight_a(), first]
    }
  })
}

test "references are matched by exact spelling, and listed in the order first logged" {
  runs.keeping(() => {
    var (club, ann) = open_airfield()
    others = ["a", "A ", " "].map(reference => Flight { ..flight_b(1), reference })
    expect club.send(ann, others + [flight_a()]) == []
    expect club.tracker.flights(ann) == [flight_a()] + others
    expect club.lapse_date(ann) == day("2027-04-02")
  })
}

test "a flight that's first logged as withdrawn stays withdrawn" {
  runs.keeping(() => {
    var (club, ann) = open_airfield()
    expect club.send(ann, [withdrawn("B")]) == []
    expect club.send(ann, [flight_b(3)]) == ["B"]
    expect club.tracker.flights(ann) == [flight_a(), withdrawn("B")]
    expect club.lapse_date(ann) == day("2027-01-18")
  })
}

test "entries with no reference count together with flights, and aren't listed" {
  runs.keeping(() => {
    var (club, ann) = open_airfield()
    expect club.send(ann, [flight_b(2)]) == []
    club.tracker.log(ann, [landings("2026-12-01", 1)], today)
    expect club.lapse_date(ann) == day("2027-03-01") and club.set_for(ann) == [day("2027-02-15")]
    expect club.tracker.flights(ann) == [flight_a(), flight_b(2)]
  })
}

test "a call with an empty reference or an entry in the future is refused whole" {
  runs.keeping(() => {
    var (club, ann) = open_airfield()
    unnamed = withdrawn("")
    expect club.send(ann, [flight_b(3), unnamed]) fails :empty_reference

    // A is a resend, so it wouldn't have been stored.
    for reference in ["A", "C"] {
      early = Flight { reference, entries: [landings("2027-01-07", 1), landings("2027-01-08", 1)] }
      expect club.send(ann, [flight_b(3), early]) fails :entry_in_future(Date { day: 8, .. })
      expect club.send(ann, [early, unnamed]) fails :empty_reference
    }

    expect club.tracker.flights(ann) == [flight_a()]
    expect club.lapse_date(ann) == day("2027-01-18") and club.set_for(ann) == [day("2027-01-04")]
  })
}

test "removing a pilot removes their flights" {
  runs.keeping(() => {
    var (club, ann) = open_airfield()
    expect club.tracker.remove_pilot(ann)
    expect club.tracker.flights(ann) fails :unknown_pilot
    expect club.send(ann, []) fails :unknown_pilot
    expect club.tracker.flights(club.enroll("Ann")) == []
  })
}
