// Logging entries, setting reminders and removing things, on a tracker with no club around it.

import idmap { Id }
import lapse { Count, Days, Entry, EntryDate, Months, PilotId, PrivilegeId, Refusal, Tracker }
import runs
import time { Date }
import ./club { day, landings, passengers, today }

test "a backdated entry extends only its own pilot's privilege" {
  var tracker = Tracker.new()
  ann = tracker.add_pilot("Ann")
  bo = tracker.add_pilot("Bo")
  tracker.log(ann, [landings("2026-10-20", 3), landings("2027-01-07", 1)], today)
  privilege = tracker.add_privilege(passengers())
  expect tracker.lapse_date(ann, privilege) == day("2027-01-18")

  tracker.log(ann, [landings("2026-12-01", 2)], today)
  expect tracker.lapse_date(ann, privilege) == day("2027-03-01")
  expect tracker.lapse_date(bo, privilege) is none
}

test "a batch with an entry in the future is refused whole" {
  var tracker = Tracker.new()
  ann = tracker.add_pilot("Ann")
  privilege = tracker.add_privilege(passengers())
  batch = [landings("2027-01-01", 3), landings("2027-01-08", 1)]
  expect tracker.log(ann, batch, today) fails :entry_in_future(Date { day: 8, .. })
  expect tracker.lapse_date(ann, privilege) is none
}

test "an id that wasn't given out is refused" {
  var tracker = Tracker.new()
  ann = tracker.add_pilot("Ann")
  privilege = tracker.add_privilege(passengers())
  no_pilot = PilotId { ..ann, key: Id.from_number(99) }
  no_privilege = PrivilegeId { ..privilege, key: Id.from_number(99) }
  expect tracker.log(no_pilot, [], today) fails :unknown_pilot
  expect tracker.lapse_date(no_pilot, privilege) fails :unknown_pilot
  expect tracker.lapse_date(ann, no_privilege) fails :unknown_privilege
}

test "a refusal says why" {
  expect "{Refusal.unknown_pilot}" == "that pilot isn't registered"
  expect "{Refusal.unknown_privilege}" == "that privilege isn't registered"
  expect "{Refusal.entry_in_future(today)}"
    == "an entry is dated 2027-01-07, which is in the future"
  expect "{Refusal.empty_reference}" == "a flight's reference is empty"
  expect "{Refusal.unknown_flight("a")}" == `that pilot has no flight with the reference "a"`
  expect "{Refusal.same_pilot}" == "a flight can't be moved from a pilot to the same pilot"
  expect "{Refusal.reference_in_use("a")}"
    == `the pilot who would get the flight already has one with the reference "a"`
  expect "{Refusal.moved_away("B")}" == `the flight "B" was moved to another pilot`
  expect "{Refusal.marked_with_entries("D")}"
    == `the flight "D" is marked as moved away, but has entries`
  expect "{Refusal.marked_by_correction("B")}"
    == `a correction can't mark the flight "B" as moved away`
}

test "an entry counts each time that it's logged, but only if it's spelled exactly" {
  var tracker = Tracker.new()
  ann = tracker.add_pilot("Ann")
  privilege = tracker.add_privilege(passengers())
  entry = landings("2026-10-20", 2)
  misspelled = ["Landing", "landing ", "landings"].map(activity => Entry { ..entry, activity })
  tracker.log(ann, misspelled + [entry], today)
  expect tracker.lapse_date(ann, privilege) is none

  tracker.log(ann, [entry], today)
  expect tracker.lapse_date(ann, privilege) == day("2027-01-18")
}

test "outside input is checked against the ranges" {
  expect [-1, 0, 36_500, 36_501].filter(n => Days.of(n) is not none) == [0, 36_500]
  expect [-1, 0, 1200, 1201].filter(n => Months.of(n) is not none) == [0, 1200]
  expect Count.of(0) is none and Count.of(1) == 1
  for date in ["0101-01-01", "9898-12-31"] { expect EntryDate.of(day(date)) is not none }
  for date in ["0100-12-31", "9899-01-01"] { expect EntryDate.of(day(date)) is none }
}

fn ignore(_notice: lapse.Notice) {}

fn schedule(tracker: Tracker) -> List<(lapse.ReminderId, Text)> {
  tracker.pending().map(each => (each.reminder, "{each.fires_on}"))
}

test "a late entry reschedules every pending reminder for its privilege" {
  runs.keeping(() => {
    var tracker = Tracker.new()
    ann = tracker.add_pilot("Ann")
    privilege = tracker.add_privilege(passengers())
    week = tracker.add_reminder(ann, privilege, 7, ignore)
    expect schedule(tracker) == []

    tracker.log(ann, [landings("2026-10-20", 3)], today)
    month = tracker.add_reminder(ann, privilege, 30, ignore)
    expect schedule(tracker) == [(month, "2026-12-19"), (week, "2027-01-11")]

    // Neither of these changes which landing is the third newest.
    tracker.log(ann, [landings("2026-01-01", 5), landings("2026-12-24", 2)], today)
    expect schedule(tracker) == [(month, "2026-12-19"), (week, "2027-01-11")]

    tracker.log(ann, [landings("2026-12-01", 1)], today)
    expect schedule(tracker) == [(month, "2027-01-30"), (week, "2027-02-22")]
  })
}

test "removing a pilot or a privilege removes its reminders, and no others" {
  runs.keeping(() => {
    var tracker = Tracker.new()
    pilots = [tracker.add_pilot("Ann"), tracker.add_pilot("Bo")]
    privileges = [tracker.add_privilege(passengers()), tracker.add_privilege(passengers())]
    for pilot in pilots {
      tracker.log(pilot, [landings("2026-10-20", 3)], today)
      for privilege in privileges { _ = tracker.add_reminder(pilot, privilege, 7, ignore) }
    }

    expect tracker.remove_pilot(pilots[0]) and not tracker.remove_pilot(pilots[0])
    expect tracker.pending().map(each => each.pilot) == [pilots[1], pilots[1]]
    expect tracker.add_reminder(pilots[0], privileges[0], 7, ignore) fails :unknown_pilot

    expect tracker.remove_privilege(privileges[0]) and not tracker.remove_privilege(privileges[0])
    expect tracker.add_reminder(pilots[1], privileges[0], 7, ignore) fails :unknown_privilege
    expect tracker.pending().map(each => each.privilege) == [privileges[1]]

    last = tracker.pending()[0].reminder
    expect tracker.remove_reminder(last) and not tracker.remove_reminder(last)
    expect tracker.pending() == []
  })
}

test "the longest lead fits before the earliest lapse date" {
  runs.keeping(() => {
    var tracker = Tracker.new()
    ann = tracker.add_pilot("Ann")
    reminder = tracker.add_reminder(ann, tracker.add_privilege(passengers()), 36_500, ignore)
    tracker.log(ann, [landings("0101-01-01", 3)], today)
    expect schedule(tracker) == [(reminder, "0001-04-25")]
  })
}
