// Ids that a tracker didn't give out, such as those from before a restart, or gave out for another
// kind of thing.

import json
import lapse { PilotId, PrivilegeId, ReminderId }
import runs
import ./club { Airfield, Mail, Outbox, day, landings, mail, open_airfield, three_pilots, today }

with Mail = Outbox {}

test "landings under another tracker's id make nobody current" {
  runs.keeping(() => {
    (_, stranger) = open_airfield()
    var club = Airfield.new()
    bo = club.enroll("Bo")
    expect club.tracker.log(stranger, [landings("2027-01-02", 3)], today) fails :unknown_pilot
    expect club.lapse_date(bo) is none
  })
}

test "another tracker's ids find nothing, and remove nothing" {
  runs.keeping(() => {
    // The two give out their ids in the same order, so only the stamps differ.
    (other, stranger) = open_airfield()
    var (club, ann) = open_airfield()
    reminder = club.tracker.pending()[0].reminder

    expect club.lapse_date(stranger) fails :unknown_pilot
    expect club.tracker.lapse_date(ann, other.passengers) fails :unknown_privilege
    expect club.remind(stranger, 30) fails :unknown_pilot
    expect club.tracker.add_reminder(ann, other.passengers, 30, mail) fails :unknown_privilege
    expect not club.tracker.remove_reminder(other.tracker.pending()[0].reminder)
    expect not club.tracker.remove_pilot(stranger)
    expect not club.tracker.remove_privilege(other.passengers)

    club.tracker.fire_due(today)
    expect Mail.sent.map(notice => (notice.reminder, notice.lapse_date))
      == [(reminder, day("2027-01-18"))]
  })
}

test "ids from two trackers differ, and print differently" {
  runs.keeping(() => {
    (_, one) = open_airfield()
    (_, other) = open_airfield()
    expect one != other and "{one}" != "{other}"
  })
}

test "a saved id works in its own tracker, but not after a restart" {
  runs.keeping(() => {
    (club, ann) = open_airfield()
    (restarted, _) = open_airfield()
    saved = json.decode<PilotId>(json.encode(ann))
    expect club.lapse_date(saved) succeeds
    expect restarted.lapse_date(saved) fails :unknown_pilot
  })
}

test "a saved id that's read back as another kind removes nothing" {
  runs.keeping(() => {
    var (club, ann, bo, _) = three_pilots()
    pilot = json.encode(ann)
    privilege = json.encode(club.passengers)
    reminder = json.encode(club.tracker.pending()[1].reminder)

    for saved in [pilot, reminder] {
      expect not club.tracker.remove_privilege(json.decode<PrivilegeId>(saved))
    }

    for saved in [privilege, reminder] {
      expect not club.tracker.remove_pilot(json.decode<PilotId>(saved))
    }

    for saved in [pilot, privilege] {
      expect not club.tracker.remove_reminder(json.decode<ReminderId>(saved))
    }

    expect club.set_for(ann) == [day("2027-03-19")] and club.set_for(bo) == [day("2027-01-16")]
    expect club.lapse_date(json.decode<PilotId>(pilot)) == day("2027-04-02")
  })
}

test "an id of each kind works when it's read back as its own" {
  runs.keeping(() => {
    var (club, ann) = open_airfield()
    reminder = club.tracker.pending()[0].reminder
    expect club.tracker.remove_reminder(json.decode<ReminderId>(json.encode(reminder)))
    expect club.tracker.remove_privilege(json.decode<PrivilegeId>(json.encode(club.passengers)))
    expect club.tracker.remove_pilot(json.decode<PilotId>(json.encode(ann)))
  })
}

// A club may have it in a saved notice, which it needs for `fired_for`.
test "an id that was saved before stamps had kinds still loads, and finds nothing" {
  runs.keeping(() => {
    saved = json.decode<PilotId>("[8096475363808441,[0,0]]")
    (club, _) = open_airfield()
    expect club.tracker.flights(saved) fails :unknown_pilot
  })
}
