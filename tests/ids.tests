// Ids that a tracker didn't give out, such as those from before a restart, or gave out for another
// kind of thing.

import json
import lapse { PilotId, PrivilegeId, ReminderId, Tracker }
import runs
import ./club { Mail, Outbox, day, landings, mail, passengers, three_pilots, today }

with Mail = Outbox {}

// A tracker with one of each, so that two of them give out their ids in the same order.
type Club { tracker: Tracker, pilot: PilotId, privilege: PrivilegeId, reminder: ReminderId }

fn Club.new(name: Str) -> Club {
  var tracker = Tracker.new()
  pilot = tracker.add_pilot(name)
  privilege = tracker.add_privilege(passengers())
  reminder = tracker.add_reminder(pilot, privilege, 14, mail)
  Club { tracker, pilot, privilege, reminder }
}

test "landings under another tracker's id make nobody current" {
  runs.keeping(() => {
    ann = Club.new("Ann")
    var bo = Club.new("Bo")
    expect bo.tracker.log(ann.pilot, [landings("2027-01-02", 3)], today) fails :unknown_pilot
    expect bo.tracker.lapse_date(bo.pilot, bo.privilege) is none
  })
}

test "another tracker's ids find nothing, and remove nothing" {
  runs.keeping(() => {
    ann = Club.new("Ann")
    var bo = Club.new("Bo")
    bo.tracker.log(bo.pilot, [landings("2026-10-20", 3)], today)

    expect bo.tracker.lapse_date(ann.pilot, bo.privilege) fails :unknown_pilot
    expect bo.tracker.lapse_date(bo.pilot, ann.privilege) fails :unknown_privilege
    expect bo.tracker.add_reminder(ann.pilot, bo.privilege, 30, mail) fails :unknown_pilot
    expect bo.tracker.add_reminder(bo.pilot, ann.privilege, 30, mail) fails :unknown_privilege
    expect not bo.tracker.remove_reminder(ann.reminder)
    expect not bo.tracker.remove_pilot(ann.pilot)
    expect not bo.tracker.remove_privilege(ann.privilege)

    bo.tracker.fire_due(today)
    expect Mail.sent.map(notice => (notice.reminder, notice.lapse_date))
      == [(bo.reminder, day("2027-01-18"))]
  })
}

test "ids from two trackers differ, and print differently" {
  runs.keeping(() => {
    one = Club.new("Ann").pilot
    other = Club.new("Ann").pilot
    expect one != other and "{one}" != "{other}"
  })
}

test "a saved id works in its own tracker, but not after a restart" {
  runs.keeping(() => {
    club = Club.new("Ann")
    restarted = Club.new("Ann")
    saved = json.decode<PilotId>(json.encode(club.pilot))
    expect club.tracker.lapse_date(saved, club.privilege) succeeds
    expect restarted.tracker.lapse_date(saved, restarted.privilege) fails :unknown_pilot
  })
}

test "a saved id that's read back as another kind removes nothing" {
  runs.keeping(() => {
    var (club, ann, bo, _) = three_pilots()
    pilot = json.encode(ann)
    privilege = json.encode(club.passengers)
    reminder = json.encode(club.tracker.pending()[1].reminder)

    for saved in [pilot, reminder] {
      expect not club.tracker.remove_privilege(json.decode<PrivilegeId>(saved))
    }

    for saved in [privilege, reminder] {
      expect not club.tracker.remove_pilot(json.decode<PilotId>(saved))
    }

    for saved in [pilot, privilege] {
      expect not club.tracker.remove_reminder(json.decode<ReminderId>(saved))
    }

    expect club.set_for(ann) == [day("2027-03-19")] and club.set_for(bo) == [day("2027-01-16")]
    expect club.lapse_date(json.decode<PilotId>(pilot)) == day("2027-04-02")
  })
}

test "an id of each kind works when it's read back as its own" {
  runs.keeping(() => {
    var club = Club.new("Ann")
    expect club.tracker.remove_reminder(json.decode<ReminderId>(json.encode(club.reminder)))
    expect club.tracker.remove_privilege(json.decode<PrivilegeId>(json.encode(club.privilege)))
    expect club.tracker.remove_pilot(json.decode<PilotId>(json.encode(club.pilot)))
  })
}

// A club may have it in a saved notice, which it needs for `fired_for`.
test "an id that was saved before stamps had kinds still loads, and finds nothing" {
  runs.keeping(() => {
    saved = json.decode<PilotId>("[8096475363808441,[0,0]]")
    expect Club.new("Ann").tracker.flights(saved) fails :unknown_pilot
  })
}
