// The ids that a tracker gives out, and how it tells them from any others.

part of lapse

type Kind = pilot | privilege | reminder

// This leaves room in a stamp for the kind.
const tracker_numbers = 1 << 51

type TrackerNumber = Int where 0 <= it < tracker_numbers

// Every tracker gives out the same keys for every kind, and a saved id has no type. So an id also
// has a stamp, which stands for its tracker and its kind. It finds nothing in any other tracker, as
// any other kind, or once what it names is removed.
pub data Stamped<T> { stamp: Int, key: Id<T> }

Stamped<T> is Shown {
  fn text(self) -> Text { "{@key} of tracker {@stamp / Kind.all.size}" }
}

pub Stamped<T> is StandIn {
  fn stand_in(self) -> (Int, Id<T>) { (@stamp, @key) }
  fn from_stand_in(take parts: (Int, Id<T>)) -> Stamped<T>? {
    Stamped { stamp: parts.0, key: parts.1 }
  }
}

pub type PilotId = Stamped<Pilot>
pub type PrivilegeId = Stamped<Privilege>
pub type ReminderId = Stamped<Reminder>

fn Tracker.stamp(self, kind: Kind) -> Int {
  // Trackers with different numbers share no stamp, and no reader of JSON rounds one.
  claim result / Kind.all.size == @number
  claim 0 <= result < 1 << 53

  @number * Kind.all.size + Int(kind)
}

fn Tracker.stamped<T>(self, kind: Kind, key: Id<T>) -> Stamped<T> {
  Stamped { stamp: @stamp(kind), key }
}

// Returns an id's key, or none unless this tracker gave it out as that kind and `map` still has it.
fn Tracker.find<T>(self, kind: Kind, map: IdMap<T>, id: Stamped<T>) -> Id<T>? {
  if id.stamp == @stamp(kind) and map.has(id.key) { id.key } else { none }
}

spec fn Tracker.has_pilot(self, pilot: PilotId) -> Bool {
  pilot.stamp == @stamp(:pilot) and @pilots.has(pilot.key)
}

spec fn Tracker.has_privilege(self, privilege: PrivilegeId) -> Bool {
  privilege.stamp == @stamp(:privilege) and @privileges.has(privilege.key)
}

spec fn Tracker.has_reminder(self, reminder: ReminderId) -> Bool {
  reminder.stamp == @stamp(:reminder) and @reminders.has(reminder.key)
}

// What a format writes for an id, with nothing left of its type.
spec fn Stamped.saved(self) -> (Int, u64) { (@stand_in().0, @stand_in().1.number()) }

// Ids of different kinds are never saved alike, so one that's read back as another kind finds
// nothing. The trackers may be the same one, at different times.
pub proof fn kinds_are_saved_apart(one: Tracker, other: Tracker) {
  claim every pilot: PilotId {
    every privilege: PrivilegeId {
      if one.has_pilot(pilot) and other.has_privilege(privilege) {
        pilot.saved() != privilege.saved()
      }
    }
  }

  claim every pilot: PilotId {
    every reminder: ReminderId {
      if one.has_pilot(pilot) and other.has_reminder(reminder) { pilot.saved() != reminder.saved() }
    }
  }

  claim every privilege: PrivilegeId {
    every reminder: ReminderId {
      if one.has_privilege(privilege) and other.has_reminder(reminder) {
        privilege.saved() != reminder.saved()
      }
    }
  }
}
