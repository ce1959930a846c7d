// Adding and removing pilots and privileges. Every reminder belongs to one of each.

part of lapse

pub type Pilot { name: Text, logbook: Logbook = Logbook.new() }

// These two are true if a key finds just what it did in `was`, which may be nothing.
spec fn Tracker.keeps_pilot(self, was: Tracker, key: Id<Pilot>) -> Bool {
  identical(@pilots.get(key), was.pilots.get(key))
}

spec fn Tracker.keeps_privilege(self, was: Tracker, key: Id<Privilege>) -> Bool {
  identical(@privileges.get(key), was.privileges.get(key))
}

// Registers a pilot with an empty logbook. Two pilots may have the same name.
pub fn Tracker.add_pilot(edit self, take name: Text) -> PilotId {
  claim never panics
  claim @has_pilot(result) and not (old self).has_pilot(result)
  claim @pilots.at(result.key).name == name and @pilots.at(result.key).logbook.entries().is_empty()
  claim @pilots.at(result.key).logbook.flights.is_empty()
  claim every other: Id<Pilot> { other == result.key or @keeps_pilot(old self, other) }
  claim identical(self, Tracker { ..old self, pilots: @pilots })

  key = @pilots.add(Pilot { name })
  @stamped(:pilot, key)
}

// Registers a privilege for all pilots. Entries that were logged earlier count toward it too.
pub fn Tracker.add_privilege(edit self, take privilege: Privilege) -> PrivilegeId {
  claim never panics
  claim @has_privilege(result) and not (old self).has_privilege(result)
  claim @privileges.at(result.key) == privilege
  claim every other: Id<Privilege> { other == result.key or @keeps_privilege(old self, other) }
  claim identical(self, Tracker { ..old self, privileges: @privileges })

  key = @privileges.add(privilege)
  @stamped(:privilege, key)
}

// Removes a pilot, with their logbook and reminders. Returns false if there was no such pilot.
pub fn Tracker.remove_pilot(edit self, pilot: PilotId) -> Bool {
  claim never panics
  claim result == (old self).has_pilot(pilot)
  claim result or identical(self, old self)
  claim not @has_pilot(pilot)
  claim every other: Id<Pilot> { other == pilot.key or @keeps_pilot(old self, other) }
  claim identical(@privileges, old @privileges)
  claim every reminder: Id<Reminder> {
    is_owned = result and (old @by_pilot).owner_of(reminder) == pilot.key
    if is_owned { not @reminders.has(reminder) } else { @keeps_reminder(old self, reminder) }
  }

  key = @find(:pilot, @pilots, pilot) else return false
  while @by_pilot.members_of(key).last() is some(reminder) {
    decreases @by_pilot.members_of(key).size
    invariant every other: Id<Reminder> {
      @keeps_reminder(old self, other)
        or ((old @by_pilot).owner_of(other) == key and not @reminders.has(other))
    }

    @drop_reminder(reminder)
  }

  _ = @pilots.remove(key)
  true
}

// Removes a privilege, with every pilot's reminders for it. The logbooks keep their entries.
// Returns false if there was no such privilege.
pub fn Tracker.remove_privilege(edit self, privilege: PrivilegeId) -> Bool {
  claim never panics
  claim result == (old self).has_privilege(privilege)
  claim result or identical(self, old self)
  claim not @has_privilege(privilege)
  claim every other: Id<Privilege> { other == privilege.key or @keeps_privilege(old self, other) }
  claim identical(@pilots, old @pilots)
  claim every reminder: Id<Reminder> {
    is_owned = result and (old @by_privilege).owner_of(reminder) == privilege.key
    if is_owned { not @reminders.has(reminder) } else { @keeps_reminder(old self, reminder) }
  }

  key = @find(:privilege, @privileges, privilege) else return false
  while @by_privilege.members_of(key).last() is some(reminder) {
    decreases @by_privilege.members_of(key).size
    invariant every other: Id<Reminder> {
      @keeps_reminder(old self, other)
        or ((old @by_privilege).owner_of(other) == key and not @reminders.has(other))
    }

    @drop_reminder(reminder)
  }

  _ = @privileges.remove(key)
  true
}
