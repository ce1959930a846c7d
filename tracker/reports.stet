// What a correction or a move reports: each lapse date that it changed.

part of lapse

// What a correction did to the pilot's lapse date for one privilege.
pub data LapseChange { privilege: PrivilegeId, before: Date?, after: Date? }

// What moving a flight did to one of the two pilots' lapse dates.
pub data PilotLapseChange { pilot: PilotId, privilege: PrivilegeId, before: Date?, after: Date? }

// True if the changes are the lapse dates that differ between two logbooks, each once and truly.
spec fn Tracker.reports(self, changes: [LapseChange], was: Logbook, now: Logbook) -> Bool {
  changes.all_distinct(change => change.privilege)
    and (every change in changes {
      @has_privilege(change.privilege)
        and change.before == was.lapse_date(@privileges.at(change.privilege.key))
        and change.after == now.lapse_date(@privileges.at(change.privilege.key))
        and change.before != change.after
    })
    and every key: Id<Privilege> {
      if @privileges.get(key) is some(privilege)
          and was.lapse_date(privilege) != now.lapse_date(privilege) {
        any change in changes { change.privilege.key == key }
      }
    }
}

spec fn Tracker.are_dates_of(self, dates: [LapseDate?], logbook: Logbook) -> Bool {
  dates.size == @privileges.size()
    and every at, privilege in @privileges.values { dates[at] == logbook.lapse_date(privilege) }
}

// Returns the pilot's lapse date for each privilege, in the order of `@privileges.values`.
fn Tracker.lapse_dates(self, pilot: Id<Pilot>) -> List<LapseDate?> {
  proved require @pilots.has(pilot)

  claim @are_dates_of(result, @pilots.at(pilot).logbook)

  @privileges.values.map(privilege => @pilots.at(pilot).logbook.lapse_date(privilege))
}

// Compares two results of `lapse_dates`.
fn Tracker.lapse_changes(self, before: [LapseDate?], after: [LapseDate?]) -> List<LapseChange> {
  proved require before.size == @privileges.size() and after.size == @privileges.size()

  claim every was: Logbook {
    every now: Logbook {
      if @are_dates_of(before, was) and @are_dates_of(after, now) { @reports(result, was, now) }
    }
  }

  var changes = List<LapseChange>()
  ids = @privileges.ids()
  for at, key in ids {
    invariant changes.all_distinct(change => change.privilege)
    invariant every change in changes {
      @has_privilege(change.privilege)
        and @privileges.position_of(change.privilege.key) < at
        and change.before == before[@privileges.position_of(change.privilege.key)]
        and change.after == after[@privileges.position_of(change.privilege.key)]
        and change.before != change.after
    }

    invariant every i in 0..at {
      before[i] == after[i] or any change in changes { change.privilege.key == ids[i] }
    }

    if before[at] != after[at] {
      changes.push(LapseChange {
        privilege: @stamped(:privilege, key),
        before: before[at],
        after: after[at],
      })
    }
  }

  changes
}
