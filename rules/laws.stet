// How the lapse dates of two logbooks compare.

part of currency

// True if `later` is the same lapse date as `earlier`, or a better one for the pilot.
pub spec fn is_no_earlier(later: Date?, earlier: Date?) -> Bool {
  if earlier is some(was) { later is some(now) and was <= now }
}

// More entries never move a lapse date earlier, whatever their dates.
pub proof fn entries_only_extend(privilege: Privilege, logbook: [Entry], longer: [Entry]) {
  require logbook.size <= longer.size and longer[..logbook.size] == logbook

  claim is_no_earlier(privilege.lapse_date(longer), privilege.lapse_date(logbook))

  lapses_no_earlier(privilege, logbook, longer)
}

// Two logbooks with the same qualifying entries, in any order, give the same lapse date.
pub proof fn only_qualifying_entries_matter(privilege: Privilege, one: [Entry], other: [Entry]) {
  require is_permutation(privilege.qualifying(one), privilege.qualifying(other))

  claim privilege.lapse_date(one) == privilege.lapse_date(other)

  prove every day: Date {
    every requirement in privilege.requirements {
      requirement.total_on(one, day) == requirement.total_on(other, day)
    }
  } by {
    prove requirement.total_on(one, day) == requirement.total_on(privilege.qualifying(one), day)

    // The same holds of the other logbook, and a sum doesn't depend on its order.
    prove requirement.total_on(other, day) == requirement.total_on(privilege.qualifying(other), day)
  }

  lapses_no_earlier(privilege, one, other)
  lapses_no_earlier(privilege, other, one)
}

// A logbook that's current whenever another one is doesn't lapse before it.
proof fn lapses_no_earlier(privilege: Privilege, worse: [Entry], better: [Entry]) {
  require every day: Date {
    if privilege.is_current_on(worse, day) { privilege.is_current_on(better, day) }
  }

  claim is_no_earlier(privilege.lapse_date(better), privilege.lapse_date(worse))

  prove if privilege.lapse_date(worse) is some(lapse) {
    privilege.is_current_on(better, day_before(lapse))
  }
}

spec fn Privilege.qualifying(self, logbook: [Entry]) -> [Entry] {
  logbook.filter(entry => any requirement in @requirements {
    requirement.activities.has(entry.activity)
  })
}
