// How the lapse dates of two logbooks compare.

part of currency

// True if `later` is the same lapse date as `earlier`, or a better one for the pilot.
pub spec fn is_no_earlier(later: Date?, earlier: Date?) -> Bool {
  if earlier is some(was) { later is some(now) and was <= now }
}

proof fn total_by_flights(need: Requirement, unreferenced: [Entry], flights: Flights, day: Date) {
  spec each = flights.values()

  claim need.total_on(all_entries(unreferenced, flights), day)
    == need.total_on(unreferenced, day) + each.sum(entries => need.total_on(entries, day))

  sum_by_pieces(each.flat_map(entries => entries), each, entry => need.counted_on(entry, day))
}

// More entries never move a lapse date earlier, whatever their dates.
pub proof fn entries_only_extend(privilege: Privilege, logbook: Logbook, longer: Logbook) {
  require logbook.is_start_of(longer)

  claim is_no_earlier(longer.lapse_date(privilege), logbook.lapse_date(privilege))

  tidied_entries_only_extend(privilege, logbook, logbook, longer)
}

// That still holds if the logbook is first tidied in a way that keeps its entries.
pub proof fn tidied_entries_only_extend(
  privilege: Privilege,
  logbook: Logbook,
  tidied: Logbook,
  longer: Logbook,
) {
  require identical(tidied.entries(), logbook.entries()), tidied.is_start_of(longer)

  claim is_no_earlier(longer.lapse_date(privilege), logbook.lapse_date(privilege))

  prove every day: Date {
    every requirement in privilege.requirements {
      requirement.total_on(logbook.entries(), day) <= requirement.total_on(longer.entries(), day)
    }
  } by {
    totals_only_grow(requirement, tidied, longer, day)
  }

  lapses_no_earlier(privilege, logbook, longer)
}

proof fn totals_only_grow(need: Requirement, logbook: Logbook, longer: Logbook, day: Date) {
  spec each = longer.flights.values()
  spec kept = logbook.flights.size

  require logbook.is_start_of(longer)

  claim need.total_on(logbook.entries(), day) <= need.total_on(longer.entries(), day)

  total_by_flights(need, logbook.unreferenced, logbook.flights, day)
  total_by_flights(need, longer.unreferenced, longer.flights, day)
  prove each[kept..].sum(entries => need.total_on(entries, day)) >= 0
}

// Two logbooks with the same qualifying entries give the same lapse date, in any order, in any
// flights or none, and whatever corrections led to them.
pub proof fn only_qualifying_entries_matter(privilege: Privilege, first: Logbook, second: Logbook) {
  spec one = first.entries()
  spec other = second.entries()

  require is_permutation(privilege.qualifying(one), privilege.qualifying(other))

  claim first.lapse_date(privilege) == second.lapse_date(privilege)

  prove every day: Date {
    every requirement in privilege.requirements {
      requirement.total_on(one, day) == requirement.total_on(other, day)
    }
  } by {
    prove requirement.total_on(one, day) == requirement.total_on(privilege.qualifying(one), day)

    // The same holds of the other logbook, and a sum doesn't depend on its order.
    prove requirement.total_on(other, day) == requirement.total_on(privilege.qualifying(other), day)
  }

  lapses_no_earlier(privilege, first, second)
  lapses_no_earlier(privilege, second, first)
}

// A logbook that's current whenever another one is doesn't lapse before it.
proof fn lapses_no_earlier(privilege: Privilege, worse: Logbook, better: Logbook) {
  require every day: Date {
    if privilege.is_current_on(worse.entries(), day) {
      privilege.is_current_on(better.entries(), day)
    }
  }

  claim is_no_earlier(better.lapse_date(privilege), worse.lapse_date(privilege))

  prove if worse.lapse_date(privilege) is some(lapse) {
    privilege.is_current_on(better.entries(), day_before(lapse))
  }
}

spec fn Privilege.qualifying(self, logbook: [Entry]) -> [Entry] {
  logbook.filter(entry => any requirement in @requirements {
    requirement.activities.has(entry.activity)
  })
}
