// Lemmas about logbooks: how the lapse dates of two compare, and what dropping a flight or logging
// a saved list leaves as it was.

part of logbook

// More entries never move a lapse date earlier, whatever their dates.
proof fn entries_only_extend(privilege: Privilege, logbook: Logbook, longer: Logbook) {
  require logbook.is_start_of(longer)

  claim is_no_earlier(longer.lapse_date(privilege), logbook.lapse_date(privilege))

  entries_only_extend_after_drop(privilege, logbook, logbook, longer)
}

// That still holds if a flight that has moved away is dropped first, as `receive` does. `remaining`
// is the logbook without that flight, so it has the same entries.
proof fn entries_only_extend_after_drop(
  privilege: Privilege,
  logbook: Logbook,
  remaining: Logbook,
  longer: Logbook,
) {
  require identical(remaining.entries(), logbook.entries()), remaining.is_start_of(longer)

  claim is_no_earlier(longer.lapse_date(privilege), logbook.lapse_date(privilege))

  prove every day: Date {
    every requirement in privilege.requirements {
      requirement.total_on(logbook.entries(), day) <= requirement.total_on(longer.entries(), day)
    }
  } by {
    totals_only_grow(requirement, remaining, longer, day)
  }

  lapses_no_earlier(privilege, logbook, longer)
}

proof fn totals_only_grow(need: Requirement, logbook: Logbook, longer: Logbook, day: Date) {
  spec each = longer.flights.values()
  spec kept = logbook.flights.size

  require logbook.is_start_of(longer)

  claim need.total_on(logbook.entries(), day) <= need.total_on(longer.entries(), day)

  currency.total_by_flights(need, logbook.unreferenced, logbook.flights, day)
  currency.total_by_flights(need, longer.unreferenced, longer.flights, day)
  prove each[kept..].sum(entries => need.total_on(entries, day)) >= 0
}

spec fn qualifying(privilege: Privilege, entries: [Entry]) -> [Entry] {
  entries.filter(entry => any requirement in privilege.requirements {
    requirement.activities.has(entry.activity)
  })
}

// Two logbooks with the same qualifying entries give the same lapse date, in any order, in any
// flights or none, and whatever corrections led to them.
pub proof fn only_qualifying_entries_matter(privilege: Privilege, first: Logbook, second: Logbook) {
  spec one = first.entries()
  spec other = second.entries()

  require is_permutation(qualifying(privilege, one), qualifying(privilege, other))

  claim first.lapse_date(privilege) == second.lapse_date(privilege)

  prove every day: Date {
    every requirement in privilege.requirements {
      requirement.total_on(one, day) == requirement.total_on(other, day)
    }
  } by {
    prove requirement.total_on(one, day) == requirement.total_on(qualifying(privilege, one), day)

    // The same holds of the other logbook, and a sum doesn't depend on its order.
    prove requirement.total_on(other, day)
      == requirement.total_on(qualifying(privilege, other), day)
  }

  lapses_no_earlier(privilege, first, second)
  lapses_no_earlier(privilege, second, first)
}

// A logbook that's current whenever another one is doesn't lapse before it.
proof fn lapses_no_earlier(privilege: Privilege, worse: Logbook, better: Logbook) {
  require every day: Date {
    if privilege.is_current_on(worse.entries(), day) {
      privilege.is_current_on(better.entries(), day)
    }
  }

  claim is_no_earlier(better.lapse_date(privilege), worse.lapse_date(privilege))

  prove if worse.lapse_date(privilege) is some(lapse) {
    privilege.is_current_on(better.entries(), currency.day_before(lapse))
  }
}

// Dropping a flight that has moved away leaves every entry, and the other references in order.
proof fn dropping_moved_away(was: Logbook, now: Logbook, reference: Text) {
  spec all = was.flights.entry_list()
  spec kept = now.flights.entry_list()

  require not was.owns(reference), identical(now.unreferenced, was.unreferenced)
  require identical(kept, all.filter(each => each.key != reference))

  claim identical(now.entries(), was.entries())
  claim now.flights.keys() == was.flights.keys().filter(other => other != reference)

  filter_flat_map(all, each => each.key != reference, each => each.value)
  flat_map_same(all, each => each.value, was.flights.values(), entries => entries)
  flat_map_same(kept, each => each.value, now.flights.values(), entries => entries)
  keys_of_filter(all, reference)
}

proof fn keys_of_filter(all: [MapEntry<Text, List<Entry>>], reference: Text) {
  claim all.filter(each => each.key != reference).map(each => each.key)
    == all.map(each => each.key).filter(other => other != reference)
}

// Logging a logbook's list of flights to one that has none restores them, and disputes none.
pub proof fn listing_restores(saved: Logbook, empty: Logbook, restored: Logbook, list: [Flight]) {
  require saved.is_listed_as(list), empty.flights.is_empty(), restored.has_added(empty, list)

  claim restored.is_listed_as(list)
  claim every reference: Text {
    restored.moved_away.has(reference) == saved.moved_away.has(reference)
  }

  claim every reference: Text { not restored.disputes(list, reference) }

  restores_first(empty, restored, list, list.size)
  prove restored.flights.size == list.size by {
    prove if restored.flights.size > list.size {
      first_place(list, restored.flights.keys()[list.size]) < list.size
    }
  }
}

// If no reference is repeated, the first `count` flights are added in the places that they had.
proof fn restores_first(empty: Logbook, restored: Logbook, list: [Flight], count: Int) {
  spec references = restored.flights.keys()

  require empty.flights.is_empty(), restored.has_added(empty, list), 0 <= count <= list.size
  require every i in 0..list.size { first_place(list, list[i].reference) == i }

  claim count <= references.size and every i in 0..count { references[i] == list[i].reference }

  if count > 0 { restores_first(empty, restored, list, count - 1) }
}
