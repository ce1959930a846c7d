# Notes

## Rules that must always hold
In these rules, moving a flight counts as a correction for the pilot who had it, and not for the one who gets it.

1. A lapse date comes from the qualifying entries alone, whatever order they arrived in. The pilot really was current on the day before it, and isn't on any day from it on. A pilot who has never been current has no lapse date, and is never reminded.
2. Only a correction can move a lapse date earlier or take it away. Logging never does, with references or without.
3. A reminder is pending exactly when there's a lapse date, and it differs from the one in the reminder's last delivered notice. It's then set for the present lapse date minus its lead. So one that's due isn't lost, and two notices in a row from it never name the same date. For a pilot with no corrections, it never fires twice for one date.
4. Nobody is reminded about a privilege that's current beyond the reminder's lead.
5. Every reminder belongs to a registered pilot and privilege, and removing either removes it.
6. An id only ever finds the thing that it was given out for. It finds nothing and changes nothing once that's removed, in another tracker, or if it's saved and read back as another kind.
7. A tracker is never copied, since a copy would break rules 3, 4 and 6.
8. A flight counts once, as last corrected, however often it's sent. Every lapse date is what it would be had the logbook been right from the start.
9. A correction or a move reports every lapse date that it changes, for each of its pilots, and touches no other flight or pilot.
10. A move happens whole or not at all, and never takes the place of a flight that the second pilot could still correct.
11. After a flight has moved away, nothing but a move to that pilot gives them entries under its reference, even after a restart that begins with their saved list.
12. The time of a logging call that adds nothing doesn't grow with the logbook. Nor does that of a correction to the same entries, in the same order.

## Other rules
- A reminder stays registered after it fires. An entry, a correction or a moved flight that changes the lapse date sets it again, unless that's the date in its last notice. If its new day has already come, it fires at the next `fire_due`. That goes for a late entry that only lengthens currency in the past, too.
- `fired_for` counts as the date in the reminder's last notice. So the reminder does fire for an earlier date, even if that's only because part of the logbook is missing after a restart.
- A notice whose date is earlier than the last delivered notice's also gives the date that it replaces. No other notice does.
- A correction that takes a lapse date away sends no notice. Only its result tells the club.
- A reminder that's still pending after the lapse fires late, and its notice says that the date has passed.
- Reminders are independent, so if several for one privilege are overdue, they all fire. Those set for the same day fire in no promised order.
- A landing on day D, with a window of 90 days, lapses on D + 90. A window of zero days is never met.
- A window of calendar months runs to the end of the last month, not counting the entry's own: six months from any day in January lapse on 1 August.
- An entry with no reference can't be corrected, withdrawn or moved, and one that's logged twice counts twice.
- References belong to one pilot, and are matched by their exact spelling. Only an empty one is refused, so a space is a reference.
- A resent flight changes nothing, and is reported if its entries differ from those held. Their order doesn't matter, but their number does: one entry of two landings differs from two entries of one. Its `has_moved_away` is neither compared nor stored.
- A flight's entries are listed in the order that it was first logged or last corrected with. A correction doesn't change its place in the list.
- A moved flight goes to the end of the second pilot's list, with its entries as they stand, even if it's withdrawn or is being moved back. It stays in its place in the first pilot's list, marked as moved away.
- A move sends no notice itself, and doesn't check its entries' dates again.
- A call with several faults is refused for the first of these: an unknown pilot, a move to the same pilot, an empty reference, an entry in the future, an unknown flight, a flight that has moved away, a wrong `has_moved_away`, a reference that's in use.
- Activities are matched by their exact spelling. An entry that no privilege counts is kept, and counts toward privileges that are registered later.
- Windows and leads are at most a century, and entries are dated in the years 101 to 9898, so that every computed date fits the calendar. Check outside input with `Days.of`, `Months.of`, `Count.of` and `EntryDate.of`, since a value that's out of range panics.
- A privilege needs at least one requirement, and a requirement at least one activity. Building one with none panics.
- Callers limit their own actions' time, and a panic in an action isn't caught.
