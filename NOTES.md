# Notes

## Open questions
None.

## Rules that must always hold
1. A privilege's lapse date comes from the qualifying entries alone, whatever order they arrived in.
2. Adding an entry never moves a lapse date earlier, or takes it away.
3. Every pending reminder is set for the present lapse date minus its lead, so a late entry moves it at once.
4. Nobody is reminded about a privilege that's current beyond the reminder's lead.
5. A reminder that's due isn't lost, and doesn't fire twice for one lapse date.
6. Every reminder belongs to a registered pilot and privilege, and removing either removes it.
7. The pilot really was current on the day before the lapse date, and isn't on any day from it on.
8. A pilot who has never been current has no lapse date, and is never reminded.
9. An id that was removed, or that another tracker gave out, finds nothing and changes nothing.

## Other rules
- A reminder stays registered after it fires. An entry that moves the lapse date sets it again, and if its new day has already come, it fires at the next `fire_due`. That goes for a late entry that only lengthens currency in the past, too.
- `fired_for` holds back a notice only for that very date. If a reminder fires for an earlier one first, as it can when part of the logbook is missing after a restart, `fired_for` is forgotten.
- A reminder that's still pending after the lapse fires late, and its notice says that the date has passed.
- Reminders are independent, so if several for one privilege are overdue, they all fire. Those set for the same day fire in no promised order.
- A landing on day D, with a window of 90 days, lapses on D + 90. A window of zero days is never met.
- A window of calendar months runs to the end of the last month, not counting the entry's own: six months from any day in January lapse on 1 August.
- An entry can't be corrected or withdrawn, and one that's logged twice counts twice.
- Activities are matched by their exact spelling. An entry that no privilege counts is kept, and counts toward privileges that are registered later.
- Windows and leads are at most a century, and entries are dated in the years 101 to 9898, so that every computed date fits the calendar. Check outside input with `Days.of`, `Months.of`, `Count.of` and `EntryDate.of`, since a value that's out of range panics.
- A panic in an action isn't caught.
