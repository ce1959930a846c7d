# Notes

## Open questions
- **After a restart, should a reminder fire for a date earlier than its `fired_for`?** Now it does, and forgets `fired_for`. That's right if the logbook was corrected. But if `fire_due` runs on a partly replayed logbook, the pilot gets a false notice and then the last one again. Staying silent would stop both, but lose the warning after a correction.
- **Should an action that hangs or panics hold up the others?** Now it does. If it uses up a deadline around `fire_due`, the later actions that wait fail too, and do so each day, since it's always tried first. They stay pending and are reported. A panic ends the call. The alternative is to run each action apart, with a time limit that you'd choose.

## Rules that must always hold
1. A privilege's lapse date comes from the qualifying entries alone, whatever order they arrived in.
2. Adding an entry never moves a lapse date earlier, or takes it away.
3. Every pending reminder is set for the present lapse date minus its lead, so a late entry moves it at once.
4. Nobody is reminded about a privilege that's current beyond the reminder's lead.
5. A reminder that's due isn't lost, and doesn't fire twice for one lapse date.
6. Every reminder belongs to a registered pilot and privilege, and removing either removes it.
7. The pilot really was current on the day before the lapse date, and isn't on any day from it on.
8. A pilot who has never been current has no lapse date, and is never reminded.
9. An id that was removed, or that another tracker gave out, finds nothing and changes nothing.
10. A tracker is never copied, since a copy would break rules 4, 5 and 9.

## Other rules
- A reminder stays registered after it fires. An entry that moves the lapse date sets it again, and if its new day has already come, it fires at the next `fire_due`. That goes for a late entry that only lengthens currency in the past, too.
- `fired_for` holds back a notice only for that very date. If a reminder fires for an earlier one first, as it can when part of the logbook is missing after a restart, `fired_for` is forgotten.
- A reminder that's still pending after the lapse fires late, and its notice says that the date has passed.
- Reminders are independent, so if several for one privilege are overdue, they all fire. Those set for the same day fire in no promised order.
- A landing on day D, with a window of 90 days, lapses on D + 90. A window of zero days is never met.
- A window of calendar months runs to the end of the last month, not counting the entry's own: six months from any day in January lapse on 1 August.
- An entry can't be corrected or withdrawn, and one that's logged twice counts twice.
- Activities are matched by their exact spelling. An entry that no privilege counts is kept, and counts toward privileges that are registered later.
- Windows and leads are at most a century, and entries are dated in the years 101 to 9898, so that every computed date fits the calendar. Check outside input with `Days.of`, `Months.of`, `Count.of` and `EntryDate.of`, since a value that's out of range panics.
- A privilege needs at least one requirement, and a requirement at least one activity. Building one with none panics.
- A panic in an action isn't caught.
