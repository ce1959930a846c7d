# Notes

## Open questions
- **Is the last day of a window of days counted?** The spec doesn't say. Here a landing on day D, with a window of 90 days, makes D + 90 the lapse date, which is the first day without the privilege. An operator who reads "the preceding 90 days" as including that day should ask for 91.
- **What should a reminder do if it's still pending when the privilege lapses?** Here it fires late, and its notice says that the date has passed, since silence seemed worse.
- **Can an entry be corrected or withdrawn?** The spec only adds entries, so that's all there is here. An entry that's logged twice counts twice.

## Rules that must always hold
1. A privilege's lapse date comes from the qualifying entries alone, whatever order they arrived in.
2. Adding an entry never moves a lapse date earlier.
3. Every pending reminder is set for the present lapse date minus its lead, so a late entry moves it at once.
4. Nobody is reminded about a privilege that's current beyond the reminder's lead.
5. A reminder that's due isn't lost, and doesn't fire twice for one lapse date.
6. Every reminder belongs to a registered pilot and privilege, and removing either removes it.

## Other rules
- A reminder stays registered after it fires. An entry that moves the lapse date sets it again, and if its new day has already come, it fires at the next `fire_due`.
- A reminder isn't pending until the pilot has first earned the privilege.
- Reminders are independent, so if several for one privilege are overdue, they all fire. Those set for the same day fire in no promised order.
- A window of calendar months runs to the end of the last month, not counting the entry's own: six months from any day in January lapse on 1 August.
- Activities are matched by their exact spelling. An entry that no privilege counts is kept, and counts toward privileges that are registered later.
- Windows and leads are at most a century, and entries are dated in the years 101 to 9898, so that every computed date fits the calendar. Check outside input with `Days.of`, `Months.of`, `Count.of` and `EntryDate.of`, since a value that's out of range panics.
- A panic in an action isn't caught.
