# Notes

## Open questions
- **Is the last day of a window of days counted?** The spec doesn't say. Here a landing on day D, with a window of 90 days, makes D + 90 the lapse date, which is the first day without the privilege. An operator who reads "the preceding 90 days" as including that day should ask for 91.
- **What should a reminder do if it's still pending when the privilege lapses?** Here it fires late, and its notice says that the date has passed, since silence seemed worse.
- **Can an entry be corrected or withdrawn?** The spec only adds entries, so that's all there is here. An entry that's logged twice counts twice.

## Rules that must always hold
1. A privilege's lapse date comes from the qualifying entries alone, whatever order they arrived in.
2. Adding an entry never moves a lapse date earlier.
3. Every pending reminder is set for the present lapse date minus its lead, so a late entry moves it at once.
4. Nobody is reminded about a privilege that's current beyond the reminder's lead.
5. A reminder that's due isn't lost, and doesn't fire twice for one lapse date.
6. Every reminder belongs to a registered pilot and privilege, and removing either removes it.
