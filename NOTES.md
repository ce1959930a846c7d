# Notes

## Rules that must always hold
In these rules, moving a flight counts as a correction for the pilot who had it, and not for the one who gets it.

1. A lapse date comes from the qualifying entries alone, whatever order they arrived in. The pilot really was current on the day before it, and isn't on any day from it on. A pilot who has never been current has no lapse date, and is never reminded.
2. Only a correction can move a lapse date earlier or take it away. Logging never does, with references or without.
3. A reminder is pending exactly when there's a lapse date, and it differs from the one in the reminder's last delivered notice. It's then set for the present lapse date minus its lead. So one that's due isn't lost, and two notices in a row from it never name the same date. For a pilot with no corrections, it never fires twice for one date.
4. Nobody is reminded about a privilege that's current beyond the reminder's lead.
5. Every reminder belongs to a registered pilot and privilege, and removing either removes it.
6. An id only ever finds the thing that it was given out for. It finds nothing and changes nothing once that's removed, in another tracker, or if it's saved and read back as another kind.
7. A tracker is never copied, since a copy would break rules 3, 4 and 6.
8. A flight counts once, as last corrected, however often it's sent. Every lapse date is what it would be had the logbook been right from the start.
9. A correction or a move reports every lapse date that it changes, for each of its pilots, and touches no other flight or pilot.
10. A move happens whole or not at all, and never takes the place of a flight that the second pilot could still correct.
11. After a flight has moved away, nothing but a move to that pilot gives them entries under its reference, even after a restart that begins with their saved list.
12. The time of a logging call that adds nothing doesn't grow with the logbook. Nor does that of a correction to the same entries, in the same order.

## Other rules
- A reminder that's overdue fires at the next `fire_due`, even after the lapse, and its notice then says that the date has passed. That goes for one that's set again by a late entry which only lengthens currency in the past, too.
- A reminder does fire for a date that's earlier than its `fired_for`, even if that's only because part of the logbook is missing after a restart.
- A notice only has `replaces` if its date is earlier than that of the last one that got through.
- Reminders are independent, so if several for one privilege are overdue, they all fire. Those set for the same day fire in no promised order.
- A landing on day D, with a window of 90 days, lapses on D + 90. A window of zero days is never met.
- A window of calendar months runs to the end of the last month, not counting the entry's own: six months from any day in January lapse on 1 August.
- References and activities are matched by their exact spelling. Only an empty reference is refused, so a space is one.
- An entry that no privilege counts is kept, and counts toward privileges that are registered later.
- When a resend is compared with the flight that's held, the number of entries matters: one entry of two landings differs from two entries of one.
- A flight's entries are listed in the order that it was first logged or last corrected with.
- A flight is moved with its entries as they stand, even if it's withdrawn, and their dates aren't checked again.
- A call with several faults is refused for the first of these: an unknown pilot, a move to the same pilot, an empty reference, an entry in the future, an unknown flight, a flight that has moved away, a wrong `has_moved_away`, a reference that's in use.
