# Reviews

## 2027-01-07, at 2225f4d
**No bug found.** Five gaps could hurt a user, and are listed below for the owner.

### What was tried
All of it was run from a separate project that adds the package, and the README's example runs there as written.
- 2,000 random runs of 250 calls, against a model written for this review. They had about 49,000 moves, with resends, corrections, failed actions, removals, stale ids, ties, odd references, leap years and the largest counts, windows and leads. Every answer matched, and so did each refusal's reason.
- By hand: a move that's repeated, undone or followed by a call under its first pilot; clashing references; a restart; both ends of the calendar; ids saved as JSON; and slow or panicking actions, which hold up the later ones as the README says.
- Size: logging 100,000 flights in one call took 0.2 s. With 100,000 pilots, firing all their reminders or removing them all took under 0.1 s.

### For the owner to decide
Worst first. The pilots and flights are those of the ticket on moves. Passengers need three landings in 90 days, the lead is 14 days, and today is 2027-01-07. Ann has A (2026-10-20) and B (2027-01-02), and Bo has C (2026-11-01), each of three landings. Cy has none.

1. **A moved flight still answers to its first pilot, with no warning.** This is question 1 in NOTES.md. The ticket says that "from then on it's the second pilot's flight, to correct or move again". After B is moved from Ann to Bo:
   - Correcting Ann's B to four landings succeeds, and the flight counts for both. Ann now lapses on 2027-04-02 and not 2027-01-18, so the warning that's due today isn't sent. A booking system that still has B under Ann could send that correction.
   - Withdrawing Ann's B succeeds, and Bo keeps the landings.
   - Moving B from Ann to Cy succeeds and returns nothing, just as a real move that changes no date does. Bo keeps the landings, and Cy gets an empty B. Logging the real B for Cy is then reported as a resend, and doesn't count.

   Should these be refused?
2. **A pilot can lose currency and get no notice.** Only the result of the move or the correction shows it. Both cases follow the rules in the ticket on corrections.
   - B is moved to Cy, who's told on 2027-03-19 that he lapses on 2027-04-02. B is then moved to Bo. Cy has no lapse date, and nothing takes that notice back.
   - Ann has only A, and is told on 2027-01-04 of 2027-01-18. B is logged for her, so she's current until April, and is then moved to Bo. A firing on 2027-02-01 sends her nothing, though she has lapsed, since that's the date that she was last told.

   Should the pilot be told?
3. **`fire_due` trusts its date, and a wrong one uses up the warnings.** `fire_due(2072-01-07)`, a slip for 2027, tells Ann that she lapsed 16,351 days ago. Nothing is then pending for anyone, and the firing on 2027-03-19 sends her nothing. The club has to register each reminder again. Should a firing whose date is earlier than the last one's be reported?
4. **A clash of references blocks a move.** This is question 2 in NOTES.md. If the booking system has already sent B for Bo too, the move is refused, and B counts for both until Ann's is withdrawn. A club that numbers each pilot's flights from 1 would have most moves refused. If Bo's own, different B is withdrawn, the move takes its place, and a correction that's meant to restore his overwrites the moved one. Should a move be able to give a new reference?
5. **Moving a whole logbook is slow,** as when a member was registered twice. Each move reads both logbooks for every privilege and reminder. With six privileges and twelve reminders each, moving 1,000 flights to a pilot with as many took 1.9 s, and 5,000 took 84 s. Is a call that moves several needed?
