# Reviews

## 2027-01-07, at 2225f4d
**No bug found.** Five gaps could hurt a user, and are listed below for the owner.

### What was tried
All of it was run from a separate project that adds the package, and the README's example runs there as written.
- 2,000 random runs of 250 calls, against a model written for this review. They had about 49,000 moves, with resends, corrections, failed actions, removals, stale ids, ties, odd references, leap years and the largest counts, windows and leads. Every answer matched, and so did each refusal's reason.
- By hand: a move that's repeated, undone or followed by a call under its first pilot; clashing references; a restart; both ends of the calendar; ids saved as JSON; and slow or panicking actions, which hold up the later ones as the README says.
- Size: logging 100,000 flights in one call took 0.2 s. With 100,000 pilots, firing all their reminders or removing them all took under 0.1 s.

### For the owner to decide
Worst first. The pilots and flights are those of the ticket on moves. Passengers need three landings in 90 days, the lead is 14 days, and today is 2027-01-07. Ann has A (2026-10-20) and B (2027-01-02), and Bo has C (2026-11-01), each of three landings. Cy has none.

1. **A moved flight still answers to its first pilot, with no warning.** This is question 1 in NOTES.md. The ticket says that "from then on it's the second pilot's flight, to correct or move again". After B is moved from Ann to Bo:
   - Correcting Ann's B to four landings succeeds, and the flight counts for both. Ann now lapses on 2027-04-02 and not 2027-01-18, so the warning that's due today isn't sent. A booking system that still has B under Ann could send that correction.
   - Withdrawing Ann's B succeeds, and Bo keeps the landings.
   - Moving B from Ann to Cy succeeds and returns nothing, just as a real move that changes no date does. Bo keeps the landings, and Cy gets an empty B. Logging the real B for Cy is then reported as a resend, and doesn't count.

   Should these be refused?
2. **A pilot can lose currency and get no notice.** Only the result of the move or the correction shows it. Both cases follow the rules in the ticket on corrections.
   - B is moved to Cy, who's told on 2027-03-19 that he lapses on 2027-04-02. B is then moved to Bo. Cy has no lapse date, and nothing takes that notice back.
   - Ann has only A, and is told on 2027-01-04 of 2027-01-18. B is logged for her, so she's current until April, and is then moved to Bo. A firing on 2027-02-01 sends her nothing, though she has lapsed, since that's the date that she was last told.

   Should the pilot be told?
3. **`fire_due` trusts its date, and a wrong one uses up the warnings.** `fire_due(2072-01-07)`, a slip for 2027, tells Ann that she lapsed 16,351 days ago. Nothing is then pending for anyone, and the firing on 2027-03-19 sends her nothing. The club has to register each reminder again. Should a firing whose date is earlier than the last one's be reported?
4. **A clash of references blocks a move.** This is question 2 in NOTES.md. If the booking system has already sent B for Bo too, the move is refused, and B counts for both until Ann's is withdrawn. A club that numbers each pilot's flights from 1 would have most moves refused. If Bo's own, different B is withdrawn, the move takes its place, and a correction that's meant to restore his overwrites the moved one. Should a move be able to give a new reference?
5. **Moving a whole logbook is slow,** as when a member was registered twice. Each move reads both logbooks for every privilege and reminder. With six privileges and twelve reminders each, moving 1,000 flights to a pilot with as many took 1.9 s, and 5,000 took 84 s. Is a call that moves several needed?

## 2027-01-07, at bd9b2f3
**No bug found.** This review looked where the one above didn't. It adds eight gaps for the owner, and those five are still open.

### What was tried
All of it was run from a separate project that adds the package.
- 5,000 privileges of one to four requirements, mixing days and calendar months, around month ends, leap days and century years. Each logbook's flights were sent twice and then moved to another pilot. Every lapse date matched a day-by-day count in Python.
- Saving: flights with odd references and the largest count read back unchanged from JSON and from bytes. JSON with a count of 0, the year 27, 30 February, too long a window or no requirements is refused, with no panic.
- Actions: four clubs firing at once, firing from another task or a canceled one, and an action that runs a second tracker. Each notice went once, to its own action. These don't compile: an action that edits its own tracker, a tracker outside `runs.keeping`, and a `with` for an action inside it.
- Size: 100,000 references of 1,000 bytes, 100,000 disputed resends, and 100,000 failing reminders for one pilot each took under 0.1 s. Logging 100,000 flights took 0.3 s with 30 reminders, and 1.9 s with 180. Adding, reminding and removing 3 million pilots in turn stayed within 14 MB.

### For the owner to decide
Worst first. The rule, the lead and today are as above. Each case starts with Ann's A alone (three landings on 2026-10-20), so she lapses on 2027-01-18, and her warning is due.

6. **One flight can count twice for one pilot, with no warning.** Log B, of two landings on 2027-01-02, and send it again as "b" or as "B " with a space. Or log those landings by `log`, and then send them as B, as a club that's starting to use references would. Nothing is reported, Ann lapses on 2027-04-02, and her warning isn't sent. Should a new reference be reported if it differs from a held one only by case or spaces, or if its entries are already there without one?
7. **A move can take away past currency, and report nothing.** Ann also has B (2027-01-02) and D (2027-02-20), each of three landings. On 2027-02-20, B is moved to Bo. She now wasn't current from 2027-01-18 to 2027-02-19, when she may have carried passengers. Her lapse date is still 2027-05-21, so the move returns nothing for her, and no notice is sent. That follows both tickets, but the one on corrections also says that "the club must learn who has lost currency". Should lost days be reported too?
8. **Logging trusts its `today` too, and a wrong entry with no reference is there for good.** If the caller's date is 2072-01-07, three landings logged on that date make Ann lapse on 2072-04-06. A year of daily firings on the right dates then sends her nothing. If they came by `log`, no call lists or removes them, short of removing Ann or rebuilding the tracker. If they came as a flight, her saved list is refused whole at the next restart, so she has no flights until it's mended. Should `fire_due` report entries that are dated after its own date?
9. **A misspelled activity silences a pilot's warnings.** If A says "Landing" and not "landing", it's accepted, Ann has no lapse date, and nothing is pending or sent. Should logging report activities that no privilege counts?
10. **A restart from `flights` can give wrong dates,** in both ways that the README warns of.
    - Three landings on 2027-01-02 that came by `log` aren't in the list. After a restart from it, Ann is told of 2027-01-18, though she's current until 2027-04-02.
    - If a withdrawn B, of those landings, is resent before the saved list is logged, it counts again, and her warning isn't sent. The only sign is that logging the list returns B.

    Should one call save a whole logbook, and another restore it?
11. **Flights that are sent one to a call are slow, even if they change nothing.** With six privileges and twelve reminders, logging 10,000 for one pilot that way took 44 s, and resending them took 101 s. For 5,000 it was 8 s and 18 s. Resending the 10,000 in one call took 0.01 s. The README says to use few calls, but a booking system may replay its flights singly. Should that be quick?
12. **A saved id doesn't say what kind it is.** A tracker's first pilot and first privilege print alike, and have the same JSON. Reading Ann's saved id as a `PrivilegeId` and passing it to `remove_privilege` removes passengers, which takes every pilot's reminders for it, and returns true. Should an id of another kind be refused?
13. **Importing old logbooks sends stale notices.** A pilot whose only flight was on 2015-06-01, with leads of 30, 14 and 3 days, gets three notices at the first firing, each for 2015-08-30 with -4,148 days left. Should there be a limit on how late one is sent?
