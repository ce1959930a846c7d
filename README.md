# lapse

A Stet package of reminders that fire before a pilot's privilege lapses. You register pilots, privileges and reminders, and log flights as they arrive, however late. A flight that's sent twice for a pilot counts once, and a wrong one can be corrected, or moved to the pilot who flew it. Each change recomputes the pilot's lapse dates from the whole logbook, and moves their reminders to match.

Add it to your project with `stet add PATH/TO/lapse club/lapse`, and write `may use Random` under its entry in package.stet. Then:

```stet
import club/lapse { Entry, Flight, Privilege, Requirement, Tracker }
import runs
import time { Date }

fn main() {
  // A tracker holds your actions, so it has to live inside this call.
  runs.keeping(() => {
    var tracker = Tracker.new()
    landings = Requirement { activities: ["landing", "night landing"], count: 3, window: :days(90) }
    passengers = tracker.add_privilege(Privilege { name: "passengers", requirements: [landings] })
    ann = tracker.add_pilot("Ann")
    _ = tracker.add_reminder(ann, passengers, 14, notice => {
      Console.print("{notice.pilot_name}: {notice.privilege_name} lapses on {notice.lapse_date}")
    })

    today = Date { year: 2027, month: 1, day: 7 }
    flown = Date { year: 2026, month: 10, day: 20 }
    entry = Entry { date: flown, activity: "landing", count: 3 }
    flight = Flight { reference: "A", entries: [entry] }
    for reference in tracker.log_flights(ann, [flight], today) {
      Console.print("Flight {reference} was sent again with other entries")
    }

    tracker.fire_due(today)  // Prints "Ann: passengers lapses on 2027-01-18".
  })
}
```

[demo/main.stet](demo/main.stet) is a longer program, in which a late entry heads off a reminder.

| Call | What it does |
|-|-|
| `add_pilot(name)`, `add_privilege(privilege)` | Registers one, and returns its id. |
| `add_reminder(pilot, privilege, lead, notify)` | Has `notify` called `lead` days before the lapse, unless its last notice named that date. |
| `log_flights(pilot, flights, today)` | Adds the flights whose references are new to that pilot. Returns the references that were sent with entries other than those held, for someone to look into. |
| `correct_flight(pilot, flight, today)` | Replaces all the entries of the flight with that reference. Returns a `LapseChange { privilege, before, after }` for each privilege whose lapse date changed. |
| `move_flight(from, reference, to)` | Moves a flight to the end of another pilot's flights. Returns a `PilotLapseChange { pilot, privilege, before, after }` for each lapse date that changed for either. |
| `flights(pilot)` | Lists the flights as they stand, in the order that they were first logged or moved there. That includes those that are withdrawn or have moved away. |
| `log(pilot, entries, today)` | Adds entries with no reference, in any order. They count each time that they're logged, and can't be corrected or moved. |
| `fire_due(today)` | Calls the actions that are due or overdue, earliest first. |
| `lapse_date(pilot, privilege)` | Returns the day after the last one on which the pilot is current, or none if they never were. |
| `pending()` | Lists the reminders that are set, with their dates. |
| `remove_pilot(id)`, `remove_privilege(id)`, `remove_reminder(id)` | Removes one, along with any reminders and flights that belong to it. |

- **Privileges.** A pilot is current on a day when all of a privilege's requirements are met on that day. Each is a count of activities within `:days(n)` or `:calendar_months(n)`. An entry counts from its own date until its window ends, whenever it was logged.
- **Flights.** A flight is a reference that you choose, and its entries. One with no entries is withdrawn, unless it has moved away, and a later correction can restore it. A resend changes nothing, so it never undoes a correction. A call that adds no flight takes no longer for a long logbook, so you can replay flights one to a call. A call is refused whole if a reference is empty, an entry is dated after today, or a flight with entries is marked as moved away. So is a correction to a reference that the pilot doesn't have, or one that sets that mark.
- **Corrections** can move a lapse date earlier or take it away, and reminders follow at once. If a notice's date is earlier than that reminder's last one, its `replaces` has the date that the pilot was told before. Read what `correct_flight` returns, since no notice is sent if the privilege has no reminder, has no lapse date any more, or is back at the date that the pilot was last told.
- **Moves.** For the first pilot a move is a correction, so read what it returns too. The flight stays in their list with no entries and `has_moved_away: true`. A resend for them doesn't count, and is reported if it has entries. Correcting, withdrawing or moving it under them is refused with `:moved_away`, until it's moved back. A move is also refused if the pilots are the same, the first has no such flight, or the second has that reference, even withdrawn, unless it has moved away from them.
- **Time.** The package reads no clock. Call `fire_due` at least once a day with your local date, after logging the entries that have arrived. That date isn't checked: one that's too late sends notices early, and they aren't sent again on the right day.
- **Actions** may use ports and wait. Put any `with` that they need outside `runs.keeping`. One that doesn't get through should `fail lapse.NotSent { reason: "…" }`. It then stays pending, the others still fire, and `fire_due` fails with `Undelivered`, which lists them. They run one at a time, so give each its own time limit: one that hangs or panics holds up all those after it.
- **Restarts.** A tracker isn't saved, and tasks can't share one. Rebuild it from your own records, and pass `add_reminder` the `lapse_date` of that reminder's last notice as `fired_for`, or the notice is sent again. Save what `flights` lists, and log that first, before any resends, so that corrections, withdrawals and moves still stand. After a move, save both pilots' lists together. Entries with no reference aren't in that list. Log the whole history before the first `fire_due`, in as few calls as you can, since every call that adds to a logbook reads all of it. A list that was saved before flights had `has_moved_away` still loads, and its empty flights count as withdrawn.
- **Ids** only work in the tracker that gave them out, so after a restart, use the new ones. Any other tracker refuses them as unknown. It can tell because each draws a random number, and the chance that two draw the same one is 1 in 2^51. An id that's saved, and read back as another kind, is refused as unknown too.
- **A tracker can't be copied,** since both would send the same notices. Pass it with `edit`, and reach one in a record or a list with `edit tracker = club.tracker`.

## Limits
- A correction or a move reports lapse dates alone. It doesn't report past days of currency that were lost while the lapse date stayed the same.
- If a flight is moved and its new pilot is then removed, the first pilot can only get it back under a new reference.
- A resend that differs only in `has_moved_away` isn't reported, so log the saved list first after a restart. If a withdrawn flight gets there before the list that has it as moved away, the mark is dropped, and the flight can be corrected for that pilot again.

## What's proved
**Lapse dates**
- A pilot is current on the day before the lapse date, and on no day from then on. There's no lapse date exactly when there's no day on which the pilot is current.
- A lapse date depends only on the qualifying entries, in any order, whichever flights they're in. So after a correction, it's what it would be had the logbook been right from the start.
- No call moves a lapse date earlier or takes it away, except `correct_flight`, and `move_flight` for its first pilot.

**Flights**
- `log_flights` adds the first flight sent with each new reference, in that order, and leaves the flights that were held as they were. It returns exactly the references that were sent with other entries, ignoring their order, each once.
- `correct_flight` replaces one flight's entries. It returns exactly the privileges whose lapse dates changed, each once, with the right dates before and after.
- `log` adds its entries and leaves the flights alone.
- Logging or correcting changes one pilot's logbook, moves that pilot's reminders, and changes nothing else.
- `move_flight` marks the flight as moved away for the first pilot, and puts its entries at the end of the second's flights, in place of any with that reference that had moved away. It never replaces one that they could correct. The move itself loses or doubles no entry. It moves those two pilots' reminders, fires none, and changes nothing else.
- `move_flight` returns exactly the lapse dates that changed, each once, with the right pilot, privilege and dates.
- A flight that has moved away from a pilot has no entries for them, and stays that way until a flight with its reference is moved to them.
- `flights` lists every flight as it stands, in the order that they were first logged or moved there. Logging that list for a pilot with no flights restores them, along with which have moved away.
- A call to log or correct that changes nothing works out no lapse date.

**Reminders**
- `pending` lists exactly the pending reminders, each once and earliest first. Each is set for its lead before the lapse date that the whole logbook gives.
- A reminder is pending exactly when there's a lapse date, and it isn't the one in the reminder's last delivered notice. Until it has delivered one, `fired_for` counts as that date.
- So a reminder that has fired is set again when its lapse date moves to any other date, and not before.
- No reminder fires for a pilot who has never been current, or who will still be current when its lead has gone by.
- `fire_due` fires exactly the reminders that are due, each once and earliest first. Each notice has the right ids, names, lapse date, days left and replaced date.
- A reminder whose action fails stays pending, and is listed in `Undelivered` with its reason. One that isn't due is left alone.
- A reminder never delivers two notices in a row for the same lapse date. It never repeats a date at all, unless one of that pilot's flights is corrected or moved away in between.

**Adding, removing and refusals**
- Every reminder has a registered pilot and privilege. Removing either removes its reminders.
- Adding a pilot, a privilege or a reminder stores what it was given, `fired_for` included, under an id that isn't in use. Adding or removing one changes nothing else.
- A pilot's, a privilege's and a reminder's ids are never saved alike, so one that's read back as another kind finds nothing.
- A call is refused exactly when one of these holds, and it then changes nothing:
  - An id is unknown, as one from a tracker with another number always is. A removal then returns false.
  - A reference is empty, or an entry is dated after today.
  - The pilot has no flight with the reference to correct or move. A withdrawn one still counts as theirs, and one that has moved away doesn't.
  - A flight is marked as moved away, and either has entries or is a correction.
  - A move is to the same pilot, or to one who has that reference, unless it has moved away from them.
- Given values that are in range, no call on a tracker panics, however long the logbook, except perhaps `fire_due`, which runs your actions.

## Where the proofs stop
- "Counts once" is proved within one pilot's logbook, and not across the club. If a flight is logged for two pilots, it counts for both.
- The last step of firing, the two lines of `Reminder.fire`, is only tested: that it calls your action once with the notice, and passes on its failure. So is the rule that nothing else calls your action.
- The proofs about `fire_due` hold when it returns or fails, so they don't say what's left after an action panics.
- The proofs cover one tracker. That two trackers get different numbers, and that a restart with `fired_for` repeats no notice, is only tested.
- Also only tested: which reason a refusal gives, the messages' words, how long a call takes, that saved ids and lists read back, and that a removed id is never given out again.
- A value that's out of range panics in your own code, before the tracker can refuse it. That includes a count of 0, a negative lead, the year 27, and a privilege with no requirements. Check outside input with `Count.of`, `Days.of`, `Months.of` and `EntryDate.of`, which return none instead.

The tests include random runs against a plain model that counts entries day by day, with late entries, resends, corrections, moves, failed actions, removals and restarts. test/many_flights.stet logs, resends and corrects a logbook of 100,000 flights, and moves a flight between two that long. test/replays.stet times calls that change nothing, on logbooks of 10,000 and 100,000 flights.
