# lapse

This Stet package reminds a flying club's pilots before a privilege lapses, such as the three recent landings that they need to carry passengers. You register pilots, privileges and reminders, and log flights as they arrive. Flights often arrive late, twice or wrong, so after each change the package works out the pilot's lapse dates from their whole logbook, and reschedules their reminders.

## Everyday use
Add the package to your project with `stet add PATH/TO/lapse club/lapse`, and write `may use Random` under its entry in package.stet. Then put this in src/main.stet, and run it with `stet run src/main.stet`.

```stet
import club/lapse { Entry, Flight, Privilege, Requirement, Tracker }
import runs
import time { Date }

fn main() {
  // A tracker holds your actions, so it has to live inside this call.
  runs.keeping(() => {
    var tracker = Tracker.new()
    landings = Requirement { activities: ["landing", "night landing"], count: 3, window: :days(90) }
    passengers = tracker.add_privilege(Privilege { name: "passengers", requirements: [landings] })
    ann = tracker.add_pilot("Ann")
    _ = tracker.add_reminder(ann, passengers, 14, notice => {
      Console.print("{notice.pilot_name}: {notice.privilege_name} lapses on {notice.lapse_date}")
    })

    today = Date { year: 2027, month: 1, day: 7 }
    flown = Date { year: 2026, month: 10, day: 20 }
    entry = Entry { date: flown, activity: "landing", count: 3 }
    flight = Flight { reference: "A", entries: [entry] }
    for reference in tracker.log_flights(ann, [flight], today) {
      Console.print("Flight {reference} was sent again with other entries")
    }

    tracker.fire_due(today)
  })
}
```

It prints:

```text
Ann: passengers lapses on 2027-01-18
```

Your program does the same three things.

1. **Register the privileges, pilots and reminders.** A pilot is current on a day when all of a privilege's requirements are met. Each requirement is a count of activities within `:days(n)` or `:calendar_months(n)`. The lapse date is the day after the last one on which the pilot is current. A reminder calls your action a number of days before it, which is called its lead.
2. **Log flights as they arrive.** A flight is a reference that you choose, and its entries. An entry counts from its own date until its window ends, however late it was logged. Sending a flight again changes nothing. If it came with other entries, `log_flights` returns its reference for someone to look into.
3. **Call `fire_due` at least once a day,** after logging what has arrived. The package reads no clock, so pass it your local date. A reminder fires once, and is set again when its lapse date changes.

[demo/main.stet](demo/main.stet) is a longer program, in which a late entry heads off a reminder. Run it from this folder with `stet run demo/main.stet`.

### The calls
| Call | What it does |
|-|-|
| `add_pilot(name)`, `add_privilege(privilege)` | Registers one, and returns its id. |
| `add_reminder(pilot, privilege, lead, notify)` | Has `notify` called `lead` days before the lapse, unless its last notice named that date. |
| `log_flights(pilot, flights, today)` | Adds the flights whose references are new to that pilot. Returns the references that were sent with entries other than those held. |
| `log(pilot, entries, today)` | Adds entries with no reference, in any order. They count each time that they're logged, and can't be corrected or moved. |
| `fire_due(today)` | Calls the actions that are due or overdue, earliest first. |
| `lapse_date(pilot, privilege)` | Returns the lapse date, or none if the pilot has never been current. |
| `pending()` | Lists the reminders that are set, with their dates. |
| `flights(pilot)` | Lists the flights as they stand, in the order that they were first logged or moved there. That includes those that are withdrawn or have moved away. |
| `correct_flight(pilot, flight, today)` | Replaces all the entries of the flight with that reference. Returns a `LapseChange { privilege, before, after }` for each lapse date that changed. |
| `move_flight(from, reference, to)` | Moves a flight to the end of another pilot's flights. Returns a `PilotLapseChange { pilot, privilege, before, after }` for each lapse date that changed for either. |
| `remove_pilot(id)`, `remove_privilege(id)`, `remove_reminder(id)` | Removes one, along with any reminders and flights that belong to it. |

A call that's refused fails with a `Refusal` that says why, and changes nothing. For example, a whole list of flights is refused if one has an empty reference or an entry dated after today. All the reasons are listed under [What's proved](#whats-proved).

### When a notice doesn't get through
An action may use ports and wait. Put any `with` that it needs outside `runs.keeping`. If it can't deliver its notice, it should `fail lapse.NotSent { reason: "…" }`. That reminder stays pending and the others still fire. Then `fire_due` fails with `Undelivered`, which lists those that failed.

## Correcting and moving flights
Use `correct_flight` to replace a flight's entries. Giving it no entries withdraws the flight, and a later correction can restore it. A resend never undoes a correction.

A correction can make a lapse date earlier or take it away, and the reminders follow at once. If a notice's date is earlier than that reminder's last one, its `replaces` has the date that the pilot was told before.

Always read what a correction returns, because the pilot may get no notice. None is sent if the privilege has no reminder, has no lapse date any more, or is back at the date that the pilot was last told.

Use `move_flight` for a flight that was logged for the wrong pilot. For the first pilot that's a correction, so read what it returns too. The flight stays in their list, with no entries and `has_moved_away: true`. A resend for them doesn't count, and is reported if it has entries. Until it's moved back, correcting, withdrawing or moving it under them is refused with `:moved_away`.

## Restarting
A tracker isn't saved, so you rebuild it from your own records.

1. Save what `flights` lists for each pilot. After a move, save both pilots' lists together. A bare list can't be written as JSON, so put it in a record of your own that `is Json`.
2. Save the `lapse_date` in each reminder's last notice.
3. After a restart, register the pilots and privileges again, and use their new ids.
4. **Log the saved list first,** before any resends, so that corrections, withdrawals and moves still stand. Entries with no reference aren't in that list, so log those from your own records.
5. Pass each reminder's saved date to `add_reminder` as `fired_for`, or its notice is sent again. Only call `fire_due` once the whole history is logged.

The order in step 4 matters, because a resend that differs only in `has_moved_away` isn't reported. See [Limits](#limits).

This program saves Ann's flights as JSON, and then logs them to a new tracker. Yours would keep that text in a file or a database.

```stet
import club/lapse { Entry, Flight, Privilege, Requirement, Tracker }
import json { Json }
import runs
import time { Date }

data SavedFlights is Json { flights: List<Flight> }

const today = Date { year: 2027, month: 1, day: 7 }

fn remind(notice: lapse.Notice) { Console.print("Remind {notice.pilot_name}") }

fn before_restart() -> Text {
  var tracker = Tracker.new()
  ann = tracker.add_pilot("Ann")
  entry = Entry { date: Date { year: 2026, month: 10, day: 20 }, activity: "landing", count: 3 }
  _ = tracker.log_flights(ann, [Flight { reference: "A", entries: [entry] }], today)
  json.encode(SavedFlights { flights: tracker.flights(ann) })
}

fn after_restart(saved: Str, last_told: Date?) {
  var tracker = Tracker.new()
  landings = Requirement { activities: ["landing", "night landing"], count: 3, window: :days(90) }
  passengers = tracker.add_privilege(Privilege { name: "passengers", requirements: [landings] })
  ann = tracker.add_pilot("Ann")
  _ = tracker.log_flights(ann, json.decode<SavedFlights>(saved).flights, today)
  _ = tracker.add_reminder(ann, passengers, 14, remind, fired_for: last_told)

  // Ann was told of this date before the restart, so she isn't reminded again.
  tracker.fire_due(today)
  if tracker.lapse_date(ann, passengers) is some(date) { Console.print("Ann lapses on {date}") }
}

fn main() {
  runs.keeping(() => {
    saved = before_restart()
    after_restart(saved, Date { year: 2027, month: 1, day: 18 })
  })
}
```

It prints:

```text
Ann lapses on 2027-01-18
```

A list that was saved before flights had `has_moved_away` still loads, and its empty flights count as withdrawn.

## Limits
**Flights**
- A resend that differs only in `has_moved_away` isn't reported, so log the saved list first after a restart. If a withdrawn flight gets there before the list that has it as moved away, the mark is dropped, and the flight can be corrected for that pilot again.
- A flight counts once for one pilot, but if it's logged for two pilots, it counts for both.
- A correction or a move reports lapse dates alone. It doesn't report past days of currency that were lost while the lapse date stayed the same.
- A flight can't be moved to a pilot who has that reference, even withdrawn, unless it has moved away from them.
- If a flight is moved and its new pilot is then removed, the first pilot can only get it back under a new reference.
- Every call that adds to a logbook reads all of it, so log a long history in as few calls as you can. A call that adds nothing takes no longer for a long logbook, so you can resend flights one to a call.

**Firing**
- The date that you give `fire_due` isn't checked. One that's too late sends notices early, and they aren't sent again on the right day.
- Actions run one at a time, so give each its own time limit. One that hangs or panics holds up all those after it, and the package doesn't catch a panic.

**Trackers and ids**
- Tasks can't share a tracker. It can't be copied either, since both copies would send the same notices. Pass it with `edit`, and reach one in a record or a list with `edit tracker = club.tracker`.
- An id only works in the tracker that gave it out, and as the kind that it was given out as. Anywhere else it's refused as unknown. Trackers are told apart by a random number, and the chance that two draw the same one is 1 in 2^51.

**Values**
- A count is at least 1. A window or a lead is from 0 to 36,500 days, and a window of months is from 0 to 1,200. An entry is dated in the years 101 to 9898. That way, every date that's worked out fits the calendar.
- A privilege needs at least one requirement, and a requirement at least one activity.
- A value that breaks one of those limits panics in your own code, before the tracker can refuse it. Check outside input with `Count.of`, `Days.of`, `Months.of` and `EntryDate.of`, which return none instead.

## What's proved
The compiler proves each of these for every input.

**Lapse dates**
- A pilot is current on the day before the lapse date, and on no day from then on. There's no lapse date exactly when there's no day on which the pilot is current.
- A lapse date depends only on the qualifying entries, in any order, whichever flights they're in. So after a correction, it's what it would be had the logbook been right from the start.
- No call moves a lapse date earlier or takes it away, except `correct_flight`, and `move_flight` for its first pilot.

**Flights**
- `log_flights` adds the first flight sent with each new reference, in that order, and leaves the flights that were held as they were. It returns exactly the references that were sent with other entries, ignoring their order, each once.
- `correct_flight` replaces one flight's entries. It returns exactly the privileges whose lapse dates changed, each once, with the right dates before and after.
- `log` adds its entries and leaves the flights alone.
- Logging or correcting changes one pilot's logbook, reschedules that pilot's reminders, and changes nothing else.
- `move_flight` marks the flight as moved away for the first pilot, and puts its entries at the end of the second's flights, in place of any with that reference that had moved away. It never replaces one that they could correct. The move itself loses or doubles no entry. It reschedules those two pilots' reminders, fires none, and changes nothing else.
- `move_flight` returns exactly the lapse dates that changed, each once, with the right pilot, privilege and dates.
- A flight that has moved away from a pilot has no entries for them, and stays that way until a flight with its reference is moved to them.
- `flights` lists every flight as it stands, in the order that they were first logged or moved there. Logging that list for a pilot with no flights restores them, along with which have moved away.
- A call to log or correct that changes nothing works out no lapse date.

**Reminders**
- `pending` lists exactly the pending reminders, each once and earliest first. Each is set for its lead before the lapse date that the whole logbook gives.
- A reminder is pending exactly when there's a lapse date, and it isn't the one in the reminder's last delivered notice. Until it has delivered one, `fired_for` counts as that date.
- So a reminder that has fired is set again when its lapse date moves to any other date, and not before.
- No reminder fires for a pilot who has never been current, or who will still be current when its lead has gone by.
- `fire_due` fires exactly the reminders that are due, each once and earliest first. Each notice has the right ids, names, lapse date, days left and replaced date.
- A reminder whose action fails stays pending, and is listed in `Undelivered` with its reason. One that isn't due is left alone.
- A reminder never delivers two notices in a row for the same lapse date. It never repeats a date at all, unless one of that pilot's flights is corrected or moved away in between.

**Adding, removing and refusals**
- Every reminder has a registered pilot and privilege. Removing either removes its reminders.
- Adding a pilot, a privilege or a reminder stores what it was given, `fired_for` included, under an id that isn't in use. Adding or removing one changes nothing else.
- A pilot's, a privilege's and a reminder's ids are never saved alike, so one that's read back as another kind finds nothing.
- A call is refused exactly when one of these holds, and it then changes nothing:
  - An id is unknown, as one from a tracker with another number always is. A removal then returns false.
  - A reference is empty, or an entry is dated after today.
  - The pilot has no flight with the reference to correct or move. A withdrawn one still counts as theirs, and one that has moved away doesn't.
  - A flight is marked as moved away, and either has entries or is a correction.
  - A move is to the same pilot, or to one who has that reference, unless it has moved away from them.
- Given values that are in range, no call on a tracker panics, however long the logbook, except perhaps `fire_due`, which runs your actions.

## What's only tested
- The last step of firing is only tested: that your action is called once with the notice, and that its failure is passed on. So is the rule that nothing else calls your action.
- The proofs cover one tracker. It's only tested that two trackers get different numbers, and that a restart with `fired_for` repeats no notice.
- Which reason a refusal gives, the messages' words and how long a call takes are only tested.
- It's also only tested that saved ids and lists read back, and that a removed id is never given out again.

Nothing says what's left after an action panics, since the proofs about `fire_due` hold when it returns or fails.

The tests include random runs against a plain model that counts entries day by day, with late entries, resends, corrections, moves, failed actions, removals and restarts. Scripts log, resend, correct and move flights in logbooks of 100,000, time the calls that change nothing, and run the two programs on this page.

To check it all, run `stet prove --thorough`, and then `stet test --thorough --scripts`.
