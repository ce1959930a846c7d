# lapse

A Stet package of reminders that fire before a pilot's privilege lapses. You register pilots, privileges and reminders, and log entries as they arrive, however late. Each entry recomputes the pilot's lapse dates from the whole logbook, and moves their reminders to match.

Add it to your project with `stet add PATH/TO/lapse club/lapse`, and write `may use Random` under its entry in package.stet. Then:

```stet
import club/lapse { Entry, Privilege, Requirement, Tracker }
import runs
import time { Date }

fn main() {
  // A tracker holds your actions, so it has to live inside this call.
  runs.keeping(() => {
    var tracker = Tracker.new()
    landings = Requirement { activities: ["landing", "night landing"], count: 3, window: :days(90) }
    passengers = tracker.add_privilege(Privilege { name: "passengers", requirements: [landings] })
    ann = tracker.add_pilot("Ann")
    _ = tracker.add_reminder(ann, passengers, 14, notice => {
      Console.print("{notice.pilot_name}: {notice.privilege_name} lapses on {notice.lapse_date}")
    })

    today = Date { year: 2027, month: 1, day: 7 }
    flown = Date { year: 2026, month: 10, day: 20 }
    tracker.log(ann, [Entry { date: flown, activity: "landing", count: 3 }], today)
    tracker.fire_due(today)  // Prints "Ann: passengers lapses on 2027-01-18".
  })
}
```

[demo/main.stet](demo/main.stet) is a longer program, in which a late entry heads off a reminder.

| Call | What it does |
|-|-|
| `add_pilot(name)`, `add_privilege(privilege)` | Registers one, and returns its id. |
| `add_reminder(pilot, privilege, lead, notify)` | Has `notify` called `lead` days before the lapse, once for each lapse date. |
| `log(pilot, entries, today)` | Adds entries, in any order. It refuses them all if one is dated after today. |
| `fire_due(today)` | Calls the actions that are due or overdue, earliest first. |
| `lapse_date(pilot, privilege)` | Returns the day after the last one on which the pilot is current, or none if they never were. |
| `pending()` | Lists the reminders that are set, with their dates. |
| `remove_pilot(id)`, `remove_privilege(id)`, `remove_reminder(id)` | Removes one, along with any reminders that belong to it. |

- **Privileges.** A pilot is current on a day when all of a privilege's requirements are met on that day. Each is a count of activities within `:days(n)` or `:calendar_months(n)`. An entry counts from its own date until its window ends, whenever it was logged.
- **Time.** The package reads no clock. Call `fire_due` at least once a day with your local date, after logging the entries that have arrived.
- **Actions** may use ports and wait. Put any `with` that they need outside `runs.keeping`. One that doesn't get through should `fail lapse.NotSent { reason: "…" }`. It then stays pending, the others still fire, and `fire_due` fails with `Undelivered`, which lists them. They run one at a time, so give each its own time limit: one that hangs or panics holds up all those after it.
- **Restarts.** A tracker isn't saved, and tasks can't share one. Rebuild it from your own records, and pass `add_reminder` the `lapse_date` of that reminder's last notice as `fired_for`, or the notice is sent again. Log the whole history before the first `fire_due`, in one call for each pilot, since every call reads the whole logbook.
- **Ids** only work in the tracker that gave them out, so after a restart, use the new ones. Any other tracker refuses them as unknown. It can tell because each draws a random stamp, and the chance that two draw the same one is 1 in 2^53.
- **A tracker can't be copied,** since both would send the same notices. Pass it with `edit`, and reach one in a record or a list with `edit tracker = club.tracker`.

## What's proved
**Lapse dates**
- A pilot is current on the day before the lapse date, and on no day from then on. There's no lapse date exactly when there's no day on which the pilot is current.
- A lapse date depends only on the qualifying entries, in any order, and more entries never move it earlier or take it away.

**Reminders**
- `pending` lists exactly the pending reminders, each once and earliest first. Each is set for its lead before the lapse date that the whole logbook gives.
- `log` adds to one pilot's logbook and moves that pilot's reminders, and changes nothing else. If it leaves a lapse date alone, it sets none of its reminders again. If it moves one, it sets them all again, except perhaps one whose `fired_for` was still ahead of the logbook.
- No reminder fires for a pilot who has never been current, or who will still be current when its lead has gone by.
- `fire_due` fires exactly the reminders that are due, each once and earliest first. Each notice has the right ids, names, lapse date and days left.
- A reminder whose action fails stays pending, and is listed in `Undelivered` with its reason. One that isn't due is left alone.
- Once a reminder's notice has got through, no series of calls on that tracker fires it again for that lapse date.

**Adding and removing**
- Every reminder has a registered pilot and privilege. Removing either removes its reminders.
- Adding a pilot, a privilege or a reminder stores what it was given, `fired_for` included, under an id that isn't in use. Adding or removing one leaves everything else as it was.
- A call is refused, or a removal returns false, exactly when an id is unknown or an entry is in the future. It then changes nothing. An id with another stamp is always unknown.
- No call on a tracker panics, however long the logbook, except perhaps `fire_due`, which runs your actions.

## Where the proofs stop
- They follow a reminder as far as `Reminder.fire`, the two lines that call its action. That those call it once with that notice and pass on its failure, and that nothing else calls it, is only tested.
- Those about `fire_due` hold when it returns or fails, so they don't say what's left after an action panics.
- They cover one tracker. That two trackers get different stamps, and that a restart with `fired_for` repeats no notice, is only tested.
- Also only tested: which reason a refusal gives, the messages' words, and that a removed id is never given out again.
- The ranges of dates, counts and leads are checked at run time, unless your own code proves them.

The tests include random runs against a plain model that counts entries day by day, with late entries, failed actions, removals and restarts.
