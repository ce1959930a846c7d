// What the tests share.

import lapse { Count, Entry, Notice, NotSent, Privilege, Requirement }
import time { Date }

pub const today = Date { year: 2027, month: 1, day: 7 }

pub fn day(text: Str) -> Date { Date.parse(text) else panic("a test's dates are valid") }

pub fn landings(date: Str, count: Count) -> Entry {
  Entry { date: day(date), activity: "landing", count }
}

pub fn passengers() -> Privilege {
  Privilege {
    name: "passengers",
    requirements: [Requirement { activities: ["landing"], count: 3, window: :days(90) }],
  }
}

pub port Mail {
  send(notice: Notice) -> Bool
}

// Keeps the notices that got through. It refuses those for the pilots in `unreachable`.
pub shared type Outbox { pub sent: List<Notice> = [], pub unreachable: List<Text> = [] }

pub Outbox is Mail {
  fn send(edit self, notice: Notice) -> Bool {
    if @unreachable.has(notice.pilot_name) { return false }
    @sent.push(notice)
    true
  }
}

pub fn mail(notice: Notice) fails NotSent {
  if not Mail.send(notice) { fail NotSent { reason: "mailbox full" } }
}
