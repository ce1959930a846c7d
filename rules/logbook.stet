// One pilot's record of what they've flown.

import ./currency { Entry, LapseDate, Privilege }

pub type Logbook { pub readonly unreferenced: List<Entry> = [] }

pub fn Logbook.new() -> Logbook { Logbook {} }

// Everything that counts toward a privilege.
pub spec fn Logbook.entries(self) -> [Entry] { @unreferenced }

pub fn Logbook.lapse_date(self, privilege: Privilege) -> LapseDate? {
  privilege.lapse_date(@unreferenced)
}

pub fn Logbook.add_entries(edit self, entries: [Entry]) { @unreferenced.extend(entries) }
