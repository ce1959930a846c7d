// Reminders that fire before a pilot's privilege lapses.

pub module

import ./rules/currency

pub type Entry = currency.Entry
pub type EntryDate = currency.EntryDate
pub type LapseDate = currency.LapseDate
pub type Count = currency.Count
pub type Days = currency.Days
pub type Months = currency.Months
pub type Window = currency.Window
pub type Requirement = currency.Requirement
pub type Privilege = currency.Privilege
