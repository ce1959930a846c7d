# lapse

A Stet package of reminders that fire before a pilot's privilege lapses.
