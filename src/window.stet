// When a car may set off.
import json { Json }

pub const longest_window = 24h

// Both ends are included, so a window may be a single moment.
pub data Window is Json { earliest: Moment, latest: Moment }
  where earliest <= latest and latest - earliest <= longest_window,
    "must end no earlier than it begins, and within 24 hours"

pub fn Window.has_passed(self, now: Moment) -> Bool { @latest < now }
