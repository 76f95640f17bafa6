// When a car may set off.
import json { Json }

pub const longest_window = 24h

// Both ends are included, so a window may be a single moment.
pub data Window is Json { earliest: Moment, latest: Moment }
  where earliest <= latest and latest - earliest <= longest_window,
    "must end no earlier than it begins, and within 24 hours"

pub fn Window.has_passed(self, now: Moment) -> Bool { @latest < now }

pub fn Window.includes(self, other: Window) -> Bool {
  @earliest <= other.earliest and other.latest <= @latest
}

pub fn Window.overlaps(self, other: Window) -> Bool {
  @earliest <= other.latest and other.earliest <= @latest
}

// The moments that are in both windows, if there are any.
pub fn Window.shared_with(self, other: Window) -> Window? {
  (earliest, latest) = (max(@earliest, other.earliest), min(@latest, other.latest))
  if earliest <= latest { Window { earliest, latest } } else { none }
}
