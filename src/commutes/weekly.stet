// When a commute runs: on some days of the week, between two local times.
import json { Json }
import time { Date, TimeOfDay }
import tzdata
import zone { LocalTime, Zone }
import ../window { Window }

pub type Weekday = mon | tue | wed | thu | fri | sat | sun
pub type Weekdays = List<Weekday> where not it.is_empty(), "must have at least one day"
pub type ClockTime = Text where is_clock_time(it), "must be a time such as 07:30"

fn is_clock_time(text: Str) -> Bool { text.size == 5 and TimeOfDay.parse(text) is not none }

// The zone has no `where`, since that would parse it again for every row that's read from the disk.
pub data Weekly is Json { days: Weekdays, earliest: ClockTime, latest: ClockTime, zone: Text }

pub fn Weekly.has_known_zone(self) -> Bool { tzdata.load(@zone) is not none }

// One day of a commute. `date` is the local date on which its window opens.
pub data Day { date: Date, window: Window }

pub fn Weekly.runs_on(self, date: Date) -> Bool { @days.has(Weekday.all[date.weekday() - 1]) }

// A date's window, whether or not the commute runs then.
pub fn Weekly.day(self, date: Date) -> Day { Day { date, window: @window_on(date, @clocks()) } }

// The windows of all earlier dates have passed by then, in any zone. That's because a window lasts
// under a day, and a date in UTC is within a day of the local one.
pub fn oldest_open_date(now: Moment) -> Date { time.date(now - 48h) }

// The days that it runs on whose windows have a moment from `first` to `last`, in order.
pub fn Weekly.days_between(self, first: Moment, last: Moment) -> List<Day> {
  clocks = @clocks()
  oldest_open_date(first)
    .through(time.date(last + 24h))
    .filter(date => @runs_on(date))
    .map(date => Day { date, window: @window_on(date, clocks) })
    .filter(day => first <= day.window.latest and day.window.earliest <= last)
}

fn Weekly.clocks(self) -> Zone {
  tzdata.load(@zone) else panic("the zone was checked when the commute was posted")
}

fn Weekly.window_on(self, date: Date, clocks: Zone) -> Window {
  (opens, closes) = (time_of(@earliest), time_of(@latest))

  // When the clocks change, these are the moments that the old offset gives.
  earliest = match clocks.to_moment(LocalTime { date, time: opens }) {
    :unique(moment) | :ambiguous(moment, _) | :skipped(_, moment) => moment
  }

  length = Duration.from_ms(closes.ms_since_midnight() - opens.ms_since_midnight())
  Window { earliest, latest: earliest + if length < 0s { length + 24h } else { length } }
}

fn time_of(text: ClockTime) -> TimeOfDay {
  TimeOfDay.parse(text) else panic("its type says that it's a time")
}

// Whether the two share a moment in the coming week.
pub fn Weekly.overlaps(self, other: Weekly, now: Moment) -> Bool {
  others = other.days_between(now, now + 168h)
  @days_between(now, now + 168h).any(day => others.any(it => it.window.overlaps(day.window)))
}

// A span of local dates on which a commute is skipped. Both ends are included.
pub data Away is Json { first: Date, last: Date }
  where first <= last, "must end no earlier than it begins"

pub fn Away.covers(self, date: Date) -> Bool { @first <= date <= @last }

// Adds a span to some that are in date order, and merges it with those that it overlaps or adjoins.
pub fn Away.added_to(self, spans: [Away]) -> List<Away> {
  claim every date: Date {
    has_date(result, date) == (has_date(spans, date) or @first <= date <= @last)
  }

  var merged = self, apart = List<Away>()
  for done, span in spans {
    invariant every date: Date {
      (has_date(apart, date) or merged.covers(date))
        == (has_date(spans[..done], date) or @covers(date))
    }

    if span.has_gap_before(merged) or merged.has_gap_before(span) {
      apart.push(span)
    } else {
      merged = Away { first: min(merged.first, span.first), last: max(merged.last, span.last) }
    }
  }

  (apart + [merged]).sorted_by(span => span.first)
}

spec fn has_date(spans: [Away], date: Date) -> Bool {
  any span in spans { span.first <= date <= span.last }
}

fn Away.has_gap_before(self, later: Away) -> Bool {
  @last.day_number() + 1 < later.first.day_number()
}

// Leaves out the spans whose last date's window has passed, whether or not the commute runs then.
pub fn Weekly.unfinished(self, spans: [Away], now: Moment) -> List<Away> {
  spans.filter(span => not @day(span.last).window.has_passed(now))
}
