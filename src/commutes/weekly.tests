fn moment(text: Str) -> Moment { time.parse("{text}:00Z") else panic("that isn't a time") }

fn weekly(take days: Weekdays, earliest: Str, latest: Str, place: Str = "Europe/London") -> Weekly {
  Weekly { days, earliest, latest, zone: place }
}

// The window that opens on a local date, in UTC.
fn window_for(schedule: Weekly, date: Str) -> Text {
  noon = moment("{date}T12:00")
  day = schedule.days_between(noon - 48h, noon + 48h).first_where(it => "{it.date}" == date)
    else return "none"
  [day.window.earliest, day.window.latest].map(end => zone.format("%d %H:%M", end)).join(" to ")
}

test "a window follows the local clocks" {
  mornings = weekly([:mon, :tue, :wed, :thu, :fri], "07:30", "08:00")
  expect window_for(mornings, "2035-03-23") == "23 07:30 to 23 08:00"
  expect window_for(mornings, "2035-03-24") == "none"
  expect window_for(mornings, "2035-03-26") == "26 06:30 to 26 07:00"
  expect window_for(weekly([:mon], "07:30", "08:00", "Pacific/Auckland"), "2035-03-05")
    == "04 18:30 to 04 19:00"
}

test "a time that's skipped or repeated takes the old offset, and the window keeps its length" {
  nights = weekly([:sun], "01:30", "02:00")
  expect window_for(nights, "2035-03-25") == "25 01:30 to 25 02:00"
  expect window_for(nights, "2035-10-28") == "28 00:30 to 28 01:00"
  expect window_for(weekly([:sun], "00:30", "03:00"), "2035-03-25") == "25 00:30 to 25 03:00"
}

test "a window may end on the next day, or be one moment" {
  expect window_for(weekly([:mon], "23:45", "00:15"), "2035-03-05") == "05 23:45 to 06 00:15"
  expect window_for(weekly([:mon], "07:30", "07:30"), "2035-03-05") == "05 07:30 to 05 07:30"
}

test "a moment finds each window that has it, however far its zone is from UTC" {
  place = each("Pacific/Kiritimati", "Etc/GMT+12", "America/Nuuk", "Australia/Lord_Howe")
  (earliest, latest) = each(("23:59", "23:58"), ("00:00", "23:59"))
  daily = weekly(copy Weekday.all, earliest, latest, place)
  year = daily.days_between(moment("2035-01-01T00:00"), moment("2036-01-01T00:00"))
  expect year.size >= 365
  for day in year {
    expect [day.window.earliest, day.window.latest].all(
      end => daily.days_between(end, end).has(day)
    )
  }
}

test "two schedules overlap if they share a moment in the coming week" {
  (sunday, mondays) = (moment("2035-03-04T12:00"), weekly([:mon], "07:30", "08:00"))
  expect mondays.overlaps(weekly([:mon], "08:00", "09:00"), sunday)
  expect mondays.overlaps(weekly([:sun], "23:00", "07:30"), sunday)
  expect mondays.overlaps(mondays, moment("2035-03-05T08:01"))
  expect not mondays.overlaps(weekly([:mon], "08:01", "09:00"), sunday)
  expect not mondays.overlaps(weekly([:tue], "07:30", "08:00"), sunday)

  // New York's clocks change on 11 March, two weeks before London's.
  in_new_york = weekly([:mon], "03:30", "04:00", "America/New_York")
  expect not mondays.overlaps(in_new_york, sunday)
  expect mondays.overlaps(in_new_york, sunday + 168h)
}

expect ["7:30", "24:00", "07:60", "07:30:00", "0730", ""].all(text => not is_clock_time(text))

type Offset = Int where 0 <= it < 40
type Length = Int where 0 <= it < 5

test "spans have just the dates that were added, in order and with gaps between them" (
  added: List<(Offset, Length)>,
) {
  var spans = List<Away>(), days = Set<Int>()
  for (first, length) in added {
    span = Away { first: Date.from_day_number(first), last: Date.from_day_number(first + length) }
    spans = span.added_to(spans)
    for day in first..=first + length { days.add(day) }
  }

  listed = spans.flat_map(span => span.first.through(span.last))
  expect listed.map(date => Int(date.day_number())) == days.keys().sorted()
  expect spans.size == days.count(day => not days.has(day + 1))
}
