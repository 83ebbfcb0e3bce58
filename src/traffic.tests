import time

fn at(clock: Str) -> Moment {
  time.parse("2027-03-01T{clock}Z") else panic("that's a time")
}

// Returns the starts of the day's first and last intervals that the period excuses.
fn excused(period: Period) -> (Moment, Moment) {
  day = intervals.of_day(time.date(period.start))
  var starts = List<Moment>()
  for interval in day.first..day.end {
    if period.excuses(interval) { starts.push(interval.start()) }
  }

  (starts[0], starts[starts.size - 1])
}

test "an emergency excuses every interval whose samples could overlap it" {
  expect excused(Period { start: at("10:00:00"), end: at("11:00:00") })
    == (at("09:55:00"), at("11:00:00"))
  expect excused(Period { start: at("10:02:30"), end: at("10:57:30") })
    == (at("10:00:00"), at("10:55:00"))
  expect excused(Period { start: at("10:02:29"), end: at("10:57:31") })
    == (at("09:55:00"), at("11:00:00"))
}

test "an emergency without an end goes on" {
  expect excused(Period { start: at("10:03:00"), end: none }) == (at("10:00:00"), at("23:55:00"))
}
