fn at(text: Str) -> Moment { time.parse(text) else panic("that's a time") }

fn aligned(text: Str) -> Text { "{time.Timestamp.of(nearest(at(text)).start())}" }

test "a sample goes to the interval that it overlaps most" {
  expect aligned("2027-03-01T09:59:58Z") == "2027-03-01T10:00:00Z"
  expect aligned("2027-03-01T10:02:29.999Z") == "2027-03-01T10:00:00Z"
  expect aligned("2027-03-01T10:02:30Z") == "2027-03-01T10:05:00Z"
  expect aligned("2027-03-01T06:00:07-04:00") == "2027-03-01T10:00:00Z"
  expect aligned("2027-02-28T23:58:00Z") == "2027-03-01T00:00:00Z"
  expect aligned("1969-12-31T23:56:00Z") == "1969-12-31T23:55:00Z"
}

test "a month has 288 intervals for each of its days" {
  expect of_month(YearMonth { year: 2027, month: 2 }).size() == 8064
  expect of_month(YearMonth { year: 2028, month: 2 }).size() == 8352
  expect of_month(YearMonth { year: 2027, month: 4 }).size() == 8640
  expect of_month(YearMonth { year: 9999, month: 12 }).size() == 8928
}

test "each month starts where the one before it ends" (month: YearMonth) {
  next = month.plus_months(1) else return
  expect of_month(month).end == of_month(next).first
  expect of_month(next).first.start() == next.first_day().start_of_day()
}

test "an interval's samples are due five minutes after it ends" {
  ten = containing(at("2027-03-01T10:00:00Z"))
  expect first_not_due(at("2027-03-01T10:09:59Z")) == ten
  expect first_not_due(at("2027-03-01T10:10:00Z")) == ten + 1
}
