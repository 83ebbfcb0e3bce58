// The five-minute grid that every station's samples are aligned to.
import time { Date, YearMonth }

// Five minutes of UTC, numbered from the start of 1970.
pub type Interval = distinct Int

pub const length = 5m

const length_micros = 300_000_000

// The furthest that alignment moves a sample.
pub const max_shift_micros = length_micros / 2

// Returns the interval that a sample belongs to, which is the one that it overlaps most. A sample
// is never split, since nobody measured how its traffic was spread.
pub fn nearest(sample_start: Moment) -> Interval {
  // A sample moves by 150 seconds at most, and a tie goes to the later interval.
  claim -150_000_000 <= sample_start.micros() - Int(result) * 300_000_000 < 150_000_000

  at_or_before(sample_start.micros() + max_shift_micros)
}

pub fn containing(moment: Moment) -> Interval {
  claim 0 <= moment.micros() - Int(result) * 300_000_000 < 300_000_000

  at_or_before(moment.micros())
}

// Returns the last interval that starts no later than this many microseconds after 1970 began.
pub fn at_or_before(micros: Int) -> Interval { Interval(micros.floor_div(length_micros)) }

pub fn Interval.start(self) -> Moment {
  claim result.micros() == Int(self) * 300_000_000

  Moment.from_seconds(Int(self) * 300)
}

// When it starts, in microseconds since 1970.
pub fn Interval.micros(self) -> Int { Int(self) * length_micros }

// The intervals from `first` up to `end`, which isn't included.
pub data Span { first: Interval, end: Interval }

pub fn Span.size(self) -> Int { max(Int(@end - @first), 0) }

pub fn of_day(day: Date) -> Span {
  claim Int(result.first) == 288 * time.epoch_day(day) and result.end == result.first + 288

  first = containing(day.start_of_day())
  Span { first, end: first + 288 }
}

pub fn of_month(month: YearMonth) -> Span {
  // It runs from midnight on the 1st, for all of the month's days.
  claim Int(result.first) == 288 * time.epoch_day(month.first_day())
  claim Int(result.end) == Int(result.first) + 288 * time.days_in_month(month.year, month.month)

  Span { first: of_day(month.first_day()).first, end: of_day(month.last_day()).end }
}

// That month and all after it, to the end of the calendar.
pub fn from_month(month: YearMonth) -> Span {
  Span { first: of_month(month).first, end: of_month(YearMonth { year: 9999, month: 12 }).end }
}

pub fn Interval.month(self) -> YearMonth {
  claim every month: YearMonth {
    if of_month(month).first <= self < of_month(month).end { result == month }
  }

  claim every month: YearMonth {
    if from_month(month).first <= self < from_month(month).end {
      of_month(result).first <= self < of_month(result).end
    }
  }

  time.date(@start()).year_month()
}

// An interval is in just one month's span, which is that of the date on which it starts.
pub proof fn months_follow_the_calendar(month: YearMonth, date: Date, interval: Interval) {
  require of_day(date).first <= interval < of_day(date).end

  claim (of_month(month).first <= interval < of_month(month).end) == (date.year_month() == month)
}

// Returns the first interval whose samples aren't due yet. They're due once the next interval is
// over too, since a sample may end 150 seconds after its own does, and then has to be sent.
pub fn first_not_due(now: Moment) -> Interval {
  claim every interval: Interval {
    (interval < result) == ((Int(interval) * 300 + 600) * 1_000_000 <= now.micros())
  }

  containing(now) - 1
}

// A time that a caller sends, and that replies repeat in UTC. RFC 3339 can't show one in any other
// year, and an offset can put it there, as in 9999-12-31T23:59:59-05:00.
pub type SentTime = Moment
  where -62_167_219_200_000_000 <= it.micros() < 253_402_300_800_000_000,
    "must be in the years 0 to 9999, in UTC"

// A caller's clock may be up to a minute ahead of ours.
pub fn is_future(moment: Moment, now: Moment) -> Bool { moment > now + 1m }
