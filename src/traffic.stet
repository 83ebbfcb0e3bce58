// What was measured, and which of it an emergency excuses.
import ./intervals { Interval, Span }
import ./names { StationId }

pub type BitsPerSecond = Int where 0 <= it <= 100_000_000_000_000

// A customer's average rate at one station, over the five minutes from `start`.
pub data Sample { station: StationId, start: Moment, bits_per_second: BitsPerSecond }
pub Sample is Ordered

// The samples that have arrived for one of a customer's intervals. There may be none.
pub data Traffic { interval: Interval, samples: List<Sample> }

pub fn Traffic.total(self) -> Int { @samples.sum(sample => sample.bits_per_second) }

pub fn stations_in(month: [Traffic]) -> Set<StationId> {
  claim every station: StationId {
    result.has(station) == any traffic in month {
      any sample in traffic.samples { sample.station == station }
    }
  }

  var found = Set<StationId>()
  for traffic in month {
    for sample in traffic.samples { found.add(sample.station) }
  }

  found
}

// The time of an emergency. It has no `end` while it's still going on.
pub data Period { start: Moment, end: Moment? }

// Returns whether a sample in this interval could have been measured during the emergency, which
// takes in 150 seconds on each side. This doesn't look at when the samples really started, or a
// late one could excuse its interval, and take a bill below the floor that the customer was shown.
pub fn Period.excuses(self, interval: Interval) -> Bool {
  claim result == reaches(self, interval)

  @touches(Span { first: interval, end: interval + 1 })
}

// Returns whether the emergency excuses any of the span's intervals.
pub fn Period.touches(self, span: Span) -> Bool {
  claim every interval: Interval {
    if span.first <= interval < span.end and reaches(self, interval) { result }
  }

  // It's true only if the emergency starts early enough for the span's last interval, and ends late
  // enough for its first.
  claim if result {
    @start.micros() < (Int(span.end) * 300 + 150) * 1_000_000
      and if @end is some(end) { end.micros() > (Int(span.first) * 300 - 150) * 1_000_000 }
  }

  earliest = span.first.micros() - intervals.max_shift_micros
  latest = span.end.micros() + intervals.max_shift_micros
  if @end is some(end) and end.micros() <= earliest { return false }
  @start.micros() < latest
}

// Returns the intervals before `limit` that the emergency excuses, or none if there are none.
pub fn Period.excused_before(self, limit: Interval) -> Span? {
  claim every interval: Interval {
    (interval < limit and reaches(self, interval))
      == (result is some(span) and span.first <= interval < span.end)
  }

  first = intervals.at_or_before(@start.micros() - intervals.max_shift_micros)
  var end = limit
  if @end is some(over) {
    end = min(end, intervals.at_or_before(over.micros() + intervals.max_shift_micros - 1) + 1)
  }

  if first < end { Span { first, end } } else { none }
}

// The emergency overlaps the time from 150 seconds before the interval to 150 seconds after it.
pub spec fn reaches(period: Period, interval: Interval) -> Bool {
  period.start.micros() < (Int(interval) * 300 + 450) * 1_000_000
    and if period.end is some(end) { end.micros() > (Int(interval) * 300 - 150) * 1_000_000 }
}

// If any moment of a sample's five minutes was in an emergency, its interval is excused.
pub proof fn emergency_traffic_is_excused(period: Period, sample_start: Moment, moment: Moment) {
  require sample_start.micros() <= moment.micros() < sample_start.micros() + 300_000_000
  require period.start <= moment, if period.end is some(end) { moment < end }

  claim reaches(period, intervals.nearest(sample_start))
}
