// Finds the samples that should have arrived, and haven't.
import ./intervals { Interval, Span }
import ./traffic { Traffic }

pub spec fn is_missing(station: Str, traffic: Traffic, not_due: Interval) -> Bool {
  traffic.interval < not_due and every sample in traffic.samples { sample.station != station }
}

// Returns the intervals before `not_due` that have no sample from this station.
pub fn intervals_without(station: Str, month: [Traffic], not_due: Interval) -> List<Interval> {
  // Every missing sample is reported, and nothing else is.
  claim every interval: Interval {
    result.has(interval) == any traffic in month {
      traffic.interval == interval and is_missing(station, traffic, not_due)
    }
  }

  claim result.size == month.count(traffic => is_missing(station, traffic, not_due))

  month
    .filter(traffic => traffic.interval < not_due)
    .filter(traffic => not traffic.samples.any(sample => sample.station == station))
    .map(traffic => traffic.interval)
}

// Joins intervals that follow one another, so that an outage is reported once.
pub fn as_gaps(absent: [Interval]) -> List<Span> {
  claim every interval: Interval {
    absent.has(interval) == any gap in result { gap.first <= interval < gap.end }
  }

  claim every gap in result { gap.first < gap.end }

  var gaps = List<Span>()
  for interval in absent {
    // A gap starts with one interval and only grows, so none is empty.
    invariant every gap in gaps { gap.first < gap.end }

    if gaps.last()?.end == interval {
      gaps[gaps.size - 1].end += 1
    } else {
      gaps.push(Span { first: interval, end: interval + 1 })
    }
  }

  gaps
}
