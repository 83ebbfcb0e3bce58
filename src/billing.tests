import ./intervals { Interval }
import ./traffic { Sample }

const stations: [Str; 3] = ["nassau", "kingston", "castries"]

// 100 Mbps for $500, and $2 for each Mbps more.
fn terms(free_burst_percent: pricing.FreeShare) -> Terms {
  Terms {
    stations: ["nassau", "kingston", "castries"],
    committed_mbps: 100,
    monthly_fee: 500,
    burst_price_per_mbps: 2,
    free_burst_percent,
  }
}

// Makes a short month from the Mbps that each station reported in each interval.
fn month_of(rows: [List<u8>]) -> List<Traffic> {
  List.filled_by(rows.size, at => Traffic {
    interval: Interval(at),
    samples: List.filled_by(rows[at].size, column => Sample {
      station: stations[column],
      start: Interval(at).start(),
      bits_per_second: Int(rows[at][column]) * 1_000_000,
    }),
  })
}

// An emergency that excuses just these intervals.
fn emergency(first: Int, last: Int) -> Period {
  Period { start: Interval(first).start() + 150s, end: Interval(last).start() + 150s }
}

test "stations are added up before intervals are ranked" {
  // Each station's own second busiest is 70, which would add up to 140.
  bill = bill_for(month_of([[200, 10], [10, 190], [70, 20], [20, 70]]), [], terms(25))
  expect bill.price_setter?.interval == Interval(1)
  expect bill.bursts == 2 and bill.bursts_remaining() == 0
  expect bill.burst_charge == 200 and bill.total == 700
}

test "the last free burst costs nothing, and the next one sets the price" {
  within = bill_for(month_of([[250], [240], [100], [90]]), [], terms(50))
  expect within.bursts == 2 and within.total == 500
  expect within.price_setter?.interval == Interval(2)

  over = bill_for(month_of([[250], [240], [101], [90]]), [], terms(50))
  expect over.bursts == 3 and over.total == 502
}

test "of intervals that tie, the earliest sets the price" {
  bill = bill_for(month_of([[10], [150], [75, 75], [150]]), [], terms(50))
  expect bill.price_setter?.interval == Interval(1) and bill.total == 600
}

test "an interval without samples never sets the price, but a measured zero can" {
  expect bill_for(month_of([[], [250], [], []]), [], terms(25)).price_setter is none
  expect bill_for(month_of([[], [250], [0], []]), [], terms(25)).price_setter?.interval
    == Interval(2)
  expect bill_for([], [], terms(5)).total == 500
}

test "an emergency uses no free bursts, and doesn't shrink them" {
  bill = bill_for(month_of([[250], [250], [250], [200]]), [emergency(0, 2)], terms(25))
  expect bill.free_bursts == 1 and bill.bursts == 1 and bill.total == 500
}

// Few rates, so that totals often tie and fall on both sides of the commitment.
type Level = u8 where it <= 3
type Row = List<Level> where it.size <= 3
type Place = Int where 0 <= it < 12

test "a bill matches forgiving the busiest intervals one at a time" (
  levels: List<Row>,
  breaks: List<(Place, Place)>,
  percent: u8,
) {
  rows = levels.map(row => row.map(level => level * 50))
  spans = breaks.first_items(2).filter(((first, last)) => first < last)
  share = Int(percent % 100)

  var left = List<Int>()
  for at, row in rows {
    if not row.is_empty() and not spans.any(((first, last)) => first <= at <= last) {
      left.push(row.sum(mbps => Int(mbps)))
    }
  }

  (free, bursts) = (rows.size * share / 100, left.count(mbps => mbps > 100))
  for _ in 0..free { _ = left.remove(left.find_max_by(mbps => mbps) else break) }

  emergencies = spans.map(((first, last)) => emergency(first, last))
  bill = bill_for(month_of(rows), emergencies, terms(pricing.Percent(share)))
  expect bill.bursts_remaining() == max(free - bursts, 0)
  expect bill.price_setter.map(setter => setter.total()) == left.max().map(mbps => mbps * 1_000_000)
  expect bill.total == Usd(500 + 2 * max((left.max() else 0) - 100, 0))
}

type Threshold = Int where 101 <= it <= 450
type Cents = Int where 1 <= it < 200

test "with a volume price, a bill is the least that this rate or any higher one is listed at" (
  levels: List<Row>,
  from_mbps: Threshold,
  cents: Cents,
) {
  month = month_of(levels.map(row => row.map(level => level * 50)))
  volume = pricing.Volume { from_mbps, price_per_mbps: pricing.FineUsd.units(cents * 100) }
  plain = bill_for(month, [], terms(25))
  billed = (plain.price_setter.map(setter => setter.total()) else 0) / 1_000_000

  var least = Int.max_value()
  for mbps in billed..=450 {
    least = min(least, max(mbps - 100, 0) * if mbps >= from_mbps { cents } else { 200 })
  }

  expect bill_for(month, [], Terms { ..terms(25), volume })
    == Bill { ..plain, burst_charge: Usd.units(least), total: Usd.units(50_000 + least) }
}
