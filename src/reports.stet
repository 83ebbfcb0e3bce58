// The routes that show a customer their month.
part proofs/report_theorems, proofs/privacy_theorems, proofs/report_lemmas

import error
import json { Json }
import time { Date, YearMonth }
import server/http { Request, Response }
import server/verbs { Verbs }
import ./access { User, Viewer }
import ./billing { is_right, summed, Bill }
import ./costs
import ./coverage { emergency_times, has_excuses, is_covered, is_excused, samples_give_cover }
import ./intervals { Interval, Span }
import ./missing { is_missing }
import ./names { StationId }
import ./pricing { Terms, Usd }
import ./state { database, MonthOfService, State }
import ./traffic { reaches, Period, Sample, Traffic }

pub fn add_routes(edit router: http.Router<User>) {
  // A month at many stations can take more than the usual CPU time, and then gives way to others.
  router.with(http.Options { slow: :finish }, group => {
    group.read("GET /customers/:customer/months/current", show_current_month)
    group.read("GET /customers/:customer/months/:month", show_month)
    group.read("GET /customers/:customer/months/:month/missing", show_missing)
    group.read("GET /customers/:customer/days/:day", show_day)
  })
}

type Status = upcoming | running | ended | closed

data SampleView { station: Text, start: Moment, bits_per_second: Int }

data IntervalView {
  start: Moment,
  bits_per_second: Int?,  // none if no station has reported
  is_emergency: Bool,
  samples: List<SampleView>,
}

IntervalView is Json { writes_null = true }

data Charges { monthly_fee: Usd, burst_charge: Usd, total: Usd }

data MissingCount { station: Text, count: Int }

// An emergency's reason and its lists are left out, since they may name another customer.
data PeriodView { start: Moment, end: Moment? }
PeriodView is Json { writes_null = true }

data Report {
  customer: Text,
  month: YearMonth,
  status: Status,
  terms: Terms,
  free_bursts: Int,
  bursts_used: Int,
  bursts_remaining: Int,
  lowest_possible_bill: Charges,
  price_setting_interval: IntervalView?,
  missing_samples: List<MissingCount>,
  emergencies: List<PeriodView>,
}

Report is Json { writes_null = true }

fn show_current_month(viewer: Viewer, request: Request) -> Response {
  show_month(viewer, request, time.date(Clock.now()).year_month())
}

fn show_month(viewer: Viewer, request: Request, month: YearMonth) -> Response {
  claim before report(_, whose, which, _) { whose == viewer.customer and which == month }

  now = Clock.now()
  database.read(request, state => http.json_of(200, report(state, viewer.customer, month, now)))
}

// The customer exists, and has service in that month.
spec fn is_served(state: State, customer: Str, month: YearMonth) -> Bool {
  state.customers.row(customer) is not none and not state.has_terms(customer, month, none)
}

// The view has the interval's time, its samples and their total, and no rate if there are none.
spec fn shows_interval(view: IntervalView, traffic: Traffic) -> Bool {
  view.start.micros() == Int(traffic.interval) * 300_000_000
    and (view.bits_per_second is none) == (traffic.samples.size == 0)
    and (if view.bits_per_second is some(total) { total == summed(traffic) })
    and view.samples.size == traffic.samples.size
    and every at, sample in traffic.samples {
      view.samples[at].station == sample.station
        and view.samples[at].start == sample.start
        and view.samples[at].bits_per_second == sample.bits_per_second
    }
}

spec fn shows_bill(shown: Report, bill: Bill) -> Bool {
  shown.free_bursts == bill.free_bursts
    and shown.bursts_used == bill.bursts
    and shown.bursts_remaining == max(bill.free_bursts - bill.bursts, 0)
    and shown.lowest_possible_bill.monthly_fee == shown.terms.monthly_fee
    and shown.lowest_possible_bill.burst_charge == bill.burst_charge
    and shown.lowest_possible_bill.total == bill.total
    and match (shown.price_setting_interval, bill.price_setter) {
      (some(view), some(setter)) => shows_interval(view, setter) and not view.is_emergency
      (none, none) => true
      else => false
    }
}

// `traffic` and `periods` are what's saved of this customer's month, and this is their bill.
spec fn is_bill_of(
  bill: Bill,
  state: State,
  service: MonthOfService,
  traffic: [Traffic],
  periods: [Period],
) -> Bool {
  state.has_traffic(service.customer, intervals.of_month(service.month), traffic)
    and has_excuses(state, service, intervals.of_month(service.month), periods)
    and is_right(bill, traffic, periods, service.terms)
}

// It's the right bill for what's saved, under the terms that are in force.
pub spec fn is_their_bill(bill: Bill, state: State, customer: Str, month: YearMonth) -> Bool {
  any terms: Terms {
    service = MonthOfService { customer, month, terms }
    state.serves(service) and any traffic: List<Traffic> {
      any periods: List<Period> { is_bill_of(bill, state, service, traffic, periods) }
    }
  }
}

// The report shows the right bill for what's saved.
spec fn is_billed(shown: Report, state: State, customer: Str, month: YearMonth) -> Bool {
  service = MonthOfService { customer, month, terms: shown.terms }
  state.serves(service) and any traffic: List<Traffic> {
    any periods: List<Period> {
      any bill: Bill {
        is_bill_of(bill, state, service, traffic, periods) and shows_bill(shown, bill)
      }
    }
  }
}

// For each of the contract's stations, the report counts the intervals that are due and have no
// saved sample.
spec fn counts_missing(shown: Report, state: State, not_due: Interval) -> Bool {
  any traffic: List<Traffic> {
    state.has_traffic(shown.customer, intervals.of_month(shown.month), traffic)
      and shown.missing_samples.size == shown.terms.stations.size
      and every at, station in shown.terms.stations {
        shown.missing_samples[at].station == station
          and shown.missing_samples[at].count
            == traffic.count(each => is_missing(station, each, not_due))
      }
  }
}

fn report(state: State, customer: Str, month: YearMonth, now: Moment) -> Report {
  claim succeeds == is_served(state, customer, month)
  claim if succeeds { is_billed(result, state, customer, month) }
  claim if succeeds { counts_missing(result, state, intervals.first_not_due(now)) }
  claim if succeeds {
    result.customer == customer
      and result.month == month
      and (result.status is :closed) == (state.closed_through is some(last) and month <= last)
  }

  service = find_service(state, customer, month)
  terms = service.terms
  traffic = state.traffic_in(customer, intervals.of_month(month))
  periods = coverage.excuses_in_month(state, service, traffic)
  bill = billing.bill_for(traffic, periods, terms)
  Report {
    customer,
    month,
    status: status_of(state, month, now),
    terms,
    free_bursts: bill.free_bursts,
    bursts_used: bill.bursts,
    bursts_remaining: bill.bursts_remaining(),
    lowest_possible_bill: Charges {
      monthly_fee: terms.monthly_fee,
      burst_charge: bill.burst_charge,
      total: bill.total,
    },
    price_setting_interval: bill.price_setter.map(setter => view_of(setter, periods)),
    missing_samples: terms.stations.map(station => MissingCount {
      station,
      count: missing.intervals_without(station, traffic, intervals.first_not_due(now)).size,
    }),
    emergencies: periods.map(period => PeriodView { start: period.start, end: period.end }),
  }
}

data Gap { station: Text, start: Moment, end: Moment, count: Int }
data Gaps is Json { gaps: List<Gap> }

fn show_missing(viewer: Viewer, request: Request, month: YearMonth) -> Response {
  claim before gaps_in(_, whose, which, _) { whose == viewer.customer and which == month }

  not_due = intervals.first_not_due(Clock.now())
  database.read(
    request,
    state => http.json_of(200, gaps_in(state, viewer.customer, month, not_due)),
  )
}

spec fn is_in_a_gap(gaps: [Gap], station: Str, interval: Interval) -> Bool {
  any gap in gaps {
    gap.station == station and gap.start.micros() <= Int(interval) * 300_000_000 < gap.end.micros()
  }
}

// The gaps cover just the samples that these stations owe by now, and that aren't saved.
spec fn are_gaps(
  gaps: [Gap],
  state: State,
  customer: Str,
  stations: [StationId],
  span: Span,
  not_due: Interval,
) -> Bool {
  every station: StationId {
    every interval: Interval {
      is_in_a_gap(gaps, station, interval)
        == (stations.has(station)
          and span.first <= interval < span.end
          and interval < not_due
          and every sample in state.samples_at(customer, interval) { sample.station != station })
    }
  }
}

fn gaps_in(state: State, customer: Str, month: YearMonth, not_due: Interval) -> Gaps {
  claim succeeds == is_served(state, customer, month)
  claim if succeeds {
    any terms: Terms {
      state.has_terms(customer, month, terms)
        and are_gaps(
          result.gaps,
          state,
          customer,
          terms.stations,
          intervals.of_month(month),
          not_due,
        )
    }
  }

  terms = find_service(state, customer, month).terms
  span = intervals.of_month(month)
  traffic = state.traffic_in(customer, span)
  gaps = all_gaps(terms.stations, traffic, not_due)
  prove every interval: Interval {
    if span.first <= interval < span.end {
      traffic[Int(interval) - Int(span.first)].interval == interval
    }
  }

  prove are_gaps(gaps, state, customer, terms.stations, span, not_due)
  Gaps { gaps }
}

fn all_gaps(stations: [StationId], month: [Traffic], not_due: Interval) -> List<Gap> {
  claim every station: StationId {
    every interval: Interval {
      is_in_a_gap(result, station, interval)
        == (stations.has(station) and any traffic in month {
          traffic.interval == interval and is_missing(station, traffic, not_due)
        })
    }
  }

  stations.flat_map(station => gaps_at(station, month, not_due))
}

fn gaps_at(station: Str, month: [Traffic], not_due: Interval) -> List<Gap> {
  claim every gap in result {
    gap.station == station and gap.start.micros() + gap.count * 300_000_000 == gap.end.micros()
  }

  claim every interval: Interval {
    is_in_a_gap(result, station, interval) == any traffic in month {
      traffic.interval == interval and is_missing(station, traffic, not_due)
    }
  }

  missing.as_gaps(missing.intervals_without(station, month, not_due))
    .map(gap => Gap { station, start: gap.first.start(), end: gap.end.start(), count: gap.size() })
}

data Day is Json { intervals: List<IntervalView> }

// Shows all that a bill is made from, so that a customer can check it.
fn show_day(viewer: Viewer, request: Request, day: Date) -> Response {
  claim before day_of(_, whose, which) { whose == viewer.customer and which == day }

  database.read(request, state => http.json_of(200, day_of(state, viewer.customer, day)))
}

fn day_of(state: State, customer: Str, day: Date) -> Day {
  claim succeeds == is_served(state, customer, day.year_month())
  claim if succeeds {
    any terms: Terms {
      service = MonthOfService { customer, month: day.year_month(), terms }
      state.serves(service) and any traffic: List<Traffic> {
        state.has_traffic(customer, intervals.of_day(day), traffic)
          and result.intervals.size == traffic.size
          and every at, view in result.intervals {
            shows_interval(view, traffic[at])
              and view.is_emergency == is_excused(state, service, traffic[at].interval)
          }
      }
    }
  }

  service = find_service(state, customer, day.year_month())
  span = intervals.of_day(day)
  periods = coverage.excuses_in(state, service, span)
  Day { intervals: state.traffic_in(customer, span).map(traffic => view_of(traffic, periods)) }
}

fn find_service(state: State, customer: Str, month: YearMonth) -> MonthOfService {
  claim succeeds == is_served(state, customer, month)
  claim if succeeds {
    result.customer == customer and result.month == month and state.serves(result)
  }

  if not state.customers.has(customer) { fail error.not_found() }
  terms = state.terms_in(customer, month)
    else fail error.new(404, "There is no contract for that month.", code: "no_contract")
  MonthOfService { customer, month, terms }
}

fn status_of(state: State, month: YearMonth, now: Moment) -> Status {
  if state.is_closed(month) { return :closed }
  current = time.date(now).year_month()
  if month > current { :upcoming } else if month == current { :running } else { :ended }
}

fn view_of(traffic: Traffic, periods: [Period]) -> IntervalView {
  claim shows_interval(result, traffic)
  claim result.is_emergency == any period in periods { reaches(period, traffic.interval) }

  IntervalView {
    start: traffic.interval.start(),
    bits_per_second: if traffic.samples.is_empty() { none } else { traffic.total() },
    is_emergency: billing.is_excused(traffic, periods),
    samples: traffic.samples.map(sample => SampleView {
      station: sample.station,
      start: sample.start,
      bits_per_second: sample.bits_per_second,
    }),
  }
}
