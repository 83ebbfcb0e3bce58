// The routes that show a customer their month.
import error
import json { Json }
import time { YearMonth }
import server/http { Request }
import server/verbs { Verbs }
import ./access { User, Viewer }
import ./billing
import ./emergencies
import ./intervals
import ./pricing { Terms, Usd }
import ./state { database, State }
import ./traffic { Traffic }

pub fn add_routes(edit router: http.Router<User>) {
  router.read("GET /customers/:customer/months/current", show_current_month)
  router.read("GET /customers/:customer/months/:month", show_month)
}

type Status = upcoming | running | ended

data SampleView { station: Text, start: Moment, bits_per_second: Int }

data IntervalView {
  start: Moment,
  bits_per_second: Int?,  // none if no station has reported
  samples: List<SampleView>,
}

IntervalView is Json { writes_null = true }

data Charges { monthly_fee: Usd, burst_charge: Usd, total: Usd }

data Report {
  customer: Text,
  month: YearMonth,
  status: Status,
  terms: Terms,
  free_bursts: Int,
  bursts_used: Int,
  bursts_remaining: Int,
  lowest_possible_bill: Charges,
  price_setting_interval: IntervalView?,
  emergencies: List<emergencies.Listed>,
}

Report is Json { writes_null = true }

fn show_current_month(viewer: Viewer, request: Request) -> Report {
  show_month(viewer, request, time.date(Clock.now()).year_month())
}

fn show_month(viewer: Viewer, request: Request, month: YearMonth) -> Report {
  now = Clock.now()
  database.read(request, state => report(state, viewer.customer, month, now))
}

fn report(state: State, customer: Str, month: YearMonth, now: Moment) -> Report {
  terms = terms_for(state, customer, month)
  span = intervals.of_month(month)
  traffic = state.traffic_in(customer, span)
  declared = state.emergencies_in(span)
  bill = billing.bill_for(traffic, declared.map(((_, emergency)) => emergency.period), terms)
  Report {
    customer,
    month,
    status: status_of(month, now),
    terms,
    free_bursts: bill.free_bursts,
    bursts_used: bill.bursts,
    bursts_remaining: bill.bursts_remaining(),
    lowest_possible_bill: Charges {
      monthly_fee: terms.monthly_fee,
      burst_charge: bill.burst_charge,
      total: bill.total,
    },
    price_setting_interval: bill.price_setter.map(setter => view_of(setter)),
    emergencies: declared.map(((id, emergency)) => emergencies.listed(id, emergency)),
  }
}

fn terms_for(state: State, customer: Str, month: YearMonth) -> Terms {
  if not state.customers.has(customer) { fail error.not_found() }
  state.terms_in(customer, month)
    else fail error.new(404, "There is no contract for that month.", code: "no_contract")
}

fn status_of(month: YearMonth, now: Moment) -> Status {
  current = time.date(now).year_month()
  if month > current { :upcoming } else if month == current { :running } else { :ended }
}

fn view_of(traffic: Traffic) -> IntervalView {
  IntervalView {
    start: traffic.interval.start(),
    bits_per_second: if traffic.samples.is_empty() { none } else { traffic.total() },
    samples: traffic.samples.sorted_by(sample => sample.station[..]).map(sample => SampleView {
      station: sample.station,
      start: sample.start,
      bits_per_second: sample.bits_per_second,
    }),
  }
}
