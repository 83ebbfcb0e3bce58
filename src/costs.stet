// The route that shows staff what an emergency took off each customer's bill.
import error
import json { Json }
import time { YearMonth }
import server/http { Request, Response }
import server/verbs { Verbs }
import ./access { Engineer, User }
import ./billing { Bill }
import ./coverage { is_covered, Scope }
import ./intervals
import ./paging { Wanted }
import ./pricing { Terms, Usd }
import ./reports { is_their_bill }
import ./state { database, MonthOfService, State }

pub fn add_routes(edit router: http.Router<User>) {
  // A page reads a month of samples for each of up to 200 customers, which on a busy server
  // can take longer than the usual time limit.
  router.with(
    http.Options { time_limit: 10m },
    group => group.read("GET /emergencies/:id/months/:month", list),
  )
}

pub data Cost is Json {
  customer: Text,
  bursts_excused: Int,
  bill: Usd,
  bill_without: Usd,  // with this emergency gone, and all others standing
  cost: Usd,
}

fn list(_: Engineer, request: Request, id: Str, month: YearMonth, wanted: Wanted) -> Response {
  database.read(request, state => {
    if not state.emergencies.has(id) { fail error.not_found() }
    all = state.customers.all()
    paging.reply(
      all.page(wanted.cursor, wanted.limit, (customer, _) => cost_for(state, id, customer, month))
    )
  })
}

// The item's figures are from the customer's right bills in these two states.
pub spec fn compares(
  item: Cost,
  state: State,
  withdrawn: State,
  customer: Str,
  month: YearMonth,
) -> Bool {
  any bill: Bill {
    any without: Bill {
      is_their_bill(bill, state, customer, month)
        and is_their_bill(without, withdrawn, customer, month)
        and item.bill == bill.total
        and item.bill_without == without.total
        and item.bursts_excused == without.bursts - bill.bursts
    }
  }
}

// Rule 10. Returns none unless the emergency excuses some of the month, and the customer has
// service in it and is covered.
pub fn cost_for(state: State, id: Str, customer: Str, month: YearMonth) -> Cost? {
  claim (result is not none)
    == (state.emergencies.row(id) is some(saved)
      and saved.period.touches(intervals.of_month(month))
      and any terms: Terms {
        service = MonthOfService { customer, month, terms }
        state.serves(service) and is_covered(state, saved.scope, service)
      })

  claim if result is some(item) {
    item.customer == customer and item.cost.units == item.bill_without.units - item.bill.units
  }

  claim if result is some(item) {
    compares(item, state, state.without_emergency(id), customer, month)
  }

  // An emergency never makes anyone pay more.
  claim if result is some(item) { item.cost >= 0 and item.bursts_excused >= 0 }

  emergency = try state.emergencies.get(id)
  service = MonthOfService { customer, month, terms: try state.terms_in(customer, month) }
  span = intervals.of_month(month)
  if not emergency.period.touches(span) { return none }
  if not coverage.covers(state, emergency.scope, service) { return none }

  traffic = state.traffic_in(customer, span)
  periods = coverage.excuses_in_month(state, service, traffic)
  withdrawn = state.without_emergency(id)
  others = coverage.excuses_in_month(withdrawn, service, traffic)
  bill = billing.bill_for(traffic, periods, service.terms)
  without = billing.bill_for(traffic, others, service.terms)
  prove is_their_bill(bill, state, customer, month)
  prove withdrawn.serves(service) and withdrawn.has_traffic(customer, span, traffic)
  prove is_their_bill(without, withdrawn, customer, month)
  prove every scope: Scope {
    is_covered(withdrawn, scope, service) == is_covered(state, scope, service)
  }

  proof billing.excuses_never_raise_a_bill(traffic, periods, others, service.terms, bill, without)
  Cost {
    customer,
    bursts_excused: without.bursts - bill.bursts,
    bill: bill.total,
    bill_without: without.total,
    cost: without.total - bill.total,
  }
}
