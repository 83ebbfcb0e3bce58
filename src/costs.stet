// The route that shows staff what an emergency took off each customer's bill.
import error
import json { Json }
import time { YearMonth }
import server/http { Request, Response }
import server/verbs { Verbs }
import ./access { Engineer, User }
import ./billing
import ./intervals
import ./paging { Wanted }
import ./pricing { Usd }
import ./state { database, State }

pub fn add_routes(edit router: http.Router<User>) {
  // A page reads a month of samples for each of up to 200 customers, which can take minutes.
  router.with(
    http.Options { time_limit: 10m },
    group => group.read("GET /emergencies/:id/months/:month", list),
  )
}

pub data Cost is Json {
  customer: Text,
  bursts_excused: Int,
  bill: Usd,
  bill_without: Usd,  // with this emergency gone, and all others standing
  cost: Usd,
}

fn list(_: Engineer, request: Request, id: Str, month: YearMonth, wanted: Wanted) -> Response {
  database.read(request, state => {
    if not state.emergencies.has(id) { fail error.not_found() }
    paging.reply(state.customers.all()
      .page(wanted.cursor, wanted.limit, (customer, _) => { cost_for(state, id, customer, month) }))
  })
}

// Returns none unless the emergency excuses some of the month, and the customer has service in it
// and is covered.
pub fn cost_for(state: State, id: Str, customer: Str, month: YearMonth) -> Cost? {
  emergency = try state.emergencies.get(id)
  span = intervals.of_month(month)
  terms = try state.terms_in(customer, month)
  if not emergency.period.touches(span) or not emergency.scope.covers(customer, terms) {
    return none
  }

  var withdrawn = copy state

  // allow(lost-edit): this is a dry run of withdrawing it.
  withdrawn.emergencies.remove(id)
  traffic = state.traffic_in(customer, span)
  bill = billing.bill_for(traffic, state.emergencies_in(customer, terms, span), terms)
  without = billing.bill_for(traffic, withdrawn.emergencies_in(customer, terms, span), terms)
  Cost {
    customer,
    bursts_excused: without.bursts - bill.bursts,
    bill: bill.total,
    bill_without: without.total,
    cost: without.total - bill.total,
  }
}
