// The route that ends a customer's service, and asks for confirmation if that could lose a bill.
part proofs/end_of_service_lemmas

import error
import time { YearMonth }
import server/http { Request, Response }
import server/store
import server/verbs { Verbs }
import ./access { Admin, User }
import ./closing
import ./intervals { Interval }
import ./pricing { Terms }
import ./state { database, Contract, State }

pub fn add_routes(edit router: http.Router<User>) {
  router.write("DELETE /customers/:customer/contracts/:month", end_service)
}

// A query's Bool would take other words too, such as "yes".
type TrueOrFalse = Text where it == "true" or it == "false", "must be true or false"
data Confirmation is http.Query { confirm: TrueOrFalse = "false" }

fn end_service(
  admin: Admin,
  request: Request,
  customer: Str,
  month: YearMonth,
  given: Confirmation,
) -> Response {
  database.write(request, admin.by, (state, _) => {
    record_end(edit state, customer, month, given.confirm == "true")
    http.empty(204)
  })
}

// Rule 12. `month` is the first without service. Terms that were set for later months go too, or
// the customer would be billed again when those came.
fn record_end(edit state: State, customer: Str, month: YearMonth, is_confirmed: Bool) {
  claim succeeds
    == ((old state).customers.row(customer) is not none
      and not (old state).is_closed(month)
      and (is_confirmed
        or not (has_terms_dated_on_or_after(old state, customer, month)
          or bills_samples_in_or_after(old state, customer, month))))
  claim if fails { identical(state, old state) }

  // Unless it's confirmed, no terms are dropped, and a month that has a sample is billed as before.
  claim every key: (Text, YearMonth) {
    if not is_confirmed and (old state).contracts.row(key) is some(was) and was.terms is not none {
      state.contracts.row(key) == was
    }
  }

  claim every billed: YearMonth {
    every terms: Terms {
      if not is_confirmed
          and has_sample_in(old state, customer, billed)
          and (old state).has_terms(customer, billed, terms) {
        state.has_terms(customer, billed, terms)
      }
    }
  }

  if not state.customers.has(customer) { fail error.not_found() }
  if state.is_closed(month) { fail closing.month_closed() }
  if not is_confirmed and needs_confirming(state, customer, month) {
    fail error.conflict(
      "This call ends the service, which would drop terms or leave samples unbilled. A PUT corrects terms. To end the service anyway, add ?confirm=true.",
      code: "confirm_needed",
    )
  }

  remove_after(edit state.contracts, customer, month)
  state.contracts.put((customer, month), Contract { terms: none })
}

// Returns whether ending the service from this month would drop terms, or leave a sample unbilled.
fn needs_confirming(state: State, customer: Str, month: YearMonth) -> Bool {
  claim result
    == (has_terms_dated_on_or_after(state, customer, month)
      or bills_samples_in_or_after(state, customer, month))

  for row in state.contracts.all().under(customer) {
    invariant every from: YearMonth {
      if from >= month
          and state.contracts.row((customer, from)) is some(contract)
          and contract.terms is not none {
        _rest.rows_left().get((customer, from)) is not none
      }
    }

    if row.key().1 >= month and row.value().terms is not none { return true }
  }

  // With no terms to come, a service that has ended never starts again. So the first sample
  // decides.
  interval = state.first_sampled(customer, intervals.from_month(month)) else return false
  sampled = interval.month()
  proof first_sample_is_in(state, customer, month, interval, sampled)
  proof service_stays_ended(state, customer, month, sampled)
  state.terms_in(customer, sampled) is not none
}

fn remove_after(
  edit contracts: store.Table<(Text, YearMonth), Contract>,
  customer: Str,
  month: YearMonth,
) {
  claim every key: (Text, YearMonth) {
    if key.0 == customer and key.1 > month {
      contracts.row(key) is none
    } else {
      contracts.row(key) == (old contracts).row(key)
    }
  }

  keys = contracts.all().under(customer).keys()
  for done, key in keys {
    invariant every other: (Text, YearMonth) {
      if other.1 > month and keys[..done].has(other) {
        contracts.row(other) is none
      } else {
        contracts.row(other) == (old contracts).row(other)
      }
    }

    if key.1 > month { contracts.remove(key) }
  }
}

// The next three are the claims' own words.
spec fn has_sample_in(state: State, customer: Str, month: YearMonth) -> Bool {
  any station: Text { state.has_sample_at_station(customer, month, station) }
}

spec fn has_terms_dated_on_or_after(state: State, customer: Str, month: YearMonth) -> Bool {
  any from: YearMonth {
    from >= month
      and state.contracts.row((customer, from)) is some(contract)
      and contract.terms is not none
  }
}

// This month or a later one has both service and a saved sample.
spec fn bills_samples_in_or_after(state: State, customer: Str, month: YearMonth) -> Bool {
  any billed: YearMonth {
    billed >= month
      and has_sample_in(state, customer, billed)
      and any terms: Terms { state.has_terms(customer, billed, terms) }
  }
}
