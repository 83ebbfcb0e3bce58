// The routes for each customer's terms, which can change from one month to the next.
import error
import json { Json }
import time { YearMonth }
import server/http { Request, Response }
import server/store
import server/verbs { Verbs }
import ./access { Admin, User, Viewer }
import ./closing
import ./paging { Wanted }
import ./pricing { Terms }
import ./state { database, Contract, State }

pub fn add_routes(edit router: http.Router<User>) {
  router.read("GET /customers/:customer/contracts", list)
  router.write("PUT /customers/:customer/contracts/:month", save_terms)
  router.write("DELETE /customers/:customer/contracts/:month", end_service)
}

data Listed { from: YearMonth, terms: Terms? }
Listed is Json { writes_null = true }

fn list(viewer: Viewer, request: Request, wanted: Wanted) -> Response {
  database.read(request, state => {
    if not state.customers.has(viewer.customer) { fail error.not_found() }
    contracts = state.contracts.all().under(viewer.customer)
    paging.reply(contracts.page(wanted.cursor, wanted.limit, ((_, from), contract) => {
      some(Listed { from, terms: contract.terms })
    }))
  })
}

fn save_terms(
  admin: Admin,
  request: Request,
  customer: Str,
  month: YearMonth,
  terms: Terms,
) -> Response {
  database.write(request, admin.by, (state, _) => {
    if not state.customers.has(customer) { fail error.not_found() }
    if state.is_closed(month) { fail closing.refusal() }
    state.contracts.put((customer, month), Contract { terms })
    http.json_of(200, Listed { from: month, terms })
  })
}

data Confirmation { confirm: Bool = false }
Confirmation is http.Query { null_is_none = false }

fn end_service(
  admin: Admin,
  request: Request,
  customer: Str,
  month: YearMonth,
  given: Confirmation,
) -> Response {
  database.write(request, admin.by, (state, _) => {
    end_service_from(edit state, customer, month, given.confirm)
    http.empty(204)
  })
}

spec fn has_sample_in(state: State, customer: Str, month: YearMonth) -> Bool {
  any station: Text { state.has_sample_from(customer, month, station) }
}

// Terms that were set for later months go too, or the customer would be billed again when those
// came.
fn end_service_from(edit state: State, customer: Str, month: YearMonth, is_confirmed: Bool) {
  // Unless it's confirmed, no terms are dropped, and a month that has a sample is billed as before.
  claim every key: (Text, YearMonth) {
    if not is_confirmed and (old state).contracts.row(key) is some(was) and was.terms is not none {
      state.contracts.row(key) == was
    }
  }

  claim every billed: YearMonth {
    every terms: Terms {
      if not is_confirmed
          and has_sample_in(old state, customer, billed)
          and (old state).has_terms(customer, billed, terms) {
        state.has_terms(customer, billed, terms)
      }
    }
  }

  if not state.customers.has(customer) { fail error.not_found() }
  if state.is_closed(month) { fail closing.refusal() }
  remove_after(edit state.contracts, customer, month)
  state.contracts.put((customer, month), Contract { terms: none })
}

fn remove_after(
  edit contracts: store.Table<(Text, YearMonth), Contract>,
  customer: Str,
  month: YearMonth,
) {
  claim every key: (Text, YearMonth) {
    if key.0 == customer and key.1 > month {
      contracts.row(key) is none
    } else {
      contracts.row(key) == (old contracts).row(key)
    }
  }

  keys = contracts.all().under(customer).keys()
  for done, key in keys {
    invariant every other: (Text, YearMonth) {
      if other.1 > month and keys[..done].has(other) {
        contracts.row(other) is none
      } else {
        contracts.row(other) == (old contracts).row(other)
      }
    }

    if key.1 > month { contracts.remove(key) }
  }
}
