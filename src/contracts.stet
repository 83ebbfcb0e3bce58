// The routes for each customer's terms, which can change from one month to the next.
import error
import json { Json }
import time { YearMonth }
import server/http { Request, Response }
import server/store
import server/verbs { Verbs }
import ./access { Admin, User, Viewer }
import ./closing
import ./paging { Wanted }
import ./pricing { Terms }
import ./state { database, Contract }

pub fn add_routes(edit router: http.Router<User>) {
  router.read("GET /customers/:customer/contracts", list)
  router.write("PUT /customers/:customer/contracts/:month", save_terms)
  router.write("DELETE /customers/:customer/contracts/:month", end_service)
}

data Listed { from: YearMonth, terms: Terms? }
Listed is Json { writes_null = true }

fn list(viewer: Viewer, request: Request, wanted: Wanted) -> Response {
  database.read(request, state => {
    if not state.customers.has(viewer.customer) { fail error.not_found() }
    contracts = state.contracts.all().under(viewer.customer)
    paging.reply(contracts.page(wanted.cursor, wanted.limit, ((_, from), contract) => {
      some(Listed { from, terms: contract.terms })
    }))
  })
}

fn save_terms(
  admin: Admin,
  request: Request,
  customer: Str,
  month: YearMonth,
  terms: Terms,
) -> Response {
  database.write(request, admin.by, (state, _) => {
    if not state.customers.has(customer) { fail error.not_found() }
    if state.is_closed(month) { fail closing.refusal() }
    state.contracts.put((customer, month), Contract { terms })
    http.json_of(200, Listed { from: month, terms })
  })
}

// Ends the service from this month on. Terms that were set for later months go too, or the customer
// would be billed again when those came.
fn end_service(admin: Admin, request: Request, customer: Str, month: YearMonth) -> Response {
  database.write(request, admin.by, (state, _) => {
    if not state.customers.has(customer) { fail error.not_found() }
    if state.is_closed(month) { fail closing.refusal() }
    remove_after(edit state.contracts, customer, month)
    state.contracts.put((customer, month), Contract { terms: none })
    http.empty(204)
  })
}

fn remove_after(
  edit contracts: store.Table<(Text, YearMonth), Contract>,
  customer: Str,
  month: YearMonth,
) {
  claim every key: (Text, YearMonth) {
    if key.0 == customer and key.1 > month {
      contracts.row(key) is none
    } else {
      contracts.row(key) == (old contracts).row(key)
    }
  }

  keys = contracts.all().under(customer).keys()
  for done, key in keys {
    invariant every other: (Text, YearMonth) {
      if other.1 > month and keys[..done].has(other) {
        contracts.row(other) is none
      } else {
        contracts.row(other) == (old contracts).row(other)
      }
    }

    if key.1 > month { contracts.remove(key) }
  }
}
