// The routes for each customer's terms, which can change from one month to the next.
import error
import json { Json }
import time { YearMonth }
import server/http { Request, Response }
import server/verbs { Verbs }
import ./access { Admin, User, Viewer }
import ./closing
import ./paging { Wanted }
import ./pricing { Terms }
import ./state { database, Contract }

pub fn add_routes(edit router: http.Router<User>) {
  router.read("GET /customers/:customer/contracts", list)
  router.write("PUT /customers/:customer/contracts/:month", save_terms)
}

data Listed { from: YearMonth, terms: Terms? }
Listed is Json { writes_null = true }

fn list(viewer: Viewer, request: Request, wanted: Wanted) -> Response {
  database.read(request, state => {
    if not state.customers.has(viewer.customer) { fail error.not_found() }
    contracts = state.contracts.all().under(viewer.customer)
    paging.reply(contracts.page(wanted.cursor, wanted.limit, ((_, from), contract) => {
      some(Listed { from, terms: contract.terms })
    }))
  })
}

fn save_terms(
  admin: Admin,
  request: Request,
  customer: Str,
  month: YearMonth,
  terms: Terms,
) -> Response {
  database.write(request, admin.by, (state, _) => {
    if not state.customers.has(customer) { fail error.not_found() }
    if state.is_closed(month) { fail closing.month_closed() }
    state.contracts.put((customer, month), Contract { terms })
    http.json_of(200, Listed { from: month, terms })
  })
}
