// The route that makes a month's bills final.
import error
import json { Json }
import time { YearMonth }
import server/http { Request, Response }
import server/verbs { Verbs }
import ./access { Admin, User }
import ./intervals
import ./state { database }

pub fn add_routes(edit router: http.Router<User>) {
  router.write("POST /months/:month/close", close)
}

data Closed is Json { closed_through: YearMonth? }

// Closes this month and all before it, for every customer.
fn close(admin: Admin, request: Request, month: YearMonth) -> Response {
  database.write(request, admin.by, (state, tx) => {
    if intervals.first_not_due(tx.now) < intervals.of_month(month).end {
      fail error.conflict("That month's last samples aren't due yet.", code: "month_not_over")
    }

    if not state.is_closed(month) { state.closed_through = month }
    http.json_of(200, Closed { closed_through: state.closed_through })
  })
}

pub fn refusal() -> error.Error {
  error.conflict("That would change a month that has been closed.", code: "month_closed")
}
