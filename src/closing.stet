// The route that makes a month's bills final.
import error
import json { Json }
import time { YearMonth }
import server/http { Request, Response }
import server/verbs { Verbs }
import ./access { Admin, User }
import ./intervals { Interval }
import ./state { database, State }
import ./traffic { reaches }

pub fn add_routes(edit router: http.Router<User>) {
  router.write("POST /months/:month/close", close)
}

data Closed is Json { closed_through: YearMonth? }

// Closes this month and all before it, for every customer.
fn close(admin: Admin, request: Request, month: YearMonth) -> Response {
  database.write(request, admin.by, (state, tx) => {
    if intervals.first_not_due(tx.now) < intervals.of_month(month).end {
      fail error.conflict("That month's last samples aren't due yet.", code: "month_not_over")
    }

    if unended_emergency(state, month) is some(id) {
      // The server made this id, so it's safe to show and to log.
      message = error.any_text("Emergency {id} has no end. Give it one first, even an estimate.")
      fail error.conflict(message, code: "emergency_not_ended")
    }

    state.close(month)
    http.json_of(200, Closed { closed_through: state.closed_through })
  })
}

// The emergency has no end, and excuses an interval that closing this month would newly close.
spec fn holds_up(state: State, id: Str, month: YearMonth) -> Bool {
  state.emergencies.row(id) is some(emergency)
    and emergency.period.end is none
    and any interval: Interval {
      state.is_open(interval)
        and interval < intervals.of_month(month).end
        and reaches(emergency.period, interval)
    }
}

// Rule 9. Returns the id of an emergency that keeps the month from closing, if there is one.
fn unended_emergency(state: State, month: YearMonth) -> Text? {
  claim if result is some(id) { holds_up(state, id, month) }
  claim if result is none {
    every id: Text { not holds_up(state, id, month) }
  }

  // With no end, one that excuses any of those intervals excuses the last.
  last = intervals.of_month(month).end - 1
  if not state.is_open(last) { return none }
  for row in state.emergencies.all() {
    period = row.value().period
    if period.end is none and period.excuses(last) { return row.key() }
  }

  none
}

// The refusal that any route gives to a change that would reach a closed month.
pub fn month_closed() -> error.Error {
  error.conflict("That would change a month that has been closed.", code: "month_closed")
}
