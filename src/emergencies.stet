// The routes by which engineers mark the times when traffic was rerouted.
import error
import json { Json }
import server/http { Request, Response }
import server/verbs { Verbs }
import ./access { Engineer, User }
import ./closing
import ./coverage { Scope }
import ./intervals { SentTime }
import ./names { CustomerId, Label, StationId }
import ./paging { Wanted }
import ./state { database, Emergency, State }
import ./traffic { Period }

pub fn add_routes(edit router: http.Router<User>) {
  router.read("GET /emergencies", list)
  router.write("POST /emergencies", declare)
  router.write("PUT /emergencies/:id", amend)
  router.write("DELETE /emergencies/:id", withdraw)
}

data Listed {
  id: Text,
  start: Moment,
  end: Moment?,
  reason: Text,
  stations: List<StationId>,
  customers: List<CustomerId>,
}

Listed is Json { writes_null = true }

fn listed(id: Str, emergency: Emergency) -> Listed {
  Emergency { period, reason, scope } = emergency
  Listed {
    id,
    start: period.start,
    end: period.end,
    reason,
    stations: scope.stations,
    customers: scope.customers,
  }
}

type HitStations = List<StationId>
  where it.size <= 200 and Set.of(it).size == it.size, "must be at most 200 different stations"

type HitCustomers = List<CustomerId>
  where it.size <= 200 and Set.of(it).size == it.size, "must be at most 200 different customers"

data Declaration is Json {
  start: SentTime,
  end: SentTime?? = none,  // none if it's left out, and some(none) if it's null
  reason: Label,
  stations: HitStations? = none,
  customers: HitCustomers? = none,
}

fn list(_: Engineer, request: Request, wanted: Wanted) -> Response {
  database.read(request, state => {
    all = state.emergencies.all().reversed()
    paging.reply(
      all.page(wanted.cursor, wanted.limit, (id, emergency) => some(listed(id, emergency)))
    )
  })
}

fn declare(caller: Engineer, request: Request, declaration: Declaration) -> Response {
  database.write(request, caller.by, (state, tx) => {
    (id, emergency) = (tx.new_id(), declaration.merged_with(none))
    check_times(emergency.period, tx.now)
    check_new_ids(state, Scope {}, emergency.scope)
    check_closed_months(state, none, emergency)
    state.emergencies.insert(id, emergency)
    http.json_of(201, listed(id, emergency))
  })
}

fn amend(caller: Engineer, request: Request, id: Str, declaration: Declaration) -> Response {
  database.write(request, caller.by, (state, tx) => {
    was = error.found(state.emergencies.get(id))
    emergency = declaration.merged_with(was)
    check_times(emergency.period, tx.now)
    check_new_ids(state, was.scope, emergency.scope)
    check_closed_months(state, was, emergency)
    check_not_widened_to_everyone(was.scope, emergency.scope)
    state.emergencies.put(id, emergency)
    http.json_of(200, listed(id, emergency))
  })
}

fn withdraw(caller: Engineer, request: Request, id: Str) -> Response {
  database.write(request, caller.by, (state, _) => {
    check_closed_months(state, error.found(state.emergencies.get(id)), none)
    state.emergencies.remove(id)
    http.empty(204)
  })
}

// Rule 13. An end or a list that's left out stays as it was in the `saved` emergency, if there is
// one.
fn Declaration.merged_with(self, saved: Emergency?) -> Emergency {
  // An edit changes nothing that it leaves out, and only a null takes an end off.
  claim if saved is some(was) {
    (if @end is none { result.period.end == was.period.end })
      and (if @stations is none { result.scope.stations == was.scope.stations })
      and (if @customers is none { result.scope.customers == was.scope.customers })
      and if was.period.end is not none and result.period.end is none { @end is some(none) }
  }

  period = Period { start: @start, end: if @end is some(sent) { sent } else { saved?.period.end } }
  was = saved?.scope else Frozen.of(Scope {})
  scope = Scope {
    stations: if @stations is some(sent) { sent.sorted() } else { was.stations },
    customers: if @customers is some(sent) { sent.sorted() } else { was.customers },
  }

  Emergency { period, reason: @reason, scope: Frozen.of(scope) }
}

// An end may be an estimate, but a start in the future can only be a mistake.
fn check_times(period: Period, now: Moment) {
  claim if succeeds and period.end is some(end) { period.start < end }

  error.check(not intervals.is_future(period.start, now), "An emergency can't start in the future.")
  if period.end is some(end) {
    error.check(period.start < end, "An emergency has to end after it starts.")
  }
}

// A typing slip would leave someone unexcused. An id is a slug, so it's safe to show and to log.
fn check_new_ids(state: State, was: Scope, scope: Scope) {
  added = scope.stations.filter(station => not was.stations.has(station))
  if in_nobodys_terms(state, added).first() is some(station) {
    message = error.any_text("Nobody's terms have the station {station}.")
    fail error.bad_request(message, code: "unknown_station")
  }

  for customer in scope.customers {
    if not was.customers.has(customer) and not state.customers.has(customer) {
      message = error.any_text("There is no customer {customer}.")
      fail error.bad_request(message, code: "unknown_customer")
    }
  }
}

// Returns those of the stations that no saved terms list, for any month.
fn in_nobodys_terms(state: State, stations: [StationId]) -> List<StationId> {
  if stations.is_empty() { return [] }
  var known = Set<StationId>()
  for row in state.contracts.all() {
    if row.value().terms is some(terms) { known.extend(terms.stations) }
  }

  stations.filter(station => not known.has(station))
}

// An emergency that reaches into a closed month can still be ended, or have its times changed after
// that month. Its lists have to stay as they are.
fn check_closed_months(state: State, was: Emergency?, emergency: Emergency?) {
  if state.closed_part(was) != state.closed_part(emergency) { fail closing.month_closed() }
}

fn check_not_widened_to_everyone(was: Scope, scope: Scope) {
  if scope.is_everyone() and not was.is_everyone() {
    fail error.conflict(
      "With both lists empty, this would cover everyone. Withdraw the emergency, or declare a new one for everyone.",
      code: "would_cover_everyone",
    )
  }
}
