// The routes by which engineers mark the times when traffic was rerouted.
import error
import json { Json }
import server/http { Request, Response }
import server/verbs { Verbs }
import ./access { Engineer, User }
import ./closing
import ./intervals { SentTime }
import ./names { Label }
import ./paging { Wanted }
import ./state { database, Emergency, State }
import ./traffic { Period }

pub fn add_routes(edit router: http.Router<User>) {
  router.read("GET /emergencies", list)
  router.write("POST /emergencies", declare)
  router.write("PUT /emergencies/:id", amend)
  router.write("DELETE /emergencies/:id", withdraw)
}

data Listed { id: Text, start: Moment, end: Moment?, reason: Text }
Listed is Json { writes_null = true }

fn listed(id: Str, emergency: Emergency) -> Listed {
  Listed { id, start: emergency.period.start, end: emergency.period.end, reason: emergency.reason }
}

data Declaration is Json { start: SentTime, end: SentTime? = none, reason: Label }

// An end may be an estimate, but a start in the future can only be a mistake.
fn Declaration.checked(self, now: Moment) -> Emergency {
  error.check(not intervals.is_future(@start, now), "An emergency can't start in the future.")
  if @end is some(end) {
    error.check(@start < end, "An emergency has to end after it starts.")
  }

  Emergency { period: Period { start: @start, end: @end }, reason: @reason }
}

// An emergency that reaches into a closed month can still be ended, or be changed after that month.
fn check_change(state: State, from: Emergency?, to: Emergency?) {
  if state.closed_part(from) != state.closed_part(to) { fail closing.refusal() }
}

fn list(_: Engineer, request: Request, wanted: Wanted) -> Response {
  database.read(request, state => {
    all = state.emergencies.all().reversed()
    paging.reply(
      all.page(wanted.cursor, wanted.limit, (id, emergency) => some(listed(id, emergency)))
    )
  })
}

fn declare(caller: Engineer, request: Request, declaration: Declaration) -> Response {
  database.write(request, caller.by, (state, tx) => {
    (id, emergency) = (tx.new_id(), declaration.checked(tx.now))
    check_change(state, none, emergency)
    state.emergencies.insert(id, emergency)
    http.json_of(201, listed(id, emergency))
  })
}

fn amend(caller: Engineer, request: Request, id: Str, declaration: Declaration) -> Response {
  database.write(request, caller.by, (state, tx) => {
    was = error.found(state.emergencies.get(id))
    emergency = declaration.checked(tx.now)
    check_change(state, was, emergency)
    state.emergencies.put(id, emergency)
    http.json_of(200, listed(id, emergency))
  })
}

fn withdraw(caller: Engineer, request: Request, id: Str) -> Response {
  database.write(request, caller.by, (state, _) => {
    check_change(state, error.found(state.emergencies.get(id)), none)
    state.emergencies.remove(id)
    http.empty(204)
  })
}
