// The routes for the keys that engineers, collectors and customers sign in with.
import codec
import error
import json { Json }
import server/auth
import server/http { Request, Response }
import server/verbs { Verbs }
import ./access { Admin, User }
import ./names { Label }
import ./paging { Wanted }
import ./roles { Role }
import ./state { database, IssuedKey }

pub fn add_routes(edit router: http.Router<User>) {
  router.read("GET /keys", list)
  router.write("POST /keys", issue)
  router.write("DELETE /keys/:id", revoke)
}

data NewKey is Json { label: Label, role: Role }
data Listed is Json { id: Text, label: Text, role: Role }

fn list(_: Admin, request: Request, wanted: Wanted) -> Response {
  database.read(request, state => {
    paging.reply(state.keys.all().page(wanted.cursor, wanted.limit, (id, key) => {
      some(Listed { id, label: key.label, role: key.role })
    }))
  })
}

fn issue(admin: Admin, request: Request, new: NewKey) -> Response {
  error.check(new.role is not :admin, "An admin's token belongs in ADMIN_TOKENS.")
  token = auth.new_token()
  database.write(request, admin.by, (state, tx) => {
    if new.role is :customer(own) and not state.customers.has(own.customer) {
      fail error.conflict("There is no such customer.", code: "unknown_customer")
    }

    id = tx.new_id()
    state.keys.insert(id, IssuedKey {
      hash: codec.hex(token.hash),
      label: new.label,
      role: new.role,
    })

    http.json_of(201, Listed { id, label: new.label, role: new.role }).with_token("token", token)
  })
}

fn revoke(admin: Admin, request: Request, id: Str) -> Response {
  database.write(request, admin.by, (state, _) => {
    if not state.keys.has(id) { fail error.not_found() }
    state.keys.remove(id)
    http.empty(204)
  })
}
