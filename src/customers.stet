// The routes for customers.
import error
import json { Json }
import server/http { Request, Response }
import server/verbs { Verbs }
import ./access { Admin, Engineer, User, Viewer }
import ./names { CustomerId, Label }
import ./paging { Wanted }
import ./state { database, Customer }

pub fn add_routes(edit router: http.Router<User>) {
  router.read("GET /customers", list)
  router.read("GET /customers/:customer", show)
  router.write("PUT /customers/:customer", save)
}

data Details is Json { name: Label }
data Listed is Json { id: Text, name: Text }

fn list(_: Engineer, request: Request, wanted: Wanted) -> Response {
  database.read(request, state => {
    paging.reply(state.customers.all().page(wanted.cursor, wanted.limit, (id, customer) => {
      some(Listed { id, name: customer.name })
    }))
  })
}

fn show(viewer: Viewer, request: Request) -> Response {
  database.read(request, state => {
    customer = error.found(state.customers.get(viewer.customer))
    http.json_of(200, Listed { id: viewer.customer, name: customer.name })
  })
}

fn save(admin: Admin, request: Request, customer: CustomerId, details: Details) -> Response {
  database.write(request, admin.by, (state, _) => {
    status: u16 = if state.customers.has(customer) { 200 } else { 201 }
    state.customers.put(customer, Customer { name: details.name })
    http.json_of(status, Listed { id: customer, name: details.name })
  })
}
