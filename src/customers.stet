// The routes for customers.
import json { Json }
import server/http { Request, Response }
import server/verbs { Verbs }
import ./access { Admin }
import ./names { CustomerId, Label }
import ./state { database, Customer }

pub fn add_routes(edit router: http.Router<Text>) { router.write("PUT /customers/:customer", save) }

data Details is Json { name: Label }
data Listed is Json { id: Text, name: Text }

fn save(admin: Admin, request: Request, customer: CustomerId, details: Details) -> Response {
  database.write(request, admin.by, (state, _) => {
    status: u16 = if state.customers.has(customer) { 200 } else { 201 }
    state.customers.put(customer, Customer { name: details.name })
    http.json_of(status, Listed { id: customer, name: details.name })
  })
}
