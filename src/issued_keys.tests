import server/scenarios { kill, start }
import ./scene { add_customer, admin, collector_at, engineer, issue_key, signed_in_as, with_server }

with scenarios

test "a key works until it's revoked" {
  with_server(() => {
    (id, client) = issue_key("night shift", :engineer)
    kill()
    start([])
    expect client.get("/customers").status() == 200
    expect admin().get("/keys").json_at("items")
      == `[{"id":"` + id + `","label":"night shift","role":{"kind":"engineer"}}]`
    expect admin().delete("/keys/{id}").status() == 204
    expect client.get("/customers").status() == 401
    expect admin().delete("/keys/{id}").status() == 404
  })
}

test "no key is issued for an admin, or for a customer who doesn't exist" {
  with_server(() => {
    expect admin().post("/keys", `{"label":"x","role":{"kind":"admin"}}`).status() == 400
    expect admin()
        .post("/keys", `{"label":"x","role":{"kind":"customer","customer":"reef"}}`)
        .status()
      == 409
    expect engineer().post("/keys", `{"label":"x","role":{"kind":"engineer"}}`).status() == 403
  })
}

test "an account is shown only to its customer and to staff" {
  with_server(() => {
    for id in ["reef", "palm"] { add_customer(id) }
    expect signed_in_as("reef").get("/customers/reef").text_at("name") == "reef"
    expect engineer().get("/customers/reef").status() == 200
    expect signed_in_as("palm").get("/customers/reef").status() == 404
    expect collector_at("reef").get("/customers/reef").status() == 404
    expect signed_in_as("palm").get("/customers").status() == 403
  })
}

test "a key's token isn't shown again to a repeat under its Idempotency-Key" {
  with_server(() => {
    retrying = admin().with_header("idempotency-key", "the-night-shift")
    wanted = `{"label":"night shift","role":{"kind":"engineer"}}`
    first = retrying.post("/keys", wanted)
    repeated = retrying.post("/keys", wanted)
    expect first.status() == 201 and repeated.status() == 409
    expect not repeated.contains(first.text_at("token"))
    expect admin().get("/keys").int_at("items.size") == 1
  })
}
