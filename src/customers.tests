import server/scenarios { anonymous, kill, start }
import ./scene { admin, with_server }

with scenarios

test "a customer is added once, and survives a crash" {
  with_server(() => {
    expect admin().put("/customers/reef", `{"name":"Reef Net"}`).status() == 201
    kill()
    start([])
    expect admin().put("/customers/reef", `{"name":"Reef Networks"}`).status() == 200
  })
}

test "a customer needs an admin, a plain id and a name" {
  with_server(() => {
    expect anonymous().put("/customers/reef", `{"name":"Reef Net"}`).status() == 401
    expect admin().put("/customers/Reef", `{"name":"Reef Net"}`).status() == 404
    expect admin().put("/customers/reef", `{"name":" "}`).status() == 400
  })
}

test "customers are listed a page at a time" {
  with_server(() => {
    for id in ["reef", "palm"] { scene.add_customer(id) }
    first = admin().get("/customers?limit=1")
    expect first.json_at("items") == `[{"id":"palm","name":"palm"}]`
    expect admin().get("/customers?cursor={first.text_at("next")}").body
      == `{"items":[{"id":"reef","name":"reef"}],"next":null}`
  })
}
