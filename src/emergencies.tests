import server/scenarios
import ./scene { cable_break, collector_at, engineer, sign_up, signed_in_as, with_server }

with scenarios

test "an emergency is declared, ended and withdrawn" {
  with_server(() => {
    staff = engineer()
    id = staff.post("/emergencies", cable_break("03-01T06:00:00", none)).text_at("id")
    expect staff.get("/emergencies").json_at("items.0.end") == "null"

    ended = cable_break("03-01T06:00:00", "03-01T07:00:00")
    expect staff.put("/emergencies/{id}", ended).status() == 200
    expect staff.get("/emergencies").text_at("items.0.end") == "2027-03-01T07:00:00.000Z"

    expect staff.delete("/emergencies/{id}").status() == 204
    expect staff.get("/emergencies").int_at("items.size") == 0
    expect staff.put("/emergencies/{id}", ended).status() == 404
    expect staff.delete("/emergencies/{id}").status() == 404
  })
}

test "an emergency has started, and ends after that" {
  with_server(() => {
    staff = engineer()
    expect staff.post("/emergencies", cable_break("03-01T10:00:00", none)).status() == 400
    expect staff.post("/emergencies", cable_break("03-01T06:00:00", "03-01T06:00:00")).status()
      == 400
    expect staff.post("/emergencies", cable_break("03-01T06:00:00", "03-20T00:00:00")).status()
      == 201
  })
}

test "a customer or a collector can't declare an emergency" {
  with_server(() => {
    sign_up("reef")
    for client in [signed_in_as("reef"), collector_at("nassau")] {
      expect client.post("/emergencies", cable_break("03-01T06:00:00", none)).status() == 403
    }
  })
}

test "an emergency can't end after the year 9999 in UTC" {
  with_server(() => {
    body = `{"start":"2027-03-01T06:00:00Z","end":"9999-12-31T23:59:59-05:00","reason":"anchor"}`
    expect engineer().post("/emergencies", body).status() == 400
    expect engineer().post("/emergencies", body.replace("-05:00", "Z")).status() == 201
  })
}
