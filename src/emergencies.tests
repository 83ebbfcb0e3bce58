import server/scenarios { Reply, kill, start }
import ./scene {
  add_customer, add_sample, admin, bill_of, close_month, collector_at, costs_of, engineer,
  island_bills, refusal_of, send, set_terms, set_up_islands, sign_up, signed_in_as, terms_at,
  usual_terms, with_server, Break, Sent,
}

with scenarios

const this_morning = Break { start: "2027-03-01T06:00:00Z", end: :left_out }

test "an emergency is declared, ended and withdrawn" {
  with_server(() => {
    staff = engineer()
    id = scene.declare(this_morning, by: staff).text_at("id")
    expect staff.get("/emergencies").json_at("items.0.end") == "null"

    ended = Break { ..this_morning, end: :at("2027-03-01T07:00:00Z") }
    expect scene.amend(id, ended, by: staff).status() == 200
    expect staff.get("/emergencies").text_at("items.0.end") == "2027-03-01T07:00:00.000Z"

    expect staff.delete("/emergencies/{id}").status() == 204
    expect staff.get("/emergencies").int_at("items.size") == 0
    expect scene.amend(id, ended, by: staff).status() == 404
    expect staff.delete("/emergencies/{id}").status() == 404
  })
}

test "an emergency has started, and ends after that" {
  with_server(() => {
    staff = engineer()
    for (sent, status) in [
      (Break { ..this_morning, start: "2027-03-01T10:00:00Z" }, 400),
      (Break { ..this_morning, end: :at("2027-03-01T06:00:00Z") }, 400),
      (Break { ..this_morning, end: :at("2027-03-20T00:00:00Z") }, 201),
    ] {
      expect scene.declare(sent, by: staff).status() == status
    }
  })
}

test "a customer or a collector can't declare an emergency" {
  with_server(() => {
    sign_up("reef", "2027-02", usual_terms())
    for client in [signed_in_as("reef"), collector_at("nassau")] {
      expect scene.declare(this_morning, by: client).status() == 403
    }
  })
}

test "an emergency can't end after the year 9999 in UTC" {
  with_server(() => {
    for (offset, status) in [("-05:00", 400), ("Z", 201)] {
      late = Break { ..this_morning, end: :at("9999-12-31T23:59:59{offset}") }
      expect scene.declare(late, by: engineer()).status() == status
    }
  })
}

fn lists_of(reply: Reply, at: Str = "") -> (Text, Text) {
  (reply.json_at("{at}stations"), reply.json_at("{at}customers"))
}

test "an emergency's lists are shown sorted, and one that's left out of a PUT stays as it was" {
  with_server(() => {
    set_up_islands()
    expect lists_of(scene.declare(Break {})) == ("[]", "[]")
    declared = scene.declare(Break { stations: ["tortola", "ponce"] })
    expect declared.status() == 201 and lists_of(declared) == (`["ponce","tortola"]`, "[]")

    id = declared.text_at("id")
    both: (Text, Text) = (`["ponce","tortola"]`, `["palm","reef"]`)
    expect lists_of(scene.amend(id, Break { customers: ["reef", "palm"] })) == both
    expect lists_of(scene.amend(id, Break {})) == both
    nulls = `{"start":"2026-12-20T18:00:00Z","reason":"anchor","stations":null,"customers":null}`
    expect lists_of(admin().put("/emergencies/{id}", nulls)) == both

    kill()
    start([])
    expect lists_of(admin().get("/emergencies"), "items.0.") == both
    expect lists_of(scene.amend(id, Break { stations: [] })) == ("[]", both.1)
    expect lists_of(admin().post("/emergencies", nulls)) == ("[]", "[]")
  })
}

test "a typing slip in a list is refused, but an id that's already in it isn't checked again" {
  with_server(() => {
    set_up_islands()
    slip = scene.declare(Break { stations: ["ponse"], customers: ["nobody"] })
    expect refusal_of(slip) == (400, "unknown_station") and slip.contains("ponse")
    expect refusal_of(scene.declare(Break { customers: ["nobody"] })) == (400, "unknown_customer")
    expect scene.declare(Break { stations: ["ponce", "ponce"] }).status() == 400
    expect scene.declare(Break { customers: ["reef", "palm", "reef"] }).status() == 400
    expect scene.declare(Break { stations: ["Ponce"] }).status() == 400
    expect admin().get("/emergencies").int_at("items.size") == 0

    tortola = Break { stations: ["tortola"] }
    id = scene.declare(tortola).text_at("id")
    _ = set_terms("cay", "2026-11", terms_at(["nassau"]))
    expect scene.amend(id, Break { ..tortola, end: :at("2026-12-23T00:00:00Z") }).status() == 200
    expect island_bills() == ["600.00", "1100.00", "2100.00"]
    expect costs_of(id) == ["cay 1 600.00 900.00 300.00"]
    expect scene.amend(id, Break { stations: ["tortola", "ponce"] }).status() == 200
    expect refusal_of(scene.amend(id, Break { stations: ["tortola", "ponse"] }))
      == (400, "unknown_station")
    expect refusal_of(scene.amend(id, Break { customers: ["tortola"] }))
      == (400, "unknown_customer")
    expect refusal_of(scene.declare(tortola)) == (400, "unknown_station")
  })
}

test "a station is known from terms for any month, and a customer even without terms" {
  with_server(() => {
    for customer in ["reef", "palm"] { add_customer(customer) }
    _ = set_terms("reef", "2020-01", terms_at(["nassau"]))
    _ = admin().delete("/customers/reef/contracts/2020-02")
    _ = set_terms("reef", "2030-01", terms_at(["ponce"]))
    expect scene.declare(Break { stations: ["nassau", "ponce"], customers: ["palm"] }).status()
      == 201
  })
}

test "each list holds up to 200 ids" {
  with_server(() => {
    ids = List.filled_by(201, at => "{at}".pad_start(64, 'x'))
    for id in ids { sign_up(id, "2026-11", terms_at([id])) }

    expect scene.declare(Break { stations: ids }).status() == 400
    expect scene.declare(Break { customers: ids }).status() == 400
    expect scene.declare(Break { stations: ids[1..], customers: ids[1..] }).status() == 201
  })
}

test "taking the last station off an emergency doesn't excuse everyone" {
  with_server(() => {
    sign_up("reef", "2026-11", terms_at(["nassau", "ponce"]))
    sign_up("palm", "2026-11", terms_at(["kingston"]))
    _ = send(collector_at("kingston"), [Sent("2026-12-21T20:00:07Z", 2100, "palm")])
    first = scene.declare(Break { stations: ["nassau"] }).text_at("id")
    before = admin().get("/emergencies").body
    no_lists = Break { stations: [], customers: [] }
    for change in [Break { stations: [] }, no_lists] {
      refused = scene.amend(first, Break { ..change, reason: "storm" })
      expect refusal_of(refused) == (409, "would_cover_everyone")
      expect refused.contains("Withdraw") and refused.contains("declare a new one")
      expect bill_of("palm", "2026-12") == "4500.00" and admin().get("/emergencies").body == before
    }

    expect scene.amend(first, Break { ..no_lists, end: :at("2026-12-01T00:00:00Z") }).status()
      == 400
    expect scene.amend(first, Break { stations: [], customers: ["reef"] }).status() == 200
    expect refusal_of(scene.amend(first, Break { customers: [] })) == (409, "would_cover_everyone")

    second = scene.declare(Break {})
    expect second.status() == 201 and scene.amend(second.text_at("id"), no_lists).status() == 200
    expect bill_of("palm", "2026-12") == "500.00"

    expect close_month("2026-12").status() == 200
    expect refusal_of(scene.amend(first, Break { customers: [] })) == (409, "month_closed")
  })
}

test "mending an emergency's reason doesn't reopen it" {
  with_server(() => {
    sign_up("reef", "2026-11", terms_at(["nassau", "ponce"]))
    sign_up("palm", "2026-11", terms_at(["kingston"]))
    add_sample("nassau", Sent("2026-12-28T20:00:07Z", 2100))
    id = scene.declare(Break {}).text_at("id")
    storm = Break { end: :left_out, reason: "storm" }
    later_storm = Break { ..storm, start: "2026-12-22T00:00:00Z" }
    mended = scene.amend(id, storm)
    expect mended.text_at("reason") == "storm"
    expect mended.json_at("end") == `"2026-12-22T00:00:00.000Z"`
      and bill_of("reef", "2026-12") == "4500.00"
    expect scene.amend(id, later_storm).status() == 400

    reopened = scene.amend(id, Break { ..storm, end: :null })
    expect reopened.json_at("end") == "null" and bill_of("reef", "2026-12") == "500.00"
    expect refusal_of(close_month("2026-12")) == (409, "emergency_not_ended")
    expect scene.amend(id, later_storm).json_at("end") == "null"

    expect scene.amend(id, Break {}).status() == 200
    expect close_month("2026-12").status() == 200
    expect scene.amend(id, Break { ..storm, reason: "flood" }).status() == 200
    expect refusal_of(scene.amend(id, Break { end: :null })) == (409, "month_closed")
    expect bill_of("reef", "2026-12") == "4500.00"
  })
}

test "a declaration that's repeated under its Idempotency-Key is saved once, even after a crash" {
  with_server(() => {
    retrying = admin().with_header("idempotency-key", "the-anchor-strike")
    first = scene.declare(Break {}, by: retrying)
    expect first.status() == 201

    kill()
    start([])
    repeated = scene.declare(Break {}, by: retrying)
    expect repeated.status() == 201 and repeated.body == first.body
    expect admin().get("/emergencies").int_at("items.size") == 1
  })
}
