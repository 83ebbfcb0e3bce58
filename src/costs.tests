import server/scenarios { kill, start }
import ./scene {
  add_customer, add_sample, admin, amend, bill_of, close_month, collector_at, costs_of, declare,
  engineer, island_bills, set_terms, set_up_islands, sign_up, signed_in_as, terms_at, volume_terms,
  with_server, Break, Sent,
}

with scenarios

const cay = "cay 1 600.00 900.00 300.00"
const palm = "palm 1 600.00 1100.00 500.00"
const reef = "reef 1 600.00 2100.00 1500.00"

test "an emergency's cost has an item for each customer that it covers" {
  with_server(() => {
    set_up_islands()
    id = declare(Break { stations: ["ponce"] }).text_at("id")
    expect engineer().get("/emergencies/{id}/months/2026-12").body
      == `{"items":[{"customer":"reef","bursts_excused":1,"bill":600.00,"bill_without":2100.00,`
        + `"cost":1500.00}],"next":null}`
    expect costs_of(id, "2026-11") == [] and costs_of(id, "2027-01") == []

    _ = amend(id, Break { customers: ["reef", "palm"] })
    kill()
    start([])
    expect costs_of(id) == [palm, reef]
    expect island_bills() == ["900.00", "600.00", "600.00"]

    _ = admin().delete("/emergencies/{id}")
    for_all = declare(Break {}).text_at("id")
    expect costs_of(for_all) == [cay, palm, reef]
    _ = amend(for_all, Break { stations: ["ponce"] })
    expect costs_of(for_all) == [reef]
  })
}

test "costs are listed a page at a time, to staff alone" {
  with_server(() => {
    set_up_islands()
    id = declare(Break { stations: ["ponce"], customers: ["reef", "palm"] }).text_at("id")
    path = "/emergencies/{id}/months/2026-12"
    first = admin().get("{path}?limit=1")
    expect first.int_at("items.size") == 1 and first.text_at("items.0.customer") == "palm"
    second = admin().get("{path}?limit=1&cursor={first.text_at("next")}")
    expect second.text_at("items.0.customer") == "reef" and second.json_at("next") == "null"

    for outsider in [signed_in_as("reef"), collector_at("ponce")] {
      expect outsider.get(path).status() == 403
    }

    expect admin().get("/emergencies/unknown/months/2026-12").status() == 404
  })
}

test "an emergency costs nothing for traffic that another excuses too" {
  with_server(() => {
    set_up_islands()
    first = declare(Break { stations: ["ponce"] }).text_at("id")
    second = declare(Break { customers: ["reef"] }).text_at("id")
    for id in [first, second] { expect costs_of(id) == ["reef 0 600.00 600.00 0.00"] }

    expect admin().delete("/emergencies/{second}").status() == 204
    expect costs_of(first) == [reef]
  })
}

test "a customer with no service in the month has no item, even if they're named" {
  with_server(() => {
    set_up_islands()
    for customer in ["late", "never"] { add_customer(customer) }
    _ = set_terms("late", "2027-01", terms_at(["ponce"]))
    _ = admin().delete("/customers/cay/contracts/2026-12?confirm=true")
    named = declare(Break { end: :null, customers: ["cay", "late", "never", "palm"] }).text_at("id")
    expect costs_of(named) == [palm]
    expect costs_of(named, "9999-12") == ["late 0 500.00 500.00 0.00", "palm 0 500.00 500.00 0.00"]
  })
}

test "a month has costs just if the emergency excuses some of it, if only by its margin" {
  with_server(() => {
    set_up_islands()
    for (began, ended, count) in [("00:02:29", "23:57:31", 3), ("00:02:30", "23:57:30", 0)] {
      id = declare(Break { start: "2026-12-01T{began}Z", end: :at("2026-12-31T{ended}Z") })
        .text_at("id")
      expect costs_of(id, "2026-11").size == count and costs_of(id, "2027-01").size == count
    }
  })
}

test "an excused interval doesn't count toward a volume price, but does in the bill without" {
  with_server(() => {
    sign_up("reef", "2026-11", volume_terms())
    add_sample("nassau", Sent("2026-12-10T20:00:07Z", 600))
    add_sample("nassau", Sent("2026-12-20T20:00:07Z", 2100))
    id = declare(Break {}).text_at("id")
    expect bill_of("reef", "2026-12") == "1500.00"
    expect costs_of(id) == ["reef 1 1500.00 3500.00 2000.00"]
  })
}

test "an emergency that leaves a customer just short of a volume price doesn't raise their bill" {
  with_server(() => {
    sign_up("reef", "2026-11", volume_terms())
    add_sample("nassau", Sent("2026-12-10T20:00:07Z", 1099))
    add_sample("nassau", Sent("2026-12-20T20:00:07Z", 1100))
    expect bill_of("reef", "2026-12") == "2000.00"
    id = declare(Break {}).text_at("id")
    expect costs_of(id) == ["reef 1 2000.00 2000.00 0.00"]

    expect close_month("2026-12").status() == 200
    expect bill_of("reef", "2026-12") == "2000.00"
    expect costs_of(id) == ["reef 1 2000.00 2000.00 0.00"]
  })
}
