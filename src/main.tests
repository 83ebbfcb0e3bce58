// These tests find every route by themselves, including any that's added later.
import json
import time
import server/access_test { Customer }
import server/request_search
import server/scenarios { TestClient, anonymous }
import server/two_worlds
import ./names { StationId }
import ./pricing { Terms, Volume }
import ./roles { OfCustomer }
import ./scene {
  add_customer, admin, amend, close_month, collector_at, declare, engineer, issue_key, send,
  set_terms, sign_up, signed_in_as, usual_terms, with_server, Break, Sent,
}

// Makes a customer with some traffic, and sends the requests that can't be guessed.
fn set_up_customer(name: Str) -> Customer {
  // A leak is recognized by the customer's name, so they have a station that's named after them.
  // It isn't just their name, which any reply may repeat from the path.
  landing: StationId = "{name}-landing"
  sign_up(name, "2027-02", Terms { ..usual_terms(0), stations: ["nassau", landing] })
  _ = send(collector_at(landing), [Sent("2027-02-10T00:00:00Z", 20, name)])
  (nassau, staff) = (collector_at("nassau"), engineer())
  _ = send(nassau, [
    Sent("2027-02-10T00:00:00Z", 150, name),
    Sent("2027-03-01T01:00:00Z", 170, name),
    Sent("2027-03-01T02:00:00Z", 190, name),
  ])
  add_customer("{name}-reseller")
  hit = Break {
    start: "2027-03-01T05:00:00Z",
    end: :null,
    stations: ["nassau", landing],
    customers: [name, "{name}-reseller"],
  }

  id = declare(hit, by: staff).text_at("id")
  _ = amend(id, Break { ..hit, end: :at("2027-03-01T06:00:00Z") }, by: staff)
  _ = staff.get("/emergencies/{id}/months/2027-03")
  _ = close_month("2027-01")

  owner = signed_in_as(name)
  for path in ["months/2027-02", "months/2027-02/missing", "days/2027-02-10"] {
    _ = owner.get("/customers/{name}/{path}")
  }

  (spare_id, spare) = issue_key("{name} spare", :customer(OfCustomer { customer: name }))

  // These come last, when everyone else is there to try them first.
  mistaken = "nassau/2027-03-01T02:00:00Z?bits_per_second=190000000"
  _ = staff.delete("/customers/{name}/samples/{mistaken}")
  _ = staff.delete("/customers/{name}/discards/{mistaken}")

  Customer {
    people: [owner],
    staff: [admin(), staff, nassau],
    staff_only: [
      "POST PUT DELETE /*", "GET /customers", "GET /keys", "GET /emergencies", "GET /emergencies/*",
    ],
    refused: [
      (staff, "/keys/*"),
      (staff, "PUT POST /customers/*"),
      (staff, "DELETE /customers/:customer/contracts/:month"),
      (staff, "POST /months/*"),
      (staff, "POST /samples"),
      (nassau, "/* except /samples /healthz"),
    ],
    leavers: [(spare, admin().new_request("DELETE", "/keys/{spare_id}", ""))],
  }
}

test "each route keeps customers apart, and each role to its own routes" with scenarios {
  set_time_limit(5m)
  access_test.run(with_server, set_up_customer)
}

// This fails if a generated request breaks a rule in state.stet, causes a panic or gets a 500.
test "no sequence of requests breaks a rule" (seed: request_search.Seed) with scenarios {
  request_search.run(with_server, seed, set_up_customer)
}

// An outsider also can't tell whether the account exists.
test "an account's terms and traffic are shown only to its customer and to staff" with scenarios {
  with_server(() => {
    for customer in ["reef", "palm"] { sign_up(customer, "2027-02", usual_terms()) }
    (owner, staff) = (signed_in_as("reef"), engineer())
    outsiders = [signed_in_as("palm"), collector_at("nassau")]
    for page in [
      "contracts", "months/current", "months/2027-02", "months/2027-02/missing", "days/2027-02-10",
    ] {
      path = "/customers/reef/{page}"
      expect owner.get(path).status() == 200 and staff.get(path).status() == 200
      expect anonymous().get(path).status() == 401
      for outsider in outsiders {
        expect outsider.get(path).status() == 404
        expect outsider.get(path).body == outsider.get("/customers/nobody/{page}").body
      }
    }
  })
}

// Reef and Palm have traffic in the same interval of January. Returns Palm's client.
//
// Reef's service ends there, and its pages aren't listed below. two_worlds stops at its limit on a
// message's size if the secret's owner is sent many long replies, as for a day's intervals.
fn set_up_neighbors() -> TestClient {
  nassau = collector_at("nassau")
  for customer in ["palm", "reef"] {
    sign_up(customer, "2027-01", usual_terms(0))
    expect send(nassau, [Sent("2027-01-10T01:00:00Z", 170, customer)]).int_at("stored") == 1
  }

  _ = admin().delete("/customers/reef/contracts/2027-02")
  signed_in_as("palm")
}

// two_worlds guesses its own requests too, but may miss the month and the day that have traffic,
// and those before the contract, which are refused.
const palms_pages: List<Text> = [
  "/customers/palm/months/2027-01", "/customers/palm/months/2027-01/missing",
  "/customers/palm/days/2027-01-10", "/customers/palm/months/2026-12",
  "/customers/palm/months/2026-12/missing", "/customers/palm/days/2026-12-10",
]

test "a customer can't tell anything about another's traffic or prices" with scenarios {
  set_time_limit(5m)
  two_worlds.run(with_server, worlds => {
    (palm, kingston) = (set_up_neighbors(), collector_at("kingston"))
    _ = worlds.secretly(owner: signed_in_as("reef"), outsiders: [palm], () => {
      _ = send(kingston, [Sent("2027-01-10T01:00:00Z", 900), Sent("2027-01-10T02:00:00Z", 900)])
      set_terms("reef", "2027-01", Terms {
        ..usual_terms(),
        monthly_fee: 9,
        burst_price_per_mbps: 7,
        volume: Volume { from_mbps: 800, price_per_mbps: 3 },
      })
    })

    worlds.also_get(palms_pages)
  })
}

test "a customer can't tell an emergency's reason or its lists" with scenarios {
  set_time_limit(5m)
  two_worlds.run(with_server, worlds => {
    (palm, staff) = (set_up_neighbors(), engineer())
    anchor = Break { start: "2027-01-10T01:00:00Z", end: :null }
    flood = Break {
      ..anchor,
      reason: "Reef flooded the link",
      stations: ["kingston"],
      customers: ["reef"],
    }

    _ = worlds.secretly_either(
      owner: staff,
      outsiders: [palm],
      () => declare(anchor, by: staff),
      () => declare(flood, by: staff),
    )
    worlds.also_get(palms_pages)
  })
}

test "a customer can't tell that there's an emergency that doesn't cover them" with scenarios {
  set_time_limit(5m)
  two_worlds.run(with_server, worlds => {
    (palm, staff) = (set_up_neighbors(), engineer())
    for_reef = Break { start: "2027-01-10T01:00:00Z", end: :null, customers: ["reef"] }
    _ = worlds.secretly(
      owner: signed_in_as("reef"),
      outsiders: [palm],
      () => declare(for_reef, by: staff),
    )
    worlds.also_get(palms_pages)
  })
}

// Replies repeat these times in UTC, and customers read them as RFC 3339, which has only the years
// 0 to 9999.
test "a time is accepted just if RFC 3339 can show it" (far: Moment, near: i16) with scenarios {
  with_server(() => {
    (nassau, staff) = (collector_at("nassau"), engineer())
    today = Clock.now()
    ends = ["0000-01-01T00:00:00Z", "9999-12-31T23:59:59.999999Z"].map(text => {
      (time.parse(text) else panic("that's a time")) + 1us * Int(near)
    })

    for moment in ends + [far] {
      fits = time.parse("{moment}") is not none
      sample = json.object().put("customer", "reef").put("start", moment).put("bits_per_second", 1)
      sent = nassau.post("/samples", `{"samples":[` + sample.finish() + "]}")
      expect sent.status() == if fits { 200 } else { 400 }

      period = json.object().put("start", min(moment, today)).put("end", max(moment, today + 1s))
      declared = staff.post("/emergencies", period.put("reason", "anchor").finish())
      expect declared.status() == if fits { 201 } else { 400 }
    }
  })
}
