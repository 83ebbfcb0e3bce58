// Helpers for the tests that run the real server on a simulated network, disk and clock. A scene
// starts on 2027-03-01, just after 09:00 UTC.
import json
import server/scenarios { Reply, TestClient, as_user }
import ./main
import ./names { CustomerId, StationId }
import ./pricing { FreeShare, Terms }
import ./roles { AtStation, OfCustomer, Role }

const admin_token = "a-token-for-the-tests-only"

pub fn with_server(scene: fn()) {
  scenarios.run(main.main, settings: ["ADMIN_TOKENS=root:{admin_token}"], scene)
}

pub fn admin() -> TestClient {
  as_user("root").with_header("authorization", "Bearer {admin_token}")
}

pub fn add_customer(id: Str) {
  expect admin().put("/customers/{id}", `{"name":"` + id + `"}`).status() == 201
}

// Issues a key, and returns its id and a client that uses it.
pub fn issue_key(label: Str, role: Role) -> (Text, TestClient) {
  reply = admin().post("/keys", json.object().put("label", label).put("role", role).finish())
  (reply.text_at("id"), as_user(label).with_login(reply, "token"))
}

pub fn engineer() -> TestClient { issue_key("engineer", :engineer).1 }

pub fn collector_at(station: StationId) -> TestClient {
  issue_key(station, :collector(AtStation { station })).1
}

pub fn signed_in_as(customer: CustomerId) -> TestClient {
  issue_key(customer, :customer(OfCustomer { customer })).1
}

// 100 Mbps for $500, and $2 for each Mbps more.
pub fn usual_terms(free_burst_percent: FreeShare = 5) -> Terms {
  Terms {
    stations: ["nassau", "kingston"],
    committed_mbps: 100,
    monthly_fee: 500,
    burst_price_per_mbps: 2,
    free_burst_percent,
  }
}

pub fn set_terms(customer: Str, month: Str, terms: Terms) -> Reply {
  admin().put("/customers/{customer}/contracts/{month}", json.encode(terms))
}
