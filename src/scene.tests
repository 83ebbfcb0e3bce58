// Helpers for the tests that run the real server on a simulated network, disk and clock. A scene
// starts on 2027-03-01, just after 09:00 UTC.
import json { Json }
import server/scenarios { Reply, TestClient, as_user }
import ./main
import ./names { CustomerId, StationId }
import ./pricing { FreeShare, Stations, Terms, Volume, VolumePrice }
import ./roles { AtStation, OfCustomer, Role }

const admin_token = "a-token-for-the-tests-only"

pub fn with_server(scene: fn()) { with_server_on([], scene) }

// Starts on a data folder that already has these files.
pub fn with_server_on(folder: [(Str, [u8])], scene: fn()) {
  paths = folder.map(((name, _)) => "data/{name}")
  var files = List<(Str, [u8])>()
  for at, path in paths { files.push((path, folder[at].1)) }
  scenarios.run(main.main, settings: ["ADMIN_TOKENS=root:{admin_token}"], files: files, scene)
}

pub fn admin() -> TestClient {
  as_user("root").with_header("authorization", "Bearer {admin_token}")
}

pub fn add_customer(id: Str) {
  expect admin().put("/customers/{id}", `{"name":"` + id + `"}`).status() == 201
}

// Issues a key, and returns its id and a client that uses it.
pub fn issue_key(label: Str, role: Role) -> (Text, TestClient) {
  reply = admin().post("/keys", json.object().put("label", label).put("role", role).finish())
  (reply.text_at("id"), as_user(label).with_login(reply, "token"))
}

pub fn engineer() -> TestClient { issue_key("engineer", :engineer).1 }

pub fn collector_at(station: StationId) -> TestClient {
  issue_key(station, :collector(AtStation { station })).1
}

pub fn signed_in_as(customer: CustomerId) -> TestClient {
  issue_key(customer, :customer(OfCustomer { customer })).1
}

// 100 Mbps for $500, and $2 for each Mbps more.
pub fn usual_terms(free_burst_percent: FreeShare = 5) -> Terms {
  Terms {
    stations: ["nassau", "kingston"],
    committed_mbps: 100,
    monthly_fee: 500,
    burst_price_per_mbps: 2,
    free_burst_percent,
  }
}

// 100 Mbps for $500 at these stations, $2 for each Mbps more, and no free bursts.
pub fn terms_at(stations: Stations) -> Terms { Terms { ..usual_terms(0), stations } }

// Terms at Nassau and Ponce, with a lower price from 1100 Mbps.
pub fn volume_terms(price_per_mbps: VolumePrice = 1.5) -> Terms {
  Terms { ..terms_at(["nassau", "ponce"]), volume: Volume { from_mbps: 1100, price_per_mbps } }
}

pub fn set_terms(customer: Str, month: Str, terms: Terms) -> Reply {
  admin().put("/customers/{customer}/contracts/{month}", json.encode(terms))
}

pub fn contracts_of(customer: Str) -> Reply { admin().get("/customers/{customer}/contracts") }

// Adds a customer who has these terms from that month on.
pub fn sign_up(customer: Str, month: Str, terms: Terms) {
  add_customer(customer)
  expect set_terms(customer, month, terms).status() == 200
}

// A sample, just as a collector writes it.
pub data Sent is Json { customer: Text, start: Text, bits_per_second: Int }

pub fn Sent.new(start: Str, mbps: Int, customer: Str = "reef") -> Sent {
  Sent { customer, start, bits_per_second: mbps * 1_000_000 }
}

pub fn send(collector: TestClient, samples: [Sent]) -> Reply {
  collector.post("/samples", json.object().put("samples", copy samples).finish())
}

// Sends a sample that a test needs to have stored.
pub fn add_sample(station: StationId, sample: Sent) {
  expect send(collector_at(station), [sample]).int_at("stored") == 1
}

// Three customers have had terms since November 2026. Each has 150 Mbps on December 10th, and a
// higher peak on the 20th, at their first station.
pub fn set_up_islands() {
  islands: List<(Text, Stations, Int)> = [
    ("reef", ["nassau", "ponce"], 900),
    ("palm", ["kingston"], 400),
    ("cay", ["tortola"], 300),
  ]
  for (customer, stations, peak) in islands {
    sign_up(customer, "2026-11", terms_at(stations))
    expect send(collector_at(stations[0]), [
      Sent("2026-12-10T20:00:07Z", 150, customer),
      Sent("2026-12-20T20:00:07Z", peak, customer),
    ]).int_at("stored") == 2
  }
}

// How an emergency's `end` is sent. On a POST the last two both mean that it has none. On a PUT,
// one that's left out stays as it was, and null takes it off.
pub type End = at(Text) | left_out | null

// An emergency, just as an engineer writes it. By default it takes in the islands' peaks, and its
// lists are left out.
pub data Break {
  start: Text = "2026-12-20T18:00:00Z",
  end: End = :at("2026-12-22T00:00:00Z"),
  reason: Text = "anchor",
  stations: List<Text>? = none,
  customers: List<Text>? = none,
}

fn Break.body(self) -> Text {
  var body = json.object().put("start", @start).put("reason", @reason)
  match @end {
    :at(time) => body = body.put("end", time)
    :null => body = body.raw("end", "null")
    :left_out => {}
  }

  if @stations is some(ids) { body = body.put("stations", ids) }
  if @customers is some(ids) { body = body.put("customers", ids) }
  body.finish()
}

pub fn declare(sent: Break, by: TestClient = admin()) -> Reply {
  by.post("/emergencies", sent.body())
}

pub fn amend(id: Str, sent: Break, by: TestClient = admin()) -> Reply {
  by.put("/emergencies/{id}", sent.body())
}

pub fn refusal_of(reply: Reply) -> (Int, Text) { (reply.status(), reply.text_at("error")) }

pub fn close_month(month: Str) -> Reply { admin().post("/months/{month}/close", "") }

// The customer's report for a month.
pub fn month_of(customer: Str, month: Str) -> Reply {
  admin().get("/customers/{customer}/months/{month}")
}

pub fn bill_of(customer: Str, month: Str) -> Text {
  month_of(customer, month).json_at("lowest_possible_bill.total")
}

// The December bills of cay, palm and reef.
pub fn island_bills() -> List<Text> { ["cay", "palm", "reef"].map(id => bill_of(id, "2026-12")) }

// An emergency's items for a month. Each is its customer, bursts, bill, bill without it, and cost.
pub fn costs_of(id: Str, month: Str = "2026-12") -> List<Text> {
  page = admin().get("/emergencies/{id}/months/{month}")
  var items = List<Text>()
  for at in 0..page.int_at("items.size") {
    figures = ["bursts_excused", "bill", "bill_without", "cost"].map(
      name => page.json_at("items.{at}.{name}")
    )
    items.push(page.text_at("items.{at}.customer") + " " + figures.join(" "))
  }

  items
}
