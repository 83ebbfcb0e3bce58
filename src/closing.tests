import codec
import sha256
import tasks
import server/scenarios { Reply, kill, move_clock, power_loss, start }
import ./scene {
  admin, amend, bill_of, cable_break, close_month, collector_at, costs_of, declare, engineer,
  island_bills, month_of, refusal_of, send, send_all, set_terms, sign_up, sign_up_islands,
  sign_up_reef_in_november, terms_at, usual_terms, with_server, with_server_on, Break, Sent,
}

with scenarios

test "a month can be closed once its last samples are due, and stays closed" {
  with_server(() => {
    expect engineer().post("/months/2027-02/close", "").status() == 403
    expect close_month("2027-03").text_at("error") == "month_not_over"
    move_clock(30 * 24h + 15h + 2m)
    expect close_month("2027-03").text_at("error") == "month_not_over"
    move_clock(3m)
    expect close_month("2027-03").text_at("closed_through") == "2027-03"
    expect close_month("2027-02").text_at("closed_through") == "2027-03"
  })
}

test "nothing changes a closed month's bill" {
  with_server(() => {
    sign_up("reef", usual_terms(0))
    (nassau, staff) = (collector_at("nassau"), engineer())
    _ = send(nassau, "reef", [("02-10T00:00:00", 150), ("02-25T00:00:00", 900)])
    id = staff.post("/emergencies", cable_break("02-20T00:00:00", "03-08T00:00:00")).text_at("id")
    _ = close_month("2027-02")
    expect amend(id, Break { start: "2027-02-20T00:00:00Z", end: none }).json_at("end") == "null"
    final = month_of("reef", "2027-02")
    expect final.text_at("status") == "closed"
      and final.json_at("lowest_possible_bill.total") == "600.00"

    power_loss()
    start([])
    expect send(nassau, "reef", [
      ("02-10T00:00:00", 150),
      ("02-11T00:00:00", 900),
      ("03-01T00:00:00", 1),
    ]).body == `{"stored":1,"duplicates":1,"rejected":[{"index":1,"reason":"month_closed"}]}`
    for reply in [
      set_terms("reef", "2027-02", usual_terms()),
      admin().delete("/customers/reef/contracts/2027-01"),
      staff.post("/emergencies", cable_break("02-09T00:00:00", "02-11T00:00:00")),
      staff.put("/emergencies/{id}", cable_break("02-20T00:00:00", "02-21T00:00:00")),
      staff.delete("/emergencies/{id}"),
    ] {
      expect reply.status() == 409 and reply.text_at("error") == "month_closed"
    }

    expect month_of("reef", "2027-02").body == final.body

    // What comes after February is still open.
    expect set_terms("reef", "2027-03", usual_terms()).status() == 200
    expect staff.put("/emergencies/{id}", cable_break("02-20T00:00:00", "03-01T00:00:00")).status()
      == 200
    expect month_of("reef", "2027-02").json_at("lowest_possible_bill")
      == final.json_at("lowest_possible_bill")
  })
}

test "a sample that races with the close is either billed or refused" {
  with_server(() => {
    sign_up("reef", usual_terms(0))
    nassau = collector_at("nassau")
    replies = simulate(only: [], () => tasks.map_index(2, at => {
      if at == 0 { return send(nassau, "reef", [("02-10T00:00:00", 150)]) }
      _ = close_month("2027-02")
      month_of("reef", "2027-02")
    }))

    total = if replies[0].int_at("stored") == 1 { "600.00" } else { "500.00" }
    expect replies[1].json_at("lowest_possible_bill.total") == total
    expect month_of("reef", "2027-02").body == replies[1].body
  })
}

test "a month doesn't close over an emergency that nobody ended" {
  with_server(() => {
    sign_up_reef_in_november()
    (nassau, staff) = (collector_at("nassau"), engineer())
    _ = send_all(nassau, [Sent { start: "2026-12-25T20:00:07Z", bits_per_second: 900_000_000 }])
    forgotten = `{"start":"2026-12-20T18:00:00Z","reason":"anchor"}`
    id = staff.post("/emergencies", forgotten).text_at("id")

    refused = close_month("2026-12")
    expect refused.status() == 409 and refused.text_at("error") == "emergency_not_ended"
    expect refused.text_at("message").contains(id)
    expect month_of("reef", "2026-12").text_at("status") == "ended"
    expect month_of("reef", "2026-11").text_at("status") == "ended"
    expect close_month("2026-11").status() == 200

    repaired = `{"start":"2026-12-20T18:00:00Z","end":"2026-12-22T00:00:00Z","reason":"anchor"}`
    expect staff.put("/emergencies/{id}", repaired).status() == 200
    expect close_month("2026-12").status() == 200
    expect bill_of("reef", "2026-12") == "2100.00"
  })
}

test "an estimated end is enough, and only an emergency in what's newly closed needs one" {
  with_server(() => {
    staff = engineer()
    (in_margin, past_margin) = ("01-01T00:02:29", "01-01T00:02:30")
    id = staff.post("/emergencies", cable_break(in_margin, none)).text_at("id")
    later = staff.post("/emergencies", cable_break(past_margin, none)).text_at("id")
    refused = close_month("2026-12")
    expect refused.text_at("error") == "emergency_not_ended" and refused.contains(id)
    expect close_month("2027-03").text_at("error") == "month_not_over"

    expect staff.put("/emergencies/{id}", cable_break(in_margin, "03-08T09:00:00")).status() == 200
    expect close_month("2026-12").status() == 200
    expect close_month("2027-02").text_at("message")
      == "Emergency {later} has no end. Give it one first, even an estimate."

    expect amend(id, Break { start: "2027-{in_margin}Z", end: none }).json_at("end") == "null"
    expect close_month("2026-12").status() == 200
  })
}

test "of a close and an unended emergency that race, just one is accepted" {
  with_server(() => {
    staff = engineer()
    replies = simulate(only: [], () => tasks.map_index(2, at => {
      if at == 0 { return close_month("2027-02") }
      staff.post("/emergencies", cable_break("02-20T00:00:00", none))
    }))

    expect (replies[0].status(), replies[1].status()) is (200, 409) | (409, 201)
  })
}

// Declares a break at Tortola and Ponce that runs on into January, and closes December over it.
fn close_over_a_break() -> Text {
  sign_up_islands()
  id = declare(Break { end: none, stations: ["tortola", "ponce"] }).text_at("id")
  expect refusal_of(close_month("2026-12")) == (409, "emergency_not_ended")
  expect amend(id, into_january).status() == 200
  expect close_month("2026-12").status() == 200
  id
}

const into_january = Break { end: "2027-01-03T00:00:00Z" }

test "an emergency's lists are fixed once it excuses some of a closed month" {
  with_server(() => {
    id = close_over_a_break()
    expect island_bills() == ["600.00", "1100.00", "600.00"]
    for change in [
      Break { ..into_january, customers: ["palm"] },
      Break { ..into_january, customers: ["reef"] },
      Break { ..into_january, stations: [] },
    ] {
      expect refusal_of(amend(id, change)) == (409, "month_closed")
    }

    expect refusal_of(amend(id, Break { ..into_january, customers: ["nobody"] }))
      == (400, "unknown_customer")
    expect refusal_of(declare(Break { stations: ["ponse"] })) == (400, "unknown_station")
    expect amend(id, Break { end: "2027-01-04T00:00:00Z", stations: ["ponce", "tortola"] }).status()
      == 200

    second = Break { start: "2027-01-01T00:02:30Z", end: none, customers: ["palm"] }
    expect amend(declare(second).text_at("id"), Break { ..second, customers: ["cay"] }).status()
      == 200
  })
}

test "after a close, a second emergency and new terms change only the open months" {
  with_server(() => {
    first = close_over_a_break()
    second = Break {
      start: "2027-01-01T00:02:30Z",
      end: "2027-01-04T00:00:00Z",
      customers: ["palm"],
    }

    expect refusal_of(declare(Break { ..second, start: "2027-01-01T00:02:29Z" }))
      == (409, "month_closed")
    expect declare(second).status() == 201
    _ = set_terms("reef", "2027-01", terms_at(["nassau"]))

    expect month_of("reef", "2027-01").json_at("emergencies") == "[]"
    expect month_of("palm", "2027-01").json_at("emergencies")
      == `[{"start":"2027-01-01T00:02:30.000Z","end":"2027-01-04T00:00:00.000Z"}]`
    expect month_of("cay", "2027-01").json_at("emergencies")
      == `[{"start":"2026-12-20T18:00:00.000Z","end":"2027-01-03T00:00:00.000Z"}]`
    expect island_bills() == ["600.00", "1100.00", "600.00"]
    expect costs_of(first) == ["cay 1 600.00 900.00 300.00", "reef 1 600.00 2100.00 1500.00"]
  })
}

test "a change of lists that races with the close is either billed or refused" {
  with_server(() => {
    sign_up_islands()
    id = declare(Break { stations: ["ponce"] }).text_at("id")
    replies = simulate(only: [], () => tasks.map_index(2, at => {
      if at == 0 { return amend(id, Break { customers: ["palm"] }) }
      _ = close_month("2026-12")
      month_of("palm", "2026-12")
    }))

    expect (replies[0].status(), replies[1].json_at("lowest_possible_bill.total")) is (
      200,
      "600.00",
    ) | (409, "1100.00")
    expect month_of("palm", "2026-12").body == replies[1].body
  })
}

// The data folder in which an earlier release closed December 2026. Reef's price is $0.005 for each
// Mbps over 100. It has 101 Mbps from 20:00:07 on the 10th, which costs half a cent, and 900 Mbps
// from 11:00:00 on the 20th, which is in the margin of an emergency that ended just then.
const closed_december = embed "../test/closed-2026-12/"

// This is the bill that the customer was given. If the test fails, a closed bill has changed, so
// don't edit these figures or write the folder again. Keep the old rules for closed months instead.
test "a month that an earlier release closed keeps its bill" {
  with_server_on(closed_december, () => {
    report = month_of("reef", "2026-12")
    expect report.text_at("status") == "closed"
    expect report.json_at("lowest_possible_bill")
      == `{"monthly_fee":500.00,"burst_charge":0.01,"total":500.01}`
    expect report.int_at("bursts_used") == 1
    expect report.text_at("price_setting_interval.start") == "2026-12-10T20:00:00.000Z"
  })
}

// A release whose emergencies had no lists closed this December. Cay, palm and reef each have
// 150 Mbps on the 10th, and a higher peak on the 20th, during an emergency.
const closed_over_a_break = embed "../test/closed-over-a-break/"

test "an emergency that an earlier release saved still covers everyone" {
  with_server_on(closed_over_a_break, () => {
    saved = admin().get("/emergencies")
    expect saved.json_at("items.0.stations") == "[]" and saved.json_at("items.0.customers") == "[]"
    expect island_bills() == ["600.00", "600.00", "600.00"]
    for customer in ["cay", "palm", "reef"] {
      expect month_of(customer, "2026-12").text_at("status") == "closed"
    }

    expect costs_of(saved.text_at("items.0.id")) == [
      "cay 1 600.00 900.00 300.00",
      "palm 1 600.00 1100.00 500.00",
      "reef 1 600.00 2100.00 1500.00",
    ]
  })
}

// A release in which samples gave no cover closed this November, and left December open. Reef has
// 2100 Mbps at Ponce on the 21st of each, during an emergency at Ponce, and its terms then lost
// that station. That release billed $4,500 for each month.
const closed_without_cover = embed "../test/closed-without-cover/"

// These are that release's replies. The day's is too long to write out.
fn expect_november_as_it_was() {
  expect month_of("reef", "2026-11").body
    == `{"customer":"reef","month":"2026-11","status":"closed","terms":{"stations":["nassau"],`
      + `"committed_mbps":100,"monthly_fee":500.00,"burst_price_per_mbps":2.0000,`
      + `"free_burst_percent":0.00},"free_bursts":0,"bursts_used":1,"bursts_remaining":0,`
      + `"lowest_possible_bill":{"monthly_fee":500.00,"burst_charge":4000.00,"total":4500.00},`
      + `"price_setting_interval":{"start":"2026-11-21T20:00:00.000Z",`
      + `"bits_per_second":2100000000,"is_emergency":false,"samples":[`
      + `{"station":"ponce","start":"2026-11-21T20:00:07.000Z","bits_per_second":2100000000}]},`
      + `"missing_samples":[{"station":"nassau","count":8640}],"emergencies":[]}`
  expect codec.hex(sha256.sha256(admin().get("/customers/reef/days/2026-11-21").body))
    == "bcc7daed0758716a47f98cb14357e1a4ad7b784e987c8f03cd4e906125df0e94"
  id = admin().get("/emergencies").text_at("items.0.id")
  expect admin().get("/emergencies/{id}/months/2026-11").body == `{"items":[],"next":null}`
}

test "samples give no cover in a month that an earlier release closed, but do in later ones" {
  with_server_on(closed_without_cover, () => {
    expect_november_as_it_was()
    expect bill_of("reef", "2026-12") == "500.00"

    for month in ["2026-11", "2026-12", "2027-01"] {
      expect close_month(month).status() == 200
      kill()
      start([])
      expect_november_as_it_was()
      expect bill_of("reef", "2026-12") == "500.00"
    }
  })
}
