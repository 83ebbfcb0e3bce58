import tasks
import server/scenarios { move_clock, power_loss, start }
import ./scene {
  admin, amend, bill_of, close_month, collector_at, costs_of, declare, engineer, island_bills,
  month_of, refusal_of, send, set_terms, set_up_islands, sign_up, terms_at, usual_terms,
  with_server, Break, Sent,
}

with scenarios

test "a month can be closed once its last samples are due, and stays closed" {
  with_server(() => {
    expect engineer().post("/months/2027-02/close", "").status() == 403
    expect close_month("2027-03").text_at("error") == "month_not_over"
    move_clock(30 * 24h + 15h + 2m)
    expect close_month("2027-03").text_at("error") == "month_not_over"
    move_clock(3m)
    expect close_month("2027-03").text_at("closed_through") == "2027-03"
    expect close_month("2027-02").text_at("closed_through") == "2027-03"
  })
}

test "nothing changes a closed month's bill" {
  with_server(() => {
    sign_up("reef", "2027-02", usual_terms(0))
    (nassau, staff) = (collector_at("nassau"), engineer())
    _ = send(nassau, [Sent("2027-02-10T00:00:00Z", 150), Sent("2027-02-25T00:00:00Z", 900)])
    anchor = Break { start: "2027-02-20T00:00:00Z", end: :at("2027-03-08T00:00:00Z") }
    id = declare(anchor, by: staff).text_at("id")
    _ = close_month("2027-02")
    expect amend(id, Break { ..anchor, end: :null }).json_at("end") == "null"
    final = month_of("reef", "2027-02")
    expect final.text_at("status") == "closed"
      and final.json_at("lowest_possible_bill.total") == "600.00"

    power_loss()
    start([])
    expect send(nassau, [
      Sent("2027-02-10T00:00:00Z", 150),
      Sent("2027-02-11T00:00:00Z", 900),
      Sent("2027-03-01T00:00:00Z", 1),
    ]).body == `{"stored":1,"duplicates":1,"rejected":[{"index":1,"reason":"month_closed"}]}`
    for reply in [
      set_terms("reef", "2027-02", usual_terms()),
      admin().delete("/customers/reef/contracts/2027-01"),
      declare(Break { start: "2027-02-09T00:00:00Z", end: :at("2027-02-11T00:00:00Z") }, by: staff),
      amend(id, Break { ..anchor, end: :at("2027-02-21T00:00:00Z") }, by: staff),
      staff.delete("/emergencies/{id}"),
    ] {
      expect reply.status() == 409 and reply.text_at("error") == "month_closed"
    }

    expect month_of("reef", "2027-02").body == final.body

    // What comes after February is still open.
    expect set_terms("reef", "2027-03", usual_terms()).status() == 200
    expect amend(id, Break { ..anchor, end: :at("2027-03-01T00:00:00Z") }, by: staff).status()
      == 200
    expect month_of("reef", "2027-02").json_at("lowest_possible_bill")
      == final.json_at("lowest_possible_bill")
  })
}

test "a sample that races with the close is either billed or refused" {
  with_server(() => {
    sign_up("reef", "2027-02", usual_terms(0))
    nassau = collector_at("nassau")
    replies = simulate(only: [], () => tasks.map_index(2, at => {
      if at == 0 { return send(nassau, [Sent("2027-02-10T00:00:00Z", 150)]) }
      _ = close_month("2027-02")
      month_of("reef", "2027-02")
    }))

    total = if replies[0].int_at("stored") == 1 { "600.00" } else { "500.00" }
    expect replies[1].json_at("lowest_possible_bill.total") == total
    expect month_of("reef", "2027-02").body == replies[1].body
  })
}

test "a month doesn't close over an emergency that nobody ended" {
  with_server(() => {
    sign_up("reef", "2026-11", terms_at(["nassau"]))
    (nassau, staff) = (collector_at("nassau"), engineer())
    _ = send(nassau, [Sent("2026-12-25T20:00:07Z", 900)])
    id = declare(Break { end: :left_out }, by: staff).text_at("id")

    refused = close_month("2026-12")
    expect refused.status() == 409 and refused.text_at("error") == "emergency_not_ended"
    expect refused.text_at("message").contains(id)
    expect month_of("reef", "2026-12").text_at("status") == "ended"
    expect month_of("reef", "2026-11").text_at("status") == "ended"
    expect close_month("2026-11").status() == 200

    expect amend(id, Break {}, by: staff).status() == 200
    expect close_month("2026-12").status() == 200
    expect bill_of("reef", "2026-12") == "2100.00"
  })
}

test "an estimated end is enough, and only an emergency in what's newly closed needs one" {
  with_server(() => {
    staff = engineer()
    (in_margin, past_margin) = ("2027-01-01T00:02:29Z", "2027-01-01T00:02:30Z")
    id = declare(Break { start: in_margin, end: :left_out }, by: staff).text_at("id")
    later = declare(Break { start: past_margin, end: :left_out }, by: staff).text_at("id")
    refused = close_month("2026-12")
    expect refused.text_at("error") == "emergency_not_ended" and refused.contains(id)
    expect close_month("2027-03").text_at("error") == "month_not_over"

    estimated = Break { start: in_margin, end: :at("2027-03-08T09:00:00Z") }
    expect amend(id, estimated, by: staff).status() == 200
    expect close_month("2026-12").status() == 200
    expect close_month("2027-02").text_at("message")
      == "Emergency {later} has no end. Give it one first, even an estimate."

    expect amend(id, Break { start: in_margin, end: :null }).json_at("end") == "null"
    expect close_month("2026-12").status() == 200
  })
}

test "of a close and an unended emergency that race, just one is accepted" {
  with_server(() => {
    staff = engineer()
    replies = simulate(only: [], () => tasks.map_index(2, at => {
      if at == 0 { return close_month("2027-02") }
      declare(Break { start: "2027-02-20T00:00:00Z", end: :left_out }, by: staff)
    }))

    expect (replies[0].status(), replies[1].status()) is (200, 409) | (409, 201)
  })
}

// Declares a break at Tortola and Ponce that runs on into January, and closes December over it.
fn close_over_a_break() -> Text {
  set_up_islands()
  id = declare(Break { end: :null, stations: ["tortola", "ponce"] }).text_at("id")
  expect refusal_of(close_month("2026-12")) == (409, "emergency_not_ended")
  expect amend(id, into_january).status() == 200
  expect close_month("2026-12").status() == 200
  id
}

const into_january = Break { end: :at("2027-01-03T00:00:00Z") }

test "an emergency's lists are fixed once it excuses some of a closed month" {
  with_server(() => {
    id = close_over_a_break()
    expect island_bills() == ["600.00", "1100.00", "600.00"]
    for change in [
      Break { ..into_january, customers: ["palm"] },
      Break { ..into_january, customers: ["reef"] },
      Break { ..into_january, stations: [] },
    ] {
      expect refusal_of(amend(id, change)) == (409, "month_closed")
    }

    expect refusal_of(amend(id, Break { ..into_january, customers: ["nobody"] }))
      == (400, "unknown_customer")
    expect refusal_of(declare(Break { stations: ["ponse"] })) == (400, "unknown_station")
    reordered = Break { end: :at("2027-01-04T00:00:00Z"), stations: ["ponce", "tortola"] }
    expect amend(id, reordered).status() == 200

    second = Break { start: "2027-01-01T00:02:30Z", end: :null, customers: ["palm"] }
    expect amend(declare(second).text_at("id"), Break { ..second, customers: ["cay"] }).status()
      == 200
  })
}

test "after a close, a second emergency and new terms change only the open months" {
  with_server(() => {
    first = close_over_a_break()
    second = Break {
      start: "2027-01-01T00:02:30Z",
      end: :at("2027-01-04T00:00:00Z"),
      customers: ["palm"],
    }

    expect refusal_of(declare(Break { ..second, start: "2027-01-01T00:02:29Z" }))
      == (409, "month_closed")
    expect declare(second).status() == 201
    _ = set_terms("reef", "2027-01", terms_at(["nassau"]))

    expect month_of("reef", "2027-01").json_at("emergencies") == "[]"
    expect month_of("palm", "2027-01").json_at("emergencies")
      == `[{"start":"2027-01-01T00:02:30.000Z","end":"2027-01-04T00:00:00.000Z"}]`
    expect month_of("cay", "2027-01").json_at("emergencies")
      == `[{"start":"2026-12-20T18:00:00.000Z","end":"2027-01-03T00:00:00.000Z"}]`
    expect island_bills() == ["600.00", "1100.00", "600.00"]
    expect costs_of(first) == ["cay 1 600.00 900.00 300.00", "reef 1 600.00 2100.00 1500.00"]
  })
}

test "a change of lists that races with the close is either billed or refused" {
  with_server(() => {
    set_up_islands()
    id = declare(Break { stations: ["ponce"] }).text_at("id")
    replies = simulate(only: [], () => tasks.map_index(2, at => {
      if at == 0 { return amend(id, Break { customers: ["palm"] }) }
      _ = close_month("2026-12")
      month_of("palm", "2026-12")
    }))

    expect (replies[0].status(), replies[1].json_at("lowest_possible_bill.total")) is (
      200,
      "600.00",
    ) | (409, "1100.00")
    expect month_of("palm", "2026-12").body == replies[1].body
  })
}
