import tasks
import server/scenarios { Reply }
import ./scene {
  add_customer, add_sample, admin, bill_of, close_month, collector_at, contracts_of, month_of,
  refusal_of, send, set_terms, sign_up, terms_at, usual_terms, with_server, Sent,
}

with scenarios

fn end_from(customer: Str, month_and_query: Str) -> Reply {
  admin().delete("/customers/{customer}/contracts/{month_and_query}")
}

test "ending the service cancels later terms too" {
  with_server(() => {
    add_customer("reef")
    for month in ["2027-02", "2027-06"] { _ = set_terms("reef", month, usual_terms()) }
    expect end_from("reef", "2027-04?confirm=true").status() == 204
    listed = contracts_of("reef")
    expect listed.int_at("items.size") == 2
    expect listed.json_at("items.1") == `{"from":"2027-04","terms":null}`
  })
}

test "deleting mistaken terms doesn't end the service unless that's confirmed" {
  with_server(() => {
    sign_up("reef", "2026-11", terms_at(["nassau", "ponce"]))
    sign_up("palm", "2026-11", terms_at(["kingston"]))
    add_sample("nassau", Sent("2026-12-10T20:00:07Z", 2100))
    terms = terms_at(["nassau", "ponce"])
    _ = set_terms("reef", "2026-12", Terms { ..terms, monthly_fee: 5000 })
    _ = set_terms("reef", "2027-03", Terms { ..terms, monthly_fee: 600 })
    before = contracts_of("reef").body
    for month in ["2026-12", "2027-02"] {
      refused = end_from("reef", month)
      expect refusal_of(refused) == (409, "confirm_needed")
      expect refused.contains("ends the service") and refused.contains("PUT")
    }

    expect contracts_of("reef").body == before and bill_of("reef", "2026-12") == "9000.00"
    _ = set_terms("reef", "2026-12", terms)
    expect bill_of("reef", "2026-12") == "4500.00"

    expect end_from("reef", "2026-12?confirm=yes").status() == 400
    expect end_from("reef", "2026-12?confirm=true").status() == 204
    expect refusal_of(month_of("reef", "2026-12")) == (404, "no_contract")
    expect contracts_of("reef").int_at("items.size") == 2
    expect contracts_of("reef").json_at("items.1") == `{"from":"2026-12","terms":null}`
    expect end_from("reef", "2026-12").status() == 204
  })
}

test "a saved sample in any month that would lose its service has to be confirmed" {
  with_server(() => {
    sign_up("reef", "2026-11", terms_at(["nassau", "ponce"]))
    sign_up("palm", "2026-11", terms_at(["kingston"]))
    add_sample("kingston", Sent("2027-01-02T20:00:07Z", 50, "palm"))
    for month in ["2027-06", "2027-02"] { expect end_from("palm", month).status() == 204 }
    for query in ["", "?confirm=false"] {
      expect refusal_of(end_from("palm", "2026-12{query}")) == (409, "confirm_needed")
    }

    expect close_month("2026-12").status() == 200
    for query in ["", "?confirm=true"] {
      expect refusal_of(end_from("palm", "2026-12{query}")) == (409, "month_closed")
      expect end_from("nobody", "2026-12{query}").status() == 404
    }

    for value in ["yes", "", "1", "0", "on", "TRUE", "true%20", "true&confirm=false"] {
      for customer in ["palm", "nobody"] {
        expect end_from(customer, "2026-12?confirm={value}").status() == 400
      }
    }
  })
}

test "only a sample that's saved, in a month that has service, needs confirming" {
  with_server(() => {
    sign_up("reef", "2026-11", terms_at(["nassau", "ponce"]))
    sign_up("palm", "2026-11", terms_at(["kingston"]))
    (nassau, kingston) = (collector_at("nassau"), collector_at("kingston"))
    _ = send(kingston, [Sent("2027-01-31T23:57:29Z", 50, "palm")])
    _ = send(nassau, [Sent("2027-01-10T20:00:07Z", 50), Sent("2027-01-31T23:57:30Z", 50)])
    expect end_from("palm", "2027-02").status() == 204
    expect end_from("reef", "2027-02").status() == 409

    // Reef's first sample is discarded, and its second is then left in a month with no service.
    sample = "nassau/2027-01-10T20:00:07Z?bits_per_second=50000000"
    expect admin().delete("/customers/reef/samples/{sample}").status() == 204
    expect end_from("reef", "2026-12").status() == 409
    expect end_from("reef", "2027-02?confirm=true").status() == 204
    expect end_from("reef", "2026-12").status() == 204
  })
}

test "a sample that races with an unconfirmed end of service is either billed or refused" {
  with_server(() => {
    sign_up("reef", "2026-11", terms_at(["nassau", "ponce"]))
    sign_up("palm", "2026-11", terms_at(["kingston"]))
    nassau = collector_at("nassau")
    replies = simulate(only: [], () => tasks.map_index(2, at => {
      if at == 0 {
        send(nassau, [Sent("2027-01-10T20:00:07Z", 50)])
      } else {
        end_from("reef", "2026-12")
      }
    }))

    expect (replies[0].int_at("stored"), replies[1].status()) is (1, 409) | (0, 204)
  })
}
