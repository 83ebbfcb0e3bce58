import tasks
import server/scenarios { Reply, kill, start }
import ./scene {
  add_customer, add_sample, admin, bill_of, close_month, collector_at, engineer, month_of,
  refusal_of, send, set_terms, sign_up, signed_in_as, terms_at, usual_terms, volume_terms,
  with_server, Sent,
}

with scenarios

test "a customer sees the terms that an admin set" {
  with_server(() => {
    expect set_terms("reef", "2027-02", usual_terms()).status() == 404
    add_customer("reef")
    terms =
      `{"stations":["nassau"],"committed_mbps":10,"monthly_fee":99.5,"burst_price_per_mbps":0.125}`
    expect engineer().put("/customers/reef/contracts/2027-02", terms).status() == 403
    expect admin().put("/customers/reef/contracts/2027-02", terms).status() == 200

    listed = signed_in_as("reef").get("/customers/reef/contracts")
    expect listed.text_at("items.0.from") == "2027-02"
    expect listed.contains(
      `"monthly_fee":99.50,"burst_price_per_mbps":0.1250,"free_burst_percent":5.00`
    )
  })
}

test "terms that are out of range are refused, and not rounded" {
  with_server(() => {
    add_customer("reef")
    for (good, bad) in [
      ("500.00", "-1"),
      ("500.00", "500.005"),
      ("5.00", "100"),
      (":100,", ":-1,"),
    ] {
      terms = json.encode(usual_terms()).replace(good, bad)
      expect admin().put("/customers/reef/contracts/2027-02", terms).status() == 400
    }
  })
}

test "ending the service cancels later terms too" {
  with_server(() => {
    add_customer("reef")
    for month in ["2027-02", "2027-06"] { _ = set_terms("reef", month, usual_terms()) }
    expect admin().delete("/customers/reef/contracts/2027-04?confirm=true").status() == 204
    listed = admin().get("/customers/reef/contracts")
    expect listed.int_at("items.size") == 2
    expect listed.json_at("items.1") == `{"from":"2027-04","terms":null}`
  })
}

fn end_from(customer: Str, month_and_query: Str) -> Reply {
  admin().delete("/customers/{customer}/contracts/{month_and_query}")
}

test "deleting mistaken terms doesn't end the service unless that's confirmed" {
  with_server(() => {
    sign_up("reef", "2026-11", terms_at(["nassau", "ponce"]))
    sign_up("palm", "2026-11", terms_at(["kingston"]))
    add_sample("nassau", Sent("2026-12-10T20:00:07Z", 2100))
    terms = terms_at(["nassau", "ponce"])
    _ = set_terms("reef", "2026-12", Terms { ..terms, monthly_fee: 5000 })
    _ = set_terms("reef", "2027-03", Terms { ..terms, monthly_fee: 600 })
    before = reefs_contracts().body
    for month in ["2026-12", "2027-02"] {
      refused = end_from("reef", month)
      expect refusal_of(refused) == (409, "confirm_needed")
      expect refused.contains("ends the service") and refused.contains("PUT")
    }

    expect reefs_contracts().body == before and bill_of("reef", "2026-12") == "9000.00"
    _ = set_terms("reef", "2026-12", terms)
    expect bill_of("reef", "2026-12") == "4500.00"

    expect end_from("reef", "2026-12?confirm=yes").status() == 400
    expect end_from("reef", "2026-12?confirm=true").status() == 204
    expect refusal_of(month_of("reef", "2026-12")) == (404, "no_contract")
    expect reefs_contracts().int_at("items.size") == 2
    expect reefs_contracts().json_at("items.1") == `{"from":"2026-12","terms":null}`
    expect end_from("reef", "2026-12").status() == 204
  })
}

test "a saved sample in any month that would lose its service has to be confirmed" {
  with_server(() => {
    sign_up("reef", "2026-11", terms_at(["nassau", "ponce"]))
    sign_up("palm", "2026-11", terms_at(["kingston"]))
    add_sample("kingston", Sent("2027-01-02T20:00:07Z", 50, "palm"))
    for month in ["2027-06", "2027-02"] { expect end_from("palm", month).status() == 204 }
    for query in ["", "?confirm=false"] {
      expect refusal_of(end_from("palm", "2026-12{query}")) == (409, "confirm_needed")
    }

    expect close_month("2026-12").status() == 200
    for query in ["", "?confirm=true"] {
      expect refusal_of(end_from("palm", "2026-12{query}")) == (409, "month_closed")
      expect end_from("nobody", "2026-12{query}").status() == 404
    }

    for value in ["yes", "", "1", "0", "on", "TRUE", "true%20", "true&confirm=false"] {
      for customer in ["palm", "nobody"] {
        expect end_from(customer, "2026-12?confirm={value}").status() == 400
      }
    }
  })
}

test "only a sample that's saved, in a month that has service, needs confirming" {
  with_server(() => {
    sign_up("reef", "2026-11", terms_at(["nassau", "ponce"]))
    sign_up("palm", "2026-11", terms_at(["kingston"]))
    (nassau, kingston) = (collector_at("nassau"), collector_at("kingston"))
    _ = send(kingston, [Sent("2027-01-31T23:57:29Z", 50, "palm")])
    _ = send(nassau, [Sent("2027-01-10T20:00:07Z", 50), Sent("2027-01-31T23:57:30Z", 50)])
    expect end_from("palm", "2027-02").status() == 204
    expect end_from("reef", "2027-02").status() == 409

    // Reef's first sample is discarded, and its second is then left in a month with no service.
    sample = "nassau/2027-01-10T20:00:07Z?bits_per_second=50000000"
    expect admin().delete("/customers/reef/samples/{sample}").status() == 204
    expect end_from("reef", "2026-12").status() == 409
    expect end_from("reef", "2027-02?confirm=true").status() == 204
    expect end_from("reef", "2026-12").status() == 204
  })
}

test "a sample that races with an unconfirmed end of service is either billed or refused" {
  with_server(() => {
    sign_up("reef", "2026-11", terms_at(["nassau", "ponce"]))
    sign_up("palm", "2026-11", terms_at(["kingston"]))
    nassau = collector_at("nassau")
    replies = simulate(only: [], () => tasks.map_index(2, at => {
      if at == 0 {
        send(nassau, [Sent("2027-01-10T20:00:07Z", 50)])
      } else {
        end_from("reef", "2026-12")
      }
    }))

    expect (replies[0].int_at("stored"), replies[1].status()) is (1, 409) | (0, 204)
  })
}

// Sends Reef's terms from this month, with this JSON as their `volume`.
fn put_volume(month: Str, volume: Str) -> Reply {
  terms = `{"stations":["nassau","ponce"],"committed_mbps":100,"monthly_fee":500,`
    + `"burst_price_per_mbps":2,"free_burst_percent":0,"volume":`
  admin().put("/customers/reef/contracts/{month}", terms + volume + "}")
}

fn reefs_contracts() -> Reply { admin().get("/customers/reef/contracts") }

test "a volume price is shown wherever terms are, until terms leave it out" {
  with_server(() => {
    add_customer("reef")
    saved = put_volume("2026-11", `{"from_mbps":1100,"price_per_mbps":1.50}`)
    shown = `{"from_mbps":1100,"price_per_mbps":1.5000}`
    expect saved.json_at("terms.volume") == shown
    kill()
    start([])
    expect reefs_contracts().json_at("items.0.terms.volume") == shown
    expect month_of("reef", "2026-12").json_at("terms.volume") == shown

    cleared = put_volume("2026-11", "null")
    expect cleared.status() == 200
    for reply in [cleared, reefs_contracts(), month_of("reef", "2026-12")] {
      expect not reply.contains("volume")
    }
  })
}

test "a volume price has to start above the commitment, and be below the burst price" {
  with_server(() => {
    sign_up("reef", "2026-11", volume_terms())
    before = reefs_contracts().body
    for volume in [
      `{"from_mbps":100,"price_per_mbps":1.5}`,
      `{"from_mbps":1100.5,"price_per_mbps":1.5}`,
      `{"from_mbps":100000001,"price_per_mbps":1.5}`,
      `{"from_mbps":1100,"price_per_mbps":0}`,
      `{"from_mbps":1100,"price_per_mbps":-1}`,
      `{"from_mbps":1100,"price_per_mbps":2}`,
      `{"from_mbps":1100,"price_per_mbps":1.23456}`,
      `{"from_mbps":1100,"price_per_mbps":null}`,
      `{"from_mbps":1100,"price_per_mbps":1.5,"to_mbps":2000}`,
      `{"from_mbps":1100}`,
      `{"price_per_mbps":1.5}`,
      `{}`,
      `1.5`,
    ] {
      expect put_volume("2026-11", volume).status() == 400
      expect reefs_contracts().body == before
    }

    for volume in [
      `{"from_mbps":101,"price_per_mbps":1.9999}`,
      `{"from_mbps":100000000,"price_per_mbps":0.0001}`,
    ] {
      expect put_volume("2026-11", volume).json_at("terms.volume") == volume
    }
  })
}

test "later terms don't inherit a volume price, and a closed month can't be given one" {
  with_server(() => {
    sign_up("reef", "2026-11", volume_terms())
    expect set_terms("reef", "2026-12", terms_at(["nassau", "ponce"])).status() == 200
    for day in ["2026-11-10", "2026-12-10"] { add_sample("nassau", Sent("{day}T20:00:07Z", 2100)) }
    expect bill_of("reef", "2026-11") == "3500.00"
    expect bill_of("reef", "2026-12") == "4500.00"

    expect close_month("2026-12").status() == 200
    expect refusal_of(set_terms("reef", "2026-12", volume_terms())) == (409, "month_closed")
    expect put_volume("2026-12", `{"from_mbps":100,"price_per_mbps":1.50}`).status() == 400
    expect bill_of("reef", "2026-11") == "3500.00"
    expect bill_of("reef", "2026-12") == "4500.00"
  })
}
