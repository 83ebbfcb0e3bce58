import server/scenarios { Reply, kill, start }
import ./scene {
  add_customer, add_sample, admin, bill_of, close_month, contracts_of, engineer, month_of,
  refusal_of, set_terms, sign_up, signed_in_as, terms_at, usual_terms, volume_terms, with_server,
  Sent,
}

with scenarios

test "a customer sees the terms that an admin set" {
  with_server(() => {
    expect set_terms("reef", "2027-02", usual_terms()).status() == 404
    add_customer("reef")
    terms =
      `{"stations":["nassau"],"committed_mbps":10,"monthly_fee":99.5,"burst_price_per_mbps":0.125}`
    expect engineer().put("/customers/reef/contracts/2027-02", terms).status() == 403
    expect admin().put("/customers/reef/contracts/2027-02", terms).status() == 200

    listed = signed_in_as("reef").get("/customers/reef/contracts")
    expect listed.text_at("items.0.from") == "2027-02"
    expect listed.contains(
      `"monthly_fee":99.50,"burst_price_per_mbps":0.1250,"free_burst_percent":5.00`
    )
  })
}

test "terms that are out of range are refused, and not rounded" {
  with_server(() => {
    add_customer("reef")
    for (good, bad) in [
      ("500.00", "-1"),
      ("500.00", "500.005"),
      ("5.00", "100"),
      (":100,", ":-1,"),
    ] {
      terms = json.encode(usual_terms()).replace(good, bad)
      expect admin().put("/customers/reef/contracts/2027-02", terms).status() == 400
    }
  })
}

// Sends Reef's terms from this month, with this JSON as their `volume`.
fn put_volume(month: Str, volume: Str) -> Reply {
  terms = `{"stations":["nassau","ponce"],"committed_mbps":100,"monthly_fee":500,`
    + `"burst_price_per_mbps":2,"free_burst_percent":0,"volume":`
  admin().put("/customers/reef/contracts/{month}", terms + volume + "}")
}

test "a volume price is shown wherever terms are, until terms leave it out" {
  with_server(() => {
    add_customer("reef")
    saved = put_volume("2026-11", `{"from_mbps":1100,"price_per_mbps":1.50}`)
    shown = `{"from_mbps":1100,"price_per_mbps":1.5000}`
    expect saved.json_at("terms.volume") == shown
    kill()
    start([])
    expect contracts_of("reef").json_at("items.0.terms.volume") == shown
    expect month_of("reef", "2026-12").json_at("terms.volume") == shown

    cleared = put_volume("2026-11", "null")
    expect cleared.status() == 200
    for reply in [cleared, contracts_of("reef"), month_of("reef", "2026-12")] {
      expect not reply.contains("volume")
    }
  })
}

test "a volume price has to start above the commitment, and be below the burst price" {
  with_server(() => {
    sign_up("reef", "2026-11", volume_terms())
    before = contracts_of("reef").body
    for volume in [
      `{"from_mbps":100,"price_per_mbps":1.5}`,
      `{"from_mbps":1100.5,"price_per_mbps":1.5}`,
      `{"from_mbps":100000001,"price_per_mbps":1.5}`,
      `{"from_mbps":1100,"price_per_mbps":0}`,
      `{"from_mbps":1100,"price_per_mbps":-1}`,
      `{"from_mbps":1100,"price_per_mbps":2}`,
      `{"from_mbps":1100,"price_per_mbps":1.23456}`,
      `{"from_mbps":1100,"price_per_mbps":null}`,
      `{"from_mbps":1100,"price_per_mbps":1.5,"to_mbps":2000}`,
      `{"from_mbps":1100}`,
      `{"price_per_mbps":1.5}`,
      `{}`,
      `1.5`,
    ] {
      expect put_volume("2026-11", volume).status() == 400
      expect contracts_of("reef").body == before
    }

    for volume in [
      `{"from_mbps":101,"price_per_mbps":1.9999}`,
      `{"from_mbps":100000000,"price_per_mbps":0.0001}`,
    ] {
      expect put_volume("2026-11", volume).json_at("terms.volume") == volume
    }
  })
}

test "later terms don't inherit a volume price, and a closed month can't be given one" {
  with_server(() => {
    sign_up("reef", "2026-11", volume_terms())
    expect set_terms("reef", "2026-12", terms_at(["nassau", "ponce"])).status() == 200
    for day in ["2026-11-10", "2026-12-10"] { add_sample("nassau", Sent("{day}T20:00:07Z", 2100)) }
    expect bill_of("reef", "2026-11") == "3500.00"
    expect bill_of("reef", "2026-12") == "4500.00"

    expect close_month("2026-12").status() == 200
    expect refusal_of(set_terms("reef", "2026-12", volume_terms())) == (409, "month_closed")
    expect put_volume("2026-12", `{"from_mbps":100,"price_per_mbps":1.50}`).status() == 400
    expect bill_of("reef", "2026-11") == "3500.00"
    expect bill_of("reef", "2026-12") == "4500.00"
  })
}
