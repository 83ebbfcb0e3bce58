import server/scenarios
import ./scene {
  add_customer, admin, december, engineer, set_terms, signed_in_as, usual_terms, with_server,
  with_server_on,
}

with scenarios

test "a customer sees the terms that an admin set" {
  with_server(() => {
    expect set_terms("reef", "2027-02", usual_terms()).status() == 404
    add_customer("reef")
    terms =
      `{"stations":["nassau"],"committed_mbps":10,"monthly_fee":99.5,"burst_price_per_mbps":0.125}`
    expect engineer().put("/customers/reef/contracts/2027-02", terms).status() == 403
    expect admin().put("/customers/reef/contracts/2027-02", terms).status() == 200

    listed = signed_in_as("reef").get("/customers/reef/contracts")
    expect listed.text_at("items.0.from") == "2027-02"
    expect listed.contains(
      `"monthly_fee":99.50,"burst_price_per_mbps":0.1250,"free_burst_percent":5.00`
    )
  })
}

test "terms that are out of range are refused, and not rounded" {
  with_server(() => {
    add_customer("reef")
    for (good, bad) in [
      ("500.00", "-1"),
      ("500.00", "500.005"),
      ("5.00", "100"),
      (":100,", ":-1,"),
    ] {
      terms = json.encode(usual_terms()).replace(good, bad)
      expect admin().put("/customers/reef/contracts/2027-02", terms).status() == 400
    }
  })
}

test "ending the service cancels later terms too" {
  with_server(() => {
    add_customer("reef")
    for month in ["2027-02", "2027-06"] { _ = set_terms("reef", month, usual_terms()) }
    expect admin().delete("/customers/reef/contracts/2027-04").status() == 204
    listed = admin().get("/customers/reef/contracts")
    expect listed.int_at("items.size") == 2
    expect listed.json_at("items.1") == `{"from":"2027-04","terms":null}`
  })
}

// A release that had no volume prices wrote this folder, and gave this report. Reef has 2100 Mbps
// on December 10th, and the month is still open.
const open_december = embed "../test/open-2026-12/"

const report_then = `{"customer":"reef","month":"2026-12","status":"ended","terms":{`
  + `"stations":["nassau","ponce"],"committed_mbps":100,"monthly_fee":500.00,`
  + `"burst_price_per_mbps":2.0000,"free_burst_percent":0.00},`
  + `"free_bursts":0,"bursts_used":1,"bursts_remaining":0,`
  + `"lowest_possible_bill":{"monthly_fee":500.00,"burst_charge":4000.00,"total":4500.00},`
  + `"price_setting_interval":{"start":"2026-12-10T20:00:00.000Z","bits_per_second":2100000000,`
  + `"is_emergency":false,"samples":[`
  + `{"station":"nassau","start":"2026-12-10T20:00:07.000Z","bits_per_second":2100000000}]},`
  + `"missing_samples":[{"station":"nassau","count":8927},{"station":"ponce","count":8928}],`
  + `"emergencies":[]}`

test "terms that an earlier release saved give the same report" {
  with_server_on(open_december, () => { expect december().body == report_then })
}
