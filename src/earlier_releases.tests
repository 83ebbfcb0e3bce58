// Opens the data folders in test/, which earlier releases wrote. The figures here are the bills
// that customers were given. If a test fails, one of those has changed, so don't edit the figures
// or write the folder again. Keep the old rules for closed months instead.
import codec
import sha256
import server/scenarios { kill, start }
import ./scene {
  admin, bill_of, close_month, costs_of, island_bills, month_of, set_terms, volume_terms,
  with_server_on,
}

with scenarios

// The data folder in which an earlier release closed December 2026. Reef's price is $0.005 for each
// Mbps over 100. It has 101 Mbps from 20:00:07 on the 10th, which costs half a cent, and 900 Mbps
// from 11:00:00 on the 20th, which is in the margin of an emergency that ended just then.
const closed_december = embed "../test/closed-2026-12/"

test "a month that an earlier release closed keeps its bill" {
  with_server_on(closed_december, () => {
    report = month_of("reef", "2026-12")
    expect report.text_at("status") == "closed"
    expect report.json_at("lowest_possible_bill")
      == `{"monthly_fee":500.00,"burst_charge":0.01,"total":500.01}`
    expect report.int_at("bursts_used") == 1
    expect report.text_at("price_setting_interval.start") == "2026-12-10T20:00:00.000Z"
  })
}

// A release whose emergencies had no lists closed this December. Cay, palm and reef each have
// 150 Mbps on the 10th, and a higher peak on the 20th, during an emergency.
const closed_over_a_break = embed "../test/closed-over-a-break/"

test "an emergency that an earlier release saved still covers everyone" {
  with_server_on(closed_over_a_break, () => {
    saved = admin().get("/emergencies")
    expect saved.json_at("items.0.stations") == "[]" and saved.json_at("items.0.customers") == "[]"
    expect island_bills() == ["600.00", "600.00", "600.00"]
    for customer in ["cay", "palm", "reef"] {
      expect month_of(customer, "2026-12").text_at("status") == "closed"
    }

    expect costs_of(saved.text_at("items.0.id")) == [
      "cay 1 600.00 900.00 300.00",
      "palm 1 600.00 1100.00 500.00",
      "reef 1 600.00 2100.00 1500.00",
    ]
  })
}

// A release in which samples gave no cover closed this November, and left December open. Reef has
// 2100 Mbps at Ponce on the 21st of each, during an emergency at Ponce, and its terms then lost
// that station. That release billed $4,500 for each month.
const closed_without_cover = embed "../test/closed-without-cover/"

// These are that release's replies. The day's is too long to write out.
fn expect_november_as_it_was() {
  expect month_of("reef", "2026-11").body
    == `{"customer":"reef","month":"2026-11","status":"closed","terms":{"stations":["nassau"],`
      + `"committed_mbps":100,"monthly_fee":500.00,"burst_price_per_mbps":2.0000,`
      + `"free_burst_percent":0.00},"free_bursts":0,"bursts_used":1,"bursts_remaining":0,`
      + `"lowest_possible_bill":{"monthly_fee":500.00,"burst_charge":4000.00,"total":4500.00},`
      + `"price_setting_interval":{"start":"2026-11-21T20:00:00.000Z",`
      + `"bits_per_second":2100000000,"is_emergency":false,"samples":[`
      + `{"station":"ponce","start":"2026-11-21T20:00:07.000Z","bits_per_second":2100000000}]},`
      + `"missing_samples":[{"station":"nassau","count":8640}],"emergencies":[]}`
  expect codec.hex(sha256.sha256(admin().get("/customers/reef/days/2026-11-21").body))
    == "bcc7daed0758716a47f98cb14357e1a4ad7b784e987c8f03cd4e906125df0e94"
  id = admin().get("/emergencies").text_at("items.0.id")
  expect admin().get("/emergencies/{id}/months/2026-11").body == `{"items":[],"next":null}`
}

test "samples give no cover in a month that an earlier release closed, but do in later ones" {
  with_server_on(closed_without_cover, () => {
    expect_november_as_it_was()
    expect bill_of("reef", "2026-12") == "500.00"

    for month in ["2026-11", "2026-12", "2027-01"] {
      expect close_month(month).status() == 200
      kill()
      start([])
      expect_november_as_it_was()
      expect bill_of("reef", "2026-12") == "500.00"
    }
  })
}

// A release that had no volume prices wrote this folder, and gave this report. Reef has 2100 Mbps
// on December 10th, and the month is still open.
const open_december = embed "../test/open-2026-12/"

const report_then = `{"customer":"reef","month":"2026-12","status":"ended","terms":{`
  + `"stations":["nassau","ponce"],"committed_mbps":100,"monthly_fee":500.00,`
  + `"burst_price_per_mbps":2.0000,"free_burst_percent":0.00},`
  + `"free_bursts":0,"bursts_used":1,"bursts_remaining":0,`
  + `"lowest_possible_bill":{"monthly_fee":500.00,"burst_charge":4000.00,"total":4500.00},`
  + `"price_setting_interval":{"start":"2026-12-10T20:00:00.000Z","bits_per_second":2100000000,`
  + `"is_emergency":false,"samples":[`
  + `{"station":"nassau","start":"2026-12-10T20:00:07.000Z","bits_per_second":2100000000}]},`
  + `"missing_samples":[{"station":"nassau","count":8927},{"station":"ponce","count":8928}],`
  + `"emergencies":[]}`

test "terms that an earlier release saved give the same report, until they get a volume price" {
  with_server_on(open_december, () => {
    expect month_of("reef", "2026-12").body == report_then
    expect set_terms("reef", "2026-12", volume_terms()).status() == 200
    expect bill_of("reef", "2026-12") == "3500.00"
  })
}
