import server/scenarios { Reply, kill, start }
import ./scene {
  add_sample, admin, amend, bill_of, collector_at, declare, engineer, month_of, send, set_terms,
  sign_up, signed_in_as, usual_terms, volume_terms, with_server, Break, Sent,
}

with scenarios

// This gives two free bursts in a month of any length.
fn two_free_bursts() -> Terms { usual_terms(0.03) }

fn gaps_of(customer: Str, month: Str) -> Reply {
  admin().get("/customers/{customer}/months/{month}/missing")
}

fn standing(report: Reply) -> (Int, Text) {
  (report.int_at("bursts_remaining"), report.json_at("lowest_possible_bill.total"))
}

test "bursts count down, and then the lowest bill rises" {
  with_server(() => {
    sign_up("reef", "2027-02", two_free_bursts())
    (nassau, customer) = (collector_at("nassau"), signed_in_as("reef"))
    expect standing(customer.get("/customers/reef/months/current")) == (2, "500.00")
    for (clock, mbps, remaining, total) in [
      ("01:00", 100, 2, "500.00"),
      ("02:00", 400, 1, "500.00"),
      ("03:00", 300, 0, "500.00"),
      ("04:00", 150, 0, "600.00"),
      ("05:00", 900, 0, "900.00"),
    ] {
      _ = send(nassau, [Sent("2027-03-01T{clock}:00Z", mbps)])
      expect standing(customer.get("/customers/reef/months/current")) == (remaining, total)
    }
  })
}

test "a month that has ended shows the interval that set its price" {
  with_server(() => {
    sign_up("reef", "2027-02", two_free_bursts())
    _ = send(collector_at("nassau"), [
      Sent("2027-02-01T00:00:00Z", 900),
      Sent("2027-02-10T20:00:40Z", 80),
      Sent("2027-02-28T23:55:00Z", 800),
      Sent("2027-02-28T23:58:00Z", 700),
    ])
    _ = send(collector_at("kingston"), [
      Sent("2027-02-10T19:59:10Z", 70),
      Sent("2027-02-11T20:00:00Z", 120),
    ])

    february = month_of("reef", "2027-02")
    expect february.text_at("status") == "ended" and february.int_at("bursts_used") == 4
    expect february.json_at("lowest_possible_bill")
      == `{"monthly_fee":500.00,"burst_charge":100.00,"total":600.00}`
    expect february.json_at("price_setting_interval")
      == `{"start":"2027-02-10T20:00:00.000Z","bits_per_second":150000000,`
        + `"is_emergency":false,"samples":[`
        + `{"station":"kingston","start":"2027-02-10T19:59:10.000Z","bits_per_second":70000000},`
        + `{"station":"nassau","start":"2027-02-10T20:00:40.000Z","bits_per_second":80000000}]}`
    expect month_of("reef", "2027-03").int_at("bursts_used") == 1
  })
}

test "an emergency gives back the bursts in it, in each month that it touches" {
  with_server(() => {
    sign_up("reef", "2027-02", two_free_bursts())
    _ = send(collector_at("nassau"), [
      Sent("2027-02-28T22:00:00Z", 900),
      Sent("2027-02-28T23:57:00Z", 900),
      Sent("2027-03-01T02:00:00Z", 900),
      Sent("2027-03-01T08:00:00Z", 900),
    ])

    staff = engineer()
    id = declare(Break { start: "2027-03-01T00:01:00Z", end: :left_out }, by: staff).text_at("id")
    expect month_of("reef", "2027-02").int_at("bursts_used") == 1
      and month_of("reef", "current").int_at("bursts_used") == 0
    expect month_of("reef", "2027-02").json_at("emergencies")
      == `[{"start":"2027-03-01T00:01:00.000Z","end":null}]`

    in_march = Break { start: "2027-03-01T01:00:00Z", end: :at("2027-03-01T03:00:00Z") }
    _ = amend(id, in_march, by: staff)
    expect month_of("reef", "2027-02").int_at("bursts_used") == 2
      and month_of("reef", "current").int_at("bursts_used") == 1
    expect month_of("reef", "2027-02").int_at("emergencies.size") == 0
  })
}

test "each month has its own terms, and each customer their own traffic" {
  with_server(() => {
    sign_up("reef", "2027-02", two_free_bursts())
    sign_up("reef-2", "2027-02", usual_terms())
    _ = send(collector_at("nassau"), [Sent("2027-03-01T01:00:00Z", 900, "reef-2")])
    _ = set_terms("reef", "2027-04", Terms { ..usual_terms(), monthly_fee: 750 })

    expect month_of("reef", "2027-01").text_at("error") == "no_contract"
    expect standing(month_of("reef", "current")) == (2, "500.00")
      and month_of("reef", "current").text_at("status") == "running"
    expect standing(month_of("reef", "2027-04")) == (432, "750.00")
      and month_of("reef", "2027-04").text_at("status") == "upcoming"
    expect month_of("reef", "9999-12").json_at("price_setting_interval") == "null"
    expect signed_in_as("reef-2").get("/customers/reef/months/current").status() == 404
  })
}

test "accepted samples still count once their station is taken off the contract" {
  with_server(() => {
    sign_up("reef", "2027-02", usual_terms(0))
    (nassau, kingston) = (collector_at("nassau"), collector_at("kingston"))
    _ = send(nassau, [Sent("2027-02-10T20:00:00Z", 80)])
    _ = send(kingston, [Sent("2027-02-10T20:00:00Z", 70), Sent("2027-02-11T20:00:00Z", 120)])
    before = month_of("reef", "2027-02")

    nassau_only = Terms { ..usual_terms(0), stations: ["nassau"] }
    expect set_terms("reef", "2027-02", nassau_only).status() == 200
    after = month_of("reef", "2027-02")
    expect standing(after) == (0, "600.00") and after.int_at("bursts_used") == 2
    expect after.json_at("price_setting_interval") == before.json_at("price_setting_interval")
    expect admin().get("/customers/reef/days/2027-02-11").int_at("intervals.240.bits_per_second")
      == 120_000_000

    // No more are expected from it, or accepted, but one that's sent again is still acknowledged.
    expect after.json_at("missing_samples") == `[{"station":"nassau","count":8063}]`
    expect not gaps_of("reef", "2027-02").contains("kingston")
    expect send(kingston, [
      Sent("2027-02-11T20:00:00Z", 120),
      Sent("2027-02-12T20:00:00Z", 900),
    ]).body == `{"stored":0,"duplicates":1,"rejected":[{"index":1,"reason":"not_contracted"}]}`

    // They outlast the end of the service too, in case that was a mistake.
    expect admin().delete("/customers/reef/contracts/2027-02?confirm=true").status() == 204
    expect month_of("reef", "2027-02").text_at("error") == "no_contract"
    _ = set_terms("reef", "2027-02", nassau_only)
    expect month_of("reef", "2027-02").body == after.body
  })
}

test "samples that are due and haven't come are reported, until they come" {
  with_server(() => {
    sign_up("reef", "2027-02", two_free_bursts())
    nassau = collector_at("nassau")
    _ = send(nassau, [Sent("2027-03-01T00:00:00Z", 0), Sent("2027-03-01T00:10:00Z", 50)])

    // It's just after 09:00, so the 107 intervals up to 08:55 are due.
    expect month_of("reef", "current").json_at("missing_samples")
      == `[{"station":"nassau","count":105},{"station":"kingston","count":107}]`
    gaps = gaps_of("reef", "2027-03")
    expect gaps.int_at("gaps.size") == 3
    expect gaps.json_at("gaps.0")
      == `{"station":"nassau","start":"2027-03-01T00:05:00.000Z","end":"2027-03-01T00:10:00.000Z","count":1}`
    expect gaps.text_at("gaps.2.end") == "2027-03-01T08:55:00.000Z"

    _ = send(nassau, [Sent("2027-03-01T00:05:00Z", 50)])
    expect gaps_of("reef", "2027-03").text_at("gaps.0.start") == "2027-03-01T00:15:00.000Z"
    expect month_of("reef", "2027-02").int_at("missing_samples.0.count") == 8064
    expect gaps_of("reef", "2027-04").body == `{"gaps":[]}`
  })
}

test "a day tells a measured zero from a missing sample, and marks an emergency" {
  with_server(() => {
    sign_up("reef", "2027-02", two_free_bursts())
    _ = send(collector_at("nassau"), [
      Sent("2027-03-01T00:00:00Z", 0),
      Sent("2027-03-01T00:10:00Z", 50),
    ])
    _ = declare(Break { start: "2027-03-01T00:12:30Z", end: :left_out }, by: engineer())

    day = signed_in_as("reef").get("/customers/reef/days/2027-03-01")
    expect day.int_at("intervals.size") == 288
    expect day.json_at("intervals.0.bits_per_second") == "0"
    expect day.json_at("intervals.1")
      == `{"start":"2027-03-01T00:05:00.000Z","bits_per_second":null,"is_emergency":false,"samples":[]}`
    expect day.json_at("intervals.2.is_emergency") == "true"
    expect admin().get("/customers/reef/days/2027-01-31").status() == 404
  })
}

test "a month that's billed above a volume price's threshold gets that price" {
  with_server(() => {
    sign_up("reef", "2026-11", volume_terms())
    expect bill_of("reef", "2026-12") == "500.00"
    add_sample("nassau", Sent("2026-12-10T20:00:07Z", 600))
    expect bill_of("reef", "2026-12") == "1500.00"
    add_sample("nassau", Sent("2026-12-20T20:00:07Z", 2100))
    report = month_of("reef", "2026-12")
    expect report.json_at("lowest_possible_bill")
      == `{"monthly_fee":500.00,"burst_charge":3000.00,"total":3500.00}`
    expect report.int_at("bursts_used") == 2
    expect report.int_at("price_setting_interval.bits_per_second") == 2_100_000_000

    kill()
    start([])
    expect month_of("reef", "2026-12").body == report.body
  })
}

test "stations are added up toward a volume price" {
  with_server(() => {
    sign_up("reef", "2026-11", volume_terms())
    for station in ["nassau", "ponce"] { add_sample(station, Sent("2026-12-10T20:00:07Z", 800)) }
    expect bill_of("reef", "2026-12") == "2750.00"
  })
}

test "a forgiven burst doesn't count toward a volume price" {
  with_server(() => {
    sign_up("reef", "2026-11", Terms { ..volume_terms(), free_burst_percent: 0.02 })
    add_sample("nassau", Sent("2026-12-05T20:00:07Z", 5000))
    add_sample("nassau", Sent("2026-12-10T20:00:07Z", 600))
    expect bill_of("reef", "2026-12") == "1500.00"
    add_sample("nassau", Sent("2026-12-20T20:00:07Z", 2100))
    expect bill_of("reef", "2026-12") == "3500.00"
  })
}

test "half a cent of a volume charge rounds up" {
  with_server(() => {
    sign_up("reef", "2026-11", volume_terms(1.2345))
    add_sample("nassau", Sent("2026-12-10T20:00:07Z", 2110))
    expect month_of("reef", "2026-12").json_at("lowest_possible_bill")
      == `{"monthly_fee":500.00,"burst_charge":2481.35,"total":2981.35}`
  })
}

test "the lowest bill doesn't fall as traffic reaches a volume price" {
  with_server(() => {
    sign_up("reef", "2026-11", volume_terms())
    for (day, mbps, total) in [
      ("2026-12-10", 849, "1998.00"),
      ("2026-12-11", 850, "2000.00"),
      ("2026-12-12", 1099, "2000.00"),
      ("2026-12-13", 1100, "2000.00"),
      ("2026-12-14", 1101, "2001.50"),
    ] {
      add_sample("nassau", Sent("{day}T20:00:07Z", mbps))
      expect bill_of("reef", "2026-12") == total
    }
  })
}

test "a leap day counts in February, and its last minutes are aligned to March" {
  with_server(() => {
    sign_up("reef", "2024-02", Terms { ..usual_terms(), stations: ["nassau", "ponce"] })
    _ = send(collector_at("nassau"), [
      Sent("2024-02-29T20:00:07Z", 2100),
      Sent("2024-02-29T23:57:30Z", 2100),
    ])

    for (month, free, remaining) in [("2024-02", 417, 416), ("2024-03", 446, 445)] {
      report = month_of("reef", month)
      expect report.int_at("free_bursts") == free and report.int_at("bursts_remaining") == remaining
      expect report.json_at("price_setting_interval") == "null"
    }

    expect month_of("reef", "2024-02").json_at("missing_samples")
      == `[{"station":"nassau","count":8351},{"station":"ponce","count":8352}]`
  })
}
