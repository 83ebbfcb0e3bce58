import server/scenarios { kill, start }
import ./scene {
  add_sample, admin, amend, bill_of, close_month, collector_at, costs_of, declare, island_bills,
  month_of, refusal_of, send, set_terms, set_up_islands, sign_up, terms_at, volume_terms,
  with_server, Break, Sent,
}
import ./pricing { Terms }

fn pages_of(customer: Str) -> List<Text> {
  ["months/2026-12", "days/2026-12-20"].map(
    page => admin().get("/customers/{customer}/{page}").body
  )
}

test "an emergency at a station covers just those who land there, at all their stations"
    with scenarios {
  with_server(() => {
    set_up_islands()
    expect island_bills() == ["900.00", "1100.00", "2100.00"]
    before = pages_of("palm") + pages_of("cay")

    _ = declare(Break { stations: ["ponce"] })
    expect island_bills() == ["900.00", "1100.00", "600.00"]
    reef = month_of("reef", "2026-12")
    expect reef.int_at("bursts_used") == 1
    expect reef.json_at("emergencies")
      == `[{"start":"2026-12-20T18:00:00.000Z","end":"2026-12-22T00:00:00.000Z"}]`
    expect admin().get("/customers/reef/days/2026-12-20").json_at("intervals.240.is_emergency")
      == "true"
    expect pages_of("palm") + pages_of("cay") == before
  })
}

test "an emergency covers the customers that it names, and everyone if it names nothing"
    with scenarios {
  with_server(() => {
    set_up_islands()
    id = declare(Break {}).text_at("id")
    for (change, bills) in [
      (Break { stations: [], customers: [] }, "600.00 600.00 600.00"),
      (Break { stations: ["ponce"] }, "900.00 1100.00 600.00"),
      (Break { customers: ["reef", "palm"] }, "900.00 600.00 600.00"),
      (Break { stations: [], customers: ["cay"] }, "600.00 1100.00 2100.00"),
    ] {
      expect amend(id, change).status() == 200
      expect island_bills().join(" ") == bills
    }
  })
}

test "who is covered goes by each month's own terms and samples" with scenarios {
  with_server(() => {
    set_up_islands()
    _ = send(collector_at("kingston"), [Sent("2026-11-25T20:00:07Z", 400, "palm")])
    _ = send(collector_at("ponce"), [Sent("2026-12-20T20:00:07Z", 50)])
    id = declare(Break { start: "2026-11-20T00:00:00Z", stations: ["ponce"] }).text_at("id")
    expect island_bills() == ["900.00", "1100.00", "500.00"]

    _ = set_terms("palm", "2026-12", terms_at(["kingston", "ponce"]))
    _ = set_terms("reef", "2026-12", terms_at(["nassau"]))
    expect island_bills() == ["900.00", "500.00", "500.00"]
    expect month_of("reef", "2026-12").int_at("emergencies.size") == 1
    november = month_of("palm", "2026-11")
    expect november.json_at("lowest_possible_bill.total") == "1100.00"
    expect november.json_at("emergencies") == "[]"
    expect costs_of(id) == ["palm 2 500.00 1100.00 600.00", "reef 2 500.00 2200.00 1700.00"]
    expect costs_of(id, "2026-11") == ["reef 0 500.00 500.00 0.00"]
    for (day, is_emergency) in [("2026-11-30", "false"), ("2026-12-01", "true")] {
      expect admin().get("/customers/palm/days/{day}").json_at("intervals.0.is_emergency")
        == is_emergency
    }
  })
}

fn take_ponce_off_december() {
  expect set_terms("reef", "2026-12", terms_at(["nassau"])).status() == 200
}

fn is_evening_excused(day: Str) -> Bool {
  admin().get("/customers/reef/days/{day}").json_at("intervals.240.is_emergency") == "true"
}

test "taking a broken station off the terms doesn't bill its emergency traffic" with scenarios {
  with_server(() => {
    sign_up("reef", "2026-11", terms_at(["nassau", "ponce"]))
    sign_up("palm", "2026-11", terms_at(["kingston"]))
    add_sample("nassau", Sent("2026-12-10T20:00:07Z", 150))
    add_sample("ponce", Sent("2026-12-21T20:00:07Z", 2100))
    id = declare(Break { stations: ["ponce"] }).text_at("id")
    take_ponce_off_december()

    for status in ["ended", "closed"] {
      report = month_of("reef", "2026-12")
      expect report.text_at("status") == status
      expect bill_of("reef", "2026-12") == "600.00" and report.int_at("bursts_used") == 1
      expect report.int_at("emergencies.size") == 1 and is_evening_excused("2026-12-21")
      expect costs_of(id) == ["reef 1 600.00 4500.00 3900.00"]

      expect close_month("2026-12").status() == 200
      kill()
      start([])
    }
  })
}

test "a sample from any day of the month gives cover, until it's discarded" with scenarios {
  with_server(() => {
    sign_up("reef", "2026-11", terms_at(["nassau", "ponce"]))
    sign_up("palm", "2026-11", terms_at(["kingston"]))
    add_sample("ponce", Sent("2026-12-05T20:00:07Z", 50))
    add_sample("nassau", Sent("2026-12-21T20:00:07Z", 2100))
    take_ponce_off_december()
    id = declare(Break { stations: ["ponce"] }).text_at("id")
    expect bill_of("reef", "2026-12") == "500.00" and is_evening_excused("2026-12-21")

    sample = "ponce/2026-12-05T20:00:07Z?bits_per_second=50000000"
    expect admin().delete("/customers/reef/samples/{sample}").status() == 204
    expect bill_of("reef", "2026-12") == "4500.00" and not is_evening_excused("2026-12-21")
    expect month_of("reef", "2026-12").json_at("emergencies") == "[]" and costs_of(id) == []
  })
}

test "a sample gives cover in its interval's month, and a rejected one gives none" with scenarios {
  (began, bill) = each(("23:57:29", "4500.00"), ("23:57:30", "500.00"))
  with_server(() => {
    sign_up("reef", "2026-11", terms_at(["nassau", "ponce"]))
    sign_up("palm", "2026-11", terms_at(["kingston"]))
    ponce = collector_at("ponce")
    first = Sent("2026-11-30T{began}Z", 50)
    expect send(ponce, [first]).int_at("stored") == 1
    add_sample("nassau", Sent("2026-12-21T20:00:07Z", 2100))
    take_ponce_off_december()
    _ = declare(Break { stations: ["ponce"] })
    expect bill_of("reef", "2026-12") == bill

    late = send(ponce, [Sent { ..first, start: "2026-12-05T20:00:07Z" }])
    expect late.text_at("rejected.0.reason") == "not_contracted"
    expect bill_of("reef", "2026-12") == bill
  })
}

test "a sample keeps its cover under new terms, with or without a volume price" with scenarios {
  with_server(() => {
    sign_up("reef", "2026-11", terms_at(["nassau", "ponce"]))
    add_sample("nassau", Sent("2026-12-10T20:00:07Z", 600))
    add_sample("ponce", Sent("2026-12-21T20:00:07Z", 2100))
    id = declare(Break { stations: ["ponce"] }).text_at("id")
    _ = set_terms("reef", "2026-12", Terms { ..volume_terms(), stations: ["nassau"] })
    expect costs_of(id) == ["reef 1 1500.00 3500.00 2000.00"]

    take_ponce_off_december()
    expect costs_of(id) == ["reef 1 1500.00 4500.00 3000.00"]
  })
}

test "taking a discard back gives no cover until its sample is stored again" with scenarios {
  with_server(() => {
    sign_up("reef", "2026-11", terms_at(["nassau", "ponce"]))
    ponce = collector_at("ponce")
    quiet = Sent("2026-12-05T20:00:07Z", 50)
    expect send(ponce, [quiet]).int_at("stored") == 1
    add_sample("nassau", Sent("2026-12-21T20:00:07Z", 2100))
    take_ponce_off_december()
    expect declare(Break { stations: ["ponce"] }).status() == 201

    named = "ponce/2026-12-05T20:00:07Z?bits_per_second=50000000"
    expect admin().delete("/customers/reef/samples/{named}").status() == 204
    expect admin().delete("/customers/reef/discards/{named}").status() == 204
    expect send(ponce, [quiet]).text_at("rejected.0.reason") == "not_contracted"
    expect bill_of("reef", "2026-12") == "4500.00"

    _ = set_terms("reef", "2026-12", terms_at(["nassau", "ponce"]))
    expect send(ponce, [quiet]).int_at("stored") == 1
    take_ponce_off_december()
    expect bill_of("reef", "2026-12") == "500.00"
  })
}

test "a station that's known only from samples can't be listed, but its customers can"
    with scenarios {
  with_server(() => {
    sign_up("reef", "2026-11", terms_at(["nassau", "ponce"]))
    add_sample("ponce", Sent("2026-12-21T20:00:07Z", 2100))
    _ = set_terms("reef", "2026-11", terms_at(["nassau"]))
    expect refusal_of(declare(Break { stations: ["ponce"] })) == (400, "unknown_station")
    expect bill_of("reef", "2026-12") == "4500.00"

    expect declare(Break { customers: ["reef"] }).status() == 201
    expect bill_of("reef", "2026-12") == "500.00"
  })
}

test "a sample gives cover again when an ended service gets new terms" with scenarios {
  with_server(() => {
    sign_up("reef", "2026-11", terms_at(["nassau", "ponce"]))
    add_sample("ponce", Sent("2026-12-21T20:00:07Z", 2100))
    id = declare(Break { stations: ["ponce"] }).text_at("id")
    expect admin().delete("/customers/reef/contracts/2026-12?confirm=true").status() == 204
    expect costs_of(id) == []

    take_ponce_off_december()
    expect costs_of(id) == ["reef 1 500.00 4500.00 4000.00"]
  })
}
