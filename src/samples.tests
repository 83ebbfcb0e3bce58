import tasks
import server/scenarios { TestClient, kill, start }
import ./scene {
  add_customer, admin, bill_of, close_month, collector_at, engineer, month_of, send, set_terms,
  sign_up, signed_in_as, terms_at, usual_terms, with_server, Sent,
}

with scenarios

const one_stored = `{"stored":1,"duplicates":0,"rejected":[]}`

test "a station has one sample in an interval, and the first stands" {
  with_server(() => {
    sign_up("reef", "2027-02", usual_terms())
    nassau = collector_at("nassau")
    expect send(nassau, [Sent("2027-03-01T08:00:03Z", 70)]).body == one_stored
    expect send(collector_at("kingston"), [Sent("2027-03-01T08:00:03Z", 70)]).body == one_stored
    expect send(nassau, [
      Sent("2027-03-01T08:00:03Z", 71),
      Sent("2027-03-01T08:00:03Z", 70),
      Sent("2027-03-01T07:59:00Z", 70),
    ]).body
      == `{"stored":0,"duplicates":1,"rejected":[{"index":0,"reason":"conflict"},{"index":2,"reason":"conflict"}]}`
  })
}

test "a sample needs a contract for its station, in the month that it's aligned to" {
  with_server(() => {
    sign_up("reef", "2027-02", usual_terms())
    nassau = collector_at("nassau")
    expect send(nassau, [Sent("2027-01-31T23:58:00Z", 1)]).body == one_stored
    for reply in [
      send(nassau, [Sent("2027-01-31T23:57:00Z", 1)]),
      send(nassau, [Sent("2027-03-01T08:00:00Z", 1, "palm")]),
      send(collector_at("castries"), [Sent("2027-03-01T08:00:00Z", 1)]),
    ] {
      expect reply.text_at("rejected.0.reason") == "not_contracted"
    }
  })
}

test "a sample is refused until its five minutes are over" {
  with_server(() => {
    sign_up("reef", "2027-02", usual_terms())
    samples = [
      Sent("2027-03-01T08:59:00Z", 1),
      Sent("2027-12-01T00:00:00Z", 1),
      Sent("2027-03-01T08:55:50Z", 1),
    ]
    expect send(collector_at("nassau"), samples).body
      == `{"stored":1,"duplicates":0,"rejected":[{"index":0,"reason":"not_finished"},{"index":1,"reason":"not_finished"}]}`
  })
}

test "a malformed batch stores nothing, and only a collector may send one" {
  with_server(() => {
    sign_up("reef", "2027-02", usual_terms())
    nassau = collector_at("nassau")
    good = Sent("2027-03-01T08:00:00Z", 1)
    for bad in [
      Sent("2027-03-01T07:00:00Z", -1),
      Sent("2027-03-01T07:00:00Z", 100_000_001),
      Sent("2027-02-30T07:00:00Z", 1),
    ] {
      expect send(nassau, [good, bad]).status() == 400
    }

    expect send(admin(), [good]).status() == 403
    expect send(nassau, [good]).body == one_stored
  })
}

test "a batch may be empty, and holds up to 5,000 samples" {
  with_server(() => {
    sign_up("reef", "2026-11", terms_at(["nassau", "ponce"]))
    nassau = collector_at("nassau")
    empty = send(nassau, [])
    expect empty.status() == 200 and empty.body == `{"stored":0,"duplicates":0,"rejected":[]}`

    repeated = Sent("2026-12-10T20:00:07Z", 150)
    expect send(nassau, List.filled(5001, repeated)).status() == 400
    expect bill_of("reef", "2026-12") == "500.00"
    expect send(nassau, List.filled(5000, repeated)).body
      == `{"stored":1,"duplicates":4999,"rejected":[]}`
    expect bill_of("reef", "2026-12") == "600.00"
  })
}

test "a wrong sample is discarded, and is missing until another is sent" {
  with_server(() => {
    sign_up("reef", "2027-02", usual_terms())
    (nassau, staff) = (collector_at("nassau"), engineer())
    _ = send(nassau, [Sent("2027-02-01T00:00:03Z", 9000)])
    _ = send(collector_at("kingston"), [Sent("2027-02-01T00:00:00Z", 20)])

    sample = "/customers/reef/samples/nassau/2027-02-01T00:00:03Z?bits_per_second=9000000000"
    corrected = "/customers/reef/samples/nassau/2027-02-01T00:00:03Z?bits_per_second=90000000"
    day = "/customers/reef/days/2027-02-01"
    expect nassau.delete(sample).status() == 403
    expect staff.delete(sample).status() == 204
    expect staff.delete(sample).status() == 404
    expect staff.get(day).int_at("intervals.0.bits_per_second") == 20_000_000
    expect staff.get("/customers/reef/months/2027-02").int_at("missing_samples.0.count") == 8064

    expect send(nassau, [Sent("2027-02-01T00:00:03Z", 90)]).body == one_stored
    _ = close_month("2027-02")
    expect staff.delete(corrected).text_at("error") == "month_closed"
    expect staff.get(day).int_at("intervals.0.bits_per_second") == 110_000_000
  })
}

const wrong = Sent("2026-12-10T20:00:07Z", 9000)
const right = Sent { ..wrong, bits_per_second: 150_000_000 }

fn Sent.path(self, kind: Str, station: Str = "nassau") -> Text {
  "/customers/{@customer}/{kind}/{station}/{@start}?bits_per_second={@bits_per_second}"
}

test "a discarded sample doesn't come back with its old batch" {
  with_server(() => {
    sign_up("reef", "2026-11", terms_at(["nassau"]))
    (nassau, staff) = (collector_at("nassau"), engineer())
    _ = send(nassau, [wrong])
    expect bill_of("reef", "2026-12") == "18300.00"
    expect staff.delete(wrong.path("samples")).status() == 204
    expect bill_of("reef", "2026-12") == "500.00"

    kill()
    start([])
    quiet = Sent("2026-12-10T20:05:07Z", 50)
    receipt = send(nassau, [wrong, quiet])
    expect bill_of("reef", "2026-12") == "500.00"
    expect receipt.body
      == `{"stored":1,"duplicates":0,"rejected":[{"index":0,"reason":"discarded"}]}`
    expect month_of("reef", "2026-12").int_at("missing_samples.0.count") == 8927
  })
}

// Starts the server, and sends and discards these samples. The scene is given Nassau's collector
// and an engineer.
fn with_discarded(samples: [Sent], scene: fn(TestClient, TestClient)) {
  with_server(() => {
    sign_up("reef", "2026-11", terms_at(["nassau"]))
    (nassau, staff) = (collector_at("nassau"), engineer())
    for sample in samples {
      expect send(nassau, [sample]).body == one_stored
      expect staff.delete(sample.path("samples")).status() == 204
    }

    scene(nassau, staff)
  })
}

test "a repeated discard leaves the corrected sample" {
  with_discarded([wrong], (nassau, staff) => {
    expect send(nassau, [right]).body == one_stored
    expect bill_of("reef", "2026-12") == "600.00"

    repeated = staff.delete(wrong.path("samples"))
    expect bill_of("reef", "2026-12") == "600.00"
    expect repeated.status() == 404
    expect send(nassau, [wrong]).text_at("rejected.0.reason") == "discarded"
    expect bill_of("reef", "2026-12") == "600.00"
  })
}

test "a discard needs its sample's rate, and its start at any offset" {
  with_discarded([wrong], (nassau, staff) => {
    _ = send(nassau, [right])
    (no_rate, _) = right.path("samples").cut('?')
    expect staff.delete(no_rate).status() == 400
    for rate in ["", "fast", "150000000.5", "-1", "100000000000001"] {
      expect staff.delete("{no_rate}?bits_per_second={rate}").status() == 400
    }

    on_the_mark = Sent { ..right, start: "2026-12-10T20:00:00Z" }
    expect staff.delete(on_the_mark.path("samples")).status() == 404
    expect bill_of("reef", "2026-12") == "600.00"
    expect staff.delete(Sent { ..right, start: "2026-12-10T15:00:07-05:00" }.path("samples"))
        .status()
      == 204
    expect bill_of("reef", "2026-12") == "500.00"

    // Both discards are remembered, and the one that got 404 isn't.
    expect send(nassau, [wrong, right, on_the_mark]).body
      == `{"stored":1,"duplicates":0,"rejected":[{"index":0,"reason":"discarded"},{"index":1,"reason":"discarded"}]}`
  })
}

test "a sample with a fraction of a second is discarded by its start, as sent or as shown" {
  with_discarded([], (nassau, staff) => {
    sent = Sent { ..wrong, start: "2026-12-10T21:00:07.123456789+01:00" }
    _ = send(nassau, [sent])
    shown = Sent {
      ..sent,
      start: month_of("reef", "2026-12").text_at("price_setting_interval.samples.0.start"),
    }

    expect staff.delete(each(sent.path("samples"), shown.path("samples"))).status() == 204
    expect send(nassau, [sent]).text_at("rejected.0.reason") == "discarded"
  })
}

test "an engineer takes a discard back, and the collector can then send its sample again" {
  with_discarded([wrong, right], (nassau, staff) => {
    for outsider in [copy nassau, signed_in_as("reef")] {
      expect outsider.delete(right.path("samples")).status() == 403
      expect outsider.delete(right.path("discards")).status() == 403
    }

    expect staff.delete(right.path("discards")).status() == 204
    expect bill_of("reef", "2026-12") == "500.00"
    expect staff.delete(right.path("discards")).status() == 404
    expect send(nassau, [wrong, right]).body
      == `{"stored":1,"duplicates":0,"rejected":[{"index":0,"reason":"discarded"}]}`
    expect bill_of("reef", "2026-12") == "600.00"

    // Once the month is closed, neither kind of correction can be made.
    expect close_month("2026-12").status() == 200
    for reply in [staff.delete(wrong.path("discards")), staff.delete(right.path("samples"))] {
      expect reply.status() == 409 and reply.text_at("error") == "month_closed"
    }

    expect staff.delete(right.path("discards")).status() == 404
    expect staff.delete(wrong.path("samples")).status() == 404
    expect send(nassau, [wrong]).text_at("rejected.0.reason") == "discarded"
    expect bill_of("reef", "2026-12") == "600.00"
  })
}

test "taking a discard back needs its rate, and its start at any offset" {
  with_discarded([wrong], (_, staff) => {
    (no_rate, _) = wrong.path("discards").cut('?')
    expect staff.delete(no_rate).status() == 400
    expect staff.delete("{no_rate}?bits_per_second=fast").status() == 400
    expect staff.delete(right.path("discards")).status() == 404
    for (moment, status) in [("2026-12-10T20:00:00Z", 404), ("2026-12-10T15:00:07-05:00", 204)] {
      expect staff.delete(Sent { ..wrong, start: moment }.path("discards")).status() == status
    }
  })
}

test "a discard is of one customer's sample at one station, and outlasts their contract" {
  with_discarded([wrong], (nassau, staff) => {
    add_customer("palm")
    for customer in ["palm", "reef"] { _ = set_terms(customer, "2026-11", usual_terms()) }
    palms = Sent { ..wrong, customer: "palm" }
    expect staff.delete(palms.path("discards")).status() == 404
    expect staff.delete(wrong.path("discards", "kingston")).status() == 404
    expect send(nassau, [palms]).body == one_stored
    expect send(collector_at("kingston"), [wrong]).body == one_stored

    expect admin().delete("/customers/reef/contracts/2026-11?confirm=true").status() == 204
    expect send(nassau, [wrong]).text_at("rejected.0.reason") == "discarded"
  })
}

test "discards that race with the old batch and its correction remove just the wrong sample" {
  with_discarded([], (nassau, staff) => {
    _ = send(nassau, [wrong])
    replies = simulate(only: [], () => tasks.map_index(3, at => {
      if at == 0 { send(nassau, [wrong, right]) } else { staff.delete(wrong.path("samples")) }
    }))

    expect replies[1..].map(reply => reply.status()).sorted() == [204, 404]
    expect bill_of("reef", "2026-12")
      == if replies[0].int_at("stored") == 1 { "600.00" } else { "500.00" }
  })
}

test "when collectors send at once, each station's sample is stored once" {
  with_server(() => {
    sign_up("reef", "2027-02", usual_terms())
    (nassau, kingston) = (collector_at("nassau"), collector_at("kingston"))
    collectors = [copy nassau, copy nassau, copy kingston]
    stored = simulate(only: [], () => {
      tasks.map_index(
        3,
        at => send(collectors[at], [Sent("2027-03-01T08:00:00Z", 70)]).int_at("stored"),
      )
    })

    expect stored[0] + stored[1] == 1 and stored[2] == 1
    for collector in collectors {
      expect send(collector, [Sent("2027-03-01T08:00:00Z", 70)]).int_at("duplicates") == 1
    }
  })
}

test "whatever fails, an acknowledged batch is kept, and no batch is kept in part" {
  with_server(() => {
    sign_up("reef", "2027-02", usual_terms())
    collectors = [collector_at("nassau"), collector_at("kingston")]
    batch = [Sent("2027-03-01T08:00:00Z", 70), Sent("2027-03-01T08:05:00Z", 80)]
    replies = simulate(() => tasks.map_index(2, at => send(collectors[at], batch)))

    for at, reply in replies {
      retry = send(collectors[at], batch)
      counts = (retry.int_at("stored"), retry.int_at("duplicates"))
      expect counts == (0, 2) or (counts == (2, 0) and reply.end is not :status(200))
    }
  })
}
