import ./roles { AtStation, OfCustomer }
import ./scene { usual_terms }

fn month(text: Str) -> YearMonth { YearMonth.parse(text) else panic("that's a month") }

test "terms hold until the customer's next contract" {
  var state = State {}
  state.contracts.put(("palm", month("2020-01")), Contract { terms: usual_terms(1) })
  state.contracts.put(("reef", month("2026-11")), Contract { terms: usual_terms(2) })
  state.contracts.put(("reef", month("2027-02")), Contract { terms: usual_terms(3) })
  state.contracts.put(("reef", month("2027-04")), Contract { terms: none })

  expect state.terms_in("reef", month("2026-10")) is none
  expect state.terms_in("reef", month("2027-01")) == usual_terms(2)
  expect state.terms_in("reef", month("2027-02")) == usual_terms(3)
  expect state.terms_in("reef", month("2027-05")) is none
  expect state.terms_in("reef-2", month("2027-02")) is none
}

const root = "admin:root"

// Returns the first rule that this edit breaks once February is closed. The routes never break a
// rule, so nothing else would notice if one were weakened.
fn broken_rule(user: Str, change: fn(edit State)) -> Text? {
  var before = State { closed_through: month("2027-02") }
  before.emergencies.put("ongoing", emergency("02-20T00:00:00", none))
  before.emergencies.put("local", local(Scope { stations: ["nassau"] }))
  before.customers.put("reef", Customer { name: "Reef" })
  terms = Terms { ..usual_terms(), stations: ["castries", "kingston", "nassau"] }
  before.contracts.put(("reef", month("2027-01")), Contract { terms })
  file_under(edit before, "03-01T08:00:00", [kingston(), nassau()])
  for each in [wrong(), also_wrong()] { before.discards.put(("reef", each), Discard {}) }
  issue(edit before, "engineer", :engineer)
  issue(edit before, "reef", :customer(OfCustomer { customer: "reef" }))
  for station in terms.stations + ["roseau"] {
    issue(edit before, station, :collector(AtStation { station }))
  }

  var after = copy before, tx = saved_state.fake_tx(user, Moment.epoch())
  change(edit after)
  saved_state.run_rules(before, after, edit tx)
  tx.broken_rule.map(rule => "{rule.text()}")
}

fn is_allowed(change: fn(edit State)) -> Bool { broken_rule(root, change) is none }

fn issue(edit state: State, id: Str, take role: Role) {
  state.keys.put(id, IssuedKey { hash: id, label: "a key", role })
}

fn at(text: Str) -> Moment { time.parse("2027-{text}Z") else panic("that's a time") }

fn emergency(start: Str, end: Str?) -> Emergency {
  Emergency {
    period: Period { start: at(start), end: end.map(text => at(text)) },
    reason: "anchor",
  }
}

// An emergency in March, which is still open.
fn local(take scope: Scope) -> Emergency {
  Emergency { ..emergency("03-01T03:00:00", "03-01T04:00:00"), scope: Frozen.of(scope) }
}

fn sample(station: names.StationId, start: Str) -> Sample {
  Sample { station, start: at(start), bits_per_second: 70 }
}

fn kingston() -> Sample { sample("kingston", "03-01T08:00:00") }
fn nassau() -> Sample { sample("nassau", "03-01T08:00:03") }
fn wrong() -> Sample { sample("nassau", "03-01T07:00:07") }
fn also_wrong() -> Sample { sample("nassau", "03-01T07:00:08") }

fn key_at(start: Str) -> (Text, Interval) { ("reef", intervals.containing(at(start))) }

fn file_under(edit state: State, start: Str, take samples: List<Sample>) {
  state.traffic.put(key_at(start), Measured { samples })
}

fn discard_nassau(edit state: State) {
  file_under(edit state, "03-01T08:00:00", [kingston()])
  state.discards.put(("reef", nassau()), Discard {})
}

test "a sample stays as it is until it's discarded" {
  rule = "a sample stays as it is until it's discarded"
  (eight, castries) = ("03-01T08:00:00", sample("castries", "03-01T08:00:00"))
  all_three: List<Sample> = [castries, kingston(), nassau()]
  expect broken_rule("issued:castries", state => file_under(edit state, eight, all_three)) is none
  expect is_allowed(discard_nassau)

  for samples in [
    List<Sample>(),
    [kingston(), Sample { ..nassau(), bits_per_second: 71 }],
    [kingston(), sample("nassau", "03-01T08:00:04")],
    [castries],
    [castries, kingston()],
  ] {
    expect broken_rule(root, state => file_under(edit state, eight, samples)) == rule
  }

  expect broken_rule(root, state => state.traffic.remove(key_at(eight))) == rule
  expect broken_rule(root, state => {
    file_under(edit state, eight, [])
    state.traffic.put(("palm", key_at(eight).1), Measured { samples: [nassau()] })
  }) == rule
}

// Returns the rule that's broken if this user files one sample under 07:00.
fn filing_breaks(user: Str, station: names.StationId, start: Str) -> Text? {
  broken_rule(user, state => file_under(edit state, "03-01T07:00:00", [sample(station, start)]))
}

test "a sample is filed under its nearest interval" {
  for start in ["03-01T06:57:30", "03-01T07:02:29"] {
    expect filing_breaks("issued:nassau", "nassau", start) is none
  }

  // The last is saved already, under 08:00, so it would be counted twice.
  for start in ["03-01T06:57:29", "03-01T07:02:30", "03-01T08:00:03"] {
    expect filing_breaks("issued:nassau", "nassau", start)
      == "a sample is filed under its nearest interval"
  }
}

test "every discard is remembered" {
  for (customer, remembered) in [("palm", nassau()), ("reef", kingston()), ("reef", wrong())] {
    expect broken_rule(root, state => {
      file_under(edit state, "03-01T08:00:00", [kingston()])
      state.discards.put((customer, remembered), Discard {})
    }) == "every discard is remembered"
  }
}

test "a discarded sample isn't saved again" {
  expect filing_breaks("issued:nassau", "nassau", "03-01T07:00:07")
    == "a discarded sample isn't saved again"
  expect filing_breaks("issued:nassau", "nassau", "03-01T07:00:06") is none
  expect filing_breaks("issued:kingston", "kingston", "03-01T07:00:07") is none
}

test "a discard stays until it's taken back" {
  expect is_allowed(state => state.discards.remove(("reef", wrong())))

  kind = each(0..5)
  expect broken_rule(root, state => {
    state.discards.remove(("reef", wrong()))
    match kind {
      0 => state.discards.remove(("reef", also_wrong()))
      1 => discard_nassau(edit state)
      2 => file_under(edit state, "03-01T07:00:00", [sample("nassau", "03-01T07:00:00")])
      3 => state.emergencies.put("new", emergency("03-01T05:00:00", none))
      else => state.contracts.put(("reef", month("2027-03")), Contract { terms: none })
    }
  }) == "a discard stays until it's taken back"
}

fn close_march(edit state: State) {
  state.emergencies.put("ongoing", emergency("02-20T00:00:00", "12-01T00:00:00"))
  state.close(month("2027-03"))
}

test "a month never closes while an emergency in it has no end" {
  rule = "a month never closes while an emergency in it has no end"
  expect broken_rule(root, state => state.close(month("2027-03"))) == rule
  for (start, allowed) in [("04-01T00:02:29", false), ("04-01T00:02:30", true)] {
    expect is_allowed(state => {
      state.emergencies.put("new", emergency(start, none))
      close_march(edit state)
    }) == allowed
  }
}

test "a closed month is never reopened" {
  expect is_allowed(close_march)
  expect not is_allowed(state => { state.closed_through = month("2027-01") })
  expect not is_allowed(state => { state.closed_through = none })
}

test "the months in which samples give cover never change" {
  through = each(none, some(month("2027-01")), some(month("2027-03")))
  expect broken_rule(root, state => {
    close_march(edit state)
    state.without_sample_cover = WithoutSampleCover { through }
  }) == "the months in which samples give cover never change"

  expect not is_allowed(state => {
    close_march(edit state)
    state.without_sample_cover = none
  })
}

test "a closed month's terms never change" {
  for (from, allowed) in [("2026-12", false), ("2027-02", false), ("2027-03", true)] {
    expect is_allowed(state => state.contracts.put(("reef", month(from)), Contract { terms: none }))
      == allowed
  }
}

test "a closed month's samples never change" {
  for (start, allowed) in [("02-28T23:55:00", false), ("03-01T00:00:00", true)] {
    key: (Text, Interval) = ("reef", intervals.containing(at(start)))
    expect is_allowed(state => state.traffic.put(key, Measured { samples: [] })) == allowed
  }
}

test "what's excused in a closed month never changes" {
  expect not is_allowed(state => state.emergencies.remove("ongoing"))
  for (end, allowed) in [("02-28T23:52:30", false), ("02-28T23:52:31", true)] {
    expect is_allowed(state => state.emergencies.put("ongoing", emergency("02-20T00:00:00", end)))
      == allowed
  }

  for (start, allowed) in [("03-01T00:02:29", false), ("03-01T00:02:30", true)] {
    expect is_allowed(state => state.emergencies.put("new", emergency(start, none))) == allowed
  }
}

test "whom an emergency is for never changes in a closed month" {
  scope = Frozen.of(each(Scope { stations: ["nassau"] }, Scope { customers: ["reef"] }))
  expect broken_rule(root, state => {
    state.emergencies.put("ongoing", Emergency { ..emergency("02-20T00:00:00", none), scope })
  }) == "what's excused in a closed month never changes"

  expect is_allowed(state => {
    state.emergencies.put("new", Emergency { ..emergency("03-01T00:02:30", none), scope })
  })
}

test "an edit never widens an emergency to everyone" {
  expect broken_rule(root, state => state.emergencies.put("local", local(Scope {})))
    == "an edit never widens an emergency to everyone"
  expect is_allowed(state => state.emergencies.put("local", local(Scope { customers: ["reef"] })))
  expect is_allowed(state => state.emergencies.put("new", local(Scope {})))
  expect is_allowed(state => state.emergencies.remove("local"))
}

test "a customer is never removed" {
  expect is_allowed(state => state.customers.put("reef", Customer { name: "Reef Networks" }))
  expect is_allowed(state => state.customers.put("palm", Customer { name: "Palm" }))
  expect not is_allowed(state => state.customers.remove("reef"))
}

// Those who aren't staff. A job or a public route makes its changes for "".
const outsiders: [Str; 4] = ["issued:nassau", "issued:reef", "issued:revoked", ""]

test "only an admin changes customers, terms or keys, or closes a month" {
  kind = each(0..4)
  for user in [root, "issued:engineer"][..] + outsiders[..] {
    broken = broken_rule(user, state => match kind {
      0 => state.customers.put("reef", Customer { name: "Reef Networks" })
      1 => state.contracts.put(("reef", month("2027-03")), Contract { terms: none })
      2 => state.keys.remove("kingston")
      else => close_march(edit state)
    })

    expect (broken is none) == (user == root)
  }
}

test "only staff change an emergency, discard a sample or take that back" {
  kind = each(0..3)
  for user in [root, "issued:engineer"][..] + outsiders[..] {
    broken = broken_rule(user, state => match kind {
      0 => discard_nassau(edit state)
      1 => state.discards.remove(("reef", wrong()))
      else => state.emergencies.put("new", emergency("03-01T05:00:00", none))
    })

    expect (broken is none) == not outsiders.has(user)
  }
}

test "only its station's collector adds a sample, under a contract" {
  expect filing_breaks("issued:nassau", "nassau", "03-01T07:00:00") is none
  expect filing_breaks("issued:roseau", "roseau", "03-01T07:00:00") is not none
  for user in [root, "issued:engineer", "issued:kingston", "issued:reef", ""] {
    expect filing_breaks(user, "nassau", "03-01T07:00:00") is not none
  }
}
