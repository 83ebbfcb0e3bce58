import ./scene { usual_terms }

fn month(text: Str) -> YearMonth { YearMonth.parse(text) else panic("that's a month") }

test "terms hold until the customer's next contract" {
  var state = State {}
  state.contracts.put(("palm", month("2020-01")), Contract { terms: usual_terms(1) })
  state.contracts.put(("reef", month("2026-11")), Contract { terms: usual_terms(2) })
  state.contracts.put(("reef", month("2027-02")), Contract { terms: usual_terms(3) })
  state.contracts.put(("reef", month("2027-04")), Contract { terms: none })

  expect state.terms_in("reef", month("2026-10")) is none
  expect state.terms_in("reef", month("2027-01")) == usual_terms(2)
  expect state.terms_in("reef", month("2027-02")) == usual_terms(3)
  expect state.terms_in("reef", month("2027-05")) is none
  expect state.terms_in("reef-2", month("2027-02")) is none
}
