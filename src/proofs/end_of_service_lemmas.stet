// The steps that the claims in src/end_of_service.stet rest on.
part of end_of_service

proof fn first_sample_is_in(
  state: State,
  customer: Str,
  month: YearMonth,
  found: Interval,
  sampled: YearMonth,
) {
  require intervals.of_month(sampled).first <= found < intervals.of_month(sampled).end
  require intervals.of_month(month).first <= found, state.samples_at(customer, found).size > 0
  require every interval: Interval {
    if intervals.of_month(month).first <= interval < found {
      state.samples_at(customer, interval).size == 0
    }
  }

  claim month <= sampled and has_sample_in(state, customer, sampled)
  claim every other: YearMonth {
    if month <= other < sampled { not has_sample_in(state, customer, other) }
  }

  prove state.has_sample_at_station(customer, sampled, state.samples_at(customer, found)[0].station)
}

proof fn service_stays_ended(state: State, customer: Str, month: YearMonth, ended: YearMonth) {
  require not has_terms_dated_on_or_after(state, customer, month), month <= ended

  claim every later: YearMonth {
    every terms: Terms {
      if ended <= later and state.has_terms(customer, ended, none) {
        not state.has_terms(customer, later, terms)
      }
    }
  }
}
