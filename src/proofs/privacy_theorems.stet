// Proves that a customer's reports give away nothing that's hidden from them. Nothing calls this
// code.
part of reports

// The states may differ in any way in other customers' names, terms and traffic, in which other
// customers there are, and in the keys. Of the emergencies, only the times of those that cover the
// customer in this month have to be the same.
spec fn look_alike(one: State, other: State, customer: Str, month: YearMonth) -> Bool {
  one.closed_through == other.closed_through
    and one.customers.row(customer) == other.customers.row(customer)
    and (every from: YearMonth {
      one.contracts.row((customer, from)) == other.contracts.row((customer, from))
    })
    and (every interval: Interval {
      one.traffic.row((customer, interval)) == other.traffic.row((customer, interval))
    })
    and every terms: Terms {
      service = MonthOfService { customer, month, terms }
      if one.serves(service) {
        emergency_times(one, service) == emergency_times(other, service)
      }
    }
}

// Rule 4. A state looks the same without an emergency that doesn't cover the customer in that
// month. So by the proofs below, that emergency changes nothing that they're billed or shown for
// it.
pub fn uncovering_emergency_is_hidden(
  state: State,
  id: Str,
  customer: Str,
  month: YearMonth,
) -> ProofOnly<Bool> {
  claim result

  spec is_their_emergency = state.emergencies.row(id) is some(emergency) and any terms: Terms {
    service = MonthOfService { customer, month, terms }
    state.serves(service) and is_covered(state, emergency.scope, service)
  }

  withdrawn = state.without_emergency(id)
  prove every terms: Terms {
    service = MonthOfService { customer, month, terms }
    if not is_their_emergency and state.serves(service) {
      emergency_times(state, service) == emergency_times(withdrawn, service)
    }
  } by {
    service = MonthOfService { customer, month, terms }
    filter_same(
      withdrawn.emergencies.entries(),
      ((_, each)) => is_covered(withdrawn, each.scope, service),
      ((_, each)) => is_covered(state, each.scope, service),
    )
  }

  proof_only(is_their_emergency or look_alike(state, withdrawn, customer, month))
}

// Rule 7. Cover goes by the customer's own samples, so nobody else's traffic changes what they're
// shown.
pub proof fn others_traffic_is_hidden(one: State, other: State, customer: Str, month: YearMonth) {
  require other.differs_only_in_traffic(one)
  require every interval: Interval {
    one.traffic.row((customer, interval)) == other.traffic.row((customer, interval))
  }

  claim look_alike(one, other, customer, month)

  prove every terms: Terms {
    service = MonthOfService { customer, month, terms }
    emergency_times(one, service) == emergency_times(other, service)
  } by {
    service = MonthOfService { customer, month, terms }
    filter_same(
      one.emergencies.entries(),
      ((_, each)) => is_covered(one, each.scope, service),
      ((_, each)) => is_covered(other, each.scope, service),
    )
  }
}

type Outcome<T> = replied(T) | refused(error.Error)

inline fn outcome<T>(reply: fn() -> T fails error.Error) -> Outcome<T> {
  :replied(reply() catch refusal { return :refused(refusal) })
}

// Rule 7. In two such states, a customer gets the same reply, or the same refusal. Each route in
// src/reports.stet needs one of these.
pub fn hidden_data_changes_no_report(
  one: State,
  other: State,
  customer: Str,
  month: YearMonth,
  now: Moment,
) -> ProofOnly<Bool> fails nothing {
  claim result

  proof lookups_agree(one, other, customer, month, intervals.of_month(month))
  first = outcome(() => report(one, customer, month, now))
  second = outcome(() => report(other, customer, month, now))

  // The prover needs these parts of the report one at a time, and finds the rest itself.
  spec alike = look_alike(one, other, customer, month)
  prove if alike and first is :replied(a) and second is :replied(b) { a.terms == b.terms }
  prove if alike and first is :replied(a) and second is :replied(b) { a.status == b.status }
  prove if alike and first is :replied(a) and second is :replied(b) {
    a.emergencies == b.emergencies
  }

  prove if alike and first is :replied(a) and second is :replied(b) {
    a.price_setting_interval == b.price_setting_interval
  }

  proof_only(if look_alike(one, other, customer, month) { identical(first, second) })
}

// Rule 7. The same goes for their gaps.
pub fn hidden_data_changes_no_gap(
  one: State,
  other: State,
  customer: Str,
  month: YearMonth,
  not_due: Interval,
) -> ProofOnly<Bool> fails nothing {
  claim result

  proof lookups_agree(one, other, customer, month, intervals.of_month(month))
  first = outcome(() => gaps_in(one, customer, month, not_due))
  second = outcome(() => gaps_in(other, customer, month, not_due))
  proof_only(if look_alike(one, other, customer, month) { identical(first, second) })
}

// Rule 7. The same goes for their days.
pub fn hidden_data_changes_no_day(
  one: State,
  other: State,
  customer: Str,
  day: Date,
) -> ProofOnly<Bool> fails nothing {
  claim result

  proof lookups_agree(one, other, customer, day.year_month(), intervals.of_day(day))
  first = outcome(() => day_of(one, customer, day))
  second = outcome(() => day_of(other, customer, day))
  proof_only(if look_alike(one, other, customer, day.year_month()) { identical(first, second) })
}
