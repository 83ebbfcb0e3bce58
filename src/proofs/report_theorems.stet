// What can change the bill in a report, in the order of the rules in NOTES.md. Each theorem is a
// function that makes the reports, and claims its result. Nothing calls this code.
part of reports

spec fn have_same_bill(first: Report, second: Report) -> Bool {
  first.terms == second.terms
    and first.free_bursts == second.free_bursts
    and first.bursts_used == second.bursts_used
    and first.bursts_remaining == second.bursts_remaining
    and first.lowest_possible_bill == second.lowest_possible_bill
    and first.price_setting_interval == second.price_setting_interval
}

// Rule 4. Adding, changing or removing samples that overlap an emergency changes no part of the
// bill of a customer whom it covers in that month, unless it changes which emergencies cover them.
// A discard can do that, and a batch can't. `State.rules` proves that every change keeps
// `is_aligned` true.
pub fn emergency_samples_change_no_bill(
  calm: State,
  stormy: State,
  customer: Str,
  month: YearMonth,
  now: Moment,
) -> ProofOnly<Bool> fails nothing {
  claim result

  first = report(calm, customer, month, now) catch _ { return proof_only(true) }
  service = MonthOfService { customer, month, terms: first.terms }
  spec applies = calm.is_aligned()
    and stormy.is_aligned()
    and stormy.differs_only_in_traffic(calm)
    and differ_in_emergencies(calm, stormy, service)
    and cover_alike(calm, stormy, service)
  second = report(stormy, customer, month, now) catch _ { return proof_only(not applies) }

  span = intervals.of_month(month)
  periods = coverage.excuses_in(calm, service, span)
  (quiet, busy) = (calm.traffic_in(customer, span), stormy.traffic_in(customer, span))
  bill = billing.bill_for(quiet, periods, first.terms)
  busy_bill = billing.bill_for(busy, periods, first.terms)
  proof differences_are_excused(calm, stormy, service)
  prove if applies {
    has_excuses(stormy, service, span, periods) and first.terms == second.terms
  }

  prove if applies { busy_bill == bill } by {
    billing.emergency_traffic_is_free(quiet, busy, periods, first.terms)
  }

  proof shows_the_right_bill(first, calm, customer, month, quiet, periods, bill)
  proof shows_the_right_bill(second, stormy, customer, month, busy, periods, busy_bill)
  proof one_way_to_show(first, second, bill)
  proof_only(if applies { have_same_bill(first, second) })
}

// The customer's samples differ only in intervals that have one from an emergency, in either state.
spec fn differ_in_emergencies(calm: State, stormy: State, service: MonthOfService) -> Bool {
  every interval: Interval {
    calm.samples_at(service.customer, interval) == stormy.samples_at(service.customer, interval)
      or (any sample in calm.samples_at(service.customer, interval) {
        is_in_emergency(calm, service, sample)
      })
      or any sample in stormy.samples_at(service.customer, interval) {
        is_in_emergency(stormy, service, sample)
      }
  }
}

// Some moment of the sample's five minutes is in a saved emergency that covers the customer.
spec fn is_in_emergency(state: State, service: MonthOfService, sample: Sample) -> Bool {
  any id: Text {
    any moment: Moment {
      state.emergencies.row(id) is some(emergency)
        and is_covered(state, emergency.scope, service)
        and sample.start.micros() <= moment.micros() < sample.start.micros() + 300_000_000
        and emergency.period.start <= moment
        and if emergency.period.end is some(end) { moment < end }
    }
  }
}

// Each emergency covers the customer in both states, or in neither.
spec fn cover_alike(one: State, other: State, service: MonthOfService) -> Bool {
  every id: Text {
    if one.emergencies.row(id) is some(emergency) {
      is_covered(one, emergency.scope, service) == is_covered(other, emergency.scope, service)
    }
  }
}

// Rule 4. Whatever a customer's terms have been changed to, an emergency at a station where they
// have a sample that month never uses up a burst, and never sets their price.
pub fn no_terms_bill_a_broken_station(
  state: State,
  id: Str,
  customer: Str,
  month: YearMonth,
  now: Moment,
) -> ProofOnly<Bool> fails nothing {
  claim result

  emergency = state.emergencies.get(id) else return proof_only(true)
  spec applies = samples_give_cover(state, month) and any station in emergency.scope.stations {
    state.has_sample_at_station(customer, month, station)
  }

  shown = report(state, customer, month, now) catch _ { return proof_only(true) }
  service = MonthOfService { customer, month, terms: shown.terms }
  span = intervals.of_month(month)
  traffic = state.traffic_in(customer, span)
  periods = coverage.excuses_in(state, service, span)
  bill = billing.bill_for(traffic, periods, shown.terms)
  proof shows_the_right_bill(shown, state, customer, month, traffic, periods, bill)
  prove if applies { is_covered(state, emergency.scope, service) }

  prove every each in traffic {
    if applies and reaches(emergency.period, each.interval) {
      any period in periods { reaches(period, each.interval) }
    }
  }

  proof_only(if applies { bills_nothing_in(shown, traffic, emergency.period) })
}

// The report's bursts, and the interval that sets its price, are all outside the period.
spec fn bills_nothing_in(shown: Report, month: [Traffic], period: Period) -> Bool {
  shown.bursts_used <= month.count(traffic => {
    not reaches(period, traffic.interval)
      and summed(traffic) > shown.terms.committed_mbps * 1_000_000
  })
    and if shown.price_setting_interval is some(view) {
      any traffic in month {
        shows_interval(view, traffic) and not reaches(period, traffic.interval)
      }
    }
}

// Rule 5. Whatever samples are added, the lowest possible bill doesn't go down, and no burst is
// given back. `samples.record_all` proves `only_adds_samples_to` and `adds_under_contract_to` of
// every batch.
pub fn more_samples_never_lower_a_bill(
  before: State,
  after: State,
  customer: Str,
  month: YearMonth,
  earlier: Moment,
  later: Moment,
) -> ProofOnly<Bool> fails nothing {
  claim result

  spec applies = after.only_adds_samples_to(before) and after.adds_under_contract_to(before)
  first = report(before, customer, month, earlier) catch _ { return proof_only(true) }
  service = MonthOfService { customer, month, terms: first.terms }
  second = report(after, customer, month, later) catch _ { return proof_only(not applies) }

  span = intervals.of_month(month)
  periods = coverage.excuses_in(before, service, span)
  (fewer, more) = (before.traffic_in(customer, span), after.traffic_in(customer, span))
  low = billing.bill_for(fewer, periods, first.terms)
  high = billing.bill_for(more, periods, first.terms)
  proof batch_changes_no_cover(before, after, service)
  proof same_cover_same_excuses(before, after, service)
  prove if applies {
    has_excuses(after, service, span, periods) and first.terms == second.terms
  }

  prove every at in 0..fewer.size {
    if applies {
      more[at].samples.size >= fewer[at].samples.size and summed(more[at]) >= summed(fewer[at])
    }
  } by {
    interval_grows(before, after, customer, fewer[at], more[at])
  }

  prove if applies { high.total >= low.total and high.bursts >= low.bursts } by {
    billing.lowest_bill_is_a_floor(fewer, more, periods, first.terms)
  }

  proof shows_the_right_bill(first, before, customer, month, fewer, periods, low)
  proof shows_the_right_bill(second, after, customer, month, more, periods, high)
  proof_only(
    if applies {
      second.lowest_possible_bill.total >= first.lowest_possible_bill.total
        and second.bursts_remaining <= first.bursts_remaining
    }
  )
}

// Rule 6. Once a month is closed, its bill is still shown after any changes, and is the same in
// every part. `State.rules` proves `keeps_closed_months` of every change.
pub fn closed_bill_never_changes(
  before: State,
  after: State,
  customer: Str,
  month: YearMonth,
  earlier: Moment,
  later: Moment,
) -> ProofOnly<Bool> fails nothing {
  claim result

  spec is_final = before.is_closed(month) and after.keeps_closed_months(before)
  first = report(before, customer, month, earlier) catch _ { return proof_only(true) }
  service = MonthOfService { customer, month, terms: first.terms }
  span = intervals.of_month(month)
  traffic = before.traffic_in(customer, span)
  periods = coverage.excuses_in(before, service, span)
  bill = billing.bill_for(traffic, periods, first.terms)
  proof shows_the_right_bill(first, before, customer, month, traffic, periods, bill)
  proof closed_month_is_kept(before, after, service, traffic, periods)

  second = report(after, customer, month, later) catch _ { return proof_only(not is_final) }
  proof shows_the_right_bill(second, after, customer, month, traffic, periods, bill)
  proof one_way_to_show(first, second, bill)
  proof_only(if is_final { second.status is :closed and have_same_bill(first, second) })
}

// Rule 10. A cost's two bills are those of the customer's report, as things are and once the
// emergency has been withdrawn. So are the bursts that it compares.
pub fn cost_is_what_withdrawing_adds(
  state: State,
  id: Str,
  customer: Str,
  month: YearMonth,
  earlier: Moment,
  later: Moment,
) -> ProofOnly<Bool> fails nothing {
  claim result

  item = costs.cost_for(state, id, customer, month) else return proof_only(true)
  withdrawn = state.without_emergency(id)
  first = report(state, customer, month, earlier) catch _ {
    return proof_only(state.customers.row(customer) is none)
  }

  second = report(withdrawn, customer, month, later) catch _ { return proof_only(false) }
  proof shows_their_bill(first, state, customer, month)
  proof shows_their_bill(second, withdrawn, customer, month)
  proof_only(
    item.bill == first.lowest_possible_bill.total
      and item.bill_without == second.lowest_possible_bill.total
      and item.bursts_excused == second.bursts_used - first.bursts_used
  )
}
