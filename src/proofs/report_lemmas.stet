// The steps that report_theorems.stet and privacy_theorems.stet rest on.
part of reports

// `is_billed` says that a report shows some right bill. There's only one, so it shows this one.
proof fn shows_the_right_bill(
  shown: Report,
  state: State,
  customer: Str,
  month: YearMonth,
  traffic: [Traffic],
  periods: [Period],
  bill: Bill,
) {
  spec service = MonthOfService { customer, month, terms: shown.terms }

  require is_billed(shown, state, customer, month)

  claim if is_bill_of(bill, state, service, traffic, periods) { shows_bill(shown, bill) }

  if is_bill_of(bill, state, service, traffic, periods) {
    prove every other: List<Traffic> {
      every others: List<Period> {
        every other_bill: Bill {
          if is_bill_of(other_bill, state, service, other, others) { other_bill == bill }
        }
      }
    } by {
      billing.only_one_bill_is_right(traffic, periods, bill, other, others, other_bill, shown.terms)
    }
  }
}

proof fn shows_their_bill(shown: Report, state: State, customer: Str, month: YearMonth) {
  spec service = MonthOfService { customer, month, terms: shown.terms }

  require is_billed(shown, state, customer, month)

  claim every bill: Bill {
    if is_their_bill(bill, state, customer, month) { shows_bill(shown, bill) }
  }

  prove every bill: Bill {
    every traffic: List<Traffic> {
      every periods: List<Period> {
        if is_bill_of(bill, state, service, traffic, periods) { shows_bill(shown, bill) }
      }
    }
  } by {
    shows_the_right_bill(shown, state, customer, month, traffic, periods, bill)
  }
}

proof fn one_way_to_show(first: Report, second: Report, bill: Bill) {
  claim if shows_bill(first, bill) and shows_bill(second, bill) and first.terms == second.terms {
    have_same_bill(first, second)
  }
}

proof fn differences_are_excused(calm: State, stormy: State, service: MonthOfService) {
  claim if calm.is_aligned()
      and stormy.is_aligned()
      and stormy.differs_only_in_traffic(calm)
      and differ_in_emergencies(calm, stormy, service)
      and cover_alike(calm, stormy, service) {
    every interval: Interval {
      calm.samples_at(service.customer, interval) == stormy.samples_at(service.customer, interval)
        or is_excused(calm, service, interval)
    }
  }
}

// A new sample's station is in the terms, so its emergencies covered the customer already.
proof fn batch_changes_no_cover(before: State, after: State, service: MonthOfService) {
  require before.serves(service)

  claim if after.only_adds_samples_to(before) and after.adds_under_contract_to(before) {
    cover_alike(before, after, service)
  }
}

proof fn same_cover_same_excuses(one: State, other: State, service: MonthOfService) {
  claim if other.differs_only_in_traffic(one) and cover_alike(one, other, service) {
    every interval: Interval {
      is_excused(one, service, interval) == is_excused(other, service, interval)
    }
  }
}

proof fn interval_grows(before: State, after: State, customer: Str, fewer: Traffic, more: Traffic) {
  require after.only_adds_samples_to(before), more.interval == fewer.interval
  require fewer.samples == before.samples_at(customer, fewer.interval)
  require more.samples == after.samples_at(customer, more.interval)

  claim more.samples.size >= fewer.samples.size and summed(more) >= summed(fewer)

  part_is_smaller(fewer.samples, more.samples)
}

proof fn part_is_smaller(few: [Sample], all: [Sample]) {
  require every j in 0..few.size {
    every i in 0..j { few[i] != few[j] }
  }

  require every sample in few { all.has(sample) }

  claim few.size <= all.size
  claim few.sum(sample => sample.bits_per_second) <= all.sum(sample => sample.bits_per_second)

  if few.last() is some(last) {
    if all.find(last) is some(at) { part_is_smaller(few[..few.size - 1], all.without(at)) }
  }
}

proof fn closed_month_is_kept(
  before: State,
  after: State,
  service: MonthOfService,
  traffic: [Traffic],
  periods: [Period],
) {
  require before.serves(service)
  require before.has_traffic(service.customer, intervals.of_month(service.month), traffic)
  require has_excuses(before, service, intervals.of_month(service.month), periods)

  claim if before.is_closed(service.month) and after.keeps_closed_months(before) {
    after.serves(service)
      and after.has_traffic(service.customer, intervals.of_month(service.month), traffic)
      and has_excuses(after, service, intervals.of_month(service.month), periods)
  }
}

proof fn lookups_agree(one: State, other: State, customer: Str, month: YearMonth, span: Span) {
  claim if look_alike(one, other, customer, month) {
    every a: Terms? {
      every b: Terms? {
        if one.has_terms(customer, month, a) and other.has_terms(customer, month, b) { a == b }
      }
    }
  }

  claim if look_alike(one, other, customer, month) {
    every a: List<Traffic> {
      every b: List<Traffic> {
        if one.has_traffic(customer, span, a) and other.has_traffic(customer, span, b) { a == b }
      }
    }
  }
}
