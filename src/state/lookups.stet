// Finds a customer's terms and traffic. The spec functions come first, and say what has to be
// found.
part of state

// The customer has a contract that's dated `from`, and it's their latest by `month`.
pub spec fn State.is_in_force(self, customer: Str, from: YearMonth, month: YearMonth) -> Bool {
  from <= month and @contracts.row((customer, from)) is not none and every later: YearMonth {
    if from < later <= month { @contracts.row((customer, later)) is none }
  }
}

// These are the terms of the contract in force. They're none if no contract is dated that early.
pub spec fn State.has_terms(self, customer: Str, month: YearMonth, terms: Terms?) -> Bool {
  (any from: YearMonth {
    @is_in_force(customer, from, month) and @contracts.row((customer, from)) == Contract { terms }
  })
    or terms is none and every from: YearMonth {
      if from <= month { @contracts.row((customer, from)) is none }
    }
}

// A customer's service in one month, which is what a bill is for.
pub data MonthOfService { customer: Str, month: YearMonth, terms: Terms }

// These are the customer's terms for that month.
pub spec fn State.serves(self, service: MonthOfService) -> Bool {
  @has_terms(service.customer, service.month, service.terms)
}

pub spec fn State.samples_at(self, customer: Str, interval: Interval) -> [Sample] {
  if @traffic.row((customer, interval)) is some(measured) { measured.samples } else { [] }
}

// Some interval of the month has a saved sample of the customer's from this station.
pub spec fn State.has_sample_at_station(
  self,
  customer: Str,
  month: YearMonth,
  station: Str,
) -> Bool {
  any interval: Interval {
    intervals.of_month(month).first <= interval < intervals.of_month(month).end
      and any sample in @samples_at(customer, interval) { sample.station == station }
  }
}

pub spec fn State.is_discarded(self, customer: Str, sample: Sample) -> Bool {
  @discards.row((customer, sample)) is not none
}

// The list has each of the span's intervals in order, with just the customer's saved samples.
pub spec fn State.has_traffic(self, customer: Str, span: Span, list: [Traffic]) -> Bool {
  list.size == max(Int(span.end) - Int(span.first), 0) and every at, traffic in list {
    Int(traffic.interval) == Int(span.first) + at
      and traffic.samples == @samples_at(customer, traffic.interval)
  }
}

// Returns none if the customer has no service in that month.
pub fn State.terms_in(self, customer: Str, month: YearMonth) -> Terms? {
  claim @has_terms(customer, month, result)

  // A proof can't follow `through` on a month, so this steps over any later contracts.
  for row in @contracts.all().under(customer).reversed() {
    invariant every dated: YearMonth {
      if dated <= month and @contracts.row((customer, dated)) is not none {
        _rest.rows_left().get((customer, dated)) is not none
      }
    }

    (_, from) = row.key()
    if from <= month {
      prove @is_in_force(customer, from, month)
      return row.value().terms
    }
  }

  none
}

// Returns each of the span's intervals in order, with whatever samples the customer has in it.
pub fn State.traffic_in(self, customer: Str, span: Span) -> List<Traffic> {
  claim @has_traffic(customer, span, result)

  var found =
    List.filled_by(span.size(), at => Traffic { interval: span.first + Interval(at), samples: [] })
  for row in @traffic.all().from((customer, span.first)).before((customer, span.end)) {
    invariant found.size == span.size()
    invariant every key: (Text, Interval) {
      if _rest.rows_left().get(key) is some(measured) {
        key.0 == customer and span.first <= key.1 < span.end and @traffic.row(key) == measured
      }
    }

    invariant every at, traffic in found {
      Int(traffic.interval) == Int(span.first) + at
        and (_rest.rows_left().get((customer, traffic.interval)) is not none
          or traffic.samples == @samples_at(customer, traffic.interval))
    }

    found[Int(row.key().1 - span.first)].samples = row.value().samples
  }

  found
}

// Returns the first of the span's intervals in which the customer has a saved sample.
pub fn State.first_sampled(self, customer: Str, span: Span) -> Interval? {
  claim if result is some(found) {
    span.first <= found < span.end and @samples_at(customer, found).size > 0
  }

  claim every interval: Interval {
    if span.first <= interval < span.end and @samples_at(customer, interval).size > 0 {
      result is some(found) and found <= interval
    }
  }

  for row in @traffic.all().from((customer, span.first)).before((customer, span.end)) {
    invariant every interval: Interval {
      if span.first <= interval < span.end and @samples_at(customer, interval).size > 0 {
        _rest.rows_left().get((customer, interval)) is not none
      }
    }

    // A discard can leave a row with no samples.
    if not row.value().samples.is_empty() { return row.key().1 }
  }

  none
}

// Returns the state as it would be if this emergency were withdrawn.
pub fn State.without_emergency(self, id: Str) -> State {
  claim result.emergencies.row(id) is none and result.emergencies.differs_only_at(@emergencies, id)
  claim identical(result, State { ..self, emergencies: result.emergencies })

  var withdrawn = copy self
  withdrawn.emergencies.remove(id)
  withdrawn
}
