// What the proofs know of a state, and of how one differs from another.
part of state

pub spec fn State.differs_only_in_traffic(self, other: State) -> Bool {
  identical(self, State { ..other, traffic: @traffic })
}

// It has every sample that was there `before`, and nothing but its samples has changed.
pub spec fn State.only_adds_samples_to(self, before: State) -> Bool {
  @differs_only_in_traffic(before) and every customer: Text {
    every interval: Interval {
      every sample in before.samples_at(customer, interval) {
        @samples_at(customer, interval).has(sample)
      }
    }
  }
}

// Each sample that wasn't there `before` is from a station in its customer's terms for its month.
pub spec fn State.adds_under_contract_to(self, before: State) -> Bool {
  every customer: Text {
    every interval: Interval {
      every sample in @samples_at(customer, interval) {
        before.samples_at(customer, interval).has(sample)
          or before.is_contracted(customer, interval, sample.station)
      }
    }
  }
}

spec fn State.is_contracted(self, customer: Str, interval: Interval, station: StationId) -> Bool {
  every month: YearMonth {
    if intervals.of_month(month).first <= interval < intervals.of_month(month).end {
      any terms: Terms {
        @has_terms(customer, month, terms) and terms.stations.has(station)
      }
    }
  }
}

pub spec fn State.is_aligned(self) -> Bool {
  every customer: Text {
    every interval: Interval {
      every sample in @samples_at(customer, interval) {
        intervals.nearest(sample.start) == interval
      }
    }
  }
}

// No discarded sample is among those that reports are made from.
pub spec fn State.omits_discarded(self) -> Bool {
  every customer: Text {
    every interval: Interval {
      every sample in @samples_at(customer, interval) { not @is_discarded(customer, sample) }
    }
  }
}

// All that a bill is made from is as it was `before`, in each month that was closed then.
pub spec fn State.keeps_closed_months(self, before: State) -> Bool {
  (if before.closed_through is some(month) { @is_closed(month) })
    and @last_month_without_sample_cover() == before.last_month_without_sample_cover()
    and (every id: Text {
      if before.customers.row(id) is not none { @customers.row(id) is not none }
    })
    and (every key: (Text, YearMonth) {
      if before.is_closed(key.1) { @contracts.row(key) == before.contracts.row(key) }
    })
    and (every key: (Text, Interval) {
      if not before.is_open(key.1) { @traffic.row(key) == before.traffic.row(key) }
    })
    and every id: Text {
      every interval: Interval {
        if not before.is_open(interval) {
          scope_at(self, id, interval) == scope_at(before, id, interval)
        }
      }
    }
}
