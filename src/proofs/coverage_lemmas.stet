// The steps that the claims in src/coverage.stet rest on.
part of coverage

proof fn traffic_has_the_samples(state: State, customer: Str, month: YearMonth, list: [Traffic]) {
  require state.has_traffic(customer, intervals.of_month(month), list)

  claim every station: StationId {
    state.has_sample_at_station(customer, month, station) == any traffic in list {
      any sample in traffic.samples { sample.station == station }
    }
  }

  span = intervals.of_month(month)
  prove every interval: Interval {
    if span.first <= interval < span.end {
      list[Int(interval) - Int(span.first)].interval == interval
    }
  }
}

// The sampled stations have to be known only if some emergency needs them.
proof fn samples_settle_cover(
  state: State,
  service: MonthOfService,
  emergencies: [Emergency],
  sampled: Set<StationId>,
) {
  require every station: StationId {
    sampled.has(station)
      == (state.has_sample_at_station(service.customer, service.month, station)
        and any each in emergencies { needs_samples(state, each.scope, service) })
  }

  claim those_covering(emergencies, service, sampled)
    == emergencies.filter(each => is_covered(state, each.scope, service))

  prove every each in emergencies {
    is_covered(state, each.scope, service)
      == (each.scope.covers_without_samples(service) or each.scope.has_any_station(sampled))
  }
}

spec fn saved_emergencies(state: State) -> [Emergency] {
  state.emergencies.entries().map(((_, emergency)) => emergency)
}

// The list has every saved emergency that reaches one of the span's intervals.
spec fn omits_none_reaching(state: State, span: Span, list: [Emergency]) -> Bool {
  every interval: Interval {
    every each in saved_emergencies(state) {
      if span.first <= interval < span.end and reaches(each.period, interval) { list.has(each) }
    }
  }
}

proof fn covering_are_the_excuses(
  state: State,
  service: MonthOfService,
  span: Span,
  touching: [Emergency],
  covering: [Emergency],
) {
  require touching == saved_emergencies(state).filter(emergency => emergency.period.touches(span))
  require omits_none_reaching(state, span, touching)
  require covering == touching.filter(each => is_covered(state, each.scope, service))

  claim has_excuses(state, service, span, covering.map(emergency => emergency.period))
  claim covering.map(emergency => emergency.period)
    == emergency_times(state, service).filter(period => period.touches(span))

  filters_commute(state.emergencies.entries(), span, scope => is_covered(state, scope, service))
  times = emergency_times(state, service)
  found = covering.map(emergency => emergency.period)
  prove found == times.filter(period => period.touches(span))
  prove every period in found { times.has(period) }

  prove every interval: Interval {
    every period in times {
      if span.first <= interval < span.end and reaches(period, interval) { found.has(period) }
    }
  }

  times_are_the_excuses(state, service, times)
}

proof fn filters_commute(saved: [(Text, Emergency)], span: Span, is_kept: fn(Scope) -> Bool) {
  claim saved
      .map(((_, emergency)) => emergency)
      .filter(emergency => emergency.period.touches(span))
      .filter(emergency => is_kept(emergency.scope))
      .map(emergency => emergency.period)
    == saved
      .filter(((_, emergency)) => is_kept(emergency.scope))
      .map(((_, emergency)) => emergency.period)
      .filter(period => period.touches(span))

  if saved.size > 0 { filters_commute(saved[..saved.size - 1], span, is_kept) }
}

proof fn times_are_the_excuses(state: State, service: MonthOfService, times: [Period]) {
  require times == emergency_times(state, service)

  claim every interval: Interval {
    is_excused(state, service, interval) == any period in times { reaches(period, interval) }
  }
}
