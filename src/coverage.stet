// Whom an emergency covers, and which of their intervals it excuses.
part proofs/coverage_lemmas

import time { YearMonth }
import ./intervals { Interval, Span }
import ./names { CustomerId, StationId }
import ./state { Emergency, MonthOfService, State }
import ./traffic { reaches, stations_in, Period, Traffic }

// The stations that were hit, and the customers who were hit though they land elsewhere. Both are
// saved in order, so that lists with the same ids are equal.
pub data Scope { stations: List<StationId> = [], customers: List<CustomerId> = [] }

pub fn Scope.is_everyone(self) -> Bool {
  claim result == (@stations.size + @customers.size == 0)

  @stations.is_empty() and @customers.is_empty()
}

// A month that was closed by a release in which samples gave no cover has to keep its bills, so
// they still give none in it.
pub fn samples_give_cover(state: State, month: YearMonth) -> Bool {
  // In a new store, or one that such a release left, they do in just the open months. A rule keeps
  // it to those months from then on.
  claim if state.without_sample_cover is none { result == not state.is_closed(month) }

  not (state.last_month_without_sample_cover() is some(last) and month <= last)
}

// This is the whole rule, in the claims' own words. A saved sample from a station that was hit
// gives cover too, so that correcting the terms can't take it away.
pub spec fn is_covered(state: State, scope: Scope, service: MonthOfService) -> Bool {
  opaque
  is_covered_without_samples(scope, service)
    or samples_give_cover(state, service.month) and any station in scope.stations {
      state.has_sample_at_station(service.customer, service.month, station)
    }
}

// Both lists are empty, or the customer is named, or their terms list a station that is.
spec fn is_covered_without_samples(scope: Scope, service: MonthOfService) -> Bool {
  scope.stations.size + scope.customers.size == 0
    or (any named in scope.customers { named == service.customer })
    or any station in scope.stations { service.terms.stations.has(station) }
}

// Whom this emergency is for, if it reaches the interval.
pub spec fn scope_at(state: State, id: Str, interval: Interval) -> Scope? {
  emergency = try state.emergencies.row(id)
  if reaches(emergency.period, interval) { emergency.scope } else { none }
}

// Some emergency both covers the customer and reaches the interval.
pub spec fn is_excused(state: State, service: MonthOfService, interval: Interval) -> Bool {
  any id: Text {
    scope_at(state, id, interval) is some(scope) and is_covered(state, scope, service)
  }
}

// The times of the emergencies that cover the customer.
pub spec fn emergency_times(state: State, service: MonthOfService) -> [Period] {
  state.emergencies.entries()
    .filter(((_, emergency)) => is_covered(state, emergency.scope, service))
    .map(((_, emergency)) => emergency.period)
}

// Within the span, these periods excuse just what the saved emergencies do for the customer.
pub spec fn has_excuses(
  state: State,
  service: MonthOfService,
  span: Span,
  periods: [Period],
) -> Bool {
  every interval: Interval {
    if span.first <= interval < span.end {
      is_excused(state, service, interval) == any period in periods { reaches(period, interval) }
    }
  }
}

// Returns whether an emergency with this scope covers the customer.
pub fn covers(state: State, scope: Scope, service: MonthOfService) -> Bool {
  claim result == is_covered(state, scope, service)

  if not needs_samples(state, scope, service) { return scope.covers_without_samples(service) }
  scope.has_any_station(read_sampled_stations(state, service.customer, service.month))
}

// Returns the times of the emergencies that excuse any of the span's intervals for the customer.
// The span is in their month. If you have that month's traffic, `excuses_in_month` is faster.
pub fn excuses_in(state: State, service: MonthOfService, span: Span) -> List<Period> {
  claim has_excuses(state, service, span, result)
  claim result == emergency_times(state, service).filter(period => period.touches(span))

  touching = emergencies_touching(state, span)
  sampled = if touching.any(each => needs_samples(state, each.scope, service)) {
    read_sampled_stations(state, service.customer, service.month)
  } else {
    Set<StationId>()
  }

  covering = those_covering(touching, service, sampled)
  proof samples_settle_cover(state, service, touching, sampled)
  proof covering_are_the_excuses(state, service, span, touching, covering)
  covering.map(emergency => emergency.period)
}

// Returns the times of the emergencies that excuse any of the customer's month, given its traffic.
pub fn excuses_in_month(state: State, service: MonthOfService, traffic: [Traffic]) -> List<Period> {
  proved require state.has_traffic(service.customer, intervals.of_month(service.month), traffic)

  claim has_excuses(state, service, intervals.of_month(service.month), result)
  claim result == emergency_times(state, service)
    .filter(period => period.touches(intervals.of_month(service.month)))

  span = intervals.of_month(service.month)
  touching = emergencies_touching(state, span)
  sampled = if touching.any(each => needs_samples(state, each.scope, service)) {
    stations_in(traffic)
  } else {
    Set<StationId>()
  }

  covering = those_covering(touching, service, sampled)
  proof traffic_has_the_samples(state, service.customer, service.month, traffic)
  proof samples_settle_cover(state, service, touching, sampled)
  proof covering_are_the_excuses(state, service, span, touching, covering)
  covering.map(emergency => emergency.period)
}

fn emergencies_touching(state: State, span: Span) -> List<Emergency> {
  claim result == saved_emergencies(state).filter(emergency => emergency.period.touches(span))
  claim omits_none_reaching(state, span, result)

  saved = state.emergencies.all().to_list()
  saved.map(((_, emergency)) => emergency).filter(emergency => emergency.period.touches(span))
}

// Returns whether only the customer's samples can tell if they're covered. Going through a month of
// those is slow, so ask this first.
fn needs_samples(state: State, scope: Scope, service: MonthOfService) -> Bool {
  samples_give_cover(state, service.month)
    and not scope.stations.is_empty()
    and not scope.covers_without_samples(service)
}

// Returns the stations from which the customer has a saved sample in the month.
fn read_sampled_stations(state: State, customer: Str, month: YearMonth) -> Set<StationId> {
  claim every station: StationId {
    result.has(station) == state.has_sample_at_station(customer, month, station)
  }

  traffic = state.traffic_in(customer, intervals.of_month(month))
  proof traffic_has_the_samples(state, customer, month, traffic)
  stations_in(traffic)
}

// `sampled` has the stations whose samples give the customer cover. It can be left empty if none of
// the emergencies needs samples.
fn those_covering(
  emergencies: [Emergency],
  service: MonthOfService,
  sampled: Set<StationId>,
) -> List<Emergency> {
  emergencies.filter(each => {
    each.scope.covers_without_samples(service) or each.scope.has_any_station(sampled)
  })
}

fn Scope.covers_without_samples(self, service: MonthOfService) -> Bool {
  claim result == is_covered_without_samples(self, service)

  if @is_everyone() { return true }
  @customers.any(named => named == service.customer)
    or service.terms.stations.any(station => @stations.has(station))
}

fn Scope.has_any_station(self, stations: Set<StationId>) -> Bool {
  @stations.any(station => stations.has(station))
}
