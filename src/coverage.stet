// Whom an emergency covers, and which of their intervals it excuses.
part proofs/coverage_lemmas

import time { YearMonth }
import ./intervals { Interval, Span }
import ./names { CustomerId, StationId }
import ./pricing { Terms }
import ./state { Emergency, State }
import ./traffic { reaches, stations_in, Period, Traffic }

// The stations that were hit, and the customers who were hit though they land elsewhere. Both are
// saved in order, so that lists with the same ids are equal.
pub data Scope { stations: List<StationId> = [], customers: List<CustomerId> = [] }

pub fn Scope.is_everyone(self) -> Bool {
  claim result == (@stations.size + @customers.size == 0)

  @stations.is_empty() and @customers.is_empty()
}

// They don't in a month that was closed before they did, whose bills have to stay as they were.
pub fn samples_give_cover(state: State, month: YearMonth) -> Bool {
  // In a new store, or one that such a release left, they do in just the open months. A rule keeps
  // it to those months from then on.
  claim if state.without_sample_cover is none { result == not state.is_closed(month) }

  not (state.last_month_without_sample_cover() is some(last) and month <= last)
}

// This is the whole rule, in the claims' own words. A saved sample from a station that was hit
// gives cover too, so that correcting the terms can't take it away.
pub spec fn is_covered(
  state: State,
  scope: Scope,
  customer: Str,
  month: YearMonth,
  terms: Terms,
) -> Bool {
  opaque
  is_covered_without_samples(scope, customer, terms)
    or samples_give_cover(state, month)
      and any station in scope.stations { state.has_sample_from(customer, month, station) }
}

// Both lists are empty, or the customer is named, or their terms list a station that is.
spec fn is_covered_without_samples(scope: Scope, customer: Str, terms: Terms) -> Bool {
  scope.stations.size + scope.customers.size == 0
    or (any named in scope.customers { named == customer })
    or any station in scope.stations { terms.stations.has(station) }
}

// Whom this emergency is for, if it reaches the interval.
pub spec fn scope_at(state: State, id: Str, interval: Interval) -> Scope? {
  emergency = try state.emergencies.row(id)
  if reaches(emergency.period, interval) { emergency.scope } else { none }
}

// Some emergency both covers the customer and reaches the interval.
pub spec fn is_excused(
  state: State,
  customer: Str,
  month: YearMonth,
  terms: Terms,
  interval: Interval,
) -> Bool {
  any id: Text {
    scope_at(state, id, interval) is some(scope)
      and is_covered(state, scope, customer, month, terms)
  }
}

// The times of the emergencies that cover the customer.
pub spec fn emergency_times(
  state: State,
  customer: Str,
  month: YearMonth,
  terms: Terms,
) -> [Period] {
  state.emergencies.entries()
    .filter(((_, emergency)) => is_covered(state, emergency.scope, customer, month, terms))
    .map(((_, emergency)) => emergency.period)
}

// Within the span, these periods excuse just what the saved emergencies do for the customer.
pub spec fn has_excuses(
  state: State,
  customer: Str,
  month: YearMonth,
  terms: Terms,
  span: Span,
  periods: [Period],
) -> Bool {
  every interval: Interval {
    if span.first <= interval < span.end {
      is_excused(state, customer, month, terms, interval)
        == any period in periods { reaches(period, interval) }
    }
  }
}

// Returns whether an emergency with this scope covers the customer.
pub fn covers(state: State, scope: Scope, customer: Str, month: YearMonth, terms: Terms) -> Bool {
  claim result == is_covered(state, scope, customer, month, terms)

  if not needs_samples(state, scope, customer, month, terms) {
    return scope.covers_without_samples(customer, terms)
  }

  scope.has_any_station(read_sampled_stations(state, customer, month))
}

// Returns the times of the emergencies that excuse any of the span's intervals for the customer.
// The span is in their month. If you have that month's traffic, `excuses_in_month` is faster.
pub fn excuses_in(
  state: State,
  customer: Str,
  month: YearMonth,
  terms: Terms,
  span: Span,
) -> List<Period> {
  claim has_excuses(state, customer, month, terms, span, result)
  claim result
    == emergency_times(state, customer, month, terms).filter(period => period.touches(span))

  touching = emergencies_touching(state, span)
  sampled = if touching.any(each => needs_samples(state, each.scope, customer, month, terms)) {
    read_sampled_stations(state, customer, month)
  } else {
    Set<StationId>()
  }

  covering = those_covering(touching, customer, terms, sampled)
  proof samples_settle_cover(state, customer, month, terms, touching, sampled)
  proof covering_are_the_excuses(state, customer, month, terms, span, touching, covering)
  covering.map(emergency => emergency.period)
}

// Returns the times of the emergencies that excuse any of the customer's month, given its traffic.
pub fn excuses_in_month(
  state: State,
  customer: Str,
  month: YearMonth,
  terms: Terms,
  traffic: [Traffic],
) -> List<Period> {
  proved require state.has_traffic(customer, intervals.of_month(month), traffic)

  claim has_excuses(state, customer, month, terms, intervals.of_month(month), result)
  claim result == emergency_times(state, customer, month, terms)
    .filter(period => period.touches(intervals.of_month(month)))

  span = intervals.of_month(month)
  touching = emergencies_touching(state, span)
  sampled = if touching.any(each => needs_samples(state, each.scope, customer, month, terms)) {
    stations_in(traffic)
  } else {
    Set<StationId>()
  }

  covering = those_covering(touching, customer, terms, sampled)
  proof traffic_has_the_samples(state, customer, month, traffic)
  proof samples_settle_cover(state, customer, month, terms, touching, sampled)
  proof covering_are_the_excuses(state, customer, month, terms, span, touching, covering)
  covering.map(emergency => emergency.period)
}

fn emergencies_touching(state: State, span: Span) -> List<Emergency> {
  claim result == saved_emergencies(state).filter(emergency => emergency.period.touches(span))
  claim omits_none_reaching(state, span, result)

  saved = state.emergencies.all().to_list()
  saved.map(((_, emergency)) => emergency).filter(emergency => emergency.period.touches(span))
}

// Returns whether only the customer's samples can tell if they're covered. Going through a month of
// those is slow, so ask this first.
fn needs_samples(
  state: State,
  scope: Scope,
  customer: Str,
  month: YearMonth,
  terms: Terms,
) -> Bool {
  samples_give_cover(state, month)
    and not scope.stations.is_empty()
    and not scope.covers_without_samples(customer, terms)
}

// Returns the stations from which the customer has a saved sample in the month.
fn read_sampled_stations(state: State, customer: Str, month: YearMonth) -> Set<StationId> {
  claim every station: StationId {
    result.has(station) == state.has_sample_from(customer, month, station)
  }

  traffic = state.traffic_in(customer, intervals.of_month(month))
  proof traffic_has_the_samples(state, customer, month, traffic)
  stations_in(traffic)
}

// `sampled` has the stations whose samples give the customer cover. It can be left empty if none of
// the emergencies needs samples.
fn those_covering(
  emergencies: [Emergency],
  customer: Str,
  terms: Terms,
  sampled: Set<StationId>,
) -> List<Emergency> {
  emergencies.filter(each => {
    each.scope.covers_without_samples(customer, terms) or each.scope.has_any_station(sampled)
  })
}

fn Scope.covers_without_samples(self, customer: Str, terms: Terms) -> Bool {
  claim result == is_covered_without_samples(self, customer, terms)

  if @is_everyone() { return true }
  @customers.any(named => named == customer)
    or terms.stations.any(station => @stations.has(station))
}

fn Scope.has_any_station(self, stations: Set<StationId>) -> Bool {
  @stations.any(station => stations.has(station))
}
