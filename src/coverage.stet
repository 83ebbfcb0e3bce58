// Whom an emergency covers.
import ./names { CustomerId, StationId }
import ./pricing { Terms }

// The stations that were hit, and the customers who were hit though they land elsewhere. Both are
// saved in order, so that lists with the same ids are equal.
pub data Scope { stations: List<StationId> = [], customers: List<CustomerId> = [] }

pub fn Scope.is_everyone(self) -> Bool {
  claim result == (@stations.size + @customers.size == 0)

  @stations.is_empty() and @customers.is_empty()
}

// Returns whether the customer is covered in a month for which they have these terms, whatever
// their samples. Those can give cover too, so ask `State.covering` for the whole answer.
pub fn Scope.covers(self, customer: Str, terms: Terms) -> Bool {
  claim result == is_hit(self, customer, terms)

  if @is_everyone() { return true }
  @customers.any(named => named == customer)
    or terms.stations.any(station => @stations.has(station))
}

// Both lists are empty, or the customer is named, or their terms list a station that is.
pub spec fn is_hit(scope: Scope, customer: Str, terms: Terms) -> Bool {
  scope.stations.size + scope.customers.size == 0
    or (any named in scope.customers { named == customer })
    or any station in scope.stations { terms.stations.has(station) }
}
