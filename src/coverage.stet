// Whom an emergency is declared for.
import ./names { CustomerId, StationId }

// The stations that were hit, and the customers who were hit though they land elsewhere. Both are
// saved in order, so that lists with the same ids are equal.
pub data Scope { stations: List<StationId> = [], customers: List<CustomerId> = [] }
