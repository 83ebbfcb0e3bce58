// What each kind of caller may do.
import json { Json }
import ./names { CustomerId, StationId }

pub data AtStation { station: StationId }
pub data OfCustomer { customer: CustomerId }

// In JSON, this is {"kind":"engineer"} or {"kind":"collector","station":"nassau"}.
pub type Role = admin | engineer | collector(AtStation) | customer(OfCustomer)
pub Role is Json { tag = :member("kind") }

pub fn Role.may_engineer(self) -> Bool { self is :admin | :engineer }

pub fn Role.may_see(self, customer: Str) -> Bool {
  // A customer sees only their own account, and a collector sees nobody's.
  claim if self is :customer(own) { result == (own.customer == customer) }
  claim if self is :collector(_) { not result }

  match self {
    :admin | :engineer => true
    :customer(own) => own.customer == customer
    :collector(_) => false
  }
}
