// Signing in. A handler's first parameter is one of the callers below, so handlers don't test a
// role themselves.
import codec
import error
import server/auth
import server/config
import server/http { SignedIn }
import server/verbs { NoDatabase }
import ./names { StationId }
import ./roles { Role }
import ./state { database }

pub data User { name: Text, role: Role }

// An admin's token comes from ADMIN_TOKENS, and everyone else's is a key that an admin issued.
pub fn sign_in(admins: config.Tokens, request: http.SignInRequest) -> auth.SignIn<User> {
  if auth.verify_token(request.bearer(), admins) is some(proof) {
    return auth.by_proof_lookup_with_id(
      proof,
      admin => :found(User { name: "admin:{admin.id}", role: :admin }, 0),
      user => user.name,
    )
  }

  auth.by_hash_with_id(
    request.bearer(),
    hash => {
      (id, key) = database.state().keys.find(it => it.hash, codec.hex(hash)) else return :unknown
      :found(User { name: "issued:{id}", role: key.role }, 0)
    },
    user => user.name,
  )
}

pub check Admin { pub by: SignedIn<User> }

pub Admin is verbs.Caller<User> {
  checks = ["admin"]
  fn admit(take by: SignedIn<User>, _given: (), edit _tx: NoDatabase) -> Admin {
    claim succeeds == (old by.id.role is :admin)

    if by.id.role is not :admin { fail error.forbidden() }
    Admin { by }
  }
}

// An engineer or an admin.
pub check Engineer { pub by: SignedIn<User> }

pub Engineer is verbs.Caller<User> {
  checks = ["engineer"]
  fn admit(take by: SignedIn<User>, _given: (), edit _tx: NoDatabase) -> Engineer {
    claim succeeds == (old by.id.role is :admin | :engineer)

    if not by.id.role.may_engineer() { fail error.forbidden() }
    Engineer { by }
  }
}

// A collector, which speaks only for its own station.
pub check Collector { pub by: SignedIn<User>, pub station: StationId }

pub Collector is verbs.Caller<User> {
  checks = ["collector"]
  fn admit(take by: SignedIn<User>, _given: (), edit _tx: NoDatabase) -> Collector {
    claim if old by.id.role is :collector(own) {
      succeeds and result.station == own.station
    } else {
      fails
    }

    :collector(at) = by.id.role else fail error.forbidden()
    Collector { station: at.station, by }
  }
}

// Someone who may see the account that the path's :customer names.
pub check Viewer { pub customer: Text }

pub data InAccount { customer: Text }

pub Viewer is verbs.Caller<User> {
  checks = ["may see the customer"]
  may_write = false
  fn admit(take by: SignedIn<User>, given: InAccount, edit _tx: NoDatabase) -> Viewer {
    claim succeeds == (old by.id.role).may_see(given.customer)
    claim if succeeds { result.customer == given.customer }

    // Someone else's account gets 404, as if it didn't exist.
    if not by.id.role.may_see(given.customer) { fail error.not_found() }
    Viewer { customer: given.customer }
  }
}
