// Who may do what. A handler's first parameter is one of the callers below, and handlers don't test
// a role themselves.
import error
import server/auth
import server/config
import server/http { SignedIn }
import server/verbs { NoDatabase }

const admin_role = 1

pub fn sign_in(admins: config.Tokens, request: http.SignInRequest) -> auth.SignIn<Text> {
  auth.by_proof(auth.verify_token(request.bearer(), admins), admin_role)
}

// Someone with a token from ADMIN_TOKENS.
pub check Admin { pub by: SignedIn<Text> }

pub Admin is verbs.Caller<Text> {
  checks = ["admin"]
  fn admit(take by: SignedIn<Text>, _given: (), edit _tx: NoDatabase) -> Admin {
    if by.role != admin_role { fail error.forbidden() }
    Admin { by }
  }
}
