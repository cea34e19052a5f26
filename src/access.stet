// Who may call what. The owner, the router and the scripts each have a bearer token, so that
// nobody else on the family's network can spend the cap or falsify its usage.
import error
import settings
import server/auth
import server/config
import server/http { SignedIn }
import server/verbs

pub type Tokens { owner: config.Tokens, router: config.Tokens, script: config.Tokens }

pub fn tokens_from_env() -> Tokens {
  owner = config.token_from_env("OWNER_TOKEN", "owner")
  router = config.token_from_env("ROUTER_TOKEN", "router")
  script = config.token_from_env("SCRIPT_TOKEN", "script")
  if owner.overlaps(router) or owner.overlaps(script) or router.overlaps(script) {
    fail settings.invalid("OWNER_TOKEN, ROUTER_TOKEN and SCRIPT_TOKEN", "have to be different")
  }

  Tokens { owner, router, script }
}

pub fn Tokens.sign_in(self, request: http.SignInRequest) -> auth.SignIn<Text> {
  token = request.bearer()
  proof = auth.verify_token(token, @owner)
    else auth.verify_token(token, @router)
    else auth.verify_token(token, @script)
  auth.by_proof(proof, 0)
}

pub check Owner { pub caller: SignedIn<Text> }

pub Owner is verbs.Caller<Text> {
  checks = ["owner"]
  fn admit(take by: SignedIn<Text>, _given: (), edit _tx: verbs.NoDatabase) -> Owner {
    if by.id != "owner" { fail error.forbidden() }
    Owner { caller: by }
  }
}

// The router, or the owner acting for it.
pub check Router { pub caller: SignedIn<Text> }

pub Router is verbs.Caller<Text> {
  checks = ["router or owner"]
  fn admit(take by: SignedIn<Text>, _given: (), edit _tx: verbs.NoDatabase) -> Router {
    if by.id != "router" and by.id != "owner" { fail error.forbidden() }
    Router { caller: by }
  }
}

// A script, or the owner acting for one.
pub check Script { pub caller: SignedIn<Text> }

pub Script is verbs.Caller<Text> {
  checks = ["script or owner"]
  fn admit(take by: SignedIn<Text>, _given: (), edit _tx: verbs.NoDatabase) -> Script {
    if by.id != "script" and by.id != "owner" { fail error.forbidden() }
    Script { caller: by }
  }
}
