// Who is calling. A handler's first parameter is one of the callers below.
import codec
import error
import server/auth
import server/config
import server/http { SignedIn }
import server/verbs { NoDatabase }
import ./roles { Role }
import ./state { database }

// The tokens that the operator gives the server.
pub type Credentials { administrators: config.Tokens, applications: config.Tokens }

pub fn Credentials.from_settings() -> Credentials {
  Credentials {
    administrators: config.tokens_from_env("ADMIN_TOKENS"),
    applications: config.tokens_from_env("APP_TOKENS"),
  }
}

pub fn Credentials.sign_in(self, request: http.SignInRequest) -> auth.SignIn<Text> {
  if auth.verify_token(request.bearer(), @administrators) is some(proof) {
    return sign_in_as(:administrator, proof.id, proof)
  }

  // Idempotency keys belong to an account, so the one application has one account, whatever its
  // tokens are called. The log takes a token's name from the proof.
  if auth.verify_token(request.bearer(), @applications) is some(proof) {
    return sign_in_as(:application, "", proof)
  }

  auth.by_hash(request.bearer(), hash => {
    token = database.state().tokens.get(codec.hex(hash)) else return :unknown
    :found(Role.reader.account(token.reader), Role.reader.number)
  })
}

fn sign_in_as(role: Role, name: Str, proof: auth.Proof) -> auth.SignIn<Text> {
  auth.by_proof_lookup(proof, _ => :found(role.account(name), role.number))
}

fn check_role(caller: SignedIn<Text>, role: Role) {
  claim succeeds == (caller.role == role.number)

  if caller.role != role.number { fail error.forbidden(code: "wrong_role") }
}

pub check Administrator { pub readonly caller: SignedIn<Text> }

pub Administrator is verbs.Caller<Text> {
  checks = ["administrator"]
  fn admit(take by: SignedIn<Text>, _given: (), edit _tx: NoDatabase) -> Administrator {
    check_role(by, :administrator)
    Administrator { caller: by }
  }
}

pub check Application { pub readonly caller: SignedIn<Text> }

pub Application is verbs.Caller<Text> {
  checks = ["application"]
  fn admit(take by: SignedIn<Text>, _given: (), edit _tx: NoDatabase) -> Application {
    check_role(by, :application)
    Application { caller: by }
  }
}

// `id` comes from the token alone, so no request can name another reader's inbox.
pub check Reader { pub readonly caller: SignedIn<Text>, pub readonly id: Text }

pub Reader is verbs.Caller<Text> {
  checks = ["reader"]
  fn admit(take by: SignedIn<Text>, _given: (), edit _tx: NoDatabase) -> Reader {
    check_role(by, :reader)
    id: Text = by.id.strip_prefix(Role.reader.account("")) else panic("sign_in adds the prefix")
    Reader { caller: by, id }
  }
}
