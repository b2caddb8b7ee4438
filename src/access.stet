// Who is calling, and in which role.
import json { Json }
import settings
import server/auth
import server/config
import server/http
import server/verbs

// `rank` is the server library's number for the role.
pub table Role | rank: Int {
  keeper       | 1
  supervisor   | 2
}

pub Role is Json

// A caller with a supervisor's rank. Don't make them the library's staff, whose changes are saved
// even when the store is full: they'd be granted doors while check-ins were being turned away.
pub type Supervisor = verbs.HasRole<Text, 2>

pub fn Role.of_rank(rank: Int) -> Role {
  Role.all.first_where(role => role.rank == rank) else panic("sign-in only gives a Role's rank")
}

pub type Tokens { keepers: config.Tokens, supervisors: config.Tokens }

// Each of the two settings is a list of name:token pairs.
pub fn Tokens.from_settings() -> Tokens {
  keepers = read_tokens("KEEPER_TOKENS")
  supervisors = read_tokens("SUPERVISOR_TOKENS")
  if keepers.overlaps(supervisors) {
    fail settings.invalid("KEEPER_TOKENS", "has a token that's also in SUPERVISOR_TOKENS")
  }

  Tokens { keepers, supervisors }
}

// A supervisor checks someone out by putting their name in a path, where a part such as .. or ..;x
// would be refused.
fn read_tokens(setting: Literal) -> config.Tokens {
  tokens = config.tokens_from_env(setting)
  for name in tokens.names() {
    if name.starts_with(".") or ["/.", `\.`, ";."].any(start => name.contains(start)) {
      fail settings.invalid(
        setting,
        "has a name with a dot at its start, or after a slash or a semicolon",
      )
    }
  }

  tokens
}

pub fn Tokens.sign_in(self, request: http.SignInRequest) -> auth.SignIn<Text> {
  // A caller gets the name that their token has, and the role of the list that it's in.
  claim if result is :known(known) {
    any auth.verify_token(_, list) returned some(proof) {
      known.caller_id == proof.id
        and ((known.role == Role.supervisor.rank and identical(list, @supervisors))
          or (known.role == Role.keeper.rank and identical(list, @keepers)))
    }
  }

  if auth.verify_token(request.bearer(), @supervisors) is some(proof) {
    return auth.by_proof(proof, Role.supervisor.rank)
  }

  auth.by_proof(auth.verify_token(request.bearer(), @keepers), Role.keeper.rank)
}
