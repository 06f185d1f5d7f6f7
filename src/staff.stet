// Who may sign in. Names and tokens come from the environment when the server starts.
import net
import settings
import server/auth
import server/auth_throttle
import server/config
import ./names
import ./refusal { Refusal }

// Course planners, traffic staff and volunteer leads are all organizers. A marshal only reads.
pub type Role = organizer | marshal
pub data Member { name: Text, role: Role }
pub type Staff { organizers: config.Tokens, marshals: config.Tokens }

pub fn from_env() -> Staff {
  organizers = read_tokens("ORGANIZERS")
  marshals = if settings.has("MARSHALS") { read_tokens("MARSHALS") } else { config.empty_tokens() }
  if organizers.overlaps(marshals) {
    fail config.exit_error(2, "an organizer and a marshal have the same token")
  }

  Staff { organizers, marshals }
}

fn read_tokens(variable: Literal) -> config.Tokens {
  tokens = config.tokens_from_env(variable)

  // A bad name isn't shown, since it may be a token that was put first.
  if not tokens.names().all(name => names.is_name(name)) {
    fail config.exit_error(2, "each entry of {variable} has to begin with {names.description}")
  }

  tokens
}

pub fn Staff.has_marshal(self, name: Str) -> Bool { @marshals.has(name) }

// Both lists are searched in one try, so that a marshal's token doesn't count as a wrong guess.
pub fn Staff.sign_in(self, socket: net.Conn, token: Str) -> Member {
  origin = auth_throttle.from_conn(socket).unless_long_token_text(token)
  match auth_throttle.attempt(origin, () => @owner_of(token)) {
    :valid(member) => member
    :invalid => fail Refusal.wrong_token
    :try_later => fail Refusal.too_many_tries
  }
}

fn Staff.owner_of(self, token: Str) -> Member? {
  if auth.verify_token_text(token, @organizers) is some(owner) {
    return Member { name: owner.id, role: :organizer }
  }

  auth.verify_token_text(token, @marshals).map(owner => Member { name: owner.id, role: :marshal })
}
