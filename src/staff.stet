// Who may sign in. Names and tokens come from the environment when the server starts.
import net
import settings
import server/auth_throttle
import server/config
import ./names
import ./refusal { Refusal }

// Course planners, traffic staff and volunteer leads are all organizers. A marshal only reads.
pub type Role = organizer | marshal
pub data Member { name: Text, role: Role }
pub type Staff { organizers: config.Tokens, marshals: config.Tokens }

pub fn from_env() -> Staff {
  organizers = config.tokens_from_env("ORGANIZERS")
  marshals = if settings.has("MARSHALS") {
    config.tokens_from_env("MARSHALS")
  } else {
    config.empty_tokens()
  }

  if organizers.overlaps(marshals) {
    fail config.exit_error(2, "an organizer and a marshal have the same token")
  }

  for name in organizers.names() + marshals.names() {
    if not names.is_name(name) {
      fail config.exit_error(2, "{name} isn't {names.description}")
    }
  }

  Staff { organizers, marshals }
}

pub fn Staff.has_marshal(self, name: Str) -> Bool { @marshals.has(name) }

pub fn Staff.sign_in(self, socket: net.Conn, token: Str) -> Member {
  if owner_of(token, @organizers, socket) is some(name) { return Member { name, role: :organizer } }
  name = owner_of(token, @marshals, socket) else fail Refusal.wrong_token
  Member { name, role: :marshal }
}

fn owner_of(token: Str, tokens: config.Tokens, socket: net.Conn) -> Text? {
  match auth_throttle.verify_token_text(socket, token, tokens) {
    :valid(name) => name
    :invalid => none
    :try_later => fail Refusal.too_many_tries
  }
}
