// Who may sign in. Names and tokens come from the environment when the server starts.
import json
import net
import settings
import server/auth
import server/auth_throttle
import server/config
import ./names
import ./refusal { Refusal }

const min_token_size = 16

// Course planners, traffic staff and volunteer leads are all organizers. A marshal only reads.
pub type Role = organizer | marshal
pub data Member { name: Text, role: Role }

pub type Staff {
  organizers: config.Tokens,
  marshals: config.Tokens,
  pub readonly marshal_names: Set<Text>,
}

pub fn from_env() -> Staff {
  organizers = read_tokens("ORGANIZERS")
  marshals = if settings.has("MARSHALS") { read_tokens("MARSHALS") } else { config.empty_tokens() }
  if organizers.overlaps(marshals) {
    fail config.exit_error(2, "an organizer and a marshal have the same token")
  }

  Staff { organizers, marshals, marshal_names: Set.of(marshals.names()) }
}

// `config.Tokens` only keeps hashes, so the tokens are measured in the variable's own text.
fn read_tokens(variable: Literal) -> config.Tokens {
  if settings.secret(variable) is some(list) and find_slip(list.expose()) is some(slip) {
    // Neither half of the entry is shown, since either may be the token.
    fail config.exit_error(2, "each entry of {variable} {slip.rule()}")
  }

  config.tokens_from_env(variable)
}

type Slip = not_a_pair | short_token | bad_name | reversible

fn Slip.rule(self) -> LogLine {
  match self {
    :not_a_pair => "has to be name:token, with commas between entries"
    :short_token => "needs a token of at least {min_token_size} bytes that's longer than its name"
    :bad_name => "has to begin with {names.description}"
    :reversible => "mustn't also read as token:name, so use a token without a colon"
  }
}

// `tokens_from_env` also takes a JSON object that maps each token to its name.
fn find_slip(list: Str) -> Slip? {
  slips = if json.try_decode<Map<Text, Text>>(list) is some(owners) {
    owners.filter_map((token, name) => slip_in_pair(name, token))
  } else {
    list.split(',').filter_map(entry => slip_in_entry(entry))
  }

  slips.first()
}

fn slip_in_pair(name: Str, token: Str) -> Slip? {
  if token.size < min_token_size or token.size <= name.size { return :short_token }
  if names.is_name(name) { none } else { :bad_name }
}

fn slip_in_entry(entry: Str) -> Slip? {
  (name, some(token)) = entry.cut(':') else return :not_a_pair

  // If a token with a colon was put first, its own beginning would be taken for the name.
  is_reversible = entry.cut_last(':') is (first, some(last)) and slip_in_pair(last, first) is none
  slip_in_pair(name, token) else if is_reversible { :reversible } else { none }
}

// **An entry that's accepted is refused when it's written the other way round.**
pub proof fn entries_read_one_way(name: names.Name, token: Str, entry: Str, reversed: Str) {
  require entry == "{name}:{token}" and reversed == "{token}:{name}"

  claim if slip_in_entry(entry) is none { slip_in_entry(reversed) is not none }

  // Its token has to be long enough, and for one with no colon, that's all it takes.
  claim if slip_in_entry(entry) is none { token.size >= 16 and token.size > name.size }
  claim if token.size >= 16 and token.size > name.size and not token.has(':') {
    slip_in_entry(entry) is none
  }
}

pub fn Staff.has_marshal(self, name: Str) -> Bool { @marshal_names.has(name) }

// Both lists are searched in one try, so that a wrong guess only counts once.
pub fn Staff.sign_in(self, socket: net.Conn, token: Str) -> Member {
  origin = auth_throttle.from_conn(socket).unless_long_token_text(token)
  match auth_throttle.attempt(origin, () => @owner_of(token)) {
    :valid(member) => member
    :invalid => fail Refusal.wrong_token
    :try_later => fail Refusal.too_many_tries
  }
}

fn Staff.owner_of(self, token: Str) -> Member? {
  if auth.verify_token_text(token, @organizers) is some(owner) {
    return Member { name: owner.id, role: :organizer }
  }

  auth.verify_token_text(token, @marshals).map(owner => Member { name: owner.id, role: :marshal })
}
