// Why a request was refused. A refused request changes nothing.
pub type Refusal =
  | unknown_command
  | usage(form: Text)
  | bad_value(expected: Text)
  | not_signed_in
  | wrong_token
  | too_many_tries
  | not_an_organizer
  | too_many(limit: Int, things: Text)
  | no_junction(Text)
  | no_way(from: Text, to: Text)
  | goes_nowhere
  | stale(revision: Int)
  | future_revision
  | not_on_route(visit: Text)
  | ambiguous(junction: Text, visits: Int)
  | backward
  | no_route
  | bypasses_turnaround(junction: Text)
  | no_street(from: Text, to: Text)
  | past_street_end(from: Text, to: Text, meters: Int)
  | too_short_for_pin(from: Text, to: Text, offset: Int)
  | restores_bar(from: Text, to: Text)
  | no_station(Text)
  | no_marshal(Text)
  | no_bar(from: Text, to: Text)
  | no_need(Text)
  | nothing_to_undo

// The kind of refusal, for programs. README.md lists the words.
pub fn Refusal.word(self) -> Literal {
  match self {
    :unknown_command => "unknown"
    :usage(_) => "usage"
    :bad_value(_) | :future_revision => "value"
    :not_signed_in | :wrong_token | :too_many_tries | :not_an_organizer => "denied"
    :too_many(_, _) => "limit"
    :stale(_) => "stale"
    :no_junction(_) | :no_way(_, _) | :no_street(_, _) | :restores_bar(_, _) => "map"
    :past_street_end(_, _, _) | :too_short_for_pin(_, _, _) => "map"
    :no_route | :goes_nowhere | :not_on_route(_) | :ambiguous(_, _) | :backward => "route"
    :bypasses_turnaround(_) => "route"
    :no_station(_) | :no_marshal(_) | :no_bar(_, _) | :no_need(_) | :nothing_to_undo => "missing"
  }
}

// What's wrong, for people.
pub fn Refusal.sentence(self) -> Text {
  match self {
    :unknown_command => "that isn't a command"
    :usage(form) => form
    :bad_value(expected) => "expected {expected}"
    :not_signed_in => "begin with HELLO and your token"
    :wrong_token => "nobody has that token"
    :too_many_tries => "there were too many wrong tokens, so try again later"
    :not_an_organizer => "only an organizer may change the course"
    :too_many(limit, things) => "there may be at most {limit} {things}"
    :no_junction(junction) => "{junction} isn't on the map"
    :no_way(from, to) => "no streets lead from {from} to {to}"
    :goes_nowhere => "that wouldn't run along any street"
    :stale(revision) => "the route changed in revision {revision}, so look at it again"
    :future_revision => "there's no such revision yet"
    :not_on_route(visit) => "{visit} isn't on the route"
    :ambiguous(junction, visits) => "say which of {junction}#1 to {junction}#{visits} you mean"
    :backward => "a stretch can't end before it begins"
    :no_route => "draw a route first"
    :bypasses_turnaround(junction) => "the turnaround leaves from {junction}, so move it first"
    :no_street(from, to) => "no street joins {from} and {to}"
    :past_street_end(from, to, meters) => "that's past the {meters} m from {from} to {to}"
    :too_short_for_pin(from, to, offset) =>
      "the street from {from} to {to} is too short for its pin at {offset} m"
    :restores_bar(from, to) =>
      "that would bring back the barred street between {from} and {to}, so unbar it first"
    :no_station(name) => "there's no station called {name}"
    :no_marshal(name) => "there's no marshal called {name}"
    :no_bar(from, to) => "there's no bar between {from} and {to}"
    :no_need(name) => "there's no need called {name}"
    :nothing_to_undo => "there's no edit to undo"
  }
}
