// Why a request was refused. A refused request changes nothing.
pub type Refusal =
  | unknown_command
  | usage(form: Text)
  | bad_value(expected: Text)
  | not_signed_in
  | wrong_token
  | too_many_tries
  | not_an_organizer
  | too_many(limit: Int, things: Text)
  | no_junction(Text)
  | no_way(from: Text, to: Text)
  | goes_nowhere
  | stale(changed_in: Int)
  | future_revision
  | not_on_route(visit: Text)
  | ambiguous(junction: Text, visits: Int)
  | backward
  | no_route
  | bypasses_turnaround(junction: Text)
  | no_street(from: Text, to: Text)
  | past_street_end(from: Text, to: Text, meters: Int)
  | too_short_for_pin(from: Text, to: Text, offset: Int)
  | restores_bar(from: Text, to: Text)
  | no_station(Text)
  | no_marshal(Text)
  | no_bar(from: Text, to: Text)
  | no_need(Text)
  | nothing_to_undo

// One word for programs, and then a sentence for people.
pub fn Refusal.explain(self) -> Text {
  match self {
    :unknown_command => "unknown that isn't a command"
    :usage(form) => "usage {form}"
    :bad_value(expected) => "value expected {expected}"
    :not_signed_in => "denied begin with HELLO and your token"
    :wrong_token => "denied nobody has that token"
    :too_many_tries => "denied there were too many wrong tokens, so try again later"
    :not_an_organizer => "denied only an organizer may change the course"
    :too_many(limit, things) => "limit there may be at most {limit} {things}"
    :no_junction(junction) => "map {junction} isn't on the map"
    :no_way(from, to) => "map no streets lead from {from} to {to}"
    :goes_nowhere => "route that wouldn't run along any street"
    :stale(changed_in) => "stale the route changed in revision {changed_in}, so look at it again"
    :future_revision => "value there's no such revision yet"
    :not_on_route(visit) => "route {visit} isn't on the route"
    :ambiguous(junction, visits) =>
      "route say which of {junction}#1 to {junction}#{visits} you mean"
    :backward => "route a stretch can't end before it begins"
    :no_route => "route draw a route first"
    :bypasses_turnaround(junction) =>
      "route the turnaround leaves from {junction}, so move it first"
    :no_street(from, to) => "map no street joins {from} and {to}"
    :past_street_end(from, to, meters) => "map that's past the {meters} m from {from} to {to}"
    :too_short_for_pin(from, to, offset) =>
      "map the street from {from} to {to} is too short for its pin at {offset} m"
    :restores_bar(from, to) =>
      "map that would bring back the barred street between {from} and {to}, so unbar it first"
    :no_station(name) => "missing there's no station called {name}"
    :no_marshal(name) => "missing there's no marshal called {name}"
    :no_bar(from, to) => "missing there's no bar between {from} and {to}"
    :no_need(name) => "missing there's no need called {name}"
    :nothing_to_undo => "missing there's no edit to undo"
  }
}

pub fn Refusal.sentence(self) -> Text {
  @explain().cut(' ').1 else panic("a sentence follows the word")
}
