// Reads a client's line as a change to the plan. README.md lists the commands.
import ./names { Name }
import ./needs { Need }
import ./plan { Change, Distance }
import ./refusal { Refusal }
import ./schedule { Margin, Margins, Pace, Paces, TimeOfDay }
import ./streets { Junction, Place, Visit }

table usage(command: Str) -> Str? {
  "START"      => "START hh:mm"
  "PACES"      => "PACES fastest slowest"
  "MARGINS"    => "MARGINS before after"
  "ROUTE"      => "ROUTE revision start [via...] finish"
  "REROUTE"    => "REROUTE revision from [via...] to"
  "TURNAROUND" => "TURNAROUND revision base [via...] end, or TURNAROUND revision OFF"
  "UNDO"       => "UNDO revision"
  "PIN"        => "PIN station from to meters"
  "FLOAT"      => "FLOAT station distance"
  "REMOVE"     => "REMOVE station"
  "ASSIGN"     => "ASSIGN marshal [junction...]"
  "BAR"        => "BAR a b"
  "UNBAR"      => "UNBAR a b"
  "NEED"       => "NEED name from until a [b]"
  "DROP"       => "DROP name"
  else         => none
}

// Returns the token in a connection's first line.
pub fn parse_hello(line: [u8]) -> Text {
  text = line.utf8() else fail Refusal.not_signed_in
  ["HELLO", token] = text.words().list() else fail Refusal.not_signed_in
  token
}

pub fn parse(line: [u8]) -> Change {
  text = line.utf8() else fail Refusal.unknown_command
  words = text.words().list()
  match words {
    ["START", time] => :set_start(parse_time(time))
    ["PACES", fastest, slowest] => :set_paces(parse_paces(fastest, slowest))
    ["MARGINS", before, after] => {
      :set_margins(Margins { before: parse_margin(before), after: parse_margin(after) })
    }
    ["ROUTE", seen, _, _, ..] => :edit_route(parse_number(seen), :draw(parse_names(words[2..])))
    ["REROUTE", seen, from, .., to] => {
      via = parse_names(words[3..words.size - 1])
      :edit_route(parse_number(seen), :reroute(parse_visit(from), via, parse_visit(to)))
    }
    ["TURNAROUND", seen, "OFF"] => :edit_route(parse_number(seen), :remove_turnaround)
    ["TURNAROUND", seen, base, _, ..] => {
      :edit_route(parse_number(seen), :set_turnaround(parse_visit(base), parse_names(words[3..])))
    }
    ["UNDO", seen] => :edit_route(parse_number(seen), :undo)
    ["PIN", name, from, to, offset] => {
      :edit_station(parse_name(name), :pin(parse_name(from), parse_name(to), parse_number(offset)))
    }
    ["FLOAT", name, distance] => :edit_station(parse_name(name), :float(parse_distance(distance)))
    ["REMOVE", name] => :edit_station(parse_name(name), :remove)
    ["ASSIGN", marshal, ..] => :assign(parse_name(marshal), parse_names(words[2..]))
    ["BAR", one, other] => :bar(parse_ends(one, other))
    ["UNBAR", one, other] => :unbar(parse_ends(one, other))
    ["NEED", name, from, until, junction] => {
      :put_need(parse_name(name), parse_need(from, until, :junction(parse_name(junction))))
    }
    ["NEED", name, from, until, one, other] => {
      :put_need(parse_name(name), parse_need(from, until, :street(parse_ends(one, other))))
    }
    ["DROP", name] => :drop_need(parse_name(name))
    [command, ..] => fail Refusal.usage(usage(command) else fail Refusal.unknown_command)
    [] => fail Refusal.unknown_command
  }
}

fn parse_name(word: Str) -> Name { Name.of(word) else fail Refusal.bad_value(names.description) }

fn parse_names(words: [Str]) -> List<Name> { words.map(word => parse_name(word)) }

fn parse_ends(one: Str, other: Str) -> (Junction, Junction) {
  streets.in_order(parse_name(one), parse_name(other))
}

// Reads "mill", or "mill#2" for the route's second visit there.
fn parse_visit(word: Str) -> Visit {
  (junction, number) = word.cut('#')
  Visit { junction: parse_name(junction), number: number.map(digits => parse_number(digits)) }
}

// Reads "2:50" as 170, whether that's hours and minutes or minutes and seconds.
fn parse_sixtieths(word: Str) -> Int? {
  (left, rest) = word.cut(':')
  right = try rest
  whole = try left.parse_digits(10)
  sixtieths = try right.parse_digits(10)
  if right.size == 2 and whole < 60 and sixtieths < 60 { Int(whole * 60 + sixtieths) } else { none }
}

fn parse_time(word: Str) -> TimeOfDay {
  if parse_sixtieths(word) is some(minutes) and TimeOfDay.of(minutes * 60) is some(time) {
    return time
  }

  fail Refusal.bad_value("a time from 00:00 to 23:59")
}

fn parse_need(first: Str, second: Str, place: Place) -> Need {
  from = parse_time(first)
  until = parse_time(second)
  if from >= until {
    fail Refusal.bad_value("an earlier time and then a later one")
  }

  Need { place, from, until }
}

fn parse_pace(word: Str) -> Pace {
  if parse_sixtieths(word) is some(seconds) and Pace.of(seconds) is some(pace) { return pace }
  fail Refusal.bad_value("a pace from 0:01 to 59:59")
}

fn parse_paces(first: Str, second: Str) -> Paces {
  fastest = parse_pace(first)
  slowest = parse_pace(second)
  if fastest > slowest { fail Refusal.bad_value("the faster pace first") }
  Paces { fastest, slowest }
}

fn parse_margin(word: Str) -> Margin {
  Margin.of(parse_number(word)) else fail Refusal.bad_value("at most 1440 minutes")
}

fn parse_distance(word: Str) -> Distance {
  Distance.of(parse_number(word)) else fail Refusal.bad_value("a distance of at least 1 m")
}

fn parse_number(word: Str) -> Size {
  if word.parse_digits(10) is some(digits) and Size.of(digits) is some(number) { return number }
  fail Refusal.bad_value("a whole number")
}
