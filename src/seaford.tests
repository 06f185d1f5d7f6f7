// The sample town, for other tests.
import ./city
import ./plan { Plan }
import ./protocol

pub const map: [u8] = embed "../maps/seaford.map"

// It's 38,200 m, and begins and ends with High Street.
pub const draw_loop =
  "ROUTE 0 plaza market mill bridge abbey quarry harbor depot stadium market plaza"

// The spur is 3,000 m.
pub const add_turnaround = "TURNAROUND 1 harbor lighthouse"

// It adds 850 m, and goes by School Lane and Orchard Way in place of River Road.
pub const detour = "REROUTE 2 mill school bridge"

pub fn plan_after(commands: [Str]) -> Plan {
  town = city.parse(map.utf8_lossy())
  var planned = Plan()
  for command in commands { _ = planned.apply(protocol.parse(command), town) }

  planned
}

// ## Edited maps

// A street is given by its name. A length is text, so that it can be a malformed one.
pub type MapEdit =
  | set_length(street: Text, meters: Text)
  | rename_street(street: Text, name: Text)
  | remove_street(street: Text)
  | rename_junction(junction: Text, name: Text)

// Returns the sample map after these edits. Every line keeps its number.
pub fn map_with(edits: [MapEdit]) -> Text {
  var edited = map.utf8_lossy()
  for how in edits {
    next = edited.split('\n').map(line => edited_line(line, how)).join("\n")
    if next == edited { panic("an edit names a street or a junction of the map") }
    edited = next
  }

  edited
}

fn edited_line(line: Str, how: MapEdit) -> Text {
  words = line.words().list()
  if words.is_empty() or words[0] == "#" { return line }
  (from, to, meters, name) = (words[0], words[1], words[2], words[3..].join(" "))
  match how {
    :set_length(street, new_meters) if street == name => "{from} {to} {new_meters} {name}"
    :rename_street(street, new_name) if street == name => "{from} {to} {meters} {new_name}"
    :remove_street(street) if street == name => ""
    :rename_junction(junction, new_name) if junction == from => "{new_name} {to} {meters} {name}"
    :rename_junction(junction, new_name) if junction == to => "{from} {new_name} {meters} {name}"
    else => line
  }
}
