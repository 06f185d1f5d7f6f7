// The sample town, for other tests.
import ./city
import ./plan { Plan }
import ./protocol

pub const map: [u8] = embed "../maps/seaford.map"

// It's 38,200 m, and begins and ends with High Street.
pub const draw_loop =
  "ROUTE 0 plaza market mill bridge abbey quarry harbor depot stadium market plaza"

// The spur is 3,000 m.
pub const add_turnaround = "TURNAROUND 1 harbor lighthouse"

// It adds 850 m, and goes by School Lane and Orchard Way in place of River Road.
pub const detour = "REROUTE 2 mill school bridge"

pub fn plan_after(commands: [Str]) -> Plan {
  town = city.parse(map.utf8_lossy())
  var planned = Plan()
  for command in commands { _ = planned.apply(protocol.parse(command), town) }

  planned
}
