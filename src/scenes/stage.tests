// What the scenes in this folder share. A scene runs the real main on a simulated network, disk and
// clock.
import server/scenarios { start, write_file }
import ../main
import ../seaford { add_turnaround, draw_loop }
import ./client { Client, sign_in }

// Ann and Bo are organizers, and Mia and Tom are marshals.
const settings: [Str] = [
  "--listen",
  "127.0.0.1:8090",
  "--map",
  "seaford.map",
  "ORGANIZERS=ann:secret-token-of-ann,bo:secret-token-of-bo",
  "MARSHALS=mia:secret-token-of-mia,tom:secret-token-of-tom",
]

pub fn with_server(scenario: fn()) { with_server_on(seaford.map, scenario) }

pub fn with_server_on(map: [u8], scenario: fn()) {
  scenarios.run(main.main, settings: settings, files: [("seaford.map", map)], scenario)
}

pub fn restart_with(map: [u8]) {
  write_file("seaford.map", map)
  start([])
}

// These take the marathon to revision 4.
pub const two_posts: [Str] = ["ASSIGN mia mill school bridge", "ASSIGN tom depot"]

// Returns Ann, who has drawn the loop and its turnaround as revisions 1 and 2, and then given these
// commands.
pub fn marathon_planner(commands: [Str]) -> Client {
  var ann = sign_in("ann")
  for command in [draw_loop, add_turnaround] + commands {
    expect ann.ask(command).starts_with("OK")
  }

  ann
}

pub fn is_private(key: Str) -> Bool {
  ["junction/", "street/", "post/", "vacant/", "barred/", "need/", "starts"].any(
    prefix => key.starts_with(prefix)
  )
}
