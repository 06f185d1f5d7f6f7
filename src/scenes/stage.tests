// What the scenes in this folder share. A scene runs the real main on a simulated network, disk and
// clock.
import server/scenarios
import ../main
import ../seaford { add_turnaround, draw_loop }
import ./client { Client, sign_in }

// Ann and Bo are organizers, and Mia and Tom are marshals.
pub const settings: [Str] = [
  "--listen",
  "127.0.0.1:8090",
  "--map",
  "seaford.map",
  "ORGANIZERS=ann:secret-token-of-ann,bo:secret-token-of-bo",
  "MARSHALS=mia:secret-token-of-mia,tom:secret-token-of-tom",
]

pub fn with_server(scenario: fn()) {
  scenarios.run(main.main, settings: settings, files: [("seaford.map", seaford.map)], scenario)
}

// Returns Ann, who has planned the sample marathon up to revision 4.
pub fn plan_marathon() -> Client {
  marathon_after(["ASSIGN mia mill school bridge", "ASSIGN tom depot"])
}

// Returns Ann, who has made these changes to revision 2, which is the loop and its turnaround.
pub fn marathon_after(commands: [Str]) -> Client {
  var ann = sign_in("ann")
  for command in [draw_loop, add_turnaround] + commands {
    expect ann.ask(command).starts_with("OK")
  }

  ann
}

pub fn is_private(key: Str) -> Bool {
  ["junction/", "street/", "post/", "vacant/", "barred/", "need/", "starts"].any(
    prefix => key.starts_with(prefix)
  )
}
