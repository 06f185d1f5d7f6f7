// Runs the built server on real sockets, with a city-sized map, 200 marshals and the largest course
// that the limits allow. Then it kills the server, and checks that the course and its step back are
// still there.
import exec
import io
import net
import settings
import tasks

const marshal_count = 200
const grid_size = 200
const max_open_files = 512  // The server has room for fewer connections than this.
const patience = 60s        // A server that's silent for this long fails the script.

// A grid of 100 m blocks, and apart from it one very short street.
fn grid_map() -> Text {
  var map = "a b 5 Short Street\n"
  for x in 0..=grid_size {
    for y in 0..=grid_size {
      map.add("{x}-{y} {x + 1}-{y} 100 Street {y}\n{x}-{y} {x}-{y + 1} 100 Avenue {x}\n")
    }
  }

  map
}

fn start_server(port: net.Port) -> exec.Child {
  program = Env.get("PROGRAM") else panic("PROGRAM isn't set")
  marshals = List.filled_by(marshal_count, i => "m{i}:secret-token-of-m{i}").join(",")
  command = exec.any_program("env", [
    "ORGANIZERS=ann:secret-token-of-ann",
    "MARSHALS={marshals}",
    "sh",
    "-c",
    "ulimit -n {max_open_files} && exec \"$0\" \"$@\"",
    copy Str(program),
    "--listen=127.0.0.1:{port}",
    "--map=grid.map",
  ])
  :started(server) = exec.start(command, exec.Start { output: :pipe, error: :inherit })
    else panic("the server didn't start")
  first_output = tasks.limit_waits(patience, () => Exec.stream(server, :output)?.next())
  if first_output is none { panic("the server didn't listen") }
  server
}

// Nothing may follow `ending` until the script's next request, or the two could arrive together.
fn read_through(client: net.Conn, ending: Str) -> Text {
  var received = List<u8>()
  while not received.ends_with(ending) {
    chunk = tasks.limit_waits(patience, () => client.next()) else panic("the server hung up")
    if chunk.contains("ERR ") { panic("the server refused a request") }
    if chunk.contains("BYE ") { panic("the server turned a client away") }
    received.extend(chunk)
  }

  received.utf8_lossy()
}

// Waits until the member is signed in. Returns their connection, and all that it has received.
fn sign_in(port: net.Port, name: Str, role: Str) -> (net.Conn, Text) {
  client = net.connect("127.0.0.1", port)
  client.add("HELLO secret-token-of-{name}\n".bytes)
  received = read_through(client, "OK {name} {role}\n")
  (client, received)
}

// The only client who gives commands, so each has to be confirmed as the next revision.
type Organizer { connection: net.Conn, revision: Int = 0 }

// Returns all that arrives until the command is confirmed.
fn Organizer.change(edit self, command: Str) -> Text {
  @connection.add("{command}\n".bytes)
  @revision += 1
  read_through(@connection, "OK {@revision}\n")
}

fn check_marshals_follow_a_reroute(port: net.Port, edit ann: Organizer) {
  var marshals = List<net.Conn>()
  for i in 0..marshal_count {
    (marshal, first_rows) = sign_in(port, "m{i}", "marshal")
    if first_rows.contains("SET junction/") { panic("a marshal with no post got closing times") }
    marshals.push(marshal)
    _ = ann.change("ASSIGN m{i} {i}-0")
  }

  _ = ann.change("ROUTE {ann.revision} 0-0 200-0 200-190")
  _ = ann.change("TURNAROUND {ann.revision} 200-100 150-100")
  update = ann.change("REROUTE {ann.revision} 1-0 1-1 2-1 2-0")
  if not update.contains("SET cone 186-100 185-100 97.5\n") { panic("the cone didn't slide") }

  for i, marshal in marshals {
    received = read_through(marshal, "REV {ann.revision}\n")
    own = received.count("SET junction/{i}-0 ")
    if own == 0 or received.count("SET junction/") != own { panic("a marshal got the wrong times") }
  }
}

fn check_one_marshal_shuts_nobody_out(port: net.Port) {
  var held = List<net.Conn>()
  for _ in 0..max_open_files {
    client = net.connect("127.0.0.1", port)
    client.add("HELLO secret-token-of-m0\n".bytes)
    answer = tasks.limit_waits(patience, () => client.next()) else panic("the server hung up")
    if not answer.starts_with("SET ") { break }
    held.push(client)
  }

  held.push(sign_in(port, "ann", "organizer").0)
  held.push(sign_in(port, "m1", "marshal").0)

  // The server has let go of a connection once it closes its own side.
  for client in held {
    Net.shutdown(client)
    while tasks.limit_waits(patience, () => client.next()) is not none {}
  }
}

// Runners pass each of 200 stations 6,000 times.
fn plan_largest_course(edit ann: Organizer) {
  for i in 0..200 { _ = ann.change("PIN water-{i} a b 2") }

  draw_most_laps(edit ann)
}

fn draw_most_laps(edit ann: Organizer) {
  laps = " b a".repeat(1000)
  _ = ann.change("ROUTE {ann.revision} a{laps}")
  _ = ann.change("TURNAROUND {ann.revision} a#1{laps}")
}

// Adds 2,000 bars, which make ten walls with a gap at one end. Every marshal is then posted at a
// junction with 200 needs, which each clash with 3,001 closings.
fn plan_most_bars_and_needs(port: net.Port, edit ann: Organizer) {
  _ = ann.change("ROUTE {ann.revision} a b")
  last_edit = ann.revision  // None of the commands below makes this stale.

  var commands: List<Text> = ["START 0:01", "PACES 20:00 20:00", "MARGINS 0 0"]
  for i in 0..2_000 {
    commands.push("BAR {i / 200}-{i % 200} {i / 200 + 1}-{i % 200}")
  }

  for i in 0..marshal_count { commands.push("ASSIGN m{i} a") }
  for i in 0..200 { commands.push("NEED bus-{i} 0:00 23:59 a") }
  for command in commands { _ = ann.change(command) }

  if not ann.change("ROUTE {last_edit} 0-0 1-0").contains("SET length 40100 ") {
    panic("the route didn't go around the wall")
  }

  draw_most_laps(edit ann)
  (_, rows) = sign_in(port, "m7", "marshal")
  if rows.count(",10:01:00..10:01:00\n") != 201 { panic("a marshal didn't get every clash") }
}

fn main() {
  port = settings.port("PORT") else panic("PORT isn't set")
  io.save("grid.map", grid_map())
  server = start_server(port)
  var ann = Organizer { connection: sign_in(port, "ann", "organizer").0 }
  check_one_marshal_shuts_nobody_out(port)
  check_marshals_follow_a_reroute(port, edit ann)
  plan_largest_course(edit ann)
  plan_most_bars_and_needs(port, edit ann)
  _ = ann.change("ROUTE {ann.revision} a b")
  if not ann.change("UNDO {ann.revision}").contains("SET length 30000 short 12195\n") {
    panic("the undo didn't bring the largest course back")
  }

  draw_most_laps(edit ann)

  _ = exec.stop(server, :kill, 10s)
  restarted = start_server(port)
  (connection, rows) = sign_in(port, "ann", "organizer")
  ann.connection = connection
  if not rows.ends_with("REV {ann.revision}\nOK ann organizer\n")
      or not rows.contains("SET length 30000 short 12195\n")
      or rows.count("SET station/") != 200
      or rows.count("SET barred/") != 2_000
      or rows.count("SET need/") != 200 {
    panic("the course didn't survive the kill")
  }

  _ = ann.change("REROUTE {ann.revision} a#1 b#1")
  if not ann.change("UNDO {ann.revision}").contains("SET length 10000 short 32195\n") {
    panic("the step back didn't survive the kill, and an edit that changed nothing")
  }

  if exec.stop(restarted, :term, 10s) is not :exited(0) { panic("the server didn't stop cleanly") }
}
