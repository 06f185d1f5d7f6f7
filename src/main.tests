// These tests run the real main on a simulated network, disk and clock.
import server/scenarios { power_loss, set_disk_fault, start, write_bytes }

with scenarios

// Ann and Bo are organizers, and Max and Mia are marshals.
const settings: [Str] = [
  "--listen",
  "127.0.0.1:8090",
  "ORGANIZERS=ann:secret-token-of-ann,bo:secret-token-of-bo",
  "MARSHALS=max:secret-token-of-max,mia:secret-token-of-mia",
]

fn with_server(scenario: fn()) { scenarios.run(main, settings: settings, scenario) }

// Sends a line on the named connection, which stays open, and returns what arrives.
fn send(connection: Str, line: Str) -> Text {
  write_bytes(connection, "{line}\n", 10s).bytes().utf8_lossy()
}

fn sign_in(name: Str) {
  expect send(name, "HELLO secret-token-of-{name}").starts_with("OK {name} ")
}

test "a client has to begin with a known token" {
  with_server(() => {
    first_line = each("HELLO guess", "HELLO", "START 8:00")
    reply = write_bytes("stranger", "{first_line}\nSTART 8:00\n", 1s)
    expect reply.bytes().starts_with("ERR denied") and reply.is_closed()

    sign_in("ann")
    expect send("ann", "START 8:00") == "OK 1\n"
  })
}

test "a marshal can't change anything" {
  with_server(() => {
    sign_in("max")
    expect send("max", "START 8:00") == "ERR denied only an organizer may change the course\n"
  })
}

test "a confirmed change survives a power failure" {
  with_server(() => {
    sign_in("ann")
    expect send("ann", "START 8:00") == "OK 1\n"
    power_loss()
    start([])
    sign_in("bo")
    expect send("bo", "MARGINS 5 5") == "OK 2\n"
  })
}

test "a slip in a command keeps the connection, and a line that isn't a command closes it" {
  with_server(() => {
    sign_in("ann")
    reply = write_bytes("ann", "START\nEAT pears\nSTART 8:00\n", 1s)
    expect reply.bytes() == "ERR usage START hh:mm\nERR unknown that isn't a command\n"
    expect reply.is_closed()
  })
}
