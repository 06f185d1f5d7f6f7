// These tests run the real main on a simulated network, disk and clock.
import server/scenarios { power_loss, set_disk_fault, start, write_bytes }

with scenarios

fn with_server(scenario: fn()) {
  scenarios.run(main, settings: ["--listen", "127.0.0.1:8090"], scenario)
}

// Sends a line on the named connection, which stays open, and returns what arrives.
fn send(connection: Str, line: Str) -> Text {
  write_bytes(connection, "{line}\n", 10s).bytes().utf8_lossy()
}

test "a confirmed change survives a power failure" {
  with_server(() => {
    expect send("before", "START 8:00") == "OK 1\n"
    power_loss()
    start([])
    expect send("after", "MARGINS 5 5") == "OK 2\n"
  })
}

test "a slip in a command keeps the connection, and a line that isn't a command closes it" {
  with_server(() => {
    reply = write_bytes("ann", "START\nEAT pears\nSTART 8:00\n", 1s)
    expect reply.bytes() == "ERR usage START hh:mm\nERR unknown that isn't a command\n"
    expect reply.is_closed()
  })
}
