// These tests run the real main on a simulated network, disk and clock.
import tasks
import server/scenarios {
  power_loss, set_disk_fault, start, write_bytes, wait, checkpoint, send_sigterm,
}
import ./client { sign_in }
import ./seaford { draw_loop }

with scenarios

// Ann and Bo are organizers, and Mia and Tom are marshals.
const settings: [Str] = [
  "--listen",
  "127.0.0.1:8090",
  "--map",
  "seaford.map",
  "ORGANIZERS=ann:secret-token-of-ann,bo:secret-token-of-bo",
  "MARSHALS=mia:secret-token-of-mia,tom:secret-token-of-tom",
]

fn with_server(scenario: fn()) {
  scenarios.run(main, settings: settings, files: [("seaford.map", seaford.map)], scenario)
}

// ## Connections

test "a client has to begin with a known token" {
  with_server(() => {
    first_line = each("HELLO guess", "HELLO", "START 8:00")
    reply = write_bytes("stranger", "{first_line}\nSTART 8:00\n", 1s)
    expect reply.bytes().starts_with("ERR denied") and reply.is_closed()
    expect sign_in("ann").revision == 0
  })
}

test "a marshal can't change anything" {
  with_server(() => {
    var mia = sign_in("mia")
    expect mia.ask("START 8:00") == "ERR denied only an organizer may change the course"
    expect sign_in("ann").revision == 0
  })
}

test "a slip in a command keeps the connection, and a line that isn't a command closes it" {
  with_server(() => {
    _ = sign_in("ann")
    reply = write_bytes("ann", "START\nEAT pears\nSTART 8:00\n", 1s)
    expect reply.bytes() == "ERR usage START hh:mm\nERR unknown that isn't a command\n"
    expect reply.is_closed()
  })
}

test "a shutdown tells a listening client, and doesn't wait for it" {
  with_server(() => {
    _ = sign_in("mia")
    since = checkpoint()
    send_sigterm()
    expect since.exit_codes() == [0]
    expect checkpoint().at - since.at < 3000
    expect write_bytes("mia", "", 1s).bytes() == "BYE the server is stopping\n"
  })
}

// ## Mirrors

test "a client that has been silent for an hour is sent just the rows that change" {
  with_server(() => {
    var ann = sign_in("ann"), mia = sign_in("mia")
    expect mia.updates == ["SET start 09:00:00", "SET paces 2:50 9:00", "SET margins 15 10"]

    wait(1h, jumps: 5)
    expect ann.ask("PACES 3:00 10:05") == "OK 1"
    mia.listen()
    for client in [ann, mia] {
      expect client.updates == ["SET paces 3:00 10:05"] and client.revision == 1
    }
  })
}

test "when two organizers reroute at once, one is told to look again, and both see the winner" {
  with_server(() => {
    var clients = [sign_in("ann"), sign_in("bo")]
    expect clients[0].ask(draw_loop) == "OK 1"
    requests = ["REROUTE 1 bridge quarry", "REROUTE 1 abbey farm quarry"]
    simulate(only: [], () => tasks.each(edit clients, (i, client) => {
      _ = client.ask(requests[i])
    }))

    winner = clients.find_where(client => client.reply == "OK 2") else panic("neither won")
    expect clients[1 - winner].reply.starts_with("ERR stale")
    expect clients[0].rows == clients[1].rows
    expect clients[0].rows.get("length") == ["35300 short 6895", "42800 over 605"][winner]
  })
}

// ## Saving

test "a confirmed change survives a power failure" {
  with_server(() => {
    var ann = sign_in("ann")
    expect ann.ask(draw_loop) == "OK 1"
    power_loss()
    start([])
    bo = sign_in("bo")
    expect bo.rows == ann.rows and bo.revision == ann.revision
  })
}

test "nobody sees a change that couldn't be saved" {
  with_server(() => {
    var ann = sign_in("ann"), mia = sign_in("mia")
    set_disk_fault(:full)
    expect ann.ask("START 8:00").starts_with("ERR unsaved")
    mia.listen()
    expect ann.updates.is_empty() and mia.updates.is_empty()

    set_disk_fault(:ok)
    expect ann.ask("MARGINS 5 5") == "OK 1"
    expect ann.updates == ["SET margins 5 5"]
  })
}
