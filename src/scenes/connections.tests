// What a client is told when a command is refused, and when its connection ends.
import tasks
import server/scenarios { checkpoint, close, send_sigterm, wait, write_bytes }
import ./client { sign_in }
import ./stage { marathon_planner, two_posts, with_server }

with scenarios

test "a refusal begins with the word that README.md gives it, and changes nothing" {
  with_server(() => {
    var ann = marathon_planner(two_posts)
    for (command, word) in [
      ("FLOAT water 0", "value"),
      ("ROUTE 5 plaza mill", "value"),
      ("ROUTE 1 plaza mill", "stale"),
      ("ROUTE 4 plaza atlantis", "map"),
      ("ROUTE 4 plaza plaza", "route"),
      ("REROUTE 4 market mill", "route"),
      ("REROUTE 4 mill school", "route"),
      ("REROUTE 4 bridge mill", "route"),
      ("REROUTE 4 quarry mill depot", "route"),
      ("REMOVE water", "missing"),
      ("ASSIGN mia{" mill".repeat(201)}", "limit"),
      ("BAR mill", "usage"),
      ("BAR mill abbey", "map"),
      ("BAR mill atlantis", "map"),
      ("UNBAR mill bridge", "missing"),
      ("UNBAR mill atlantis", "missing"),
      ("NEED x 10:00 11:00", "usage"),
      ("NEED x 10:00 11:00 mill bridge abbey", "usage"),
      ("NEED x 10:00 10:00 mill", "value"),
      ("NEED x 10:00 11:00 mill abbey", "map"),
      ("NEED x 10:00 11:00 mill mill", "map"),
      ("NEED x 10:00 11:00 atlantis", "map"),
      ("DROP x", "missing"),
    ] {
      expect ann.ask(command).starts_with("ERR {word} ") and ann.updates.is_empty()
    }

    expect sign_in("bo").rows == ann.rows
    expect ann.ask("ASSIGN mia{" mill".repeat(200)}") == "OK 5"
  })
}

test "a refusal has a sentence that says what's wrong" {
  with_server(() => {
    var ann = marathon_planner([])
    for (command, reply) in [
      ("REROUTE 1 mill bridge", "ERR stale the route changed in revision 2, so look at it again"),
      ("REROUTE 2 market mill", "ERR route say which of market#1 to market#2 you mean"),
      (
        "REROUTE 2 quarry mill depot",
        "ERR route the turnaround leaves from harbor, so move it first",
      ),
      ("PIN tea abbey pier 100", "ERR map no street joins abbey and pier"),
      ("PIN water plaza market 1801", "ERR map that's past the 1800 m from plaza to market"),
      ("UNBAR mill bridge", "ERR missing there's no bar between bridge and mill"),
      ("ASSIGN mia{" mill".repeat(201)}", "ERR limit there may be at most 200 junctions"),
    ] {
      expect ann.ask(command) == reply
    }
  })
}

test "a blank line or a slip keeps the connection, and an unknown command closes it" {
  with_server(() => {
    _ = sign_in("ann")
    reply = write_bytes("ann", "\r\nSTART\nEAT pears\nSTART 8:00\n", 1s)
    expect reply.bytes() == "ERR usage START hh:mm\nERR unknown that isn't a command\n"
    expect reply.is_closed()
  })
}

test "a command may have 128 KB, and no more" {
  with_server(() => {
    var ann = sign_in("ann")
    longest = "START 8:00".pad_end(131_072)
    expect ann.ask(longest) == "OK 1"

    reply = write_bytes("ann", "{longest} \n", 1s)
    expect reply.bytes() == "BYE that line is too long\n" and reply.is_closed()
    expect sign_in("bo").revision == 1
  })
}

test "each person may have 32 connections, and gets one back however it ends" {
  with_server(() => {
    name = each("ann", "mia")
    hello = "HELLO secret-token-of-{name}\n"
    replies = tasks.map_index(33, i => write_bytes("phone {i}", hello, 1s))
    expect replies.count(reply => reply.bytes().contains("OK {name} ")) == 32
    expect replies.count(reply => reply.bytes().starts_with("ERR limit") and reply.is_closed()) == 1
    for other in ["bo", "tom"] { _ = sign_in(other) }

    phone = if replies[0].is_closed() { "phone 1" } else { "phone 0" }
    if each(none, "EAT pears\n", "STA", "x".repeat(130 << 10)) is some(last_words) {
      _ = write_bytes(phone, last_words, 40s)
    } else {
      close(phone)
    }

    wait(1s)
    _ = sign_in(name, "new phone")
    expect write_bytes("one too many", hello, 1s).bytes().starts_with("ERR limit")
  })
}

test "a shutdown tells a listening client, and doesn't wait for it" {
  with_server(() => {
    _ = sign_in("mia")
    since = checkpoint()
    send_sigterm()
    expect since.exit_codes() == [0]
    expect checkpoint().at - since.at < 3000
    expect write_bytes("mia", "", 1s).bytes() == "BYE the server is stopping\n"
  })
}
