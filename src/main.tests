// These tests run the real main on a simulated network, disk and clock.
import fake_net
import net
import tasks
import server/scenarios {
  power_loss, set_disk_fault, start, write_bytes, write_file, run_command, wait, checkpoint,
  send_sigterm, close, kill,
}
import ./client { Client, sign_in }
import ./model { Marshal, Model, Node, Small, Step, Unit }
import ./seaford { add_turnaround, draw_loop }

with scenarios

// Ann and Bo are organizers, and Mia and Tom are marshals.
const settings: [Str] = [
  "--listen",
  "127.0.0.1:8090",
  "--map",
  "seaford.map",
  "ORGANIZERS=ann:secret-token-of-ann,bo:secret-token-of-bo",
  "MARSHALS=mia:secret-token-of-mia,tom:secret-token-of-tom",
]

fn with_server(scenario: fn()) {
  scenarios.run(main, settings: settings, files: [("seaford.map", seaford.map)], scenario)
}

// Returns Ann, who has planned the sample marathon up to revision 4.
fn plan_marathon() -> Client {
  marathon_after(["ASSIGN mia mill school bridge", "ASSIGN tom depot"])
}

// Returns Ann, who has made these changes to revision 2, which is the loop and its turnaround.
fn marathon_after(commands: [Str]) -> Client {
  var ann = sign_in("ann")
  for command in [draw_loop, add_turnaround] + commands {
    expect ann.ask(command).starts_with("OK")
  }

  ann
}

// ## Connections

test "a client has to begin with a known token" {
  with_server(() => {
    first_line = each("HELLO guess", "HELLO", "START 8:00")
    reply = write_bytes("stranger", "{first_line}\nSTART 8:00\n", 1s)
    expect reply.bytes().starts_with("ERR denied") and reply.is_closed()
    expect sign_in("ann").revision == 0
  })
}

// Returns the reply. Wrong tokens are only counted at a public address, and if they're short.
fn hello_from_outside(token: Str) -> Text {
  fake_net.at(fake_net.nth_address(1))  // The odd ones are public.
  socket = net.connect("127.0.0.1", scenarios.port)
  socket.add("HELLO {token}\n".bytes)
  Net.shutdown(socket)
  var received = List<u8>()
  while socket.next() is some(chunk) { received.extend(chunk) }

  received.utf8_lossy().lines().last() else panic("no reply came")
}

test "an address may guess 30 short tokens, and right ones neither count nor are locked out" {
  with_server(() => {
    name = each("ann", "mia")
    for _ in 0..40 {
      expect hello_from_outside("secret-token-of-{name}").starts_with("OK {name} ")
    }

    for _ in 0..30 {
      expect hello_from_outside("guess") == "ERR denied nobody has that token"
    }

    expect hello_from_outside("guess").contains("too many wrong tokens")
    expect hello_from_outside("secret-token-of-{name}").starts_with("OK {name} ")
  })
}

test "a marshal can't change anything" {
  with_server(() => {
    var mia = sign_in("mia")
    command =
      each("START 8:00", "BAR mill bridge", "UNBAR mill bridge", "NEED x 9:00 9:30 mill", "DROP x")
    expect mia.ask(command) == "ERR denied only an organizer may change the course"
    expect sign_in("ann").revision == 0
  })
}

test "a marshal who has an organizer's name is still only a marshal" {
  with_server(() => {
    _ = plan_marathon()
    send_sigterm()
    start(["MARSHALS=ann:secret-token-of-a-namesake"])
    var namesake = Client { connection: "namesake" }
    expect namesake.ask("HELLO secret-token-of-a-namesake") == "OK ann marshal"
    expect not namesake.rows.any((key, _) => is_private(key))
    expect namesake.ask("START 8:00").starts_with("ERR denied")
  })
}

test "the server doesn't start if a marshal's token would sign an organizer in" {
  with_server(() => {
    send_sigterm()
    since = checkpoint()
    start(["MARSHALS=mia:secret-token-of-ann"])
    expect since.exit_codes() == [2]
  })
}

test "a slip in a list of tokens stops the server, and doesn't put a token in the log" {
  with_server(() => {
    send_sigterm()
    since = checkpoint()
    variable = each("ORGANIZERS", "MARSHALS")
    slip = each("*:sam", "*", ":*", "sam=*", "Sam:*", "sam: *", "sam:*,sue:*", "sam=*;sue:*2")
    start(["{variable}={slip.replace("*", "Secret-Token-Of-Sam")}"])
    expect since.exit_codes() == [2] and not since.was_logged("Secret-Token")
    expect since.was_logged(variable)
  })
}

const hex_token = "9f86d081884c7d659a2feaa0c55ad015"

test "a token that's under 16 bytes, or no longer than its name, stops the server" {
  with_server(() => {
    send_sigterm()
    since = checkpoint()
    variable = each("ORGANIZERS", "MARSHALS")
    (name, token) = each(
      (hex_token, "ann"),
      (hex_token, "volunteer-lead-north"),
      ("ann", "123456789012345"),
      ("volunteer-lead-north", "12345678901234567890"),
    )
    start(["{variable}={each("", "sam:secret-token-of-sam,")}{name}:{token}"])
    expect since.exit_codes() == [2] and since.was_logged(variable)
    expect since.was_logged("at least 16 bytes") and since.was_logged("longer than its name")
    expect not since.was_logged(name) and not since.was_logged(token)
  })
}

test "a token of 16 bytes signs its owner in, and their name doesn't" {
  with_server(() => {
    list = each(
      "ann:1234567890123456,volunteer-lead-north:{hex_token}",
      "\{\"1234567890123456\": \"ann\", \"{hex_token}\": \"volunteer-lead-north\"}",
    )
    start(["ORGANIZERS={list}"])
    expect hello_from_outside("1234567890123456") == "OK ann organizer"
    expect hello_from_outside(hex_token) == "OK volunteer-lead-north organizer"
    expect hello_from_outside("ann").starts_with("ERR denied")
  })
}

test "a token may have a colon, unless its entry would be a good one read backward" {
  with_server(() => {
    start(["ORGANIZERS=ann:x:1234567890123456"])
    expect hello_from_outside("x:1234567890123456") == "OK ann organizer"
    expect not is_accepted("ORGANIZERS", "x:1234567890123456:ann")
  })
}

fn is_accepted(variable: Str, list: Str) -> Bool {
  since = checkpoint()
  start(["{variable}={list}"])
  not since.exit_codes().has(2)
}

type WordSize = Int where 1 <= it <= 45

test "an entry is accepted just if its token is long enough, and never both ways round" (
  name_size: WordSize,
  token_size: WordSize,
  is_marshal: Bool,
  is_json: Bool,
) {
  set_time_limit(120s)
  with_server(() => {
    variable = if is_marshal { "MARSHALS" } else { "ORGANIZERS" }
    (one, other) = ("n".repeat(name_size), "7".repeat(token_size))
    var accepted = 0
    for (name, token) in [(one, other), (other, one)] {
      list = if is_json { "\{\"{token}\":\"{name}\"}" } else { "{name}:{token}" }
      has_started = is_accepted(variable, list)
      expect has_started == (name.size <= 40 and token.size >= 16 and token.size > name.size)
      if has_started { accepted += 1 }
    }

    expect accepted <= 1
  })
}

test "an entry whose token has a colon is never accepted both ways round" (sizes: [WordSize; 3]) {
  set_time_limit(120s)
  with_server(() => {
    (name, token) = ("n".repeat(sizes[0]), "{"7".repeat(sizes[1])}:{"8".repeat(sizes[2])}")
    expect not is_accepted("ORGANIZERS", "{name}:{token}")
      or not is_accepted("ORGANIZERS", "{token}:{name}")
  })
}

test "a refusal begins with the word that README.md gives it, and changes nothing" {
  with_server(() => {
    var ann = plan_marathon()
    for (command, word) in [
      ("FLOAT water 0", "value"),
      ("ROUTE 5 plaza mill", "value"),
      ("ROUTE 1 plaza mill", "stale"),
      ("ROUTE 4 plaza atlantis", "map"),
      ("ROUTE 4 plaza plaza", "route"),
      ("REROUTE 4 market mill", "route"),
      ("REROUTE 4 mill school", "route"),
      ("REROUTE 4 bridge mill", "route"),
      ("REROUTE 4 quarry mill depot", "route"),
      ("REMOVE water", "missing"),
      ("ASSIGN mia{" mill".repeat(201)}", "limit"),
      ("BAR mill", "usage"),
      ("BAR mill abbey", "map"),
      ("BAR mill atlantis", "map"),
      ("UNBAR mill bridge", "missing"),
      ("UNBAR mill atlantis", "missing"),
      ("NEED x 10:00 11:00", "usage"),
      ("NEED x 10:00 11:00 mill bridge abbey", "usage"),
      ("NEED x 10:00 10:00 mill", "value"),
      ("NEED x 10:00 11:00 mill abbey", "map"),
      ("NEED x 10:00 11:00 mill mill", "map"),
      ("NEED x 10:00 11:00 atlantis", "map"),
      ("DROP x", "missing"),
    ] {
      expect ann.ask(command).starts_with("ERR {word} ") and ann.updates.is_empty()
    }

    expect sign_in("bo").rows == ann.rows
    expect ann.ask("ASSIGN mia{" mill".repeat(200)}") == "OK 5"
  })
}

test "a blank line or a slip keeps the connection, and an unknown command closes it" {
  with_server(() => {
    _ = sign_in("ann")
    reply = write_bytes("ann", "\r\nSTART\nEAT pears\nSTART 8:00\n", 1s)
    expect reply.bytes() == "ERR usage START hh:mm\nERR unknown that isn't a command\n"
    expect reply.is_closed()
  })
}

test "each person may have 32 connections, and gets one back however it ends" {
  with_server(() => {
    name = each("ann", "mia")
    hello = "HELLO secret-token-of-{name}\n"
    replies = tasks.map_index(33, i => write_bytes("phone {i}", hello, 1s))
    expect replies.count(reply => reply.bytes().contains("OK {name} ")) == 32
    expect replies.count(reply => reply.bytes().starts_with("ERR limit") and reply.is_closed()) == 1
    for other in ["bo", "tom"] { _ = sign_in(other) }

    phone = if replies[0].is_closed() { "phone 1" } else { "phone 0" }
    if each(none, "EAT pears\n", "STA", "x".repeat(130 << 10)) is some(last_words) {
      _ = write_bytes(phone, last_words, 40s)
    } else {
      close(phone)
    }

    wait(1s)
    _ = sign_in(name, "new phone")
    expect write_bytes("one too many", hello, 1s).bytes().starts_with("ERR limit")
  })
}

test "a shutdown tells a listening client, and doesn't wait for it" {
  with_server(() => {
    _ = sign_in("mia")
    since = checkpoint()
    send_sigterm()
    expect since.exit_codes() == [0]
    expect checkpoint().at - since.at < 3000
    expect write_bytes("mia", "", 1s).bytes() == "BYE the server is stopping\n"
  })
}

// ## Mirrors

test "a client that has been silent for an hour is sent just the rows that change" {
  with_server(() => {
    var ann = sign_in("ann"), mia = sign_in("mia")
    expect mia.updates == ["SET start 09:00:00", "SET paces 2:50 9:00", "SET margins 15 10"]

    wait(1h, jumps: 5)
    expect ann.ask("PACES 3:00 10:05") == "OK 1"
    mia.listen()
    for client in [ann, mia] {
      expect client.updates == ["SET paces 3:00 10:05"] and client.revision == 1
    }
  })
}

test "when two organizers reroute at once, one is told to look again, and both see the winner" {
  with_server(() => {
    var clients = [sign_in("ann"), sign_in("bo")]
    expect clients[0].ask(draw_loop) == "OK 1"
    requests = ["REROUTE 1 bridge quarry", "REROUTE 1 abbey farm quarry"]
    simulate(only: [], () => tasks.each(edit clients, (i, client) => {
      _ = client.ask(requests[i])
    }))

    winner = clients.find_where(client => client.reply == "OK 2") else panic("neither won")
    expect clients[1 - winner].reply.starts_with("ERR stale")
    expect clients[0].rows == clients[1].rows
    expect clients[0].rows.get("length") == ["35300 short 6895", "42800 over 605"][winner]
  })
}

test "a client that stops reading holds nobody up, and then skips ahead to the saved course" {
  with_server(() => {
    var ann = plan_marathon(), mia = sign_in("mia")
    expect ann.ask("ROUTE 4 mill{" bridge mill".repeat(100)}") == "OK 5"
    for hour in 0..20 { expect ann.ask("START {hour}:00") == "OK {hour + 6}" }

    mia.listen()
    expect mia.updates.count(line => line.starts_with("SET start")) < 20
    expect mia.revision == 25 and mia.rows == sign_in("mia", "another phone").rows
    expect ann.rows == sign_in("bo").rows
  })
}

type Event = nothing | listen(Marshal) | reconnect(Marshal) | lose_power

test "every mirror agrees with the model, through commands, new connections and power failures" (
  unit: Unit,
  rounds: [(Step, Event); 8],
) {
  set_time_limit(120s)
  var expected = Model { unit }
  scenarios.run(main, settings: settings, files: [("seaford.map", expected.map())], () => {
    var ann = sign_in("ann"), marshals = Marshal.all.map(name => sign_in("{name}"))
    for i, (step, event) in model.opening.map(step => (step, Event.nothing)) + rounds {
      (command, is_allowed) = expected.take_step(step)
      expect ann.ask(command).starts_with(if is_allowed { "OK " } else { "ERR " })
      match event {
        :nothing => {}
        :listen(name) => marshals[Int(name)].listen()
        :reconnect(name) => marshals[Int(name)] = sign_in("{name}", "{name} {i}")
        :lose_power => {
          power_loss()
          start([])
          ann = sign_in("ann", "ann {i}")
          marshals = Marshal.all.map(name => sign_in("{name}", "{name} {i}"))
        }
      }

      expect ann.revision == expected.revision
      expected.expect_rows(ann.rows)
      if event is :listen(name) | :reconnect(name) {
        expected.expect_rows(marshals[Int(name)].rows, name)
      }
    }

    for name in Marshal.all {
      marshals[Int(name)].listen()
      expect marshals[Int(name)].revision == expected.revision
      expected.expect_rows(marshals[Int(name)].rows, name)
    }
  })
}

// ## Marshals

fn closing_updates(marshal: Client) -> List<Text> {
  marshal.updates.filter(line => line.contains(" junction/") or line.contains(" street/"))
}

test "each marshal gets the course, and the changed closing times of just their own junctions" {
  with_server(() => {
    var ann = plan_marathon(), mia = sign_in("mia"), tom = sign_in("tom")
    expect closing_updates(tom) == ["SET junction/depot 10:18:29..14:06:58"]

    expect ann.ask("REROUTE 4 mill school bridge") == "OK 5"
    mia.listen()
    tom.listen()
    expect closing_updates(mia)
      == ["SET junction/school 09:05:41..10:15:42", "SET junction/bridge 09:13:11..10:39:33"]
    expect closing_updates(tom).is_empty()  // The cone has made up for the detour by then.
    expect tom.rows.get("route") == ann.rows.get("route")

    expect ann.ask("REROUTE 5 mill bridge") == "OK 6"
    mia.listen()
    expect closing_updates(mia)
      == ["SET junction/school open", "SET junction/bridge 09:10:47..10:31:54"]
  })
}

test "a marshal is sent new closing times when the start or the margins change" {
  with_server(() => {
    var ann = plan_marathon(), tom = sign_in("tom")
    expect ann.ask("START 7:00") == "OK 5"
    tom.listen()
    expect closing_updates(tom) == ["SET junction/depot 08:18:29..12:06:58"]

    expect ann.ask("MARGINS 20 30") == "OK 6"
    tom.listen()
    expect closing_updates(tom) == ["SET junction/depot 08:13:29..12:26:58"]
  })
}

test "a marshal who is moved while connected follows their new junctions" {
  with_server(() => {
    var ann = plan_marathon(), tom = sign_in("tom")
    expect ann.ask("ASSIGN tom farm farm") == "OK 5"
    tom.listen()
    expect tom.updates == ["DEL junction/depot", "SET post/tom farm", "SET junction/farm open"]

    expect ann.ask("ASSIGN tom atlantis").starts_with("ERR map")
    expect ann.ask(each("ASSIGN tim farm", "ASSIGN tim")).starts_with("ERR missing")
  })
}

test "a marshal with no post gets no closing times, whether they had one or never did" {
  with_server(() => {
    var ann = sign_in("ann"), tom = sign_in("tom")
    for command in [draw_loop, "ASSIGN mia mill"] { expect ann.ask(command).starts_with("OK") }

    if each(false, true) {
      expect ann.ask("ASSIGN tom mill depot") == "OK 3"
      tom.listen()
      expect ann.ask("ASSIGN tom") == "OK 4"
    }

    tom.listen()
    expect tom.rows.get("length") == "38200 short 3995"
    expect not tom.rows.any((key, _) => is_private(key))
    expect sign_in("tom", "another phone").rows == tom.rows
  })
}

fn is_private(key: Str) -> Bool {
  ["junction/", "street/", "post/", "vacant/", "barred/", "need/", "starts"].any(
    prefix => key.starts_with(prefix)
  )
}

// Returns all that Tom is sent while Mia is given a post, and he tries to find out about it.
fn sent_to_tom(own_post: Str, mias_post: Str) -> Text {
  var sent = ""
  with_server(() => {
    var ann = sign_in("ann")
    lines = ["HELLO secret-token-of-tom", "ASSIGN mia", "ASSIGN mia mill", "ASSIGN tim"]
    commands = [draw_loop, "ASSIGN tom {own_post}", "ASSIGN mia {mias_post}", "START 8:00"]
    for i, command in commands {
      expect ann.ask(command).starts_with("OK")
      sent.add(write_bytes("tom", "{lines[i]}\n", 1s).bytes().utf8_lossy())
    }

    sent.add(write_bytes("tom", "ASSIGN mia\n", 1s).bytes().utf8_lossy())
  })

  sent
}

test "nothing that a marshal is sent gives away another's post" {
  own_post = each("", "mill depot")
  sent = sent_to_tom(own_post, "")
  expect sent.contains("REV 4\n") and sent.count("ERR denied") == 4
  expect sent_to_tom(own_post, each("mill", "farm bridge")) == sent
}

test "a marshal who has left the staff can be taken off their post" {
  with_server(() => {
    _ = plan_marathon()
    send_sigterm()
    start(["MARSHALS=mia:secret-token-of-mia"])
    var bo = sign_in("bo")
    expect bo.ask("ASSIGN tom") == "OK 5" and bo.updates == ["DEL post/tom", "DEL vacant/tom"]
  })
}

test "organizers see a post as vacant until its marshal is back, or it's cleared" {
  with_server(() => {
    just_tom = "MARSHALS=tom:secret-token-of-tom"
    ann = marathon_after(["ASSIGN mia mill school", "ASSIGN tom bridge"])
    tom = sign_in("tom")
    start([just_tom])
    var bo = sign_in("bo")
    expect bo.rows.swap_remove("vacant/mia") == "mill school"
    expect bo.revision == 4 and bo.rows == ann.rows
    expect sign_in("tom", "tom again").rows == tom.rows

    start(["{just_tom},mia:secret-token-of-mia"])
    expect sign_in("ann", "ann again").rows == ann.rows
    expect sign_in("mia").rows.get("post/mia") == "mill school"

    start([just_tom])
    bo = sign_in("bo", "bo again")
    expect bo.ask("ASSIGN mia") == "OK 5"
    expect bo.updates == ["DEL post/mia", "DEL junction/school", "DEL vacant/mia"]
  })
}

test "every mirror agrees with the model, as marshals are posted, leave and come back" (
  rounds: [(Marshal, [Node; 3], Small, [Bool; 2]); 4],
) {
  set_time_limit(120s)
  var expected = Model { unit: 100 }
  scenarios.run(main, settings: settings, files: [("seaford.map", expected.map())], () => {
    start(["ORGANIZERS=ann:secret-token-of-ann,mia:secret-token-of-a-namesake"])
    var ann = sign_in("ann")
    for step in model.opening {
      expect ann.ask(expected.take_step(step).0).starts_with("OK ")
    }

    for i, (marshal, junctions, count, is_listed) in rounds {
      (command, is_allowed) = expected.take_step(:assign(marshal, junctions, count))
      expect ann.ask(command).starts_with(if is_allowed { "OK " } else { "ERR missing" })
      expected.expect_rows(ann.rows)

      expected.on_staff = Marshal.all.filter(name => is_listed[Int(name)])
      entries = expected.on_staff.map(name => "{name}:secret-token-of-{name}")
      start(["MARSHALS={entries.join(",")}"])
      ann = sign_in("ann", "ann {i}")
      expect ann.revision == expected.revision
      expected.expect_rows(ann.rows)
      for name in expected.on_staff {
        expected.expect_rows(sign_in("{name}", "{name} {i}").rows, name)
      }
    }
  })
}

// ## Bars

test "a bar is shown to organizers alone, and leaves the route as it is" {
  with_server(() => {
    var ann = marathon_after([]), mia = sign_in("mia")
    expect ann.ask("BAR mill bridge") == "OK 3"
    expect ann.updates == ["SET barred/bridge/mill on-course"]
    mia.listen()
    expect mia.revision == 3 and mia.updates.is_empty()

    expect ann.ask("BAR bridge mill") == "OK 4" and ann.updates.is_empty()
    expect ann.ask("UNBAR bridge mill") == "OK 5" and ann.updates == ["DEL barred/bridge/mill"]
  })
}

test "a reroute goes around a bar, and stays there when it's lifted" {
  with_server(() => {
    var ann = marathon_after(["BAR mill bridge"])
    expect ann.ask("REROUTE 2 mill bridge") == "OK 4"
    expect ann.rows.get("route")?.contains("mill school bridge") == true
    expect ann.rows.get("cone") == "pier lighthouse 372.5"
    expect ann.rows.get("barred/bridge/mill") == "off-course"

    expect ann.ask("UNBAR bridge mill") == "OK 5" and ann.updates == ["DEL barred/bridge/mill"]
    expect ann.ask("UNBAR bridge mill").starts_with("ERR missing")
  })
}

test "the cone stops before a barred street, and slides out again when the bar is lifted" {
  with_server(() => {
    var ann = marathon_after([])
    before = ann.rows
    expect ann.ask("BAR pier lighthouse") == "OK 3"
    expect ann.rows.get("cone") == "harbor pier 1200"
    expect ann.rows.get("length") == "40600 short 1595"
    expect ann.rows.get("junction/pier") == "09:57:15..12:59:30"
    expect ann.rows.get("barred/lighthouse/pier") == "off-course"
    expect ann.rows.get("turnaround") == "harbor#1 pier lighthouse"
    for key in ["marker/41", "marker/42", "street/lighthouse/pier"] {
      expect ann.updates.has("DEL {key}")
    }

    expect ann.ask("TURNAROUND 3 harbor lighthouse").starts_with("ERR map")
    expect ann.ask("BAR harbor pier") == "OK 4"
    expect ann.rows.get("cone") == "harbor pier 0" and ann.rows.get("length") == "38200 short 3995"

    expect ann.ask("UNBAR pier lighthouse") == "OK 5" and ann.rows.get("cone") == "harbor pier 0"
    expect ann.ask("UNBAR harbor pier") == "OK 6" and ann.rows == before
  })
}

test "a reroute that races a bar takes the street only if it's saved first" {
  with_server(() => {
    var clients = [marathon_after([]), sign_in("bo")]
    requests = ["BAR bridge quarry", "REROUTE 2 bridge quarry"]
    simulate(only: [], () => tasks.each(edit clients, (i, client) => {
      _ = client.ask(requests[i])
    }))

    expect clients.map(client => client.reply).sorted() == ["OK 3", "OK 4"]
    for edit client in clients { client.listen() }
    expect clients[0].rows == clients[1].rows
    expect clients[0].rows.get("barred/bridge/quarry")
      == if clients[1].reply == "OK 3" { "on-course" } else { "off-course" }
  })
}

// ## Needs

test "a need shows each clash with its street's closings, until it's replaced or dropped" {
  with_server(() => {
    var ann = marathon_after(["NEED bus 9:30 10:30 plaza market"])
    expect ann.updates == [
      "SET need/bus street/market/plaza 09:30:00..10:30:00 clear",
      "SET starts 00:00..03:00,08:51..09:03,10:45..23:59",
    ]

    expect ann.ask("NEED bus 9:00 11:00 plaza market") == "OK 4"
    overlaps = "09:00:00..09:26:12,10:39:27..11:00:00"
    expect ann.updates == [
      "SET need/bus street/market/plaza 09:00:00..11:00:00 clash {overlaps}",
      "SET starts 00:00..02:30,11:15..23:59",
    ]

    expect ann.ask("DROP bus") == "OK 5" and ann.updates == ["DEL need/bus", "DEL starts"]
  })
}

test "a need may begin just as its junction reopens, and follows the start" {
  with_server(() => {
    var ann = marathon_after(["NEED vans 9:10 10:00 plaza"])
    expect ann.rows.get("need/vans") == "junction/plaza 09:10:00..10:00:00 clear"
    expect ann.rows.get("starts") == "00:00..02:40,08:16..09:00,10:15..23:59"

    expect ann.ask("START 9:01") == "OK 4"
    expect ann.rows.get("need/vans") == "junction/plaza 09:10:00..10:00:00 clash 09:10:00..09:11:00"
    expect not ann.updates.any(line => line.starts_with("SET starts "))
  })
}

test "a marshal gets just the needs at their own junctions" {
  with_server(() => {
    var ann = marathon_after([
      "ASSIGN mia school",
      "NEED church 10:00 10:30 school",
      "NEED bus 9:30 10:30 plaza market",
    ])
    var mia = sign_in("mia")
    expect mia.rows.get("need/church") == "junction/school 10:00:00..10:30:00 clear"
    expect not mia.rows.has("need/bus") and not mia.rows.has("starts")

    expect ann.ask("REROUTE 2 mill school bridge") == "OK 6"
    mia.listen()
    expect mia.rows.get("need/church")
      == "junction/school 10:00:00..10:30:00 clash 10:00:00..10:15:42"
    expect ann.rows.get("starts") == "00:00..03:00,10:45..23:59"

    expect ann.ask("ASSIGN mia") == "OK 7" and ann.updates == ["DEL post/mia"]
    mia.listen()
    expect mia.updates.has("DEL need/church")
  })
}

test "a need doesn't repeat on the next day" {
  with_server(() => {
    var ann = marathon_after(["START 23:00", "NEED milk 0:00 6:00 depot"])
    expect ann.rows.get("need/milk") == "junction/depot 00:00:00..06:00:00 clear"
    expect ann.rows.get("starts") == "04:42..23:59"
    expect ann.ask("NEED fire 0:00 23:59 plaza") == "OK 5" and ann.rows.get("starts") == "none"
  })
}

// ## Undoing

const detour = "REROUTE 2 mill school bridge"

test "another organizer can undo a reroute, once" {
  with_server(() => {
    var ann = marathon_after([])
    before = ann.rows
    expect ann.ask(detour) == "OK 3"

    var bo = sign_in("bo")
    expect bo.ask("UNDO 3") == "OK 4" and bo.rows == before
    for line in [
      "SET cone pier lighthouse 797.5",
      "SET marker/6 mill bridge 1000",
      "DEL junction/school",
    ] {
      expect bo.updates.has(line)
    }

    ann.listen()
    expect ann.revision == 4 and ann.rows == before
    expect bo.ask("UNDO 4").starts_with("ERR missing")
  })
}

test "undoing a whole new route brings the turnaround back at the same visit" {
  with_server(() => {
    var ann = marathon_after(["TURNAROUND 2 market#2 mill"])
    before = ann.rows
    expect ann.ask("ROUTE 3 plaza market") == "OK 4"
    expect ann.rows.get("length") == "1800 short 40395"

    expect ann.ask("UNDO 4") == "OK 5" and ann.rows == before
    expect ann.rows.get("turnaround") == "market#2 mill"
    expect ann.rows.get("cone") == "market mill 1997.5" and ann.rows.get("length") == "42195 exact"
  })
}

test "there's one step back, and each edit gives a new one" {
  with_server(() => {
    var ann = marathon_after([])
    expect ann.ask("UNDO 2") == "OK 3"
    expect ann.updates.has("DEL turnaround") and ann.updates.has("DEL cone")
    expect ann.rows.get("length") == "38200 short 3995"
    expect ann.ask("UNDO 3").starts_with("ERR missing")

    expect ann.ask("REROUTE 3 mill school bridge") == "OK 4"
    expect ann.ask("REROUTE 4 abbey farm quarry") == "OK 5"
    expect ann.ask("UNDO 5") == "OK 6"
    expect ann.rows.get("route")
      == "plaza market mill school bridge abbey quarry harbor depot stadium market plaza"
    expect ann.rows.get("length") == "39050 short 3145"
    expect ann.ask("UNDO 6").starts_with("ERR missing")
  })
}

test "an undo keeps what was set since the edit, and marshals get their new times" {
  with_server(() => {
    var ann = marathon_after([
      detour,
      "PIN water mill school 500",
      "ASSIGN mia school",
      "START 8:00",
      "NEED church 9:00 9:30 school",
    ])
    var mia = sign_in("mia")
    expect ann.ask("UNDO 3") == "OK 8"
    expect ann.rows.get("start") == "08:00:00" and ann.rows.get("starts") == "00:00..23:59"
    expect ann.rows.get("station/water") == "pinned mill school 500 off-course"

    mia.listen()
    expect mia.updates.has("SET junction/school open")
    expect mia.updates.has("SET need/church junction/school 09:00:00..09:30:00 clear")
  })
}

test "a refused command leaves the step back, and an undo makes earlier revisions stale" {
  with_server(() => {
    var ann = marathon_after([])
    before = ann.rows
    expect ann.ask(detour) == "OK 3"
    for (command, word) in [
      ("UNDO 2", "stale"),
      ("UNDO 4", "value"),
      ("UNDO three", "value"),
      ("UNDO", "usage"),
      ("UNDO 3 3", "usage"),
      ("REROUTE 3 mill nowhere bridge", "map"),
    ] {
      expect ann.ask(command).starts_with("ERR {word} ") and ann.updates.is_empty()
    }

    var mia = sign_in("mia")
    expect mia.ask("UNDO 3").starts_with("ERR denied")
    expect ann.ask("UNDO 3") == "OK 4" and ann.rows == before
    expect ann.ask("UNDO 3").starts_with("ERR stale")
    expect ann.ask("REROUTE 3 abbey farm quarry").starts_with("ERR stale")
  })
}

test "the first route can't be undone, even after an edit that changed nothing" {
  with_server(() => {
    var ann = sign_in("ann")
    expect ann.ask("UNDO 0").starts_with("ERR missing")
    expect ann.ask("UNDO 1").starts_with("ERR value")
    expect ann.ask("ROUTE 0 plaza market") == "OK 1"
    expect ann.ask("UNDO 1").starts_with("ERR missing")
    expect ann.ask("TURNAROUND 1 OFF") == "OK 2"
    expect ann.ask("UNDO 1").starts_with("ERR stale")
    expect ann.ask("UNDO 2").starts_with("ERR missing")
  })
}

test "retyping a mistaken edit keeps the step back, through a kill" {
  with_server(() => {
    var ann = marathon_after([])
    before = ann.rows
    expect ann.ask("ROUTE 2 mill school bridge") == "OK 3"
    expect ann.ask("REROUTE 3 mill school bridge") == "OK 4"
    kill()
    start([])

    var bo = sign_in("bo")
    expect bo.ask("UNDO 3").starts_with("ERR stale")
    expect bo.ask("UNDO 4") == "OK 5" and bo.rows == before
    expect bo.rows.get("cone") == "pier lighthouse 797.5" and bo.rows.get("length") == "42195 exact"
    expect bo.ask("TURNAROUND 5 harbor pier lighthouse") == "OK 6"
    expect bo.ask("UNDO 6").starts_with("ERR missing")
  })
}

test "moving the turnaround to another visit is a change to undo, and so is dropping it" {
  with_server(() => {
    var ann = marathon_after([
      "TURNAROUND 2 market#1 mill",
      "TURNAROUND 3 market#2 mill",
      "TURNAROUND 4 market#2 mill",
      "REROUTE 5 mill bridge",
    ])
    expect ann.ask("UNDO 6") == "OK 7" and ann.rows.get("turnaround") == "market#1 mill"

    before = ann.rows
    expect ann.ask(draw_loop.replace("ROUTE 0", "ROUTE 7")) == "OK 8"
    expect ann.ask("TURNAROUND 8 OFF") == "OK 9"
    expect ann.ask("UNDO 9") == "OK 10" and ann.rows == before
  })
}

test "an undo that would bring a barred street back is refused until the bar is lifted" {
  with_server(() => {
    var ann = marathon_after(each([detour, "BAR mill bridge"], ["BAR mill bridge", detour]))
    reply = ann.ask("UNDO 4")
    expect reply.starts_with("ERR map") and reply.contains("barred street between bridge and mill")
    expect ann.updates.is_empty()

    expect ann.ask("UNBAR mill bridge") == "OK 5"
    expect ann.ask("UNDO 4") == "OK 6" and ann.rows.get("cone") == "pier lighthouse 797.5"
  })
}

test "a spur comes back with its cone before a street that has been barred since" {
  with_server(() => {
    var ann = marathon_after(["TURNAROUND 2 OFF", "BAR pier lighthouse"])
    expect ann.ask("UNDO 3") == "OK 5"
    expect ann.rows.get("turnaround") == "harbor#1 pier lighthouse"
    expect ann.rows.get("cone") == "harbor pier 1200"
    expect ann.rows.get("barred/lighthouse/pier") == "off-course"
  })
}

test "of an undo and another edit that arrive together, one is told to look again" {
  with_server(() => {
    var clients = [marathon_after([detour]), sign_in("bo")]
    (rival, length) =
      each(("UNDO 3", "42195 exact"), ("REROUTE 3 abbey farm quarry", "43650 over 1455"))
    requests = ["UNDO 3", rival]
    simulate(only: [], () => tasks.each(edit clients, (i, client) => {
      _ = client.ask(requests[i])
    }))

    winner = clients.find_where(client => client.reply == "OK 4") else panic("neither won")
    expect clients[1 - winner].reply.starts_with("ERR stale")
    expect clients[0].rows == clients[1].rows
    expect clients[0].rows.get("length") == ["42195 exact", length][winner]
    expect clients[0].rows.has("junction/school") == (requests[winner] != "UNDO 3")
  })
}

// ## Saving

test "a confirmed change survives a power failure" {
  with_server(() => {
    var ann = sign_in("ann")
    expect ann.ask(draw_loop) == "OK 1"
    power_loss()
    start([])
    bo = sign_in("bo")
    expect bo.rows == ann.rows and bo.revision == ann.revision
  })
}

test "commands that are sent together are each confirmed before the next is saved" {
  with_server(() => {
    set_disk_fault(:slow(1s))
    var received =
      write_bytes("ann", "HELLO secret-token-of-ann\n{"START 8:00\n".repeat(20)}", 200ms).bytes()
    var bo = sign_in("bo")
    wait(each(3s, 10s))
    bo.listen()
    received.append(write_bytes("ann", "", 200ms).bytes())
    expect 1 < bo.revision < 20 and received.contains("OK {bo.revision - 1}\n")
  })
}

test "nobody sees a change that couldn't be saved" {
  with_server(() => {
    var ann = sign_in("ann"), mia = sign_in("mia")
    set_disk_fault(:full)
    expect ann.ask("START 8:00").starts_with("ERR unsaved")
    mia.listen()
    expect ann.updates.is_empty() and mia.updates.is_empty()

    set_disk_fault(:ok)
    expect ann.ask("MARGINS 5 5") == "OK 1"
    expect ann.updates == ["SET margins 5 5"]
  })
}

test "a change whose sync fails is neither confirmed nor mirrored" {
  with_server(() => {
    var ann = sign_in("ann"), mia = sign_in("mia")
    set_disk_fault(:error)
    expect ann.ask("START 8:00").starts_with("ERR unsure")
    mia.listen()
    expect ann.updates.is_empty() and mia.updates.is_empty()
  })
}

test "whatever fails, a reroute is saved whole or not at all, and sending it again does it once" {
  set_time_limit(120s)
  with_server(() => {
    var ann = plan_marathon()
    request = "REROUTE 4 plaza#2 market plaza#2"
    reply = simulate(() => ann.ask(request))
    wait(30s)  // If Ann's connection broke, her change may still be on its way to the disk.

    var bo = sign_in("bo")
    if reply == "OK 5" { expect bo.rows == ann.rows }
    if reply.starts_with("ERR unsaved") { expect bo.revision == 4 }
    was_saved = bo.revision == 5
    expect bo.ask(request).starts_with(if was_saved { "ERR stale" } else { "OK 5" })
    expect bo.revision == 5 and bo.rows.get("cone") == "harbor pier 197.5"
  })
}

test "whatever fails, an undo is saved whole or not at all, and sending it again does it once" {
  set_time_limit(120s)
  with_server(() => {
    var ann = marathon_after([])
    before = ann.rows
    expect ann.ask(detour) == "OK 3"
    reply = simulate(() => ann.ask("UNDO 3"))
    wait(30s)

    var bo = sign_in("bo")
    if reply == "OK 4" { expect bo.revision == 4 }
    if reply.starts_with("ERR unsaved") { expect bo.revision == 3 }
    was_saved = bo.revision == 4
    expect bo.ask("UNDO 3").starts_with(if was_saved { "ERR stale" } else { "OK 4" })
    expect bo.rows == before and bo.ask("UNDO 4").starts_with("ERR missing")
  })
}

test "a reroute that's sent again while it's still being saved is done once" {
  with_server(() => {
    _ = plan_marathon()
    request = "REROUTE 4 plaza#2 market plaza#2"
    set_disk_fault(:slow(2s))
    _ = write_bytes("ann", "{request}\n", 100ms)
    close("ann")

    var bo = sign_in("bo")
    expect bo.revision == 4
    expect bo.ask(request).starts_with("ERR stale")
    expect bo.revision == 5 and bo.rows.get("cone") == "harbor pier 197.5"
  })
}

// ## A new map

fn edit_map(from: Str, to: Str) {
  write_file("seaford.map", seaford.map.utf8_lossy().replace(from, to))
}

test "a space in a length stops the server, and leaves the street's closing as it was" {
  with_server(() => {
    _ = marathon_after([])
    send_sigterm()
    since = checkpoint()
    edit_map("4100", "4 100")
    start([])
    expect since.exit_codes() == [1] and since.was_logged("line 6 ")
    expect since.was_logged("write the length without a space")

    write_file("seaford.map", seaford.map)
    start([])
    bo = sign_in("bo")
    expect bo.revision == 2 and bo.rows.get("street/bridge/mill") == "08:59:10..10:31:54 River Road"
  })
}

test "a street that's remeasured moves the cone, but not a pinned station" {
  with_server(() => {
    var ann = plan_marathon()
    expect ann.ask("PIN water bridge mill 100") == "OK 5"
    edit_map("4100", "4111")
    start([])

    bo = sign_in("bo")
    expect bo.revision == 6 and bo.rows.get("length") == "42195 exact"
    expect bo.rows.get("cone") == "pier lighthouse 792"
    expect bo.rows.get("station/water") == "pinned bridge mill 100 at 9011"
  })
}

test "a station that's pinned at a street's far junction stays there on a new map" {
  with_server(() => {
    var ann = plan_marathon()
    expect ann.ask("PIN water school mill 2300") == "OK 5"
    meters = each("2310", "2290")
    edit_map("2300", meters)
    start([])
    expect sign_in("bo").rows.get("station/water") == "pinned school mill {meters} at 5000"
  })
}

test "a spur that's remeasured moves the cone" {
  with_server(() => {
    _ = plan_marathon()
    edit_map("1200  Quay Street", "1250  Fish Quay")
    start([])

    bo = sign_in("bo")
    expect bo.revision == 5 and bo.rows.get("length") == "42195 exact"
    expect bo.rows.get("cone") == "pier lighthouse 747.5"
    expect bo.rows.get("street/harbor/pier")?.ends_with(" Fish Quay") == true
  })
}

test "someone who last saw the route on the old map has to look at it again" {
  with_server(() => {
    _ = plan_marathon()
    (from, to) = each(("4100", "4111"), ("1200", "1250"))  // One is on the spur.
    edit_map(from, to)
    start([])

    var bo = sign_in("bo")
    expect bo.ask("REROUTE 4 mill school bridge").starts_with("ERR stale")
    expect bo.ask("REROUTE 5 mill school bridge") == "OK 6"
  })
}

test "a new map that leaves the route alone doesn't make anyone look again" {
  with_server(() => {
    var ann = plan_marathon()
    expect ann.ask("PIN water mill school 100") == "OK 5"
    (from, to, revision) = each(("2300", "2400", 6), ("5900", "6000", 5))  // One has the pin.
    edit_map(from, to)
    start([])

    var bo = sign_in("bo")
    expect bo.revision == revision
    expect bo.ask("REROUTE 2 mill school bridge") == "OK {revision + 1}"
    expect bo.rows.get("station/water") == "pinned mill school 100 at 5100"
  })
}

test "the server doesn't start with a map that would break the route, the spur or a pin" {
  with_server(() => {
    var ann = plan_marathon()
    expect ann.ask("PIN water mill school 2000") == "OK 5"
    send_sigterm()
    (from, to, problem) = each(
      ("mill     bridge", "# mill bridge", "no street joins mill and bridge"),
      ("pier     lighthouse", "# pier lighthouse", "no street joins pier and lighthouse"),
      ("mill     school", "# mill school", "no street joins mill and school"),
      ("2300", "1999", "from mill to school is too short for its pin at 2000 m"),
      ("2300", "2000", "from mill to school is too short for its pin at 2000 m"),
    )
    edit_map(from, to)
    result = run_command("--listen 127.0.0.1:8090 --map seaford.map")
    expect result.exit_code == 2 and result.stderr.contains(problem)

    write_file("seaford.map", seaford.map.utf8_lossy())
    start([])
    bo = sign_in("bo")
    expect bo.revision == 5 and bo.rows == ann.rows
  })
}

// Returns why the server won't start on this map.
fn misfit_with(map: Str) -> Text {
  write_file("seaford.map", map)
  result = run_command("--listen 127.0.0.1:8090 --map seaford.map")
  expect result.exit_code == 2
  reason = result.stderr.cut_text("doesn't fit the map: ").1 else panic("no reason was given")
  reason.trim().trim_chars("\"")
}

fn map_without(street_names: [Str]) -> Text {
  map = seaford.map.utf8_lossy()
  map.lines().filter(line => not street_names.any(name => line.ends_with(name))).join("\n")
}

test "a map that's refused for a pin names the station" {
  with_server(() => {
    _ = marathon_after(["PIN water abbey farm 2000"])
    send_sigterm()
    expect misfit_with(map_without(["Farm Track"]))
      == "for the station water, no street joins abbey and farm"
    expect misfit_with(seaford.map.utf8_lossy().replace("5000", "1500"))
      == "for the station water, the street from abbey to farm is too short for its pin at 2000 m"

    write_file("seaford.map", seaford.map)
    start([])
    var bo = sign_in("bo")
    expect bo.ask("PIN tea abbey pier 100") == "ERR map no street joins abbey and pier"
  })
}

test "a refused map names the route, the turnaround or the need that doesn't fit" {
  with_server(() => {
    _ = marathon_after(["NEED hay 9:00 10:00 farm"])
    send_sigterm()
    expect misfit_with(map_without(["River Road"]))
      == "for the route, no street joins mill and bridge"
    expect misfit_with(map_without(["The Causeway"]))
      == "for the turnaround, no street joins pier and lighthouse"
    expect misfit_with(map_without(["Farm Track", "Moor Road"])) == "hay needs farm, which has gone"
  })
}

test "however a map doesn't fit, the reason begins with what has to move" {
  with_server(() => {
    street = each("a b", "b a")
    laps = " {street}".repeat(6)
    (gone, shorter, longer) = ("", "a b 10 Lane", "a b 100000 Lane")
    (command, line, user) = each(
      ("ROUTE 1 {street}", gone, "for the route,"),
      ("ROUTE 1{laps}", longer, "for the route,"),
      ("TURNAROUND 1 a {street}", gone, "for the turnaround,"),
      ("TURNAROUND 1 a{laps}", longer, "for the turnaround,"),
      ("PIN gel {street} 20", gone, "for the station gel,"),
      ("PIN gel {street} 20", shorter, "for the station gel,"),
      ("ASSIGN mia {street}", gone, "mia is posted"),
      ("BAR {street}", gone, "the barred street"),
      ("NEED hay 9:00 10:00 {street}", gone, "hay needs"),
    )
    write_file("seaford.map", "x a 500 Main\na b 500 Lane")
    start([])
    var ann = sign_in("ann")
    expect ann.ask("ROUTE 0 x a") == "OK 1" and ann.ask(command) == "OK 2"
    send_sigterm()
    expect misfit_with("x a 500 Main\n{line}").starts_with(user)
  })
}

test "the server doesn't start with a map that has lost a marshal's junction" {
  with_server(() => {
    _ = plan_marathon()
    send_sigterm()
    edit_map("school", "academy")
    since = checkpoint()
    start([])
    expect since.exit_codes() == [2] and since.was_logged("mia is posted at school")

    write_file("seaford.map", seaford.map)
    start([])
    var bo = sign_in("bo")
    expect bo.ask("ASSIGN mia mill") == "OK 5"
    edit_map("school", "academy")
    start([])
    expect sign_in("mia").rows.get("post/mia") == "mill"
  })
}

test "a bar survives a kill, and the server doesn't start with a map that has lost its street" {
  with_server(() => {
    ann = marathon_after(["BAR bridge quarry"])
    kill()
    start([])
    expect sign_in("bo").rows == ann.rows

    send_sigterm()
    edit_map("bridge   quarry", "# bridge quarry")
    result = run_command("--listen 127.0.0.1:8090 --map seaford.map")
    expect result.exit_code == 2
      and result.stderr.contains("barred street between bridge and quarry")
  })
}

test "a need survives a kill, and the server doesn't start with a map that has lost its place" {
  with_server(() => {
    (place, problem) = each(("farm", "hay needs farm"), ("farm abbey", "between abbey and farm"))
    ann = marathon_after(["BAR bridge quarry", "NEED hay 9:00 12:00 {place}"])
    kill()
    start([])
    expect sign_in("bo").rows == ann.rows

    send_sigterm()
    edit_map("farm", "ranch")
    result = run_command("--listen 127.0.0.1:8090 --map seaford.map")
    expect result.exit_code == 2 and result.stderr.contains(problem)
  })
}

test "the step back survives a kill, and takes on the new map's lengths and names" {
  with_server(() => {
    _ = marathon_after([detour])
    kill()
    edit_map("4100  River Road", "4000  Weir Road")
    start([])

    var bo = sign_in("bo")
    expect bo.revision == 3 and bo.ask("UNDO 3") == "OK 4"
    expect bo.rows.get("cone") == "pier lighthouse 847.5" and bo.rows.get("length") == "42195 exact"
    expect bo.rows.get("street/bridge/mill")?.ends_with(" Weir Road") == true
  })
}

test "a new map that changes the route isn't an edit, so an undo takes back the one before it" {
  with_server(() => {
    _ = marathon_after([detour])
    edit_map("1200", "1250")
    start([])

    var bo = sign_in("bo")
    expect bo.ask("UNDO 3").starts_with("ERR stale")
    expect bo.ask("UNDO 4") == "OK 5" and not bo.rows.has("junction/school")
    expect bo.rows.get("cone") == "pier lighthouse 747.5"

    edit_map("1200", "1300")
    start([])
    var ann = sign_in("ann", "another phone")
    expect ann.ask("UNDO 6").starts_with("ERR missing")
  })
}

test "an undo is refused while the map lacks a street of its route or spur" {
  with_server(() => {
    (command, street, problem) = each(
      (detour, "mill     bridge", "mill and bridge"),
      ("TURNAROUND 2 OFF", "pier     lighthouse", "pier and lighthouse"),
    )
    var ann = marathon_after([])
    before = ann.rows
    expect ann.ask(command) == "OK 3"
    edit_map(street, "# {street}")
    start([])
    var bo = sign_in("bo")
    expect bo.revision == 3 and bo.ask("UNDO 3") == "ERR map no street joins {problem}"

    write_file("seaford.map", seaford.map)
    start([])
    bo = sign_in("bo", "another phone")
    expect bo.ask("UNDO 3") == "OK 4" and bo.rows == before
  })
}

test "an undo is refused if its route or spur is now over 1,000 km" {
  with_server(() => {
    laps = "mill{" bridge mill".repeat(10)}"
    _ = marathon_after([each("ROUTE 2 {laps}", "TURNAROUND 2 {laps}"), "ROUTE 3 plaza market"])
    edit_map("4100", "50001")
    start([])
    var bo = sign_in("bo")
    expect bo.revision == 4 and bo.ask("UNDO 4").starts_with("ERR limit")

    edit_map("4100", "50000")
    start([])
    bo = sign_in("bo", "another phone")
    expect bo.ask("UNDO 4") == "OK 5"
  })
}
