// Who may sign in, and which lists of tokens the server starts with.
import fake_net
import net
import server/scenarios { checkpoint, send_sigterm, start, write_bytes }
import ./client { Client, sign_in }
import ./stage { is_private, marathon_planner, two_posts, with_server }

with scenarios

test "a client has to begin with a known token" {
  with_server(() => {
    first_line = each("HELLO guess", "HELLO", "START 8:00")
    reply = write_bytes("stranger", "{first_line}\nSTART 8:00\n", 1s)
    expect reply.bytes().starts_with("ERR denied") and reply.is_closed()
    expect sign_in("ann").revision == 0
  })
}

// Returns the reply. Wrong tokens are only counted at a public address, and if they're short.
fn hello_from_outside(token: Str) -> Text {
  fake_net.at(fake_net.nth_address(1))  // The odd ones are public.
  socket = net.connect("127.0.0.1", scenarios.port)
  socket.add("HELLO {token}\n".bytes)
  Net.shutdown(socket)
  var received = List<u8>()
  while socket.next() is some(chunk) { received.extend(chunk) }

  received.utf8_lossy().lines().last() else panic("no reply came")
}

test "an address may guess 30 short tokens, and right ones neither count nor are locked out" {
  with_server(() => {
    name = each("ann", "mia")
    for _ in 0..40 {
      expect hello_from_outside("secret-token-of-{name}").starts_with("OK {name} ")
    }

    for _ in 0..30 {
      expect hello_from_outside("guess") == "ERR denied nobody has that token"
    }

    expect hello_from_outside("guess").contains("too many wrong tokens")
    expect hello_from_outside("secret-token-of-{name}").starts_with("OK {name} ")
  })
}

test "a marshal can't change anything" {
  with_server(() => {
    var mia = sign_in("mia")
    command =
      each("START 8:00", "BAR mill bridge", "UNBAR mill bridge", "NEED x 9:00 9:30 mill", "DROP x")
    expect mia.ask(command) == "ERR denied only an organizer may change the course"
    expect sign_in("ann").revision == 0
  })
}

test "a marshal who has an organizer's name is still only a marshal" {
  with_server(() => {
    _ = marathon_planner(two_posts)
    send_sigterm()
    start(["MARSHALS=ann:secret-token-of-a-namesake"])
    var namesake = Client { connection: "namesake" }
    expect namesake.ask("HELLO secret-token-of-a-namesake") == "OK ann marshal"
    expect not namesake.rows.any((key, _) => is_private(key))
    expect namesake.ask("START 8:00").starts_with("ERR denied")
  })
}

test "the server doesn't start if a marshal's token would sign an organizer in" {
  with_server(() => {
    send_sigterm()
    since = checkpoint()
    start(["MARSHALS=mia:secret-token-of-ann"])
    expect since.exit_codes() == [2]
  })
}

test "a slip in a list of tokens stops the server, and doesn't put a token in the log" {
  with_server(() => {
    send_sigterm()
    since = checkpoint()
    variable = each("ORGANIZERS", "MARSHALS")
    slip = each("*:sam", "*", ":*", "sam=*", "Sam:*", "sam: *", "sam:*,sue:*", "sam=*;sue:*2")
    start(["{variable}={slip.replace("*", "Secret-Token-Of-Sam")}"])
    expect since.exit_codes() == [2] and not since.was_logged("Secret-Token")
    expect since.was_logged(variable)
  })
}

const hex_token = "9f86d081884c7d659a2feaa0c55ad015"

test "a token that's under 16 bytes, or no longer than its name, stops the server" {
  with_server(() => {
    send_sigterm()
    since = checkpoint()
    variable = each("ORGANIZERS", "MARSHALS")
    (name, token) = each(
      (hex_token, "ann"),
      (hex_token, "volunteer-lead-north"),
      ("ann", "123456789012345"),
      ("volunteer-lead-north", "12345678901234567890"),
    )
    start(["{variable}={each("", "sam:secret-token-of-sam,")}{name}:{token}"])
    expect since.exit_codes() == [2] and since.was_logged(variable)
    expect since.was_logged("at least 16 bytes") and since.was_logged("longer than its name")
    expect not since.was_logged(name) and not since.was_logged(token)
  })
}

test "a token of 16 bytes signs its owner in, and their name doesn't" {
  with_server(() => {
    list = each(
      "ann:1234567890123456,volunteer-lead-north:{hex_token}",
      "\{\"1234567890123456\": \"ann\", \"{hex_token}\": \"volunteer-lead-north\"}",
    )
    start(["ORGANIZERS={list}"])
    expect hello_from_outside("1234567890123456") == "OK ann organizer"
    expect hello_from_outside(hex_token) == "OK volunteer-lead-north organizer"
    expect hello_from_outside("ann").starts_with("ERR denied")
  })
}

test "a token may have a colon, unless its entry would be a good one read backward" {
  with_server(() => {
    start(["ORGANIZERS=ann:x:1234567890123456"])
    expect hello_from_outside("x:1234567890123456") == "OK ann organizer"
    expect not is_accepted("ORGANIZERS", "x:1234567890123456:ann")
  })
}

fn is_accepted(variable: Str, list: Str) -> Bool {
  since = checkpoint()
  start(["{variable}={list}"])
  not since.exit_codes().has(2)
}

type WordSize = Int where 1 <= it <= 45

test "an entry is accepted just if its token is long enough, and never both ways round" (
  name_size: WordSize,
  token_size: WordSize,
  is_marshal: Bool,
  is_json: Bool,
) {
  set_time_limit(120s)
  with_server(() => {
    variable = if is_marshal { "MARSHALS" } else { "ORGANIZERS" }
    (one, other) = ("n".repeat(name_size), "7".repeat(token_size))
    var accepted = 0
    for (name, token) in [(one, other), (other, one)] {
      list = if is_json { "\{\"{token}\":\"{name}\"}" } else { "{name}:{token}" }
      has_started = is_accepted(variable, list)
      expect has_started == (name.size <= 40 and token.size >= 16 and token.size > name.size)
      if has_started { accepted += 1 }
    }

    expect accepted <= 1
  })
}

test "an entry whose token has a colon is never accepted both ways round" (sizes: [WordSize; 3]) {
  set_time_limit(120s)
  with_server(() => {
    (name, token) = ("n".repeat(sizes[0]), "{"7".repeat(sizes[1])}:{"8".repeat(sizes[2])}")
    expect not is_accepted("ORGANIZERS", "{name}:{token}")
      or not is_accepted("ORGANIZERS", "{token}:{name}")
  })
}
