// A client for scenes, which keeps a mirror as README.md describes.
import tasks
import server/scenarios { write_bytes, write_bytes_until }

pub data Client {
  connection: Text,
  rows: Map<Text, Text> = Map(),
  revision: Int = -1,
  reply: Text = "",          // The reply to the latest request.
  updates: List<Text> = [],  // The SET and DEL lines that the latest call received.
}

pub fn sign_in(name: Str, connection: Str? = none) -> Client {
  var client = Client { connection: connection else name }
  expect client.ask("HELLO secret-token-of-{name}").starts_with("OK {name} ")
  client
}

// Returns the reply, which is empty if none came.
pub fn Client.ask(edit self, request: Str) -> Text {
  received = write_bytes_until(@connection, "{request}\n", 10s, so_far => {
    so_far.bytes().ends_with("\n") and so_far.bytes().utf8_lossy().lines().any(is_reply)
  })

  @reply = @take_in(received.bytes().utf8_lossy())
  @reply
}

pub fn Client.listen(edit self) {
  expect @take_in(write_bytes(@connection, "", 1s).bytes().utf8_lossy()) == ""
}

fn is_reply(line: Str) -> Bool { line.starts_with("OK ") or line.starts_with("ERR ") }

// Applies the updates, and returns the other lines.
fn Client.take_in(edit self, text: Str) -> Text {
  @updates = []
  var others = List<Text>()
  for line in text.lines() {
    match line.words().list() {
      ["SET", key, ..] => {
        @rows[key] = line.trim_prefix("SET {key} ")
        @updates.push(line)
      }
      ["DEL", key] => {
        expect @rows.swap_remove(key) is not none
        @updates.push(line)
      }
      ["REV", number] => {
        revision = number.to_int() else panic("a revision is a number")
        expect revision > @revision
        @revision = revision
      }
      else => others.push(line)
    }
  }

  others.join("\n")
}

// ## Races

// Each client sends its request at the same moment. The test is run with them in many orders.
pub fn race(edit clients: [Client], requests: [Str]) {
  simulate(only: [], () => tasks.each(edit clients, (i, client) => { _ = client.ask(requests[i]) }))
}

// Races two edits to the route, and returns the index of the one that became `revision`. The other
// has to be told to look again, and both clients have to end with the same rows.
pub fn race_for_revision(edit clients: [Client], requests: [Str], revision: Int) -> Int {
  race(edit clients, requests)
  winner = clients.find_where(client => client.reply == "OK {revision}") else panic("neither won")
  expect clients[1 - winner].reply.starts_with("ERR stale")
  expect clients[0].rows == clients[1].rows
  winner
}
