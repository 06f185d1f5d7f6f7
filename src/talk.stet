// Handles one connection. A change is confirmed only once it's on disk.
import error
import net
import server/listener
import server/rules
import server/saved_state
import server/slots
import ./city { City }
import ./mirror { Mirror }
import ./plan { database }
import ./protocol
import ./refusal { Refusal }
import ./staff { Member, Staff }

const max_hello_size = 1 << 10
const max_line_size = 128 << 10

// A member's connections may be silent forever, so without this one member could fill the server.
const member_limit = slots.Limit { name: "a member's connections", max_per_key: 32 }

pub const options: listener.Options = listener.Options {
  files_per_connection: 0,
  memory_per_connection: 256 << 10,
  request_read_timeout: 30s,
  shutdown_timeout: 4s,
}

// What the server was started with.
pub data Setup { team: Staff, town: City }

pub fn handle_connection(edit connection: listener.Connection, setup: Setup) {
  connection.mark_idle()
  hello = connection.read_line(max_hello_size)
  member = setup.team.sign_in(connection.socket, protocol.parse_hello(hello)) catch reason {
    return connection.send("{refusal_line(reason)}\n")
  }

  served = slots.try_run(member_limit, "{member.role} {member.name}", () => {
    serve_member(edit connection, member, setup)
  })

  if served is none {
    reason = Refusal.too_many(member_limit.max_per_key, "connections for each person")
    connection.send("{refusal_line(reason)}\n")
  }
}

fn serve_member(edit connection: listener.Connection, member: Member, setup: Setup) {
  connection.idle_timeout = forever  // A member may only listen. TCP keepalive drops a dead one.
  var view = Mirror(member, setup.team)
  view.catch_up(edit connection)
  connection.send("OK {member.name} {member.role}\n")
  loop {
    line = follow_until_line(edit connection, edit view)
    connection.flush()  // Otherwise earlier replies would wait for this line's change to be saved.
    reply = respond(line, member, setup)

    // The update goes first, so that a client's mirror already has whatever a reply speaks of.
    view.catch_up(edit connection)
    connection.send("{reply.line}\n")
    if reply.is_last { return }
  }
}

// Sends updates until the client sends a line that isn't blank, and returns that.
fn follow_until_line(edit connection: listener.Connection, edit view: Mirror) -> List<u8> {
  loop {
    revision = view.revision()
    news = database.watch(plan => plan.revision != revision) catch failure {
      Log.line("can't watch the plan: {failure}")
      fail listener.EndReason.aborted
    }

    connection.mark_idle()
    received = connection.read_line_or(max_line_size, news.key, () => news.is_due())
    if received is some(line) and not line.trim().is_empty() { return line }
    view.catch_up(edit connection)
  }
}

data Reply { line: Text, is_last: Bool = false }

fn respond(line: [u8], member: Member, setup: Setup) -> Reply {
  // **Only a change that the store has saved is confirmed.**
  claim if result.line.starts_with("OK") { saved_state.Database.change returned _ }

  revision = save_change(line, member, setup) catch e {
    return match e {
      // After an unknown command, the client may be speaking another protocol.
      Refusal(reason) => Reply { line: refusal_line(reason), is_last: reason is :unknown_command }
      error.Error(failure) => {
        Log.line("can't save a change: {failure}")
        if failure.had_no_effect() {
          Reply { line: "ERR unsaved nothing changed, so try again later" }
        } else {
          Reply { line: "ERR unsure the change may or may not have been saved" }
        }
      }
    }
  }

  Reply { line: "OK {revision}" }
}

fn refusal_line(reason: Refusal) -> Text { "ERR {reason.word()} {reason.sentence()}" }

fn save_change(line: [u8], member: Member, setup: Setup) -> Int {
  // A marshal's command doesn't change the plan, or even read it, so no refusal can give it away.
  claim before saved_state.Database.change(_, _, _) { member.role is :organizer }
  claim before saved_state.Database.state(_) { member.role is :organizer }

  change = protocol.parse(line)
  if member.role is not :organizer { fail Refusal.not_an_organizer }

  // Someone who has left the staff can still be taken off their post.
  if change is :assign(name, junctions) and not setup.team.has_marshal(name) {
    ends_post = junctions.is_empty() and database.state().posts.has(name)
    if not ends_post { fail Refusal.no_marshal(name) }
  }

  database.change(rules.no_caller(), (plan, _) => plan.apply(change, setup.town))
}

pub fn send_goodbye(socket: net.Conn, reason: listener.EndReason) {
  match reason {
    :full => _ = Net.write(socket, "BYE the server is full\n")
    :too_long => _ = Net.write(socket, "BYE that line is too long\n")
    :draining => _ = Net.write(socket, "BYE the server is stopping\n")
    :idle | :stopped(_) | :closed | :aborted => {}
  }
}
