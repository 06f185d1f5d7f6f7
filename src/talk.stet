// Handles one connection. A change is confirmed only once it's on disk.
import error
import net
import server/listener
import server/rules
import ./plan { database }
import ./protocol
import ./refusal { Refusal }

const max_line_size = 128 << 10

pub const options: listener.Options = listener.Options {
  files_per_connection: 0,
  request_read_timeout: 30s,
  shutdown_timeout: 4s,
}

pub fn handle_connection(edit connection: listener.Connection) {
  loop {
    connection.mark_idle()
    reply = respond(connection.read_line(max_line_size))
    connection.send("{reply.line}\n")
    if reply.is_last { return }
  }
}

data Reply { line: Text, is_last: Bool = false }

fn respond(line: [u8]) -> Reply {
  revision = save_change(line) catch e {
    return match e {
      // After an unknown command, the client may be speaking another protocol.
      Refusal(reason) => Reply {
        line: "ERR {reason.explain()}",
        is_last: reason is :unknown_command,
      }
      error.Error(failure) => {
        Log.line("can't save a change: {failure}")
        if failure.had_no_effect() {
          Reply { line: "ERR unsaved nothing changed, so try again later" }
        } else {
          Reply { line: "ERR unsure the change may or may not have been saved" }
        }
      }
    }
  }

  Reply { line: "OK {revision}" }
}

fn save_change(line: [u8]) -> Int {
  change = protocol.parse(line)
  database.change(rules.no_caller(), (plan, _) => plan.apply(change))
}

pub fn send_goodbye(socket: net.Conn, reason: listener.EndReason) {
  match reason {
    :full => _ = Net.write(socket, "BYE the server is full\n")
    :too_long => _ = Net.write(socket, "BYE that line is too long\n")
    :draining => _ = Net.write(socket, "BYE the server is stopping\n")
    :idle | :stopped(_) | :closed | :aborted => {}
  }
}
