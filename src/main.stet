// course-table --listen HOST:PORT [--data DIR]
//
// A server where organizers plan one marathon's course together. README.md has the protocol.
import cli
import net
import system
import tasks
import server/listener
import server/saved_state
import ./mirror { SheetCache, Sheets }
import ./plan { database }
import ./staff { Staff }
import ./talk

data Options is cli.Cli {
  listen: net.Address,  // where clients connect
  data: cli.File?,      // the folder that holds the plan (data by default)
}

fn main() {
  system.private_file_modes()
  options = cli.read<Options>("course-table")
  team = staff.from_env()
  folder: Path = options.data?.path() else "data"
  with saved_state.Store = database.open_in(folder), Sheets = SheetCache {} {
    database.upkeep().run(() => serve(options.listen, team))
  }
}

fn serve(address: net.Address, team: Staff) {
  has_listened = listener.serve(
    address.host,
    address.port,
    talk.options,
    port => Console.line("listening on {address.line_with_port(port)}"),
    connection => talk.handle_connection(edit connection, team),
    talk.send_goodbye,
  )
  if not has_listened { tasks.quit(1) }
}
