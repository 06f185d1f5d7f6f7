// course-table --listen HOST:PORT --map FILE [--data DIR]
//
// A server where organizers plan one marathon's course together. README.md has the protocol.
import cli
import error
import io
import net
import system
import tasks
import server/config
import server/listener
import server/rules
import server/saved_state
import ./city { City }
import ./mirror { SheetCache, Sheets }
import ./misfit { Misfit }
import ./plan { database }
import ./staff
import ./talk { Setup }

data Options is cli.Cli {
  listen: net.Address,  // where clients connect
  map: cli.File,        // the street network
  data: cli.File?,      // the folder that holds the plan (data by default)
}

// The plan is only changed by an organizer's command, or to fit the map.
claim never uses saved_state.Database.change except [talk.save_change, fit_plan_to_map]

fn main() {
  system.private_file_modes()
  options = cli.read<Options>("course-table")
  setup = Setup { team: staff.from_env(), town: city.parse(io.read_text(options.map.path())) }
  folder: Path = options.data?.path() else "data"
  with saved_state.Store = database.open_in(folder), Sheets = SheetCache {} {
    fit_plan_to_map(setup.town)
    database.upkeep().run(() => serve(options.listen, setup))
  }
}

// A change that saves nothing has to fail, for the plan's rules to be proved of it.
type NothingToSave {}

fn fit_plan_to_map(town: City) {
  database.change(rules.no_caller(), (plan, _) => {
    if not plan.remeasure(town) { fail NothingToSave {} }
  }) catch e {
    match e {
      NothingToSave(_) => {}
      Misfit(reason) => {
        fail config.exit_error(2, "the saved course doesn't fit the map: {reason.sentence()}")
      }
      error.Error(failure) => fail failure
    }
  }
}

fn serve(address: net.Address, setup: Setup) {
  has_listened = listener.serve(
    address.host,
    address.port,
    talk.options,
    port => Console.line("listening on {address.line_with_port(port)}"),
    connection => talk.handle_connection(edit connection, setup),
    talk.send_goodbye,
  )
  if not has_listened { tasks.quit(1) }
}
