// What the organizers have decided. Only this is saved, and all else is worked out from it.
import server/saved_state
import server/store
import ./city { City }
import ./refusal { Refusal }
import ./route { Route }
import ./schedule { Margins, Paces, Schedule, TimeOfDay }
import ./streets { Junction, Visit }

pub type Plan {
  pub readonly revision: Int = 0,
  pub readonly schedule: Schedule = Schedule {},
  pub readonly route: Route? = none,
  route_changed_in: Int = 0,
}

pub fn Plan.new() -> Plan { Plan {} }

pub Plan is store.Tables

pub const database = saved_state.Database<Plan>.new()

pub Plan is saved_state.Stored {
  fn rules(before: Plan, after: Plan, edit tx: saved_state.Tx) {
    tx.guard_rule("each change is the next revision", after.revision - 1 == before.revision)
  }
}

pub type Change =
  | set_start(TimeOfDay)
  | set_paces(Paces)
  | set_margins(Margins)
  | edit_route(seen: Int, how: RouteEdit)  // `seen` is the revision that its author was looking at.

pub type RouteEdit =
  | draw(waypoints: List<Junction>)
  | reroute(from: Visit, via: List<Junction>, to: Visit)
  | set_turnaround(base: Visit, onward: List<Junction>)
  | remove_turnaround

// Returns the new revision.
pub fn Plan.apply(edit self, change: Change, town: City) -> Int {
  // Nobody overwrites a change to the route that they haven't seen.
  claim identical(@route, old @route)
    or (change is :edit_route(seen, _)
      and seen >= old @route_changed_in
      and @route_changed_in == @revision)

  match change {
    :set_start(start) => @schedule.start = start
    :set_paces(paces) => @schedule.paces = paces
    :set_margins(margins) => @schedule.margins = margins
    :edit_route(seen, how) => {
      if seen > @revision { fail Refusal.future_revision }
      if seen < @route_changed_in { fail Refusal.stale(@route_changed_in) }
      @route = @edited_route(how, town)
      @route_changed_in = @revision + 1
    }
  }

  @revision += 1
  @revision
}

fn Plan.edited_route(self, how: RouteEdit, town: City) -> Route {
  match how {
    :draw(waypoints) => Route(town.trace(waypoints))
    :reroute(from, via, to) => {
      drawn = @drawn_route()
      stretch = town.trace([from.junction] + via + [to.junction])
      drawn.rerouted(drawn.walk.stop_of(from), drawn.walk.stop_of(to), stretch)
    }
    :set_turnaround(base, onward) => {
      drawn = @drawn_route()
      drawn.with_turnaround(drawn.walk.stop_of(base), town.trace([base.junction] + onward))
    }
    :remove_turnaround => Route(@drawn_route().walk)
  }
}

fn Plan.drawn_route(self) -> Route { @route else fail Refusal.no_route }
