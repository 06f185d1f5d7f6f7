// What the organizers have decided. Only this is saved, and all else is worked out from it.
part plan/commands, plan/new_map

import server/saved_state
import server/store
import ./barred_passes { adds_no_bar, check_adds_no_bar, passes_along, splicing_adds_no_bar }
import ./city { City }
import ./misfit { Misfit }
import ./names { Name }
import ./needs { Need }
import ./refusal { Refusal }
import ./route { Route }
import ./schedule { Margins, Paces, Schedule, TimeOfDay }
import ./streets { Bar, Bars, Junction, Spot, Visit }

const max_stations = 200
const max_post_junctions = 200
const max_bars = 2_000
const max_needs = 200

pub type Distance = Int where it > 0  // In meters from the start line.

// A pinned station keeps its street position, and a floating one keeps its distance.
pub type Station = pinned(Spot) | floating(Distance)

// The junctions that one marshal looks after.
pub data Post { junctions: List<Junction> }

// A junction that isn't on the map would be shown to its marshal as open, wherever the course went.
spec fn posts_are_on(town: City, posts: store.Table<Name, Post>) -> Bool {
  every marshal: Name {
    if posts.row(marshal) is some(post) {
      every junction in post.junctions { town.has_junction(junction) }
    }
  }
}

spec fn bars_are_on(town: City, bars: Bars) -> Bool {
  every ends: (Junction, Junction) {
    if bars.row(ends) is not none { town.has_place(:street(ends)) }
  }
}

spec fn needs_are_on(town: City, needed: store.Table<Name, Need>) -> Bool {
  every name: Name {
    if needed.row(name) is some(need) { town.has_place(need.place) }
  }
}

pub type Plan {
  pub readonly revision: Int = 0,
  pub readonly schedule: Schedule = Schedule {},
  pub readonly route: Route? = none,

  // An edit to the route has to cite this revision or a later one. Every accepted edit sets it,
  // even one that leaves the route as it was, so that nobody undoes or overwrites an edit that they
  // haven't seen. A new map sets it only if it changes the route.
  stale_before: Int = 0,

  pub readonly stations: store.Table<Name, Station> = store.Table(max_rows: max_stations),
  pub readonly posts: store.Table<Name, Post> = store.Table(),
  pub readonly bars: Bars = store.Table(max_rows: max_bars),
  pub readonly needs: store.Table<Name, Need> = store.Table(max_rows: max_needs),

  // What `UNDO` brings back, as it was measured before the latest edit that changed it. It's frozen
  // so that other changes don't copy it.
  step_back: Frozen<Route>? = none,
}

pub fn Plan.new() -> Plan { Plan {} }

pub Plan is store.Tables { stale_before as "route_changed_in" }  // Saved data has that name.

pub const database = saved_state.Database<Plan>.new()

pub Plan is saved_state.Stored {
  fn rules(before: Plan, after: Plan, edit tx: saved_state.Tx) {
    is_next = after.revision - 1 == before.revision
    kept_is_next = tx.keeps_rule("each change is the next revision", is_next)
    proved require kept_is_next

    // `apply` refuses anyone who hasn't seen the revision that's noted here.
    is_noted = after.stale_before == after.revision
      or (after.route == before.route and after.stale_before == before.stale_before)
    kept_is_noted = tx.keeps_rule("a change to the route makes earlier revisions stale", is_noted)
    proved require kept_is_noted
  }
}
