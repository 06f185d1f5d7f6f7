// What each of an organizer's commands does to the plan.
part of plan

pub type Change =
  | set_start(TimeOfDay)
  | set_paces(Paces)
  | set_margins(Margins)
  | edit_route(seen: Int, how: RouteEdit)  // `seen` is the revision that its author was looking at.
  | edit_station(name: Name, how: StationEdit)
  | assign(marshal: Name, junctions: List<Junction>)
  | bar(ends: (Junction, Junction))
  | unbar(ends: (Junction, Junction))
  | put_need(name: Name, need: Need)
  | drop_need(name: Name)

pub type StationEdit = pin(from: Junction, to: Junction, offset: Size) | float(Distance) | remove

pub type RouteEdit =
  | draw(waypoints: List<Junction>)
  | reroute(from: Visit, via: List<Junction>, to: Visit)
  | set_turnaround(base: Visit, onward: List<Junction>)
  | remove_turnaround
  | undo

spec fn times_taken(drawn: Route?, ends: (Junction, Junction)) -> Int {
  if drawn is some(taken) { passes_along(taken.walk.streets, ends) } else { 0 }
}

// Returns the new revision.
pub fn Plan.apply(edit self, change: Change, town: City) -> Int {
  // Nobody overwrites a change to the route that they haven't seen.
  claim identical(@route, old @route)
    or (change is :edit_route(seen, _) and seen >= old @stale_before and @stale_before == @revision)
  claim @stale_before
    == if succeeds and change is :edit_route(_, _) { @revision } else { old @stale_before }

  // An edit to the route that's confirmed is made, and one that's up to date isn't called stale.
  claim if succeeds and change is :edit_route(_, how) {
    @route == (old self).edited_route(how, town)
  }

  claim if change is :edit_route(seen, how) and old @stale_before <= seen <= old @revision {
    if (old self).edited_route(how, town) succeeds { succeeds }
  }

  // **Nobody undoes an edit that they haven't seen,** even one that left the route as it was.
  claim if succeeds and change is :edit_route(seen, :undo) {
    old @stale_before <= seen <= old @revision
  }

  // **Whatever leaves the route as it was leaves the step back too.** That's the route from just
  // before the latest edit that changed it, until an undo uses it up.
  claim if @route == old @route {
    @step_back == old @step_back
  } else if change is :edit_route(_, :undo) {
    @step_back is none
  } else {
    @step_back?.value == old @route
  }

  // Nobody is told that an edit was undone when nothing came back.
  claim if succeeds and change is :edit_route(_, :undo) { @route != old @route }

  // **An undo changes nothing else that organizers have set,** and nor does any other edit.
  claim if change is :edit_route(_, _) {
    @schedule == old @schedule
      and identical(@stations, old @stations)
      and identical(@posts, old @posts)
      and identical(@bars, old @bars)
      and identical(@needs, old @needs)
  }

  // **Pinned stations stay.** Only a change that names a station can move or remove it.
  claim every name: Name {
    @stations.get(name) == (old @stations).get(name)
      or (change is :edit_station(edited, _) and edited == name)
  }

  // A confirmed change to a station, a post or the schedule is made as it was given, and no other
  // change touches a post or the schedule.
  claim if succeeds and change is :edit_station(name, how) {
    match how {
      :pin(from, to, offset) => @stations.row(name) is some(:pinned(spot))
        and (spot.street.from, spot.street.to, spot.offset) == (from, to, offset)
        and town.has(spot.street)
      :float(distance) => @stations.row(name) == some(:floating(distance))
      :remove => @stations.row(name) is none
    }
  }

  claim every marshal: Name, junction: Junction {
    (@posts.row(marshal)?.junctions.has(junction) else false)
      == if succeeds and change is :assign(assigned, junctions) and assigned == marshal {
        junctions.has(junction)
      } else {
        (old @posts).row(marshal)?.junctions.has(junction) else false
      }
  }

  claim @schedule == match change {
    :set_start(start) => Schedule { ..old @schedule, start }
    :set_paces(paces) => Schedule { ..old @schedule, paces }
    :set_margins(margins) => Schedule { ..old @schedule, margins }
    else => old @schedule
  }

  claim if posts_are_on(town, old @posts) { posts_are_on(town, @posts) }

  // **No command adds a barred street to the route,** or another pass along one that it has.
  claim every ends: (Junction, Junction) {
    if @bars.has(ends) { times_taken(@route, ends) <= times_taken(old @route, ends) }
  }

  // A bar lasts from the command that sets it until the one that lifts it.
  claim every ends: (Junction, Junction) {
    @bars.has(ends)
      == if succeeds and change == :bar(ends) {
        true
      } else if succeeds and change == :unbar(ends) {
        false
      } else {
        (old @bars).has(ends)
      }
  }

  claim if bars_are_on(town, old @bars) { bars_are_on(town, @bars) }

  // A need is saved as it was given, until it's replaced or dropped.
  claim every name: Name {
    if succeeds and change is :put_need(named, need) and named == name {
      @needs.row(name) == need
    } else if succeeds and change == :drop_need(name) {
      @needs.row(name) is none
    } else {
      @needs.row(name) == (old @needs).row(name)
    }
  }

  claim if needs_are_on(town, old @needs) { needs_are_on(town, @needs) }

  match change {
    :set_start(start) => @schedule.start = start
    :set_paces(paces) => @schedule.paces = paces
    :set_margins(margins) => @schedule.margins = margins
    :edit_route(seen, how) => {
      if seen > @revision { fail Refusal.future_revision }
      if seen < @stale_before { fail Refusal.stale(@stale_before) }
      edited = @edited_route(how, town)
      if edited != @route {
        @step_back = if how is :undo { none } else { @route.map(drawn => Frozen.of(drawn)) }
        @route = edited
      }

      @stale_before = @revision + 1
    }
    :edit_station(name, how) => @edit_station(name, how, town)
    :assign(marshal, junctions) => @assign(marshal, junctions, town)
    :bar(ends) => @bar(ends, town)
    :unbar(ends) => @unbar(ends)
    :put_need(name, need) => @put_need(name, need, town)
    :drop_need(name) => @drop_need(name)
  }

  @revision += 1
  @revision
}

fn Plan.edited_route(self, how: RouteEdit, town: City) -> Route {
  // A new route is the walk through its waypoints, with no turnaround.
  claim if succeeds and how is :draw(waypoints) {
    result.walk == town.trace(waypoints, @bars) and result.turnaround is none
  }

  // **A reroute changes only the stretch that it names,** to the walk through its waypoints.
  claim if succeeds and how is :reroute(from, via, to) {
    @route is some(drawn)
      and result.turnaround?.spur == drawn.turnaround?.spur
      and result.walk.streets
        == drawn.walk.streets[..drawn.walk.stop_of(from)]
          + town.trace([from.junction] + via + [to.junction], @bars).streets
          + drawn.walk.streets[drawn.walk.stop_of(to)..]
  }

  // Setting or removing the turnaround leaves the rest of the route alone.
  claim if succeeds and how is :set_turnaround(base, onward) {
    result.walk == @route?.walk
      and result.turnaround is some(turn)
      and turn.stop == result.walk.stop_of(base)
      and turn.spur == town.trace([base.junction] + onward, @bars)
  }

  claim if succeeds and how is :remove_turnaround {
    result.walk == @route?.walk and result.turnaround is none
  }

  // **An undo brings back the route and the turnaround** of the step back, as this map has them.
  claim if succeeds and how is :undo {
    @step_back is some(earlier) and town.measures_route(earlier, result)
  }

  // If they fit the map and aren't what's there already, only a bar that the route would take more
  // often stands in its way.
  claim if how is :undo and @route is some(drawn) and @step_back is some(earlier) {
    if town.remeasure_route(earlier) returns restored and restored != drawn {
      succeeds == adds_no_bar(drawn.walk.streets, restored.walk.streets, @bars)
    }
  }

  claim every ends: (Junction, Junction) {
    if succeeds and @bars.has(ends) { times_taken(result, ends) <= times_taken(@route, ends) }
  }

  match how {
    :draw(waypoints) => Route(town.trace(waypoints, @bars))
    :reroute(from, via, to) => {
      drawn = @drawn_route()
      stretch = town.trace([from.junction] + via + [to.junction], @bars)
      (first, last) = (drawn.walk.stop_of(from), drawn.walk.stop_of(to))
      proof splicing_adds_no_bar(drawn.walk.streets, first, last, stretch.streets, @bars)
      drawn.rerouted(first, last, stretch)
    }
    :set_turnaround(base, onward) => {
      drawn = @drawn_route()
      drawn.with_turnaround(drawn.walk.stop_of(base), town.trace([base.junction] + onward, @bars))
    }
    :remove_turnaround => Route(@drawn_route().walk)
    :undo => {
      earlier = @step_back else fail Refusal.nothing_to_undo
      restored = town.remeasure_route(earlier) catch unfit { fail unfit.reason }

      // Older data may have a step back from an edit that changed nothing.
      if restored == @route { fail Refusal.nothing_to_undo }
      check_adds_no_bar(@drawn_route().walk.streets, restored.walk.streets, @bars)
      restored
    }
  }
}

fn Plan.drawn_route(self) -> Route { @route else fail Refusal.no_route }

fn Plan.edit_station(edit self, name: Name, how: StationEdit, town: City) {
  match how {
    :pin(from, to, offset) => @put_station(name, :pinned(town.spot(from, to, offset)))
    :float(distance) => @put_station(name, :floating(distance))
    :remove => {
      if not @stations.has(name) { fail Refusal.no_station(name) }
      @stations.remove(name)
    }
  }
}

fn Plan.put_station(edit self, name: Name, take station: Station) {
  check_room(@stations, name, max_stations, "stations")
  @stations.put(name, station)
}

fn Plan.assign(edit self, marshal: Name, junctions: [Junction], town: City) {
  if junctions.is_empty() {
    @posts.remove(marshal)
    return
  }

  if junctions.size > max_post_junctions { fail Refusal.too_many(max_post_junctions, "junctions") }
  for junction in junctions { town.check_junction(junction) }

  @posts.put(marshal, Post { junctions: Set.of(junctions).keys() })
}

fn Plan.bar(edit self, ends: (Junction, Junction), town: City) {
  town.check_place(:street(ends))
  check_room(@bars, ends, max_bars, "bars")
  @bars.put(ends, Bar {})
}

fn Plan.unbar(edit self, ends: (Junction, Junction)) {
  if not @bars.has(ends) { fail Refusal.no_bar(ends.0, ends.1) }
  @bars.remove(ends)
}

fn Plan.put_need(edit self, name: Name, take need: Need, town: City) {
  town.check_place(need.place)
  check_room(@needs, name, max_needs, "needs")
  @needs.put(name, need)
}

fn Plan.drop_need(edit self, name: Name) {
  if not @needs.has(name) { fail Refusal.no_need(name) }
  @needs.remove(name)
}

// A full table still has room for a row that replaces one.
fn check_room<K: store.SavedKey, V: Copy + Owned>(
  rows: store.Table<K, V>,
  key: K,
  limit: Int,
  things: Str,
) {
  if rows.size() >= limit and not rows.has(key) { fail Refusal.too_many(limit, things) }
}
