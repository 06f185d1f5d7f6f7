// Fits the saved plan to the map that the server was started with.
part of plan

// Takes each street's length and name from the map, which may have been edited since the plan was
// saved. Returns whether that made a new revision, and fails if a street or a junction that's in
// use has gone.
pub fn Plan.remeasure(edit self, town: City) -> Bool fails Misfit {
  // **The route and its spur** keep their junctions, and take on this map's lengths and names.
  claim if succeeds {
    match (old @route, @route) {
      (some(earlier), some(measured)) => town.measures_route(earlier, measured)
      (earlier, measured) => earlier is none and measured is none
    }
  }

  // **Pinned stations stay** at the same junction, or else as far along the same street. Floating
  // ones keep their distance.
  claim if succeeds {
    every name: Name {
      keeps_place(town, (old @stations).row(name), @stations.row(name))
    }
  }

  // A new map isn't an edit.
  claim @step_back == old @step_back

  claim @schedule == old @schedule and identical(@posts, old @posts)
  claim identical(@bars, old @bars) and identical(@needs, old @needs)
  claim if succeeds {
    posts_are_on(town, @posts) and bars_are_on(town, @bars) and needs_are_on(town, @needs)
  }

  // Whoever saw the route before it changed has to look again, and nobody else.
  claim if succeeds {
    @revision == old @revision + (if result { 1 } else { 0 })
      and @stale_before == if @route == old @route { old @stale_before } else { @revision }
      and (result or @route == old @route)
  }

  var has_changed = false
  measured = @route.map(drawn => town.remeasure_route(drawn)) catch unfit {
    fail Misfit.route(unfit)
  }

  if measured != @route {
    @route = measured
    @stale_before = @revision + 1
    has_changed = true
  }

  stations = @stations.all().to_list()
  for at, (name, station) in stations {
    invariant every i in 0..at {
      keeps_place(town, stations[i].1, @stations.row(stations[i].0))
    }

    invariant every other: Name {
      @stations.row(other) == (old @stations).row(other)
        or any i in 0..at { stations[i].0 == other }
    }

    :pinned(spot) = station else continue
    same_place = town.remeasure_spot(spot) catch reason { fail Misfit.station(name, reason) }
    if same_place != spot {
      @stations.put(name, :pinned(same_place))
      has_changed = true
    }
  }

  check_posts(@posts, town)
  check_bars(@bars, town)
  check_needs(@needs, town)
  if has_changed { @revision += 1 }
  has_changed
}

fn check_posts(posts: store.Table<Name, Post>, town: City) {
  claim succeeds == posts_are_on(town, posts)

  for (marshal, post) in posts.all().to_list() {
    if post.junctions.first_where(junction => not town.has_junction(junction)) is some(gone) {
      fail Misfit.post(marshal, gone)
    }
  }
}

fn check_bars(bars: Bars, town: City) {
  claim succeeds == bars_are_on(town, bars)

  for (ends, _) in bars.all().to_list() {
    if not town.has_place(:street(ends)) { fail Misfit.bar(ends.0, ends.1) }
  }
}

fn check_needs(needed: store.Table<Name, Need>, town: City) {
  claim succeeds == needs_are_on(town, needed)

  for (name, need) in needed.all().to_list() {
    if not town.has_place(need.place) { fail Misfit.need(name, need.place) }
  }
}

spec fn keeps_place(town: City, earlier: Station?, measured: Station?) -> Bool {
  some(:pinned(was)) = earlier else return measured == earlier
  measured is some(:pinned(now))
    and (now.street.from, now.street.to) == (was.street.from, was.street.to)
    and town.has(now.street)
    and now.junction() == was.junction()
    and (was.junction() is not none or now.offset == was.offset)
}
