// The rows that everyone gets: the schedule, the route, the course and the stations.
part of sheet

spec fn shows_cone(common: Rows, laid: Course, drawn: Route) -> Bool {
  if drawn.turnaround is none { return not common.has("cone") }
  any cone: Cone {
    laid.turns_at(cone, drawn) and common.get("cone") == cone_text(cone)
  }
}

spec fn shows_course(common: Rows, laid: Course, timing: Schedule) -> Bool {
  common.get("length") == length_text(laid.meters())
    and (every i, corner in laid.corners() {
      common.get("corner/{i}") == corner_text(corner, timing)
    })
    and every i, spot in laid.markers() { common.get("marker/{i + 1}") == spot_text(spot) }
}

spec fn shows_stations(
  common: Rows,
  stations: store.Table<Name, Station>,
  maybe_laid: Course?,
) -> Bool {
  every name: Name {
    if stations.row(name) is some(station) {
      common.get("station/{name}") == station_text(station, maybe_laid)
    }
  }
}

fn common_rows(
  timing: Schedule,
  route: Route?,
  maybe_laid: Course?,
  stations: store.Table<Name, Station>,
) -> Rows {
  proved require if (route, maybe_laid) is (some(drawn), some(laid)) { laid.follows(drawn) }
  claim if (route, maybe_laid) is (some(drawn), some(laid)) {
    shows_cone(result, laid, drawn) and shows_course(result, laid, timing)
  }

  claim shows_stations(result, stations, maybe_laid)
  claim is_public(result)

  var common = schedule_rows(timing)
  if (route, maybe_laid) is (some(drawn), some(laid)) {
    add_route(edit common, drawn, laid)
    add_course(edit common, laid, timing)
  }

  add_stations(edit common, stations, maybe_laid)
  common
}

fn schedule_rows(timing: Schedule) -> Rows {
  var common = Rows()
  common["start"] = time_text(timing.start)
  common["paces"] = "{pace_text(timing.paces.fastest)} {pace_text(timing.paces.slowest)}"
  common["margins"] = "{timing.margins.before} {timing.margins.after}"
  common
}

fn add_route(edit common: Rows, drawn: Route, laid: Course) {
  proved require laid.follows(drawn) and not common.has("cone")
  claim shows_cone(common, laid, drawn)
  claim if is_public(old common) { is_public(common) }

  junctions = drawn.walk.junctions()
  common["route"] = junctions.join(" ")
  turn = drawn.turnaround else return
  base = turn.spur.start
  visit = junctions[..turn.stop + 1].count(junction => junction == base)
  common["turnaround"] = "{base}#{visit} {turn.spur.junctions()[1..].join(" ")}"
  if laid.cone(drawn) is some(cone) { common["cone"] = cone_text(cone) }
}

fn add_course(edit common: Rows, laid: Course, timing: Schedule) {
  claim shows_course(common, laid, timing)
  claim common.get("cone") == (old common).get("cone")
  claim if is_public(old common) { is_public(common) }

  common["length"] = length_text(laid.meters())
  add_corners(edit common, laid.corners(), timing)
  add_markers(edit common, laid.markers())
}

fn add_corners(edit common: Rows, corners: [Corner], timing: Schedule) {
  claim every i, corner in corners { common.get("corner/{i}") == corner_text(corner, timing) }
  claim differ_only_under("corner/", old common, common)

  for index, corner in corners {
    invariant every i in 0..index { common.get("corner/{i}") == corner_text(corners[i], timing) }

    common["corner/{index}"] = corner_text(corner, timing)
  }
}

fn add_markers(edit common: Rows, markers: [Spot]) {
  claim every i, spot in markers { common.get("marker/{i + 1}") == spot_text(spot) }
  claim differ_only_under("marker/", old common, common)

  for index, spot in markers { common["marker/{index + 1}"] = spot_text(spot) }
}

fn add_stations(edit common: Rows, stations: store.Table<Name, Station>, maybe_laid: Course?) {
  claim shows_stations(common, stations, maybe_laid)
  claim differ_only_under("station/", old common, common)

  for row in stations.all() {
    common["station/{row.key()}"] = station_text(row.value(), maybe_laid)
  }
}
