// Writes one revision of the plan out as the rows that clients mirror. README.md lists them.
import server/store
import ./closings
import ./course { Cone, Corner, Course, race_meters }
import ./names { Name }
import ./plan { Plan, Station }
import ./route { Route }
import ./rows { Rows }
import ./schedule { Pace, Schedule, Window, seconds_per_day }
import ./staff { Member }
import ./streets { Junction, Spot }

pub data Sheet {
  revision: Int,
  common: Rows = Rows(),  // Everyone gets these.
  for_organizers: Rows = Rows(),
  for_marshals: Map<Text, Rows> = Map(),
}

const no_rows: Rows = Rows()

// The rows that a member gets besides the common ones.
pub fn Sheet.rows_for(self, member: Member) -> read Rows {
  match member.role {
    :organizer => @for_organizers
    :marshal => @for_marshals.get(member.name) else no_rows
  }
}

pub fn of(plan: Plan) -> Sheet {
  claim result.revision == plan.revision

  // **The rows show the course that was laid out,** with its cone, length, corners and markers.
  claim if plan.route is some(drawn) {
    laid = course.lay_out(drawn)
    shows_cone(result.common, laid, drawn) and shows_course(result.common, laid, plan.schedule)
  }

  laid = plan.route.map(drawn => course.lay_out(drawn))
  var sheet = Sheet { revision: plan.revision, common: schedule_rows(plan.schedule) }
  if (plan.route, laid) is (some(drawn), some(run)) {
    add_route(edit sheet.common, drawn, run)
    add_course(edit sheet.common, run, plan.schedule)
    sheet.add_closings(run, plan.schedule)
  }

  add_stations(edit sheet.common, plan.stations, laid)
  for row in plan.posts.all() { sheet.add_post(row.key(), row.value().junctions) }

  sheet
}

// ## What everyone gets

spec fn shows_cone(common: Rows, laid: Course, drawn: Route) -> Bool {
  if drawn.turnaround is none { return not common.has("cone") }
  any cone: Cone {
    laid.turns_at(cone, drawn) and common.get("cone") == cone_text(cone)
  }
}

spec fn shows_course(common: Rows, laid: Course, timing: Schedule) -> Bool {
  common.get("length") == length_text(laid.meters())
    and (every i, corner in laid.corners() {
      common.get("corner/{i}") == corner_text(corner, timing)
    })
    and every i, spot in laid.markers() { common.get("marker/{i + 1}") == spot_text(spot) }
}

spec fn differ_only_under(prefix: Str, before: Rows, after: Rows) -> Bool {
  every key: Text { key.starts_with(prefix) or after.get(key) == before.get(key) }
}

fn schedule_rows(timing: Schedule) -> Rows {
  var common = Rows()
  common["start"] = time_text(timing.start)
  common["paces"] = "{pace_text(timing.paces.fastest)} {pace_text(timing.paces.slowest)}"
  common["margins"] = "{timing.margins.before} {timing.margins.after}"
  common
}

fn add_route(edit common: Rows, drawn: Route, laid: Course) {
  proved require laid.follows(drawn) and not common.has("cone")
  claim shows_cone(common, laid, drawn)

  junctions = drawn.walk.junctions()
  common["route"] = junctions.join(" ")
  turn = drawn.turnaround else return
  base = turn.spur.start
  visit = junctions[..turn.stop + 1].count(junction => junction == base)
  common["turnaround"] = "{base}#{visit} {turn.spur.junctions()[1..].join(" ")}"
  if laid.cone(drawn) is some(cone) { common["cone"] = cone_text(cone) }
}

fn add_course(edit common: Rows, laid: Course, timing: Schedule) {
  claim shows_course(common, laid, timing)
  claim common.get("cone") == (old common).get("cone")

  common["length"] = length_text(laid.meters())
  add_corners(edit common, laid.corners(), timing)
  add_markers(edit common, laid.markers())
}

fn add_corners(edit common: Rows, corners: [Corner], timing: Schedule) {
  claim every i, corner in corners { common.get("corner/{i}") == corner_text(corner, timing) }
  claim differ_only_under("corner/", old common, common)

  for index, corner in corners {
    invariant every i in 0..index { common.get("corner/{i}") == corner_text(corners[i], timing) }
    invariant differ_only_under("corner/", old common, common)

    common["corner/{index}"] = corner_text(corner, timing)
  }
}

fn add_markers(edit common: Rows, markers: [Spot]) {
  claim every i, spot in markers { common.get("marker/{i + 1}") == spot_text(spot) }
  claim differ_only_under("marker/", old common, common)

  for index, spot in markers {
    invariant every i in 0..index { common.get("marker/{i + 1}") == spot_text(markers[i]) }
    invariant differ_only_under("marker/", old common, common)

    common["marker/{index + 1}"] = spot_text(spot)
  }
}

fn add_stations(edit common: Rows, stations: store.Table<Name, Station>, laid: Course?) {
  claim differ_only_under("station/", old common, common)

  for row in stations.all() {
    common["station/{row.key()}"] = station_text(row.value(), laid)
  }
}

// ## Closings and posts

fn Sheet.add_closings(edit self, laid: Course, timing: Schedule) {
  street_names = Map.of(laid.legs, leg => (leg.street.ends(), leg.street.name))
  for (first, second), windows in closings.of_streets(laid.legs, timing).windows {
    name = street_names.get((first, second)) else panic("a closed street is on the course")
    @for_organizers["street/{first}/{second}"] = "{windows_text(windows)} {name}"
  }

  for junction, windows in closings.of_junctions(laid.corners(), timing).windows {
    @for_organizers[junction_key(junction)] = windows_text(windows)
  }
}

// This comes after the closings. A junction that has none is shown as open, so that its marshal is
// told when the course leaves it.
fn Sheet.add_post(edit self, marshal: Str, junctions: [Junction]) {
  var own = Rows()
  own["post/{marshal}"] = junctions.join(" ")
  for junction in junctions {
    key = junction_key(junction)
    own[key] = @for_organizers.get(key) else "open"
  }

  for key, value in own { @for_organizers[key] = value }

  @for_marshals[marshal] = own
}

fn junction_key(junction: Junction) -> Text { "junction/{junction}" }

// ## Values

fn length_text(meters: Int) -> Text {
  if meters < race_meters { return "{meters} short {race_meters - meters}" }
  if meters > race_meters { return "{meters} over {meters - race_meters}" }
  "{meters} exact"
}

fn station_text(station: Station, laid: Course?) -> Text {
  match station {
    :pinned(spot) => {
      distances = laid?.passes(spot) else []
      if distances.is_empty() { return "pinned {spot_text(spot)} off-course" }
      "pinned {spot_text(spot)} at {distances.map(distance => "{distance}").join(" ")}"
    }
    :floating(distance) => {
      spot = laid?.spot_at(distance) else return "floating {distance} off-course"
      "floating {distance} at {spot_text(spot)}"
    }
  }
}

fn spot_text(spot: Spot) -> Text { "{spot.street.from} {spot.street.to} {spot.offset}" }

fn corner_text(corner: Corner, timing: Schedule) -> Text {
  first = time_text(timing.first_arrival(corner.distance))
  last = time_text(timing.last_arrival(corner.distance))
  "{corner.junction} {corner.distance} {first} {last}"
}

fn cone_text(cone: Cone) -> Text {
  "{cone.street.from} {cone.street.to} {half_text(cone.half_meters)}"
}

fn half_text(meters: Int) -> Text {
  if meters % 2 == 0 { "{meters / 2}" } else { "{meters / 2}.5" }
}

fn windows_text(windows: [Window]) -> Text {
  windows.map(window => "{time_text(window.from)}..{time_text(window.until)}").join(",")
}

// A time that isn't on race day ends with the number of days from it.
fn time_text(time: Int) -> Text {
  days = time.floor_div(seconds_per_day)
  seconds = time.floor_mod(seconds_per_day)
  clock = [seconds / 3600, seconds / 60 % 60, seconds % 60].map(part => part.zero_pad(2)).join(":")
  if days == 0 { clock } else if days > 0 { "{clock}+{days}d" } else { "{clock}{days}d" }
}

fn pace_text(pace: Pace) -> Text { "{pace / 60}:{(pace % 60).zero_pad(2)}" }

expect length_text(42_194) == "42194 short 1"
expect length_text(42_195) == "42195 exact"
expect length_text(42_196) == "42196 over 1"
expect time_text(32_405) == "09:00:05"
expect time_text(86_400) == "00:00:00+1d"
expect time_text(-60) == "23:59:00-1d"
