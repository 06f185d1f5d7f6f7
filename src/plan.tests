import ./protocol
import ./seaford { draw_loop, plan_after }

expect plan_after(["ROUTE 0 plaza plaza"]) fails :goes_nowhere

test "a route can only be changed by someone who has seen its last change" {
  expect plan_after([draw_loop, "ROUTE 0 plaza mill"]) fails :stale(1)
  expect plan_after([draw_loop, "ROUTE 2 plaza mill"]) fails :future_revision
  expect plan_after([draw_loop, "START 8:00", "ROUTE 1 plaza mill"]).revision == 3
}

// ## Rerouting

fn route_after(command: Str) -> Text {
  drawn = plan_after([draw_loop, command]).route else panic("a route was drawn")
  drawn.walk.junctions().join(" ")
}

test "a stretch can be replaced by a detour, a shortcut, a loop or nothing" {
  expect route_after("REROUTE 1 mill school bridge")
    == "plaza market mill school bridge abbey quarry harbor depot stadium market plaza"
  expect route_after("REROUTE 1 mill quarry")
    == "plaza market mill bridge quarry harbor depot stadium market plaza"
  expect route_after("REROUTE 1 market#2 mill market#2")
    == "plaza market mill bridge abbey quarry harbor depot stadium market mill market plaza"
  expect route_after("REROUTE 1 market#1 market#2") == "plaza market plaza"
}

test "a reroute has to name one stretch of the route" {
  expect route_after("REROUTE 1 market mill") fails :ambiguous("market", 2)
  expect route_after("REROUTE 1 market#0 mill") fails :not_on_route("market#0")
  expect route_after("REROUTE 1 mill market#3") fails :not_on_route("market#3")
  expect route_after("REROUTE 1 mill school") fails :not_on_route("school")
  expect route_after("REROUTE 1 bridge school mill") fails :backward
  expect route_after("REROUTE 1 plaza#1 plaza#2") fails :goes_nowhere
  expect plan_after(["REROUTE 0 mill bridge"]) fails :no_route
}

test "a reroute can't take the route past its limit" {
  laps = " bridge mill".repeat(120)  // This is 984 km.
  expect route_after("REROUTE 1 mill{laps}") fails :too_many(_, "meters")
}

// ## Undoing

test "older data whose step back is the route itself has nothing to undo, on any map" {
  var planned = plan_after([draw_loop, "TURNAROUND 1 OFF"])
  planned.step_back = planned.route.map(drawn => Frozen.of(drawn))
  town = city.parse(seaford.map_with([:set_length("River Road", each("4100", "4111"))]))
  _ = planned.remeasure(town)
  expect planned.apply(:edit_route(planned.revision, :undo), town) fails :nothing_to_undo
}

// ## Water stations

expect plan_after(["PIN water plaza mill 5"]) fails :no_street("plaza", "mill")
expect plan_after(["PIN water plaza market 1801"]) fails :past_street_end(_, _, 1800)
expect plan_after(["FLOAT water 5", "REMOVE water", "REMOVE water"]) fails :no_station("water")

test "with 200 stations, one can be moved but not added" {
  commands = List.filled_by(200, i => "FLOAT water-{i} 5")
  full = commands.map(command => command[..])
  expect plan_after(full + ["FLOAT water-7 6"]).stations.size() == 200
  expect plan_after(full + ["FLOAT extra 6"]) fails :too_many(200, "stations")
}

// ## Bars

test "a barred street stays on the route until its own stretch is rerouted" {
  (stretch, middle) = each(
    ("bridge quarry", "mill bridge quarry"),
    ("mill bridge", "mill school bridge abbey quarry"),
    ("mill quarry", "mill school bridge quarry"),
  )
  planned = plan_after([draw_loop, "BAR mill bridge", "REROUTE 1 {stretch}"])
  expect planned.route?.walk.junctions().join(" ")
    == "plaza market {middle} harbor depot stadium market plaza"
}

test "a route, a stretch or a spur that has no way around a bar is refused" {
  command = each("ROUTE 1 plaza mill", "REROUTE 1 plaza#1 market#1", "TURNAROUND 1 mill plaza")
  expect plan_after([draw_loop, "BAR plaza market", command]) fails :no_way(_, _)
}

test "an undo may keep or drop passes along a barred street, but not add one" {
  (edit_made, bar) = each(
    ("REROUTE 1 abbey farm quarry", "BAR mill bridge"),
    ("REROUTE 1 mill school bridge", "BAR mill school"),
    ("REROUTE 1 mill bridge mill", "BAR mill bridge"),
    ("ROUTE 1 bridge mill", "BAR mill bridge"),  // It's run the other way.
  )
  expect plan_after([draw_loop, edit_made, bar, "UNDO 2"]).route == plan_after([draw_loop]).route

  // The loop takes High Street twice.
  expect plan_after([
    draw_loop,
    "ROUTE 1 plaza market",
    "BAR plaza market",
    "UNDO 2",
  ]) fails :restores_bar("market", "plaza")
}

test "with 2,000 bars, one can be given again but not added" {
  town = city.parse(List.filled_by(2_001, i => "hub rim-{i} 5 Spoke").join("\n"))
  var planned = Plan()
  for i in 0..2_000 { _ = planned.apply(protocol.parse("BAR hub rim-{i}"), town) }

  expect planned.apply(protocol.parse("BAR rim-7 hub"), town) == 2_001
  expect planned.apply(protocol.parse("BAR hub rim-2000"), town) fails :too_many(2_000, "bars")
}

// ## Needs

expect plan_after(["FLOAT water 5", "DROP water"]) fails :no_need("water")
expect plan_after(["NEED water 9:00 10:00 mill", "REMOVE water"]) fails :no_station("water")
expect plan_after(["NEED bus 9:00 10:00 mill", "DROP bus", draw_loop]).revision == 3

test "with 200 needs, one can be replaced but not added" {
  commands = List.filled_by(200, i => "NEED bus-{i} 9:00 10:00 mill")
  full = commands.map(command => command[..])
  expect plan_after(full + ["NEED bus-7 8:00 9:00 farm"]).needs.size() == 200
  expect plan_after(full + ["NEED extra 8:00 9:00 farm"]) fails :too_many(200, "needs")
}

// ## Rules on what's saved

fn may_save(before: Plan, after: Plan) -> Bool {
  var tx = saved_state.fake_tx("", Moment.epoch())
  saved_state.run_rules(before, after, edit tx)
  tx.broken_rule is none
}

test "only the next revision can be saved" {
  revision = each(0, 1, 2)
  expect may_save(Plan(), Plan { revision }) == (revision == 1)
}

test "a new route can't be saved unless earlier revisions become stale" {
  before = plan_after([draw_loop])
  rerouted = plan_after([draw_loop, "REROUTE 1 mill school bridge"])
  expect may_save(before, rerouted)
  expect not may_save(before, Plan { ..rerouted, stale_before: 1 })

  forgetful = Plan { ..plan_after([draw_loop]), revision: 2, stale_before: 0 }
  expect not may_save(before, forgetful)
}
