import ./city
import ./protocol
import ./seaford { add_turnaround, draw_loop }

fn sheet_after(commands: [Str]) -> Sheet { of(seaford.plan_after(commands), Set()) }

test "a route is shown with its shortfall, and when runners pass each corner" {
  common = sheet_after([draw_loop]).common
  expect common.get("length") == "38200 short 3995"
  expect common.get("corner/0") == "plaza 0 09:00:00 09:00:00"
  expect common.get("corner/1") == "market 1800 09:05:06 09:16:12"
  expect common.get("corner/9") == "market 36400 10:43:08 14:27:36"
  expect common.get("corner/10") == "plaza 38200 10:48:14 14:43:48"
}

test "the corners' times follow the start and the paces" {
  common = sheet_after([draw_loop, "START 23:00", "PACES 3:00 12:00"]).common
  expect common.get("corner/2") == "mill 5000 23:15:00 00:00:00+1d"
}

// ## The turnaround

// Returns the sheet after these changes to revision 2, which is the loop and its turnaround.
fn marathon_sheet(commands: [Str]) -> Sheet { sheet_after([draw_loop, add_turnaround] + commands) }

test "the cone slides to restore the distance, and stops at the ends of its spur" {
  (reroute, cone, length) = each(
    ("mill bridge", "pier lighthouse 797.5", "42195 exact"),
    ("mill school bridge", "pier lighthouse 372.5", "42195 exact"),
    ("plaza#2 market plaza#2", "harbor pier 197.5", "42195 exact"),
    ("bridge quarry", "pier lighthouse 1800", "41300 short 895"),
    ("abbey farm quarry", "harbor pier 0", "42800 over 605"),
  )
  common = marathon_sheet(["REROUTE 2 {reroute}"]).common
  expect common.get("turnaround") == "harbor#1 pier lighthouse"
  expect common.get("cone") == cone
  expect common.get("length") == length
}

test "a turnaround stays at its own visit when a reroute adds an earlier one" {
  common = marathon_sheet(["REROUTE 2 quarry harbor quarry"]).common
  expect common.get("turnaround") == "harbor#2 pier lighthouse"
}

test "a turnaround at the very end of a rerouted stretch stays at its end" {
  (stretch, turnaround) = each(
    ("quarry harbor pier harbor", "harbor#2 pier lighthouse"),
    ("quarry harbor pier harbor depot", "harbor#1 pier lighthouse"),  // Here it's partway along.
    ("harbor pier harbor", "harbor#1 pier lighthouse"),  // Here it's at the beginning too.
  )
  common = marathon_sheet(["REROUTE 2 {stretch}"]).common
  expect common.get("turnaround") == turnaround
  expect common.get("route")
    == "plaza market mill bridge abbey quarry harbor pier harbor depot stadium market plaza"
  expect common.get("cone") == "harbor pier 797.5" and common.get("length") == "42195 exact"
}

test "a turnaround stays in its own lap when several laps are rerouted, or else goes to the last" {
  (lap_count, turnaround) =
    each((4, "bridge#3 abbey"), (3, "bridge#3 abbey"), (2, "bridge#2 abbey"))
  common = sheet_after([
    "ROUTE 0 market mill{" bridge school mill".repeat(3)} market",
    "TURNAROUND 1 bridge#3 abbey",
    "REROUTE 2 market#1 mill{" school bridge mill".repeat(lap_count)} market#2",
  ]).common
  expect common.get("turnaround") == turnaround
}

test "a reroute has to pass the turnaround's base, unless that's removed first" {
  expect marathon_sheet(["REROUTE 2 quarry harbor depot"]).common == marathon_sheet([]).common
  expect marathon_sheet(["REROUTE 2 quarry mill depot"]) fails :bypasses_turnaround("harbor")

  common = marathon_sheet(["TURNAROUND 2 OFF", "REROUTE 3 quarry mill depot"]).common
  expect not common.has("turnaround") and not common.has("cone")
}

expect marathon_sheet(["TURNAROUND 2 mill mill"]) fails :goes_nowhere
expect marathon_sheet(["TURNAROUND 2 pier lighthouse"]) fails :not_on_route("pier")

test "a barred street that's on both the route and the spur is only run on the route" {
  shown = marathon_sheet(["TURNAROUND 2 harbor depot", "BAR harbor depot"])
  expect shown.common.get("cone") == "harbor depot 0"
  expect shown.common.get("length") == "38200 short 3995"
  expect shown.for_organizers.get("barred/depot/harbor") == "on-course"
}

// ## Markers

test "a detour moves just the markers between it and the cone" {
  before = marathon_sheet([]).common
  after = marathon_sheet(["REROUTE 2 mill school bridge"]).common
  expect before.get("marker/6") == "mill bridge 1000"
    and after.get("marker/6") == "mill school 1000"
  expect before.get("marker/10") == "bridge abbey 900"
    and after.get("marker/10") == "bridge abbey 50"
  expect after.get("marker/27") == "pier lighthouse 95"  // This is on the way back from the cone.
  for km in 1..=42 {
    expect (after.get("marker/{km}") != before.get("marker/{km}")) == (6 <= km <= 26)
  }

  expect after.get("marker/42") == "market plaza 1605" and not after.has("marker/43")
}

test "a course that's too short has no marker 42" {
  common = marathon_sheet(["REROUTE 2 bridge quarry"]).common
  expect common.has("marker/41") and not common.has("marker/42")
}

// ## Water stations

test "a pinned station keeps its place through a reroute, and a floating one its distance" {
  (place, before, after) = each(
    (
      "PIN water abbey bridge 600",
      "pinned abbey bridge 600 at 12100",
      "pinned abbey bridge 600 at 12950",
    ),
    (
      "PIN water mill bridge 10",
      "pinned mill bridge 10 at 5010",
      "pinned mill bridge 10 off-course",
    ),
    ("FLOAT water 5010", "floating 5010 at mill bridge 10", "floating 5010 at mill school 10"),
  )
  expect marathon_sheet([place]).common.get("station/water") == before
  expect marathon_sheet([place, "REROUTE 2 mill school bridge"]).common.get("station/water")
    == after
}

test "a station is shown with every pass that runners make" {
  (place, passes) = each(
    ("plaza market 900", "at 900 41295"),
    ("pier lighthouse 797", "at 26297 26298"),
    ("pier lighthouse 798", "off-course"),  // This is just past the cone.
    ("school mill 2300", "at 5000"),  // This is a junction of the course, at a side street's end.
  )
  expect marathon_sheet(["PIN water {place}"]).common.get("station/water")
    == "pinned {place} {passes}"
}

test "a floating station past the finish is off the course" {
  common = marathon_sheet(["FLOAT last 42195", "FLOAT late 42196"]).common
  expect common.get("station/last") == "floating 42195 at market plaza 1800"
  expect common.get("station/late") == "floating 42196 off-course"
}

// ## Closings

test "a street that's used twice is closed for both passes, and reopens if there's time between" {
  closed = marathon_sheet([]).for_organizers
  expect closed.get("street/market/plaza") == "08:45:00..09:26:12,10:39:27..15:29:46 High Street"
  expect closed.get("junction/market") == "08:50:06..09:26:12,10:39:27..15:13:34"
}

test "passes that overlap make one closing" {
  closed = marathon_sheet([]).for_organizers
  expect closed.get("street/harbor/pier") == "09:53:51..13:24:40 Quay Street"
  expect closed.get("junction/harbor") == "09:53:51..13:24:40"
}

test "the cone's street is closed, and nothing beyond it" {
  closed = marathon_sheet([]).for_organizers
  expect closed.has("street/lighthouse/pier") and not closed.has("junction/lighthouse")
}

test "closing times follow the start, the paces and each margin" {
  (command, junction, street) = each(
    ("START 7:30", "07:29:10..08:25:00", "07:20:06..08:25:00"),
    ("PACES 3:00 12:00", "09:00:00..10:10:00", "08:50:24..10:10:00"),
    ("MARGINS 40 10", "08:34:10..09:55:00", "08:25:06..09:55:00"),
    ("MARGINS 15 0", "08:59:10..09:45:00", "08:50:06..09:45:00"),
  )
  closed = marathon_sheet([command]).for_organizers
  expect closed.get("junction/mill") == junction  // This is 5 km in.
  expect closed.get("street/market/mill") == "{street} Mill Road"
}

// ## Needs

test "a closing clashes with a need unless they merely touch, even if it takes no time" {
  (margins, times, verdict) = each(
    ("15 10", "8:00 8:45", " clear"),
    ("15 10", "8:00 8:46", " clash 08:45:00..08:46:00"),
    ("0 0", "8:00 9:00", " clear"),
    ("0 0", "9:00 9:01", " clear"),
    ("0 0", "8:59 9:01", " clash 09:00:00..09:00:00"),
  )
  shown = marathon_sheet(["MARGINS {margins}", "NEED bus {times} plaza"])
  expect shown.needs.get("need/bus")?.value.ends_with(verdict) == true
}

test "a minute is in `starts` just if START with that minute leaves every need clear" {
  town = city.parse(seaford.map.utf8_lossy())
  var planned = seaford.plan_after([
    draw_loop,
    add_turnaround,
    each("MARGINS 15 10", "MARGINS 0 0", "MARGINS 700 0", "PACES 30:01 40:07"),
    "NEED bus 9:30 10:30 plaza market",
    "NEED vans 23:50 23:59 plaza",
  ])
  starts = of(planned, Set()).for_organizers.get("starts") else panic("there are needs")
  ranges = if starts == "none" { [] } else { starts.split(',').list() }
  for minute in 0..1440 {
    time = minute_text(minute)
    _ = planned.apply(protocol.parse("START {time}"), town)
    shown = of(planned, Set())
    expect shown.for_organizers.get("starts") == starts
    expect shown.needs.all((_, row) => row.value.ends_with(" clear"))
      == ranges.any(range => range[..5] <= time <= range[7..])
  }
}

test "with no route, a bar is off the course and any start leaves a need clear" {
  shown = sheet_after(["BAR mill bridge", "NEED bus 0:00 23:59 mill"])
  expect shown.for_organizers.get("barred/bridge/mill") == "off-course"
  expect shown.for_organizers.get("starts") == "00:00..23:59"
  expect shown.needs.get("need/bus")?.value.ends_with(" clear") == true
}
