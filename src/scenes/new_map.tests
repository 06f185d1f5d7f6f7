// Restarting with a map that has been edited since the plan was saved.
import server/scenarios { checkpoint, kill, run_command, send_sigterm, start, write_file }
import ../seaford { MapEdit, detour, map_with }
import ./client { sign_in }
import ./stage { marathon_planner, restart_with, two_posts, with_server }

with scenarios

// ## Maps that are accepted

test "a street that's remeasured moves the cone, but not a pinned station" {
  with_server(() => {
    var ann = marathon_planner(two_posts)
    expect ann.ask("PIN water bridge mill 100") == "OK 5"
    restart_with(map_with([:set_length("River Road", "4111")]))

    bo = sign_in("bo")
    expect bo.revision == 6 and bo.rows.get("length") == "42195 exact"
    expect bo.rows.get("cone") == "pier lighthouse 792"
    expect bo.rows.get("station/water") == "pinned bridge mill 100 at 9011"
  })
}

test "a station that's pinned at a street's far junction stays there on a new map" {
  with_server(() => {
    var ann = marathon_planner(two_posts)
    expect ann.ask("PIN water school mill 2300") == "OK 5"
    meters = each("2310", "2290")
    restart_with(map_with([:set_length("School Lane", meters)]))
    expect sign_in("bo").rows.get("station/water") == "pinned school mill {meters} at 5000"
  })
}

test "a spur that's remeasured moves the cone" {
  with_server(() => {
    _ = marathon_planner(two_posts)
    restart_with(map_with([
      :set_length("Quay Street", "1250"),
      :rename_street("Quay Street", "Fish Quay"),
    ]))

    bo = sign_in("bo")
    expect bo.revision == 5 and bo.rows.get("length") == "42195 exact"
    expect bo.rows.get("cone") == "pier lighthouse 747.5"
    expect bo.rows.get("street/harbor/pier")?.ends_with(" Fish Quay") == true
  })
}

test "someone who last saw the route on the old map has to look at it again" {
  with_server(() => {
    _ = marathon_planner(two_posts)

    // Quay Street is on the spur.
    (street, meters) = each(("River Road", "4111"), ("Quay Street", "1250"))
    restart_with(map_with([:set_length(street, meters)]))

    var bo = sign_in("bo")
    expect bo.ask("REROUTE 4 mill school bridge").starts_with("ERR stale")
    expect bo.ask("REROUTE 5 mill school bridge") == "OK 6"
  })
}

test "a new map that leaves the route alone doesn't make anyone look again" {
  with_server(() => {
    var ann = marathon_planner(two_posts)
    expect ann.ask("PIN water mill school 100") == "OK 5"

    // School Lane has the pin.
    (street, meters, revision) = each(("School Lane", "2400", 6), ("Tunnel Road", "6000", 5))
    restart_with(map_with([:set_length(street, meters)]))

    var bo = sign_in("bo")
    expect bo.revision == revision
    expect bo.ask("REROUTE 2 mill school bridge") == "OK {revision + 1}"
    expect bo.rows.get("station/water") == "pinned mill school 100 at 5100"
  })
}

// ## Maps that are refused

test "a space in a length stops the server, and leaves the street's closing as it was" {
  with_server(() => {
    _ = marathon_planner([])
    send_sigterm()
    since = checkpoint()
    restart_with(map_with([:set_length("River Road", "4 100")]))
    expect since.exit_codes() == [1] and since.was_logged("line 6 ")
    expect since.was_logged("write the length without a space")

    restart_with(seaford.map)
    bo = sign_in("bo")
    expect bo.revision == 2 and bo.rows.get("street/bridge/mill") == "08:59:10..10:31:54 River Road"
  })
}

// Returns why the server won't start on this map.
fn misfit_with(map: Str) -> Text {
  write_file("seaford.map", map)
  result = run_command("--listen 127.0.0.1:8090 --map seaford.map")
  expect result.exit_code == 2
  reason = result.stderr.cut_text("doesn't fit the map: ").1 else panic("no reason was given")
  reason.trim().trim_chars("\"")
}

// Adds these commands to the marathon, and returns why the edited map is then refused. The plan has
// to come through a kill before that, and through the refusal, just as it was.
fn misfit_after(commands: [Str], edits: [MapEdit]) -> Text {
  var reason = ""
  with_server(() => {
    ann = marathon_planner(two_posts + commands)
    kill()
    start([])
    expect sign_in("bo").rows == ann.rows

    send_sigterm()
    reason = misfit_with(map_with(edits))

    restart_with(seaford.map)
    bo = sign_in("bo", "another phone")
    expect bo.revision == ann.revision and bo.rows == ann.rows
  })

  reason
}

test "a map that has lost a street of the route or the spur is refused, and says which" {
  expect misfit_after([], [:remove_street("River Road")])
    == "for the route, no street joins mill and bridge"
  expect misfit_after([], [:remove_street("The Causeway")])
    == "for the turnaround, no street joins pier and lighthouse"
}

test "a map that has no room for a pin is refused, and names the station" {
  (street, from, to) = each(("School Lane", "mill", "school"), ("Farm Track", "abbey", "farm"))
  pin = "PIN water {from} {to} 2000"
  expect misfit_after([pin], [:remove_street(street)])
    == "for the station water, no street joins {from} and {to}"
  for meters in ["1500", "1999", "2000"] {
    expect misfit_after([pin], [:set_length(street, meters)])
      == "for the station water, the street from {from} to {to} is too short for its pin at 2000 m"
  }
}

test "a map that has lost a barred street or a need's place is refused, and names it" {
  bar = "BAR bridge quarry"
  expect misfit_after([bar], [:remove_street("Tunnel Road")])
    == "the barred street between bridge and quarry has gone"

  without_farm: List<MapEdit> = each(
    [:rename_junction("farm", "ranch")],
    [:remove_street("Farm Track"), :remove_street("Moor Road")],
  )
  expect misfit_after([bar, "NEED hay 9:00 12:00 farm"], without_farm)
    == "hay needs farm, which has gone"
  expect misfit_after([bar, "NEED hay 9:00 12:00 farm abbey"], without_farm)
    == "hay needs the street between abbey and farm, which has gone"
}

test "however a map doesn't fit, the reason begins with what has to move" {
  with_server(() => {
    street = each("a b", "b a")
    laps = " {street}".repeat(6)
    (gone, shorter, longer) = ("", "a b 10 Lane", "a b 100000 Lane")
    (command, line, user) = each(
      ("ROUTE 1 {street}", gone, "for the route,"),
      ("ROUTE 1{laps}", longer, "for the route,"),
      ("TURNAROUND 1 a {street}", gone, "for the turnaround,"),
      ("TURNAROUND 1 a{laps}", longer, "for the turnaround,"),
      ("PIN gel {street} 20", gone, "for the station gel,"),
      ("PIN gel {street} 20", shorter, "for the station gel,"),
      ("ASSIGN mia {street}", gone, "mia is posted"),
      ("BAR {street}", gone, "the barred street"),
      ("NEED hay 9:00 10:00 {street}", gone, "hay needs"),
    )
    write_file("seaford.map", "x a 500 Main\na b 500 Lane")
    start([])
    var ann = sign_in("ann")
    expect ann.ask("ROUTE 0 x a") == "OK 1" and ann.ask(command) == "OK 2"
    send_sigterm()
    expect misfit_with("x a 500 Main\n{line}").starts_with(user)
  })
}

test "a map that has lost a marshal's junction is refused until the post is moved" {
  with_server(() => {
    _ = marathon_planner(two_posts)
    send_sigterm()
    since = checkpoint()
    restart_with(map_with([:rename_junction("school", "academy")]))
    expect since.exit_codes() == [2] and since.was_logged("mia is posted at school")

    restart_with(seaford.map)
    var bo = sign_in("bo")
    expect bo.ask("ASSIGN mia mill") == "OK 5"
    restart_with(map_with([:rename_junction("school", "academy")]))
    expect sign_in("mia").rows.get("post/mia") == "mill"
  })
}

// ## Undoing

test "the step back survives a kill, and takes on the new map's lengths and names" {
  with_server(() => {
    _ = marathon_planner([detour])
    kill()
    restart_with(map_with([
      :set_length("River Road", "4000"),
      :rename_street("River Road", "Weir Road"),
    ]))

    var bo = sign_in("bo")
    expect bo.revision == 3 and bo.ask("UNDO 3") == "OK 4"
    expect bo.rows.get("cone") == "pier lighthouse 847.5" and bo.rows.get("length") == "42195 exact"
    expect bo.rows.get("street/bridge/mill")?.ends_with(" Weir Road") == true
  })
}

test "a new map that changes the route isn't an edit, so an undo takes back the one before it" {
  with_server(() => {
    _ = marathon_planner([detour])
    restart_with(map_with([:set_length("Quay Street", "1250")]))

    var bo = sign_in("bo")
    expect bo.ask("UNDO 3").starts_with("ERR stale")
    expect bo.ask("UNDO 4") == "OK 5" and not bo.rows.has("junction/school")
    expect bo.rows.get("cone") == "pier lighthouse 747.5"

    restart_with(map_with([:set_length("Quay Street", "1300")]))
    var ann = sign_in("ann", "another phone")
    expect ann.ask("UNDO 6").starts_with("ERR missing")
  })
}

test "a street that's only renamed makes a revision, and keeps its new name through an undo" {
  with_server(() => {
    _ = marathon_planner([])
    restart_with(map_with([:rename_street("River Road", "Weir Road")]))

    var bo = sign_in("bo")
    closing = "08:59:10..10:31:54 Weir Road"
    expect bo.revision == 3 and bo.rows.get("street/bridge/mill") == closing
    expect bo.ask("UNDO 2").starts_with("ERR stale")
    expect bo.ask("UNDO 3") == "OK 4" and not bo.rows.has("turnaround")
    expect bo.rows.get("length") == "38200 short 3995"
    expect bo.rows.get("street/bridge/mill") == closing
  })
}

test "an undo is refused while the map lacks a street of its route or spur" {
  with_server(() => {
    (command, street, problem) = each(
      (detour, "River Road", "mill and bridge"),
      ("TURNAROUND 2 OFF", "The Causeway", "pier and lighthouse"),
    )
    var ann = marathon_planner([])
    before = ann.rows
    expect ann.ask(command) == "OK 3"
    restart_with(map_with([:remove_street(street)]))
    var bo = sign_in("bo")
    expect bo.revision == 3 and bo.ask("UNDO 3") == "ERR map no street joins {problem}"

    restart_with(seaford.map)
    bo = sign_in("bo", "another phone")
    expect bo.ask("UNDO 3") == "OK 4" and bo.rows == before
  })
}

test "an undo is refused if its route or spur is now over 1,000 km" {
  with_server(() => {
    laps = "mill{" bridge mill".repeat(10)}"
    _ = marathon_planner([each("ROUTE 2 {laps}", "TURNAROUND 2 {laps}"), "ROUTE 3 plaza market"])
    restart_with(map_with([:set_length("River Road", "50001")]))
    var bo = sign_in("bo")
    expect bo.revision == 4 and bo.ask("UNDO 4").starts_with("ERR limit")

    restart_with(map_with([:set_length("River Road", "50000")]))
    bo = sign_in("bo", "another phone")
    expect bo.ask("UNDO 4") == "OK 5"
  })
}
