// Taking back an edit. new_map.tests has the undos that follow a change of map.
import server/scenarios { kill, start }
import ../seaford { detour, draw_loop }
import ./client { race_for_revision, sign_in }
import ./stage { marathon_planner, with_server }

with scenarios

test "another organizer can undo a reroute, once" {
  with_server(() => {
    var ann = marathon_planner([])
    before = ann.rows
    expect ann.ask(detour) == "OK 3"

    var bo = sign_in("bo")
    expect bo.ask("UNDO 3") == "OK 4" and bo.rows == before
    for line in [
      "SET cone pier lighthouse 797.5",
      "SET marker/6 mill bridge 1000",
      "DEL junction/school",
    ] {
      expect bo.updates.has(line)
    }

    ann.listen()
    expect ann.revision == 4 and ann.rows == before
    expect bo.ask("UNDO 4").starts_with("ERR missing")
  })
}

test "undoing a whole new route brings the turnaround back at the same visit" {
  with_server(() => {
    var ann = marathon_planner(["TURNAROUND 2 market#2 mill"])
    before = ann.rows
    expect ann.ask("ROUTE 3 plaza market") == "OK 4"
    expect ann.rows.get("length") == "1800 short 40395"

    expect ann.ask("UNDO 4") == "OK 5" and ann.rows == before
    expect ann.rows.get("turnaround") == "market#2 mill"
    expect ann.rows.get("cone") == "market mill 1997.5" and ann.rows.get("length") == "42195 exact"
  })
}

test "there's one step back, and each edit gives a new one" {
  with_server(() => {
    var ann = marathon_planner([])
    expect ann.ask("UNDO 2") == "OK 3"
    expect ann.updates.has("DEL turnaround") and ann.updates.has("DEL cone")
    expect ann.rows.get("length") == "38200 short 3995"
    expect ann.ask("UNDO 3").starts_with("ERR missing")

    expect ann.ask("REROUTE 3 mill school bridge") == "OK 4"
    expect ann.ask("REROUTE 4 abbey farm quarry") == "OK 5"
    expect ann.ask("UNDO 5") == "OK 6"
    expect ann.rows.get("route")
      == "plaza market mill school bridge abbey quarry harbor depot stadium market plaza"
    expect ann.rows.get("length") == "39050 short 3145"
    expect ann.ask("UNDO 6").starts_with("ERR missing")
  })
}

test "an undo keeps what was set since the edit, and marshals get their new times" {
  with_server(() => {
    var ann = marathon_planner([
      detour,
      "PIN water mill school 500",
      "ASSIGN mia school",
      "START 8:00",
      "NEED church 9:00 9:30 school",
    ])
    var mia = sign_in("mia")
    expect ann.ask("UNDO 3") == "OK 8"
    expect ann.rows.get("start") == "08:00:00" and ann.rows.get("starts") == "00:00..23:59"
    expect ann.rows.get("station/water") == "pinned mill school 500 off-course"

    mia.listen()
    expect mia.updates.has("SET junction/school open")
    expect mia.updates.has("SET need/church junction/school 09:00:00..09:30:00 clear")
  })
}

test "a refused command leaves the step back, and an undo makes earlier revisions stale" {
  with_server(() => {
    var ann = marathon_planner([])
    before = ann.rows
    expect ann.ask(detour) == "OK 3"
    for (command, word) in [
      ("UNDO 2", "stale"),
      ("UNDO 4", "value"),
      ("UNDO three", "value"),
      ("UNDO", "usage"),
      ("UNDO 3 3", "usage"),
      ("REROUTE 3 mill nowhere bridge", "map"),
    ] {
      expect ann.ask(command).starts_with("ERR {word} ") and ann.updates.is_empty()
    }

    var mia = sign_in("mia")
    expect mia.ask("UNDO 3").starts_with("ERR denied")
    expect ann.ask("UNDO 3") == "OK 4" and ann.rows == before
    expect ann.ask("UNDO 3").starts_with("ERR stale")
    expect ann.ask("REROUTE 3 abbey farm quarry").starts_with("ERR stale")
  })
}

test "the first route can't be undone, even after an edit that changed nothing" {
  with_server(() => {
    var ann = sign_in("ann")
    expect ann.ask("UNDO 0").starts_with("ERR missing")
    expect ann.ask("UNDO 1").starts_with("ERR value")
    expect ann.ask("ROUTE 0 plaza market") == "OK 1"
    expect ann.ask("UNDO 1").starts_with("ERR missing")
    expect ann.ask("TURNAROUND 1 OFF") == "OK 2"
    expect ann.ask("UNDO 1").starts_with("ERR stale")
    expect ann.ask("UNDO 2").starts_with("ERR missing")
  })
}

test "retyping a mistaken edit keeps the step back, through a kill" {
  with_server(() => {
    var ann = marathon_planner([])
    before = ann.rows
    expect ann.ask("ROUTE 2 mill school bridge") == "OK 3"
    expect ann.ask("REROUTE 3 mill school bridge") == "OK 4"
    kill()
    start([])

    var bo = sign_in("bo")
    expect bo.ask("UNDO 3").starts_with("ERR stale")
    expect bo.ask("UNDO 4") == "OK 5" and bo.rows == before
    expect bo.rows.get("cone") == "pier lighthouse 797.5" and bo.rows.get("length") == "42195 exact"
    expect bo.ask("TURNAROUND 5 harbor pier lighthouse") == "OK 6"
    expect bo.ask("UNDO 6").starts_with("ERR missing")
  })
}

test "moving the turnaround to another visit is a change to undo, and so is dropping it" {
  with_server(() => {
    var ann = marathon_planner([
      "TURNAROUND 2 market#1 mill",
      "TURNAROUND 3 market#2 mill",
      "TURNAROUND 4 market#2 mill",
      "REROUTE 5 mill bridge",
    ])
    expect ann.ask("UNDO 6") == "OK 7" and ann.rows.get("turnaround") == "market#1 mill"

    before = ann.rows
    expect ann.ask(draw_loop.replace("ROUTE 0", "ROUTE 7")) == "OK 8"
    expect ann.ask("TURNAROUND 8 OFF") == "OK 9"
    expect ann.ask("UNDO 9") == "OK 10" and ann.rows == before
  })
}

test "an undo that would bring a barred street back is refused until the bar is lifted" {
  with_server(() => {
    var ann = marathon_planner(each([detour, "BAR mill bridge"], ["BAR mill bridge", detour]))
    reply = ann.ask("UNDO 4")
    expect reply.starts_with("ERR map") and reply.contains("barred street between bridge and mill")
    expect ann.updates.is_empty()

    expect ann.ask("UNBAR mill bridge") == "OK 5"
    expect ann.ask("UNDO 4") == "OK 6" and ann.rows.get("cone") == "pier lighthouse 797.5"
  })
}

test "a spur comes back with its cone before a street that has been barred since" {
  with_server(() => {
    var ann = marathon_planner(["TURNAROUND 2 OFF", "BAR pier lighthouse"])
    expect ann.ask("UNDO 3") == "OK 5"
    expect ann.rows.get("turnaround") == "harbor#1 pier lighthouse"
    expect ann.rows.get("cone") == "harbor pier 1200"
    expect ann.rows.get("barred/lighthouse/pier") == "off-course"
  })
}

test "of an undo and another edit that arrive together, one is told to look again" {
  with_server(() => {
    var clients = [marathon_planner([detour]), sign_in("bo")]
    (rival, length) =
      each(("UNDO 3", "42195 exact"), ("REROUTE 3 abbey farm quarry", "43650 over 1455"))
    requests = ["UNDO 3", rival]
    winner = race_for_revision(edit clients, requests, 4)
    expect clients[0].rows.get("length") == ["42195 exact", length][winner]
    expect clients[0].rows.has("junction/school") == (requests[winner] != "UNDO 3")
  })
}
