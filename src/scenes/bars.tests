// Streets that are barred to runners.
import server/scenarios
import ./client { race, sign_in }
import ./stage { marathon_planner, with_server }

with scenarios

test "a bar is shown to organizers alone, and leaves the route as it is" {
  with_server(() => {
    var ann = marathon_planner([]), mia = sign_in("mia")
    expect ann.ask("BAR mill bridge") == "OK 3"
    expect ann.updates == ["SET barred/bridge/mill on-course"]
    mia.listen()
    expect mia.revision == 3 and mia.updates.is_empty()

    expect ann.ask("BAR bridge mill") == "OK 4" and ann.updates.is_empty()
    expect ann.ask("UNBAR bridge mill") == "OK 5" and ann.updates == ["DEL barred/bridge/mill"]
  })
}

test "a reroute goes around a bar, and stays there when it's lifted" {
  with_server(() => {
    var ann = marathon_planner(["BAR mill bridge"])
    expect ann.ask("REROUTE 2 mill bridge") == "OK 4"
    expect ann.rows.get("route")?.contains("mill school bridge") == true
    expect ann.rows.get("cone") == "pier lighthouse 372.5"
    expect ann.rows.get("barred/bridge/mill") == "off-course"

    expect ann.ask("UNBAR bridge mill") == "OK 5" and ann.updates == ["DEL barred/bridge/mill"]
    expect ann.ask("UNBAR bridge mill").starts_with("ERR missing")
  })
}

test "the cone stops before a barred street, and slides out again when the bar is lifted" {
  with_server(() => {
    var ann = marathon_planner([])
    before = ann.rows
    expect ann.ask("BAR pier lighthouse") == "OK 3"
    expect ann.rows.get("cone") == "harbor pier 1200"
    expect ann.rows.get("length") == "40600 short 1595"
    expect ann.rows.get("junction/pier") == "09:57:15..12:59:30"
    expect ann.rows.get("barred/lighthouse/pier") == "off-course"
    expect ann.rows.get("turnaround") == "harbor#1 pier lighthouse"
    for key in ["marker/41", "marker/42", "street/lighthouse/pier"] {
      expect ann.updates.has("DEL {key}")
    }

    expect ann.ask("TURNAROUND 3 harbor lighthouse").starts_with("ERR map")
    expect ann.ask("BAR harbor pier") == "OK 4"
    expect ann.rows.get("cone") == "harbor pier 0" and ann.rows.get("length") == "38200 short 3995"

    expect ann.ask("UNBAR pier lighthouse") == "OK 5" and ann.rows.get("cone") == "harbor pier 0"
    expect ann.ask("UNBAR harbor pier") == "OK 6" and ann.rows == before
  })
}

test "a reroute that races a bar takes the street only if it's saved first" {
  with_server(() => {
    var clients = [marathon_planner([]), sign_in("bo")]
    race(edit clients, ["BAR bridge quarry", "REROUTE 2 bridge quarry"])
    expect clients.map(client => client.reply).sorted() == ["OK 3", "OK 4"]
    for edit client in clients { client.listen() }
    expect clients[0].rows == clients[1].rows
    expect clients[0].rows.get("barred/bridge/quarry")
      == if clients[1].reply == "OK 3" { "on-course" } else { "off-course" }
  })
}
