// Places that have to be open, and the start times that would leave them so.
import server/scenarios
import ./client { sign_in }
import ./stage { marathon_planner, with_server }

with scenarios

test "a need shows each clash with its street's closings, until it's replaced or dropped" {
  with_server(() => {
    var ann = marathon_planner(["NEED bus 9:30 10:30 plaza market"])
    expect ann.updates == [
      "SET need/bus street/market/plaza 09:30:00..10:30:00 clear",
      "SET starts 00:00..03:00,08:51..09:03,10:45..23:59",
    ]

    expect ann.ask("NEED bus 9:00 11:00 plaza market") == "OK 4"
    overlaps = "09:00:00..09:26:12,10:39:27..11:00:00"
    expect ann.updates == [
      "SET need/bus street/market/plaza 09:00:00..11:00:00 clash {overlaps}",
      "SET starts 00:00..02:30,11:15..23:59",
    ]

    expect ann.ask("DROP bus") == "OK 5" and ann.updates == ["DEL need/bus", "DEL starts"]
  })
}

test "a need may begin just as its junction reopens, and follows the start" {
  with_server(() => {
    var ann = marathon_planner(["NEED vans 9:10 10:00 plaza"])
    expect ann.rows.get("need/vans") == "junction/plaza 09:10:00..10:00:00 clear"
    expect ann.rows.get("starts") == "00:00..02:40,08:16..09:00,10:15..23:59"

    expect ann.ask("START 9:01") == "OK 4"
    expect ann.rows.get("need/vans") == "junction/plaza 09:10:00..10:00:00 clash 09:10:00..09:11:00"
    expect not ann.updates.any(line => line.starts_with("SET starts "))
  })
}

test "a marshal gets just the needs at their own junctions" {
  with_server(() => {
    var ann = marathon_planner([
      "ASSIGN mia school",
      "NEED church 10:00 10:30 school",
      "NEED bus 9:30 10:30 plaza market",
    ])
    var mia = sign_in("mia")
    expect mia.rows.get("need/church") == "junction/school 10:00:00..10:30:00 clear"
    expect not mia.rows.has("need/bus") and not mia.rows.has("starts")

    expect ann.ask("REROUTE 2 mill school bridge") == "OK 6"
    mia.listen()
    expect mia.rows.get("need/church")
      == "junction/school 10:00:00..10:30:00 clash 10:00:00..10:15:42"
    expect ann.rows.get("starts") == "00:00..03:00,10:45..23:59"

    expect ann.ask("ASSIGN mia") == "OK 7" and ann.updates == ["DEL post/mia"]
    mia.listen()
    expect mia.updates.has("DEL need/church")
  })
}

test "a need doesn't repeat on the next day" {
  with_server(() => {
    var ann = marathon_planner(["START 23:00", "NEED milk 0:00 6:00 depot"])
    expect ann.rows.get("need/milk") == "junction/depot 00:00:00..06:00:00 clear"
    expect ann.rows.get("starts") == "04:42..23:59"
    expect ann.ask("NEED fire 0:00 23:59 plaza") == "OK 5" and ann.rows.get("starts") == "none"
  })
}
