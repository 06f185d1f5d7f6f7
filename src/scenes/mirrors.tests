// Every client's copy of the course follows the saved one.
import server/scenarios { power_loss, start, wait }
import ../model { Marshal, Model, Step, Unit }
import ../seaford { draw_loop }
import ./client { race_for_revision, sign_in }
import ./stage { marathon_planner, two_posts, with_server, with_server_on }

with scenarios

test "a client that has been silent for an hour is sent just the rows that change" {
  with_server(() => {
    var ann = sign_in("ann"), mia = sign_in("mia")
    expect mia.updates == ["SET start 09:00:00", "SET paces 2:50 9:00", "SET margins 15 10"]

    wait(1h, jumps: 5)
    expect ann.ask("PACES 3:00 10:05") == "OK 1"
    mia.listen()
    for client in [ann, mia] {
      expect client.updates == ["SET paces 3:00 10:05"] and client.revision == 1
    }
  })
}

test "when two organizers reroute at once, one is told to look again, and both see the winner" {
  with_server(() => {
    var clients = [sign_in("ann"), sign_in("bo")]
    expect clients[0].ask(draw_loop) == "OK 1"
    requests = ["REROUTE 1 bridge quarry", "REROUTE 1 abbey farm quarry"]
    winner = race_for_revision(edit clients, requests, 2)
    expect clients[0].rows.get("length") == ["35300 short 6895", "42800 over 605"][winner]
  })
}

test "a client that stops reading holds nobody up, and then skips ahead to the saved course" {
  with_server(() => {
    var ann = marathon_planner(two_posts), mia = sign_in("mia")
    expect ann.ask("ROUTE 4 mill{" bridge mill".repeat(100)}") == "OK 5"
    for hour in 0..20 { expect ann.ask("START {hour}:00") == "OK {hour + 6}" }

    mia.listen()
    expect mia.updates.count(line => line.starts_with("SET start")) < 20
    expect mia.revision == 25 and mia.rows == sign_in("mia", "another phone").rows
    expect ann.rows == sign_in("bo").rows
  })
}

type Event = nothing | listen(Marshal) | reconnect(Marshal) | lose_power

test "every mirror agrees with the model, through commands, new connections and power failures" (
  unit: Unit,
  rounds: [(Step, Event); 8],
) {
  set_time_limit(120s)
  var expected = Model { unit }
  with_server_on(expected.map(), () => {
    var ann = sign_in("ann"), marshals = Marshal.all.map(name => sign_in("{name}"))
    for i, (step, event) in model.opening.map(step => (step, Event.nothing)) + rounds {
      (command, is_allowed) = expected.take_step(step)
      expect ann.ask(command).starts_with(if is_allowed { "OK " } else { "ERR " })
      match event {
        :nothing => {}
        :listen(name) => marshals[Int(name)].listen()
        :reconnect(name) => marshals[Int(name)] = sign_in("{name}", "{name} {i}")
        :lose_power => {
          power_loss()
          start([])
          ann = sign_in("ann", "ann {i}")
          marshals = Marshal.all.map(name => sign_in("{name}", "{name} {i}"))
        }
      }

      expect ann.revision == expected.revision
      expected.expect_rows(ann.rows)
      if event is :listen(name) | :reconnect(name) {
        expected.expect_rows(marshals[Int(name)].rows, name)
      }
    }

    for name in Marshal.all {
      marshals[Int(name)].listen()
      expect marshals[Int(name)].revision == expected.revision
      expected.expect_rows(marshals[Int(name)].rows, name)
    }
  })
}
