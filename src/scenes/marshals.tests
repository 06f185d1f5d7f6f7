// What marshals are sent and what is kept from them, and vacant posts.
import server/scenarios { send_sigterm, start, write_bytes }
import ../model { Marshal, Model, Node, Small }
import ../seaford { draw_loop }
import ./client { Client, sign_in }
import ./stage { is_private, marathon_planner, two_posts, with_server, with_server_on }

with scenarios

fn closing_updates(marshal: Client) -> List<Text> {
  marshal.updates.filter(line => line.contains(" junction/") or line.contains(" street/"))
}

test "each marshal gets the course, and the changed closing times of just their own junctions" {
  with_server(() => {
    var ann = marathon_planner(two_posts), mia = sign_in("mia"), tom = sign_in("tom")
    expect closing_updates(tom) == ["SET junction/depot 10:18:29..14:06:58"]

    expect ann.ask("REROUTE 4 mill school bridge") == "OK 5"
    mia.listen()
    tom.listen()
    expect closing_updates(mia)
      == ["SET junction/school 09:05:41..10:15:42", "SET junction/bridge 09:13:11..10:39:33"]
    expect closing_updates(tom).is_empty()  // The cone has made up for the detour by then.
    expect tom.rows.get("route") == ann.rows.get("route")

    expect ann.ask("REROUTE 5 mill bridge") == "OK 6"
    mia.listen()
    expect closing_updates(mia)
      == ["SET junction/school open", "SET junction/bridge 09:10:47..10:31:54"]
  })
}

test "a marshal is sent new closing times when the start or the margins change" {
  with_server(() => {
    var ann = marathon_planner(two_posts), tom = sign_in("tom")
    expect ann.ask("START 7:00") == "OK 5"
    tom.listen()
    expect closing_updates(tom) == ["SET junction/depot 08:18:29..12:06:58"]

    expect ann.ask("MARGINS 20 30") == "OK 6"
    tom.listen()
    expect closing_updates(tom) == ["SET junction/depot 08:13:29..12:26:58"]
  })
}

test "a marshal who is moved while connected follows their new junctions" {
  with_server(() => {
    var ann = marathon_planner(two_posts), tom = sign_in("tom")
    expect ann.ask("ASSIGN tom farm farm") == "OK 5"
    tom.listen()
    expect tom.updates == ["DEL junction/depot", "SET post/tom farm", "SET junction/farm open"]

    expect ann.ask("ASSIGN tom atlantis").starts_with("ERR map")
    expect ann.ask(each("ASSIGN tim farm", "ASSIGN tim")).starts_with("ERR missing")
  })
}

test "a marshal with no post gets no closing times, whether they had one or never did" {
  with_server(() => {
    var ann = sign_in("ann"), tom = sign_in("tom")
    for command in [draw_loop, "ASSIGN mia mill"] { expect ann.ask(command).starts_with("OK") }

    if each(false, true) {
      expect ann.ask("ASSIGN tom mill depot") == "OK 3"
      tom.listen()
      expect ann.ask("ASSIGN tom") == "OK 4"
    }

    tom.listen()
    expect tom.rows.get("length") == "38200 short 3995"
    expect not tom.rows.any((key, _) => is_private(key))
    expect sign_in("tom", "another phone").rows == tom.rows
  })
}

// Returns all that Tom is sent while Mia is given a post, and he tries to find out about it.
fn sent_to_tom(own_post: Str, mias_post: Str) -> Text {
  var sent = ""
  with_server(() => {
    var ann = sign_in("ann")
    lines = ["HELLO secret-token-of-tom", "ASSIGN mia", "ASSIGN mia mill", "ASSIGN tim"]
    commands = [draw_loop, "ASSIGN tom {own_post}", "ASSIGN mia {mias_post}", "START 8:00"]
    for i, command in commands {
      expect ann.ask(command).starts_with("OK")
      sent.add(write_bytes("tom", "{lines[i]}\n", 1s).bytes().utf8_lossy())
    }

    sent.add(write_bytes("tom", "ASSIGN mia\n", 1s).bytes().utf8_lossy())
  })

  sent
}

test "nothing that a marshal is sent gives away another's post" {
  own_post = each("", "mill depot")
  sent = sent_to_tom(own_post, "")
  expect sent.contains("REV 4\n") and sent.count("ERR denied") == 4
  expect sent_to_tom(own_post, each("mill", "farm bridge")) == sent
}

// ## Vacant posts

const just_tom = "MARSHALS=tom:secret-token-of-tom"

test "a marshal who has left the staff can be taken off their post" {
  with_server(() => {
    _ = marathon_planner(two_posts)
    send_sigterm()
    start(["MARSHALS=mia:secret-token-of-mia"])
    var bo = sign_in("bo")
    expect bo.ask("ASSIGN tom") == "OK 5" and bo.updates == ["DEL post/tom", "DEL vacant/tom"]
  })
}

test "organizers see a post as vacant until its marshal is back, or it's cleared" {
  with_server(() => {
    ann = marathon_planner(["ASSIGN mia mill school", "ASSIGN tom bridge"])
    tom = sign_in("tom")
    start([just_tom])
    var bo = sign_in("bo")
    expect bo.rows.swap_remove("vacant/mia") == "mill school"
    expect bo.revision == 4 and bo.rows == ann.rows
    expect sign_in("tom", "tom again").rows == tom.rows

    start(["{just_tom},mia:secret-token-of-mia"])
    expect sign_in("ann", "ann again").rows == ann.rows
    expect sign_in("mia").rows.get("post/mia") == "mill school"

    start([just_tom])
    bo = sign_in("bo", "bo again")
    expect bo.ask("ASSIGN mia") == "OK 5"
    expect bo.updates == ["DEL post/mia", "DEL junction/school", "DEL vacant/mia"]
  })
}

test "a vacant post follows a reroute, and its marshal gets the new times on coming back" {
  with_server(() => {
    _ = marathon_planner(["ASSIGN mia school", "NEED church 10:00 10:30 school"])
    start([just_tom])
    var bo = sign_in("bo")
    expect bo.ask("REROUTE 4 mill school bridge") == "OK 5"
    expect bo.rows.get("vacant/mia") == "school"
    expect bo.rows.get("starts") == "00:00..08:44,10:25..23:59"

    start(["{just_tom},mia:secret-token-of-mia"])
    mia = sign_in("mia")
    expect mia.revision == 5 and not mia.rows.has("vacant/mia") and not mia.rows.has("starts")
    for client in [bo, mia] {
      expect client.rows.get("junction/school") == "09:05:41..10:15:42"
      expect client.rows.get("need/church")
        == "junction/school 10:00:00..10:30:00 clash 10:00:00..10:15:42"
    }
  })
}

test "every mirror agrees with the model, as marshals are posted, leave and come back" (
  rounds: [(Marshal, [Node; 3], Small, [Bool; 2]); 4],
) {
  set_time_limit(120s)
  var expected = Model { unit: 100 }
  with_server_on(expected.map(), () => {
    start(["ORGANIZERS=ann:secret-token-of-ann,mia:secret-token-of-a-namesake"])
    var ann = sign_in("ann")
    for step in model.opening {
      expect ann.ask(expected.take_step(step).0).starts_with("OK ")
    }

    for i, (marshal, junctions, left_out, is_listed) in rounds {
      (command, is_allowed) = expected.take_step(:assign(marshal, junctions, left_out))
      expect ann.ask(command).starts_with(if is_allowed { "OK " } else { "ERR missing" })
      expected.expect_rows(ann.rows)

      expected.on_staff = Marshal.all.filter(name => is_listed[Int(name)])
      entries = expected.on_staff.map(name => "{name}:secret-token-of-{name}")
      start(["MARSHALS={entries.join(",")}"])
      ann = sign_in("ann", "ann {i}")
      expect ann.revision == expected.revision
      expected.expect_rows(ann.rows)
      for name in expected.on_staff {
        expected.expect_rows(sign_in("{name}", "{name} {i}").rows, name)
      }
    }
  })
}
