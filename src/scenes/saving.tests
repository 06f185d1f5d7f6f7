// A change is confirmed only once it is saved, whatever happens to the disk or the network.
import server/scenarios { close, power_loss, set_disk_fault, start, wait, write_bytes }
import ../seaford { detour, draw_loop }
import ./client { sign_in }
import ./stage { marathon_planner, two_posts, with_server }

with scenarios

test "a confirmed change survives a power failure" {
  with_server(() => {
    var ann = sign_in("ann")
    expect ann.ask(draw_loop) == "OK 1"
    power_loss()
    start([])
    bo = sign_in("bo")
    expect bo.rows == ann.rows and bo.revision == ann.revision
  })
}

test "commands that are sent together are each confirmed before the next is saved" {
  with_server(() => {
    set_disk_fault(:slow(1s))
    var received =
      write_bytes("ann", "HELLO secret-token-of-ann\n{"START 8:00\n".repeat(20)}", 200ms).bytes()
    var bo = sign_in("bo")
    wait(each(3s, 10s))
    bo.listen()
    received.append(write_bytes("ann", "", 200ms).bytes())
    expect 1 < bo.revision < 20 and received.contains("OK {bo.revision - 1}\n")
  })
}

test "nobody sees a change that couldn't be saved" {
  with_server(() => {
    var ann = sign_in("ann"), mia = sign_in("mia")
    set_disk_fault(:full)
    expect ann.ask("START 8:00").starts_with("ERR unsaved")
    mia.listen()
    expect ann.updates.is_empty() and mia.updates.is_empty()

    set_disk_fault(:ok)
    expect ann.ask("MARGINS 5 5") == "OK 1"
    expect ann.updates == ["SET margins 5 5"]
  })
}

test "a change whose sync fails is neither confirmed nor mirrored" {
  with_server(() => {
    var ann = sign_in("ann"), mia = sign_in("mia")
    set_disk_fault(:error)
    expect ann.ask("START 8:00").starts_with("ERR unsure")
    mia.listen()
    expect ann.updates.is_empty() and mia.updates.is_empty()
  })
}

test "whatever fails, a reroute is saved whole or not at all, and sending it again does it once" {
  set_time_limit(120s)
  with_server(() => {
    var ann = marathon_planner(two_posts)
    request = "REROUTE 4 plaza#2 market plaza#2"
    reply = simulate(() => ann.ask(request))
    wait(30s)  // If Ann's connection broke, her change may still be on its way to the disk.

    var bo = sign_in("bo")
    if reply == "OK 5" { expect bo.rows == ann.rows }
    if reply.starts_with("ERR unsaved") { expect bo.revision == 4 }
    was_saved = bo.revision == 5
    expect bo.ask(request).starts_with(if was_saved { "ERR stale" } else { "OK 5" })
    expect bo.revision == 5 and bo.rows.get("cone") == "harbor pier 197.5"
  })
}

test "whatever fails, an undo is saved whole or not at all, and sending it again does it once" {
  set_time_limit(120s)
  with_server(() => {
    var ann = marathon_planner([])
    before = ann.rows
    expect ann.ask(detour) == "OK 3"
    reply = simulate(() => ann.ask("UNDO 3"))
    wait(30s)

    var bo = sign_in("bo")
    if reply == "OK 4" { expect bo.revision == 4 }
    if reply.starts_with("ERR unsaved") { expect bo.revision == 3 }
    was_saved = bo.revision == 4
    expect bo.ask("UNDO 3").starts_with(if was_saved { "ERR stale" } else { "OK 4" })
    expect bo.rows == before and bo.ask("UNDO 4").starts_with("ERR missing")
  })
}

test "a reroute that's sent again while it's still being saved is done once" {
  with_server(() => {
    _ = marathon_planner(two_posts)
    request = "REROUTE 4 plaza#2 market plaza#2"
    set_disk_fault(:slow(2s))
    _ = write_bytes("ann", "{request}\n", 100ms)
    close("ann")

    var bo = sign_in("bo")
    expect bo.revision == 4
    expect bo.ask(request).starts_with("ERR stale")
    expect bo.revision == 5 and bo.rows.get("cone") == "harbor pier 197.5"
  })
}
