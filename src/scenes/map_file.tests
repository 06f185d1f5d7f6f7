// How the server reads its map. src/city.tests has the kinds of bad line.
import server/scenarios { checkpoint, send_sigterm }
import ./client { sign_in }
import ./stage { restart_with, with_server_on }

with scenarios

test "the order of the map's lines breaks a tie for the shortest way, unless a waypoint does" {
  (streets, route) =
    each((["a c", "a b", "b d", "c d"], "a c d"), (["a b", "b d", "a c", "c d"], "a b d"))
  with_server_on(streets.map(ends => "{ends} 100 Lane\n").join(""), () => {
    var ann = sign_in("ann")
    expect ann.ask("ROUTE 0 a d") == "OK 1" and ann.rows.get("route") == route
    expect ann.ask("ROUTE 1 a b d") == "OK 2" and ann.rows.get("route") == "a b d"
  })
}

const longest_name: Text = "é".repeat(100)  // This is 200 bytes.

fn one_street_map(meters: Int, name: Str) -> Text { "# A town\r\na b {meters} {name}\r\n" }

test "a map may have comments, CR LF, and a street of 100 km with a name of 200 bytes" {
  with_server_on(one_street_map(100_000, longest_name), () => {
    var ann = sign_in("ann")
    expect ann.ask("ROUTE 0 a b") == "OK 1"
    expect ann.rows.get("length") == "100000 over 57805"
    expect ann.rows.get("marker/100") == "a b 100000"
    expect ann.rows.get("street/a/b") == "08:45:00..00:10:00+1d {longest_name}"
  })
}

test "a longer street or name stops the server, which names the line" {
  with_server_on(one_street_map(100_000, longest_name), () => {
    (meters, name) =
      each((100_000, "é".repeat(101)), (100_000, "x".repeat(201)), (100_001, longest_name))
    send_sigterm()
    since = checkpoint()
    restart_with(one_street_map(meters, name))
    expect since.exit_codes() == [1] and since.was_logged("line 2 ")
  })
}
