import server/store

const map = """
  # The direct street from a to c is longer than the way through b.
  a b 100 First Street
  c b 200 Second   Street
  a c 900 Long Road
  c d 50 Spur

  x y 1 Island Lane
  """

fn barring(barred: [(Junction, Junction)]) -> Bars {
  var bars: Bars = store.Table()
  for (one, other) in barred { bars.put(streets.in_order(one, other), streets.Bar {}) }

  bars
}

test "a street can be run in either direction" {
  expect parse(map).street("b", "c")
    == Street { from: "b", to: "c", meters: 200, name: "Second Street" }
  expect parse(map).street("a", "d") fails :no_street("a", "d")
}

test "neighbors are joined by their own street, and other waypoints by the shortest way" {
  expect parse(map).trace(["a", "c", "d"], barring([])).meters() == 950
  expect parse(map).trace(["a", "d", "b"], barring([])).junctions()
    == ["a", "b", "c", "d", "c", "b"]
}

test "a barred street is gone around in both directions, if there's a way" {
  bars = barring([("b", "c")])
  expect parse(map).trace(["b", "c", "b"], bars).junctions() == ["b", "a", "c", "a", "b"]
  expect parse(map).trace(["a", "d"], bars).junctions() == ["a", "c", "d"]
  expect parse(map).trace([each("a", "c"), "d"], barring([("c", "d")])) fails :no_way(_, "d")
}

type Node = Int where 0 <= it < 6

type Block = (Node, Node, StreetMeters)

// Returns a random town's map and bars, and the meters that a walk should take between two
// waypoints, which are worked out before the barred streets are added.
fn random_town(blocks: [Block], barred_blocks: [Block]) -> (Text, Bars, Map<(Int, Int), Int>) {
  var text = "", direct = Map<(Int, Int), Int>(), shortest = Map<(Int, Int), Int>()
  for node in 0..6 {
    text.add("{node} yard-{node} 1 Dead End\n")
    shortest[(node, node)] = 0
  }

  for (from, to, meters) in blocks {
    if shortest.has((from, to)) { continue }
    text.add("{from} {to} {meters} Street\n")
    for ends in [(from, to), (to, from)] {
      direct[ends] = meters
      shortest[ends] = meters
    }
  }

  for via in 0..6 {
    for from in 0..6 {
      for to in 0..6 {
        (some(there), some(onward)) =
          (shortest.get((from, via)), shortest.get((via, to))) else continue
        shortest[(from, to)] = min(there + onward, shortest.get((from, to)) else Int.max_value())
      }
    }
  }

  for ends, meters in direct { shortest[ends] = meters }

  var barred = List<(Junction, Junction)>()
  for (from, to, meters) in barred_blocks {
    ends = (Name("{min(from, to)}"), Name("{max(from, to)}"))
    if from == to or direct.has((from, to)) or barred.has(ends) { continue }
    text.add("{from} {to} {meters} Barred Street\n")
    barred.push(ends)
  }

  (text, barring(barred), shortest)
}

test "in any town, a walk reaches each waypoint in turn, and goes no further than it has to" (
  blocks: [Block; 9],
  barred_blocks: List<Block>,
  start: Node,
  via: Node,
  finish: Node,
) {
  (text, bars, meters) = random_town(blocks, barred_blocks)
  waypoints = [start, via, finish].map(node => Name("{node}"))
  (some(first), some(second)) = (meters.get((start, via)), meters.get((via, finish))) else {
    expect parse(text).trace(waypoints, bars) fails :no_way(_, _)
    return
  }

  walk = parse(text).trace(waypoints, bars)
  expect walk.finish() == waypoints[2] and walk.meters() == first + second
  expect walk.stops_at(waypoints[1])
    .any(stop => walk.streets[..stop].sum(street => street.meters) == first)
}

expect parse(map).trace(["a", "z"], barring([])) fails :no_junction("z")
expect parse(map).trace(["a", "x"], barring([])) fails :no_way("a", "x")

test "a walk may have 2,000 streets and 1,000 km, and no more" {
  back_and_forth = List.filled_by(2_002, i => Name(if i % 2 == 0 { "a" } else { "b" }))
  expect parse("a b 500 Main").trace(back_and_forth[..2_001], barring([])).meters() == 1_000_000
  expect parse("a b 501 Main").trace(back_and_forth[..2_001], barring([])) fails :too_many(
    _,
    "meters",
  )
  expect parse("a b 1 Main").trace(back_and_forth, barring([])) fails :too_many(_, "streets")
}

test "a bad line of a map is reported by its number" {
  line = each("a c 5", "a C 5 X", "a c 0 X", "a c 1.5 X", "c c 5 X", "b a 5 X", "a c 5 \u{1b}")
  expect parse("a b 5 Main\n{line}") fails BadMap { line_number: 2, .. }
}

test "a length of 100 or less can't be followed by a word of three digits" {
  line = each("a b 100 000 Long Road", "a b 80 124 Street", "a b 4 100")
  expect parse("x y 5 Main\n{line}") fails BadMap { line_number: 2, .. }
}

test "any other street's name may begin with digits" {
  (meters, name) = each(
    (80, "124th Street"),
    (80, "42 Street"),
    (80, "1200 South"),
    (80, "1st Street"),
    (101, "124 Street"),
  )
  expect parse("a b {meters} {name}").street("a", "b")
    == Street { from: "a", to: "b", meters, name }
}

test "however a length's thousands are set apart, it's read whole or refused" (
  meters: StreetMeters,
) {
  separator = each("", " ", "   ", "\t", ",", ", ", ".", "'", "_", "\u{a0}", "\u{202f}")
  length = meters.with_commas().replace(",", separator)
  street = parse("a b {length} River Road").street("a", "b") catch _ {
    expect length != "{meters}"
    return
  }

  expect street.meters == meters and street.name == "River Road"
}
