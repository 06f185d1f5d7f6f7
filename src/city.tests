const map = """
  # The direct street from a to c is longer than the way through b.
  a b 100 First Street
  c b 200 Second   Street
  a c 900 Long Road
  c d 50 Spur

  x y 1 Island Lane
  """

test "a street can be run in either direction" {
  expect parse(map).street("b", "c")
    == Street { from: "b", to: "c", meters: 200, name: "Second Street" }
  expect parse(map).street("a", "d") fails :no_street("a", "d")
}

test "neighbors are joined by their own street, and other waypoints by the shortest way" {
  expect parse(map).trace(["a", "c", "d"]).meters() == 950
  expect parse(map).trace(["a", "d", "b"]).junctions() == ["a", "b", "c", "d", "c", "b"]
}

expect parse(map).trace(["a", "z"]) fails :no_junction("z")
expect parse(map).trace(["a", "x"]) fails :no_way("a", "x")

test "a walk may have 2,000 streets and 1,000 km, and no more" {
  back_and_forth = List.filled_by(2_002, i => Name(if i % 2 == 0 { "a" } else { "b" }))
  expect parse("a b 500 Main").trace(back_and_forth[..2_001]).meters() == 1_000_000
  expect parse("a b 501 Main").trace(back_and_forth[..2_001]) fails :too_many(_, "meters")
  expect parse("a b 1 Main").trace(back_and_forth) fails :too_many(_, "streets")
}

test "a bad line of a map is reported by its number" {
  line = each("a c 5", "a C 5 X", "a c 0 X", "a c 1.5 X", "c c 5 X", "b a 5 X", "a c 5 \u{1b}")
  expect parse("a b 5 Main\n{line}") fails BadMap { line_number: 2, .. }
}
