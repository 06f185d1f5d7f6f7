// The street network, which is read from a map file when the server starts.
import graph
import ./misfit { RouteMisfit }
import ./names { Name }
import ./refusal { Refusal }
import ./route { Route }
import ./streets { Bars, Junction, Place, Spot, Street, StreetMeters, Walk }

const max_street_name_size = 200

pub type City { listing: Listing, network: graph.Network, costs: List<u32> }

// A junction's number is its node in the network, and a street's position is its edge.
type Listing {
  nodes: Map<Junction, Size> = Map(),
  streets: List<Street> = [],
  edges: Map<(Junction, Junction), Size> = Map(),
}
  // Each pair of junctions is listed with a street that joins them.
  claim every ends, edge in @edges {
    @streets.get(edge) is some(street)
      and (ends == (street.from, street.to) or ends == (street.to, street.from))
  }
  // Each street is listed under its own ends, both ways round.
  claim every edge, street in @streets {
    @edges.get((street.from, street.to)) == edge and @edges.get((street.to, street.from)) == edge
  }

// ## Reading a map

pub data BadMap { line_number: Int, problem: Literal }

pub BadMap is Shown {
  fn text(self) -> LogLine { "line {@line_number} of the map: {@problem}" }
}

pub fn parse(map: Str) -> City {
  var listing = Listing {}
  for index, line in map.lines() {
    if line.is_blank() or line.trim_start().starts_with("#") { continue }
    line_number = index + 1
    street = parse_street(line, line_number)
    if street.from == street.to or listing.edges.has((street.from, street.to)) {
      fail BadMap { line_number, problem: "a loop or a parallel street needs a junction partway" }
    }

    listing.add(street)
  }

  ends =
    listing.streets.map(street => (Int(listing.node(street.from)), Int(listing.node(street.to))))
  network = graph.Network.undirected(listing.nodes.size, ends) else panic("each end is a node")
  costs = listing.streets.map(street => u32(street.meters))
  City { listing, network, costs }
}

fn parse_street(line: Str, line_number: Int) -> Street {
  words = line.words().list()
  [first, second, length, next, ..] = words
    else fail BadMap { line_number, problem: "expected two junctions, a length and a name" }
  (some(from), some(to)) = (Name.of(first), Name.of(second))
    else fail BadMap { line_number, problem: "a junction is up to 40 of a-z, 0-9 and -" }
  if could_be_one_length(length, next) {
    fail BadMap { line_number, problem: "write the length without a space" }
  }

  some(some(meters)) = length.to_int().map(number => StreetMeters.of(number))
    else fail BadMap { line_number, problem: "a length is from 1 to 100000 whole meters" }

  name = words[3..].join(" ")
  if name.size > max_street_name_size or name.char_list().any(char => char.is_unsafe_to_print()) {
    fail BadMap { line_number, problem: "a street's name is up to 200 bytes of printable text" }
  }

  Street { from, to, meters, name }
}

// Whether two words may be a length whose thousands are set apart, as in "4 100" or "100 000".
fn could_be_one_length(first: Str, second: Str) -> Bool {
  first.to_int() is some(thousands)
    and thousands <= 100
    and second.size == 3
    and second.bytes.all(byte => byte.is_digit())
}

fn Listing.add(edit self, street: Street) {
  proved require not @edges.has((street.from, street.to))

  for junction in [street.from, street.to] {
    if not @nodes.has(junction) { @nodes[junction] = @nodes.size }
  }

  @edges[(street.from, street.to)] = @streets.size
  @edges[(street.to, street.from)] = @streets.size
  @streets.push(street)
}

fn Listing.node(self, junction: Junction) -> Size {
  @nodes.get(junction) else panic("the junction is on the map")
}

fn Listing.edge(self, ends: (Junction, Junction)) -> Size {
  @edges.get(ends) else panic("the street is on the map")
}

// ## Finding the way

pub fn City.has_junction(self, junction: Junction) -> Bool { @listing.nodes.has(junction) }

pub fn City.check_junction(self, junction: Junction) {
  if not @has_junction(junction) { fail Refusal.no_junction(junction) }
}

pub fn City.has_place(self, place: Place) -> Bool {
  match place {
    :junction(junction) => @has_junction(junction)
    :street(ends) => @listing.edges.has(ends)
  }
}

pub fn City.check_place(self, place: Place) {
  if @has_place(place) { return }
  match place {
    :junction(junction) => fail Refusal.no_junction(junction)
    :street(ends) => fail Refusal.no_street(ends.0, ends.1)
  }
}

// Whether the map has this street, with this length and name.
pub spec fn City.has(self, street: Street) -> Bool {
  edge = @listing.edges.get((street.from, street.to)) else return false
  @listing.streets.get(edge) is some(listed) and (street == listed or street == listed.reversed())
}

// Whether `measured` passes the same junctions as `earlier`, along this map's streets.
pub spec fn City.measures(self, earlier: Walk, measured: Walk) -> Bool {
  measured.start == earlier.start
    and measured.streets.size == earlier.streets.size
    and every i, street in measured.streets { street.to == earlier.streets[i].to and @has(street) }
}

// The same for a route and its spur, which also has to leave from the same stop.
pub spec fn City.measures_route(self, earlier: Route, measured: Route) -> Bool {
  @measures(earlier.walk, measured.walk) and match (earlier.turnaround, measured.turnaround) {
    (some(was), some(now)) => now.stop == was.stop and @measures(was.spur, now.spur)
    (was, now) => was is none and now is none
  }
}

pub fn City.street(self, from: Junction, to: Junction) -> Street {
  claim if succeeds { result.from == from and result.to == to and @has(result) }

  edge = @listing.edges.get((from, to)) else fail Refusal.no_street(from, to)
  @street_leaving(from, edge)
}

pub fn City.spot(self, from: Junction, to: Junction, offset: Size) -> Spot {
  street = @street(from, to)
  if offset > street.meters { fail Refusal.past_street_end(from, to, street.meters) }
  Spot { street, offset }
}

fn City.street_leaving(self, from: Junction, edge: Size) -> Street {
  street = @listing.streets[edge]
  if street.from == from { street } else { street.reversed() }
}

spec fn City.are_neighbors(self, junctions: [Junction], bars: Bars) -> Bool {
  every i in 1..junctions.size {
    @listing.edges.has((junctions[i - 1], junctions[i]))
      and not bars.has(streets.in_order(junctions[i - 1], junctions[i]))
  }
}

// Goes from each waypoint to the next by the street that joins them, or else by the shortest way,
// as if barred streets weren't on the map.
pub fn City.trace(self, waypoints: [Junction], bars: Bars) -> Walk {
  require not waypoints.is_empty()
  claim if succeeds {
    result.start == waypoints[0] and every street in result.streets { @has(street) }
  }

  claim if succeeds {
    every street in result.streets { not bars.has(street.ends()) }
  }

  // Waypoints that unbarred streets join are the whole walk. Finding a longer way is only tested.
  claim if succeeds and @are_neighbors(waypoints, bars) {
    result.streets.size == waypoints.size - 1
      and every i, street in result.streets { street.to == waypoints[i + 1] }
  }

  for waypoint in waypoints { @check_junction(waypoint) }

  barred = Set.of(bars.all().map(row => @listing.edge(row.key())))
  var walk = Walk(waypoints[0]), search = graph.Search(@network.graph.node_count)
  for at, waypoint in waypoints[1..] {
    invariant walk.start == waypoints[0] and every street in walk.streets { @has(street) }
    invariant every street in walk.streets { not bars.has(street.ends()) }
    invariant if @are_neighbors(waypoints, bars) {
      walk.streets.size == at and every i, street in walk.streets { street.to == waypoints[i + 1] }
    }

    from = walk.finish()
    edges: List<Size> = if @open_edge(from, waypoint, bars) is some(edge) {
      [edge]
    } else {
      @shortest_way(from, waypoint, barred, edit search)
    }

    for edge in edges {
      street = @street_leaving(walk.finish(), edge)
      if bars.has(street.ends()) { panic("the shortest way takes no barred street") }
      walk.extend(street)
    }

    walk.check_size()
  }

  walk
}

// Returns a walk that was traced on an earlier map, with this map's lengths and names.
pub fn City.remeasure(self, earlier: Walk) -> Walk {
  claim if succeeds { @measures(earlier, result) }

  var walk = Walk(earlier.start)
  for street in earlier.streets { walk.extend(@street(street.from, street.to)) }

  walk.check_size()
  walk
}

// The same for a route and its spur. A failure says which of the two doesn't fit.
pub fn City.remeasure_route(self, earlier: Route) -> Route {
  claim if succeeds { @measures_route(earlier, result) }

  measured = Route(@remeasure(earlier.walk)) catch reason {
    fail RouteMisfit { part: :route, reason }
  }

  turn = earlier.turnaround else return measured
  measured.with_turnaround(turn.stop, @remeasure(turn.spur)) catch reason {
    fail RouteMisfit { part: :turnaround, reason }
  }
}

// Returns a spot from an earlier map, at the same junction or else as far along the same street.
pub fn City.remeasure_spot(self, earlier: Spot) -> Spot {
  street = @street(earlier.street.from, earlier.street.to)
  offset = earlier.offset
  if offset == earlier.street.meters { return Spot { street, offset: street.meters } }
  if offset >= street.meters {
    fail Refusal.too_short_for_pin(street.from, street.to, offset)
  }

  Spot { street, offset }
}

fn City.open_edge(self, from: Junction, to: Junction, bars: Bars) -> Size? {
  if bars.has(streets.in_order(from, to)) { none } else { @listing.edges.get((from, to)) }
}

// The caller keeps the search, since a new one takes time in proportion to the whole map.
fn City.shortest_way(
  self,
  from: Junction,
  to: Junction,
  barred: Set<Size>,
  edit search: graph.Search,
) -> List<Size> {
  goal = @listing.node(to)

  // allow(slow-guard): the list that's checked has one item.
  search.start([graph.Step { to: @listing.node(from), cost: 0 }])
  while search.next() is some((node, _)) and node != goal {
    neighbors = @network.successors(node)
    for i, edge in @network.out_edges(node) {
      if barred.has(edge) { continue }
      _ = search.relax(graph.Step { to: neighbors[i], cost: @costs[edge], edge })
    }
  }

  way = search.paths.path(goal) else fail Refusal.no_way(from, to)
  way.edges.map(edge => Size(edge))
}
