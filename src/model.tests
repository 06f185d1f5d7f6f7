// Compares the sheet, after random edits, with a plain model that shares no code with it. The town
// has five junctions and a street between every two, so routes keep crossing and doubling back.
import ./city
import ./plan { Plan }
import ./protocol
import ./sheet
import ./staff { Member }

pub type Node = a | b | c | d | e

// Stations and needs share these names, to show that they're kept apart.
pub type Label = water | gel

pub type Marshal = mia | tom
pub type Small = Int where 0 <= it <= 20
pub type Minute = Int where 0 <= it < 1440
pub type Unit = Int where 1 <= it <= 3_000

pub type Bend =
  | reroute(first: Small, length: Small, via: Node, onward: Node)
  | turnaround(stop: Small, via: Node, end: Node)

pub type Step =
  | bend(Bend)
  | draw([Node; 5])
  | retype(Retyped)
  | remove_turnaround(unseen: Small)
  | undo(unseen: Small)
  | pin(Label, from: Node, to: Node, along: Along)
  | float(Label, distance: u16)
  | remove(Label)
  | assign(Marshal, junctions: [Node; 3], left_out: Small)
  | set_start(u16)
  | set_paces(u16, u16)
  | set_margins(u16, u16)
  | bar(Node, Node)
  | unbar(Node, Node)
  | need(Label, Wish)
  | drop(Label)

// An edit that spells out what's already there.
pub type Retyped = whole_route | street(Small) | turnaround

pub type Along = near_end | far_end | partway(u16)
pub type Station = pinned(from: Node, to: Node, meters: Int) | floating(distance: Int)

// It's for a junction if there's no other end.
pub data Wish { one: Node, other: Node?, from: Minute, until: Minute }

pub data Drawing {
  route: List<Node> = [],
  base: Int = 0,          // The index in the route at which the spur leaves it.
  spur: List<Node> = [],  // This begins with the base, and is empty if there's no turnaround.
}

pub data Model {
  unit: Int,  // Each street's length is a multiple of this.
  revision: Int = 0,
  route_revision: Int = 0,
  drawn: Drawing = Drawing {},
  before_edit: Drawing = Drawing {},  // Its route is empty if there's nothing to undo.
  stations: Map<Label, Station> = Map(),
  posts: Map<Marshal, List<Node>> = Map(),
  on_staff: List<Marshal> = [:mia, :tom],
  bars: Set<(Node, Node)> = Set(),  // Each is here both ways round.
  needs: Map<Label, Wish> = Map(),
  start: Int = 32_400,
  paces: (Int, Int) = (170, 540),
  margins: (Int, Int) = (15, 10),
}

// A straight run along a street. Positions are in half meters from `near`.
data Run { near: Node, far: Node, enter: Int, exit: Int }

// ## Edits

// Returns every way on to `goal` that takes no barred street and repeats no junction.
fn Model.ways(self, so_far: List<Node>, goal: Node) -> List<List<Node>> {
  here = so_far[so_far.size - 1]
  if here == goal { return [so_far] }
  onward = Node.all.filter(next => not so_far.has(next) and not @bars.has((here, next)))
  onward.flat_map(next => @ways(so_far + [next], goal))
}

// Returns nothing if there's no way. In this town no two ways tie for the shortest, and a street is
// shorter than any way around it.
fn Model.joined(self, waypoints: [Node]) -> List<Node> {
  var nodes: List<Node> = [waypoints[0]]
  for i in 1..waypoints.size {
    ways = @ways([waypoints[i - 1]], waypoints[i])
    shortest = ways.min_by(way => @runs_along(way).sum(run => run.exit)) else return []
    nodes.extend(shortest[1..])
  }

  nodes
}

fn spaced(nodes: [Node]) -> Text { nodes.map(node => "{node}").join(" ") }

fn sixtieths(count: Int) -> Text { "{count / 60}:{(count % 60).zero_pad(2)}" }

fn Drawing.visit(self, stop: Int) -> Text {
  "{@route[stop]}#{@route[..stop + 1].count(node => node == @route[stop])}"
}

// Returns the step's command, and whether it should be accepted.
pub fn Model.take_step(edit self, step: Step) -> (Text, Bool) {
  before = @drawn
  (command, is_allowed) = @carry_out(step)
  if is_allowed {
    @revision += 1
    match step {
      :bend(_) | :draw(_) | :retype(_) | :remove_turnaround(_) => {
        @route_revision = @revision
        if @drawn != before { @before_edit = before }
      }
      :undo(_) => (@route_revision, @before_edit) = (@revision, Drawing {})
      else => {}
    }
  }

  (command, is_allowed)
}

fn Model.carry_out(edit self, step: Step) -> (Text, Bool) {
  match step {
    :bend(how) => @bend(how)
    :draw(nodes) => @draw(nodes)
    :retype(what) => @retype(what)
    :remove_turnaround(unseen) => {
      seen = @revision - unseen % 2
      if seen >= @route_revision { @drawn = Drawing { route: @drawn.route } }
      ("TURNAROUND {seen} OFF", seen >= @route_revision)
    }
    :undo(unseen) => {
      seen = @revision - unseen % 2
      ("UNDO {seen}", seen >= @route_revision and @undo())
    }
    :pin(name, from, to, along) => {
      length = @halves(from, to) / 2
      meters = match along {
        :near_end => 0
        :far_end => length
        :partway(pick) => 1 + Int(pick) % (length + 1)  // This may be a meter too far.
      }

      is_on_map = from != to and meters <= length
      if is_on_map { @stations[name] = :pinned(from, to, meters) }
      ("PIN {name} {from} {to} {meters}", is_on_map)
    }
    :float(name, distance) => {
      if distance > 0 { @stations[name] = :floating(distance) }
      ("FLOAT {name} {distance}", distance > 0)
    }
    :remove(name) => ("REMOVE {name}", @stations.swap_remove(name) is not none)
    :assign(marshal, nodes, left_out) => {
      // Generated numbers lean toward 0, so counting what's left out keeps most posts from being
      // empty.
      junctions = nodes[..3 - left_out % 4]
      ends_post = junctions.is_empty() and @posts.get(marshal)?.is_empty() == false
      is_allowed = @on_staff.has(marshal) or ends_post
      if is_allowed { @posts[marshal] = Set.of(junctions).keys() }
      ("ASSIGN {marshal} {spaced(junctions)}", is_allowed)
    }
    :set_start(pick) => {
      @start = Int(pick) % 1440 * 60
      ("START {sixtieths(@start / 60)}", true)
    }
    :set_paces(one, other) => {
      (fastest, slowest) = (1 + Int(one) % 3599, 1 + Int(other) % 3599)
      if fastest <= slowest { @paces = (fastest, slowest) }
      ("PACES {sixtieths(fastest)} {sixtieths(slowest)}", fastest <= slowest)
    }
    :set_margins(before, after) => {
      @margins = (Int(before) % 1441, Int(after) % 1441)
      ("MARGINS {@margins.0} {@margins.1}", true)
    }
    :bar(one, other) => {
      if one != other { @bars.extend([(one, other), (other, one)]) }
      ("BAR {one} {other}", one != other)
    }
    :unbar(one, other) => {
      was_barred = @bars.has((one, other))
      @bars.retain(ends => ends != (one, other) and ends != (other, one))
      ("UNBAR {one} {other}", was_barred)
    }
    :need(name, wish) => {
      is_allowed = wish.from < wish.until and wish.other != wish.one
      if is_allowed { @needs[name] = wish }
      place = if wish.other is some(other) { "{wish.one} {other}" } else { "{wish.one}" }
      ("NEED {name} {sixtieths(wish.from)} {sixtieths(wish.until)} {place}", is_allowed)
    }
    :drop(name) => ("DROP {name}", @needs.swap_remove(name) is not none)
  }
}

fn Model.draw(edit self, nodes: [Node]) -> (Text, Bool) {
  route = @joined(nodes)
  if route.size > 1 { @drawn = Drawing { route } }
  ("ROUTE {@revision} {spaced(nodes)}", route.size > 1)
}

fn Model.retype(edit self, what: Retyped) -> (Text, Bool) {
  match what {
    :whole_route => @draw(@drawn.route)
    :street(pick) => {
      first = pick % (@drawn.route.size - 1)
      @bend(:reroute(first, 1, @drawn.route[first], @drawn.route[first + 1]))
    }
    :turnaround if @drawn.spur.is_empty() => @carry_out(:remove_turnaround(0))
    :turnaround => @set_turnaround(@drawn.base, copy @drawn.spur[1..])
  }
}

fn Model.bend(edit self, how: Bend) -> (Text, Bool) {
  match how {
    :reroute(pick, length, via, onward) => {
      first = pick % @drawn.route.size
      last = min(first + length % 4, @drawn.route.size - 1)
      command = "REROUTE {@revision} {@drawn.visit(first)} {via} {onward} {@drawn.visit(last)}"
      stretch = @joined([@drawn.route[first], via, onward, @drawn.route[last]])
      (command, @drawn.reroute(first, last, stretch))
    }
    :turnaround(pick, via, end) => @set_turnaround(pick % @drawn.route.size, [via, end])
  }
}

fn Model.set_turnaround(edit self, stop: Int, onward: [Node]) -> (Text, Bool) {
  spur = @joined([@drawn.route[stop]] + onward)
  if spur.size > 1 { @drawn = Drawing { route: @drawn.route, base: stop, spur } }
  ("TURNAROUND {@revision} {@drawn.visit(stop)} {spaced(onward)}", spur.size > 1)
}

fn Drawing.reroute(edit self, first: Int, last: Int, stretch: [Node]) -> Bool {
  if stretch.is_empty() { return false }
  route = @route[..first] + stretch + @route[last + 1..]
  if route.size == 1 { return false }
  if first < @base < last {
    if not stretch.has(@spur[0]) { return false }
    var visits_left = @route[first..@base + 1].count(node => node == @spur[0])
    for i, node in stretch {
      if node == @spur[0] and visits_left > 0 {
        (@base, visits_left) = (first + i, visits_left - 1)
      }
    }
  } else if first < @base {
    @base += route.size - @route.size
  }

  @route = route
  true
}

fn Model.undo(edit self) -> Bool {
  earlier = @before_edit
  if earlier.route.is_empty() { return false }
  if @bars.any(ends => times_along(earlier.route, ends) > times_along(@drawn.route, ends)) {
    return false
  }

  @drawn = earlier
  true
}

fn times_along(nodes: [Node], ends: (Node, Node)) -> Int {
  hops = List.filled_by(nodes.size - 1, i => (nodes[i], nodes[i + 1]))
  hops.count(((from, to)) => (from, to) == ends or (to, from) == ends)
}

// ## Running the course

fn Model.halves(self, one: Node, other: Node) -> Int { 2 * @unit * (Int(one) + Int(other) + 1) }

fn Model.runs_along(self, nodes: [Node]) -> List<Run> {
  List.filled_by(max(nodes.size - 1, 0), i => {
    Run { near: nodes[i], far: nodes[i + 1], enter: 0, exit: @halves(nodes[i], nodes[i + 1]) }
  })
}

// Carries the cone out half a meter at a time, until the course is long enough or it meets a bar.
fn Model.runs_to_cone(self) -> List<Run> {
  var halves = @runs_along(@drawn.route).sum(run => run.exit), out = List<Run>()
  for whole in @runs_along(@drawn.spur) {
    if @bars.has((whole.near, whole.far)) { break }
    var run = Run { ..whole, exit: 0 }
    while halves < 2 * 42_195 and run.exit < whole.exit {
      run.exit += 1
      halves += 2
    }

    if run.exit > 0 { out.push(run) }
  }

  out
}

fn Model.runs(self) -> List<Run> {
  out = @runs_to_cone()
  back = out.reversed().map(run => Run { ..run, enter: run.exit, exit: 0 })
  (route, base) = (@drawn.route, @drawn.base)
  @runs_along(route[..base + 1]) + out + back + @runs_along(route[base..])
}

// A position in half meters from the end that comes first in the alphabet.
fn Model.position(self, near: Node, far: Node, halves: Int) -> (Node, Node, Int) {
  if Int(near) < Int(far) { (near, far, halves) } else { (far, near, @halves(near, far) - halves) }
}

// A run as the runner notes it, with the half meters that they've covered at each end.
data Entry { low: Node, high: Node, enter: Int, exit: Int, start: Int, end: Int }

// What a runner notes on the way. A closing is needed between two distances, in half meters.
data Diary {
  halves: Int = 0,
  entries: List<Entry> = [],
  corners: List<(Node, Int)> = [],
  closings: List<(Text, Int, Int)> = [],
}

fn Model.run_race(self) -> Diary {
  var diary = Diary {
    corners: [(@drawn.route[0], 0)],
    closings: [("junction/{@drawn.route[0]}", 0, 0)],
  }

  for run in @runs() {
    (start, end) = (diary.halves, diary.halves + (run.exit - run.enter).abs())
    (low, high, enter) = @position(run.near, run.far, run.enter)
    (_, _, exit) = @position(run.near, run.far, run.exit)
    diary.entries.push(Entry { low, high, enter, exit, start, end })
    diary.closings.push(("street/{low}/{high}", start, end))
    if exit == 0 or exit == @halves(low, high) {
      node = if exit == 0 { low } else { high }
      diary.corners.push((node, end))
      diary.closings.push(("junction/{node}", end, end))
    }

    diary.halves = end
  }

  diary
}

// Returns where the runner is after `meters`, as measured from each end of the street.
fn Model.positions_after(self, diary: Diary, meters: Int) -> List<Text> {
  entry = diary.entries.first_where(each => 2 * meters <= each.end) else return []
  halves = entry.enter + (entry.exit - entry.enter).sign() * (2 * meters - entry.start)
  rest = @halves(entry.low, entry.high) - halves
  ["{entry.low} {entry.high} {halves / 2}", "{entry.high} {entry.low} {rest / 2}"]
}

// Returns each distance at which the runner passes a pin, in half meters.
fn Model.drinks(self, diary: Diary, from: Node, to: Node, meters: Int) -> List<Int> {
  (low, high, pin) = @position(from, to, 2 * meters)
  if pin == 0 or pin == @halves(low, high) {
    node = if pin == 0 { low } else { high }
    return diary.corners.filter(corner => corner.0 == node).map(corner => corner.1)
  }

  diary.entries.filter_map(entry => {
    to_pin = (pin - entry.enter) * (entry.exit - entry.enter).sign()
    is_passed = (entry.low, entry.high) == (low, high) and 0 < to_pin <= entry.end - entry.start
    if is_passed { entry.start + to_pin } else { none }
  })
}

// ## Times

fn Model.first_time(self, halves: Int) -> Int { @start + halves * @paces.0 / 2000 }
fn Model.last_time(self, halves: Int) -> Int { @start + (halves * @paces.1 + 1999) / 2000 }

// Nothing closes more than a day early.
fn clock(time: Int) -> Text {
  day = if time < 0 { "-1d" } else if time < 86_400 { "" } else { "+{time / 86_400}d" }
  later = time + 86_400
  "{(later / 3600 % 24).zero_pad(2)}:{(later / 60 % 60).zero_pad(2)}:{(later % 60).zero_pad(2)}{day}"
}

fn Model.passes(self, diary: Diary, key: Str) -> List<(Int, Int)> {
  diary.closings.filter(closing => closing.0 == key).map(((_, near, far)) => {
    (@first_time(near) - 60 * @margins.0, @last_time(far) + 60 * @margins.1)
  })
}

// A place closes and opens at just those ends of its passes that no other pass covers.
fn Model.closings(self, diary: Diary, key: Str) -> List<(Int, Int)> {
  passes = @passes(diary, key)
  closes =
    passes.map(pass => pass.0).filter(time => not passes.any(pass => pass.0 < time <= pass.1))
  opens = passes.map(pass => pass.1).filter(time => not passes.any(pass => pass.0 <= time < pass.1))
  (from, until) = (Set.of(closes).keys(), Set.of(opens).keys())
  List.filled_by(from.size, i => (from[i], until[i]))
}

fn spans(times: [(Int, Int)]) -> Text {
  times.map(((from, until)) => "{clock(from)}..{clock(until)}").join(",")
}

fn Model.closed_times(self, diary: Diary, key: Str) -> Text {
  closings = @closings(diary, key)
  if closings.is_empty() { "open" } else { spans(closings) }
}

fn Wish.key(self) -> Text {
  other = @other else return "junction/{@one}"
  if Int(@one) < Int(other) { "street/{@one}/{other}" } else { "street/{other}/{@one}" }
}

// An overlap lies between the middle two of the four times.
fn Model.clashes(self, diary: Diary, wish: Wish) -> List<(Int, Int)> {
  @closings(diary, wish.key()).filter_map(((closes, opens)) => {
    if opens <= 60 * wish.from or 60 * wish.until <= closes { return none }
    times = [closes, opens, 60 * wish.from, 60 * wish.until].sorted()
    some((times[1], times[2]))
  })
}

fn Model.need_value(self, diary: Diary, wish: Wish) -> Text {
  clashes = @clashes(diary, wish)
  verdict = if clashes.is_empty() { "clear" } else { "clash {spans(clashes)}" }
  "{wish.key()} {spans([(60 * wish.from, 60 * wish.until)])} {verdict}"
}

// Tries each minute of the day against each pass by each need.
fn Model.starts(self, diary: Diary) -> Text {
  var is_clear = [true; 1440]
  for _, wish in @needs {
    for (closes, opens) in Model { ..self, start: 0 }.passes(diary, wish.key()) {
      for minute in 0..1440 {
        if 60 * minute + closes < 60 * wish.until and 60 * minute + opens > 60 * wish.from {
          is_clear[minute] = false
        }
      }
    }
  }

  var text = ""
  for minute in 0..1440 {
    if not is_clear[minute] { continue }
    if is_clear.get(minute - 1) != true { text.add(",{clock(60 * minute)[..5]}") }
    if is_clear.get(minute + 1) != true { text.add("..{clock(60 * minute)[..5]}") }
  }

  text.strip_prefix(",") else "none"
}

// ## The rows that README.md lists

// Each row may have any one of its values, since a position can be measured from either end.
fn Model.common_rows(self, diary: Diary) -> Map<Text, List<Text>> {
  var rows = Map<Text, List<Text>>()
  rows["start"] = [clock(@start)]
  rows["paces"] = ["{sixtieths(@paces.0)} {sixtieths(@paces.1)}"]
  rows["margins"] = ["{@margins.0} {@margins.1}"]
  rows["route"] = [spaced(@drawn.route)]
  if not @drawn.spur.is_empty() {
    rows["turnaround"] = ["{@drawn.visit(@drawn.base)} {spaced(@drawn.spur[1..])}"]
    run = @runs_to_cone().last()
      else Run { near: @drawn.spur[0], far: @drawn.spur[1], enter: 0, exit: 0 }
    rows["cone"] = ["{run.near} {run.far} {F64(run.exit) / 2.0}"]
  }

  meters = diary.halves / 2
  gap = meters - 42_195
  verdict = if gap == 0 { "exact" } else if gap < 0 { "short {-gap}" } else { "over {gap}" }
  rows["length"] = ["{meters} {verdict}"]
  for i, (node, halves) in diary.corners {
    times = "{clock(@first_time(halves))} {clock(@last_time(halves))}"
    rows["corner/{i}"] = ["{node} {halves / 2} {times}"]
  }

  for km in 1..=meters / 1000 { rows["marker/{km}"] = @positions_after(diary, 1000 * km) }
  for name, station in @stations { rows["station/{name}"] = @station_values(diary, station) }

  rows
}

fn Model.station_values(self, diary: Diary, station: Station) -> List<Text> {
  match station {
    :pinned(from, to, meters) => {
      drinks = @drinks(diary, from, to, meters).map(halves => "{halves / 2}").join(" ")
      ["pinned {from} {to} {meters} {if drinks == "" { "off-course" } else { "at {drinks}" }}"]
    }
    :floating(distance) => {
      positions = @positions_after(diary, distance)
      if positions.is_empty() { return ["floating {distance} off-course"] }
      positions.map(position => "floating {distance} at {position}")
    }
  }
}

fn Model.marshal_rows(self, diary: Diary, marshal: Marshal) -> Map<Text, Text> {
  var rows = Map<Text, Text>()
  post = @posts.get(marshal) else []
  if not post.is_empty() { rows["post/{marshal}"] = spaced(post) }
  for node in post {
    rows["junction/{node}"] = @closed_times(diary, "junction/{node}")
  }

  for name, wish in @needs {
    if wish.other is none and post.has(wish.one) { rows["need/{name}"] = @need_value(diary, wish) }
  }

  rows
}

fn Model.organizer_rows(self, diary: Diary) -> Map<Text, Text> {
  var rows = Map<Text, Text>()
  for (key, _, _) in diary.closings { rows[key] = @closed_times(diary, key) }
  for entry in diary.entries {
    key = "street/{entry.low}/{entry.high}"
    rows[key] = "{@closed_times(diary, key)} {street_name(entry.low, entry.high)}"
  }

  for (low, high) in @bars.filter(ends => Int(ends.0) < Int(ends.1)) {
    is_used = diary.entries.any(entry => (entry.low, entry.high) == (low, high))
    rows["barred/{low}/{high}"] = if is_used { "on-course" } else { "off-course" }
  }

  for name, wish in @needs { rows["need/{name}"] = @need_value(diary, wish) }
  if not @needs.is_empty() { rows["starts"] = @starts(diary) }

  for marshal in Marshal.all {
    for key, value in @marshal_rows(diary, marshal) { rows[key] = value }

    post = @posts.get(marshal) else []
    if not post.is_empty() and not @on_staff.has(marshal) {
      rows["vacant/{marshal}"] = spaced(post)
    }
  }

  rows
}

// ## Comparing

// Checks all the rows that an organizer has, or else that marshal.
pub fn Model.expect_rows(self, shown: Map<Text, Text>, marshal: Marshal? = none) {
  diary = @run_race()
  var expected = @common_rows(diary)
  own = if marshal is some(name) { @marshal_rows(diary, name) } else { @organizer_rows(diary) }
  for key, value in own { expected[key] = [value] }

  expect Set.of(shown.keys()) == Set.of(expected.keys())
  for key, value in shown { expect expected.get(key)?.has(value) == true }
}

fn rows_sent(shown: sheet.Sheet, member: Member) -> Map<Text, Text> {
  var rows = copy shown.common
  for key, value in shown.rows_for(member) { expect rows.put(key, value) is none }
  for key, value in shown.needs_for(member) { expect rows.put(key, value.value) is none }

  rows
}

fn expect_same(shown: sheet.Sheet, model: Model) {
  expect shown.revision == model.revision
  model.expect_rows(rows_sent(shown, Member { name: "ann", role: :organizer }))
  for marshal in Marshal.all {
    model.expect_rows(rows_sent(shown, Member { name: "{marshal}", role: :marshal }), marshal)
  }
}

fn street_name(low: Node, high: Node) -> Text { "Street {low}{high}" }

pub fn Model.map(self) -> Text {
  var map = ""
  for i, high in Node.all {
    for low in Node.all[..i] {
      map.add("{high} {low} {@halves(low, high) / 2} {street_name(low, high)}\n")
    }
  }

  map
}

// The slowest pace is one that lets streets reopen between passes.
pub const opening: List<Step> = [:draw([:a, :b, :c, :d, :a]), :set_paces(169, 240)]

fn expect_agreement(unit: Unit, steps: [Step]) {
  var model = Model { unit }, planned = Plan()
  town = city.parse(model.map())
  for step in opening + steps {
    (command, is_allowed) = model.take_step(step)
    was_accepted = (planned.apply(protocol.parse(command), town) > 0) catch _ { false }
    expect was_accepted == is_allowed
    expect_same(sheet.of(planned, Set.of(model.on_staff.map(name => "{name}"))), model)
  }
}

test "the sheet agrees with a runner's diary, as the route bends" (
  unit: Unit,
  pin: u16,
  bends: [Bend; 6],
) {
  expect_agreement(unit, [:pin(:water, :a, :b, :partway(pin))] + bends.map(bend => :bend(bend)))
}

test "the sheet agrees with a runner's diary, after every kind of command" (
  unit: Unit,
  rounds: [(Bend, Step, Step); 4],
) {
  expect_agreement(unit, rounds.flat_map(((bend, first, second)) => [:bend(bend), first, second]))
}

test "the sheet agrees with a runner's diary, as bars come and go" (
  unit: Unit,
  rounds: [(Bend, [Node; 3], [Node; 2]); 6],
) {
  expect_agreement(unit, rounds.flat_map(((bend, barred, lifted)) => {
    [
      Step.bend(bend),
      :bar(barred[0], barred[1]),
      :bar(barred[1], barred[2]),
      :unbar(lifted[0], lifted[1]),
    ]
  }))
}

test "the sheet agrees with a runner's diary, as the course moves around its needs" (
  unit: Unit,
  post: [Node; 3],
  rounds: [(Label, Wish, Bend, Step); 3],
) {
  steps = rounds.flat_map(((name, wish, bend, step)) => {
    ordered = Wish { ..wish, from: min(wish.from, wish.until), until: max(wish.from, wish.until) }
    [Step.need(name, ordered), :bend(bend), step]
  })

  expect_agreement(unit, [:assign(:mia, post, left_out: 0)] + steps)
}

test "the sheet agrees with a runner's diary, as edits are undone" (
  unit: Unit,
  rounds: [(Bend, Step, [Node; 2], Small); 4],
) {
  expect_agreement(unit, rounds.flat_map(((bend, step, ends, unseen)) => {
    [
      Step.bend(bend),
      step,
      :bar(ends[0], ends[1]),
      :undo(unseen),
      :unbar(ends[0], ends[1]),
      :undo(0),
    ]
  }))
}

test "the sheet agrees with a runner's diary, when what's there is retyped around an undo" (
  unit: Unit,
  rounds: [(Bend, Step, [Retyped; 2]); 4],
) {
  expect_agreement(unit, rounds.flat_map(((bend, step, retyped)) => {
    [Step.bend(bend), step, :retype(retyped[0]), :undo(0), :retype(retyped[1]), :undo(0)]
  }))
}
