// Compares the sheet, after random edits, with a plain model that shares no code with it. The town
// has five junctions and a street between every two, so routes keep crossing and doubling back.
import ./city
import ./plan { Plan }
import ./protocol
import ./sheet

type Node = a | b | c | d | e
type Small = Int where 0 <= it <= 20

type Step =
  | reroute(first: Small, length: Small, via: Node, onward: Node)
  | turnaround(stop: Small, via: Node, end: Node)

data Model {
  unit: Int,  // Each street's length is a multiple of this.
  pin: Int,   // A station stands this far from a, toward b.
  route: List<Node> = [:a, :b, :c, :d, :a],
  base: Int = 0,
  spur: List<Node> = [],  // This begins with the base, and is empty if there's no turnaround.
}

// A straight run along a street. Positions are in half meters from `near`.
data Run { near: Node, far: Node, enter: Int, exit: Int }

// ## Edits

fn without_repeats(take nodes: List<Node>) -> List<Node> {
  nodes.dedup()
  nodes
}

fn Model.visit(self, stop: Int) -> Text {
  "{@route[stop]}#{@route[..stop + 1].count(node => node == @route[stop])}"
}

// Returns the step's command, and whether it should be accepted.
fn Model.take_step(edit self, step: Step, revision: Int) -> (Text, Bool) {
  match step {
    :reroute(pick, length, via, onward) => {
      first = pick % @route.size
      last = min(first + length % 4, @route.size - 1)
      command = "REROUTE {revision} {@visit(first)} {via} {onward} {@visit(last)}"
      (command, @reroute(first, last, without_repeats([@route[first], via, onward, @route[last]])))
    }
    :turnaround(pick, via, end) => {
      stop = pick % @route.size
      spur = without_repeats([@route[stop], via, end])
      if spur.size > 1 {
        @base = stop
        @spur = spur
      }

      ("TURNAROUND {revision} {@visit(stop)} {via} {end}", spur.size > 1)
    }
  }
}

fn Model.reroute(edit self, first: Int, last: Int, stretch: [Node]) -> Bool {
  route = @route[..first] + stretch + @route[last + 1..]
  if route.size == 1 { return false }
  if first < @base < last {
    @base = first + (stretch.find(@spur[0]) else return false)
  } else if first < @base {
    @base += route.size - @route.size
  }

  @route = route
  true
}

// ## Running the course

fn Model.halves(self, one: Node, other: Node) -> Int { 2 * @unit * (Int(one) + Int(other) + 1) }

fn Model.runs_along(self, nodes: [Node]) -> List<Run> {
  List.filled_by(max(nodes.size - 1, 0), i => {
    Run { near: nodes[i], far: nodes[i + 1], enter: 0, exit: @halves(nodes[i], nodes[i + 1]) }
  })
}

// Carries the cone out half a meter at a time, until the course is long enough.
fn Model.runs(self) -> List<Run> {
  var halves = @runs_along(@route).sum(run => run.exit), out = List<Run>()
  for whole in @runs_along(@spur) {
    var run = Run { ..whole, exit: 0 }
    while halves < 2 * 42_195 and run.exit < whole.exit {
      run.exit += 1
      halves += 2
    }

    if run.exit > 0 { out.push(run) }
  }

  back = out.reversed().map(run => Run { ..run, enter: run.exit, exit: 0 })
  @runs_along(@route[..@base + 1]) + out + back + @runs_along(@route[@base..])
}

// A position in half meters from the end that comes first in the alphabet.
fn Model.position(self, near: Node, far: Node, halves: Int) -> (Node, Node, Int) {
  if Int(near) < Int(far) { (near, far, halves) } else { (far, near, @halves(near, far) - halves) }
}

// What a runner notes on the way. A closing is needed between two distances, in half meters.
data Diary {
  halves: Int = 0,
  corners: List<(Node, Int)> = [],
  markers: List<(Node, Node, Int)> = [],
  drinks: List<Int> = [],
  closings: List<(Text, Int, Int)> = [],
}

fn Model.run_race(self) -> Diary {
  var diary = Diary { corners: [(:a, 0)], closings: [("junction/a", 0, 0)] }
  for run in @runs() {
    (start, end) = (diary.halves, diary.halves + (run.exit - run.enter).abs())
    (low, high, enter) = @position(run.near, run.far, run.enter)
    (_, _, exit) = @position(run.near, run.far, run.exit)
    for km in start / 2000 + 1..=end / 2000 {
      diary.markers.push((low, high, enter + (exit - enter).sign() * (2000 * km - start)))
    }

    to_pin = (2 * @pin - enter) * (exit - enter).sign()
    if (low, high) == (:a, :b) and 0 < to_pin <= end - start {
      diary.drinks.push((start + to_pin) / 2)
    }

    diary.closings.push(("street/{low}/{high}", start, end))
    if exit == 0 or exit == @halves(low, high) {
      node = if exit == 0 { low } else { high }
      diary.corners.push((node, end))
      diary.closings.push(("junction/{node}", end, end))
    }

    diary.halves = end
  }

  diary
}

// The race starts at 9:00, with paces of 2:50 and 4:01 and margins of 15 and 10 minutes.
fn first_time(halves: Int) -> Int { 32_400 + halves * 170 / 2000 }
fn last_time(halves: Int) -> Int { 32_400 + (halves * 241 + 1999) / 2000 }

fn clock(time: Int) -> Text {
  day = if time < 86_400 { "" } else { "+{time / 86_400}d" }
  "{(time / 3600 % 24).zero_pad(2)}:{(time / 60 % 60).zero_pad(2)}:{(time % 60).zero_pad(2)}{day}"
}

// A place closes and opens at just those ends of its passes that no other pass covers.
fn Diary.closed_times(self, key: Str) -> Text {
  passes = @closings
    .filter(closing => closing.0 == key)
    .map(closing => (first_time(closing.1) - 900, last_time(closing.2) + 600))
  closes =
    passes.map(pass => pass.0).filter(time => not passes.any(pass => pass.0 < time <= pass.1))
  opens = passes.map(pass => pass.1).filter(time => not passes.any(pass => pass.0 <= time < pass.1))
  (from, until) = (Set.of(closes).keys(), Set.of(opens).keys())
  List.filled_by(from.size, i => "{clock(from[i])}..{clock(until[i])}").join(",")
}

// ## Comparing

fn expect_same(shown: sheet.Sheet, model: Model) {
  diary = model.run_race()
  expect shown.common.get("route") == model.route.map(node => "{node}").join(" ")
  expect shown.common.get("length")?.starts_with("{diary.halves / 2} ") == true

  expect shown.common.count((key, _) => key.starts_with("corner/")) == diary.corners.size
  for i, (node, halves) in diary.corners {
    times = "{clock(first_time(halves))} {clock(last_time(halves))}"
    expect shown.common.get("corner/{i}") == "{node} {halves / 2} {times}"
  }

  expect shown.common.count((key, _) => key.starts_with("marker/")) == diary.markers.size
  for i, (low, high, halves) in diary.markers {
    marker = shown.common.get("marker/{i + 1}")
    expect marker == "{low} {high} {halves / 2}"
      or marker == "{high} {low} {(model.halves(low, high) - halves) / 2}"
  }

  drinks = diary.drinks.map(meters => "{meters}").join(" ")
  passes = if drinks == "" { "off-course" } else { "at {drinks}" }
  expect shown.common.get("station/water") == "pinned a b {model.pin} {passes}"

  expect Set.of(shown.for_organizers.keys()) == Set.of(diary.closings.map(closing => closing.0))
  for key, value in shown.for_organizers {
    expect value.trim_suffix(" Street") == diary.closed_times(key)
  }
}

fn Model.map(self) -> Text {
  var map = ""
  for i, one in Node.all {
    for other in Node.all[..i] { map.add("{one} {other} {@halves(one, other) / 2} Street\n") }
  }

  map
}

type Unit = Int where 1 <= it <= 3_000

test "the sheet agrees with a runner's diary" (unit: Unit, pin: u16, steps: [Step; 6]) {
  var model = Model { unit, pin: 1 + Int(pin) % (2 * unit - 1) }, planned = Plan()
  town = city.parse(model.map())
  for command in ["ROUTE 0 a b c d a", "PIN water a b {model.pin}", "PACES 2:50 4:01"] {
    _ = planned.apply(protocol.parse(command), town)
  }

  for step in steps {
    (command, is_allowed) = model.take_step(step, planned.revision)
    was_accepted = (planned.apply(protocol.parse(command), town) > 0) catch _ { false }
    expect was_accepted == is_allowed
    expect_same(sheet.of(planned), model)
  }
}
