// The course as it's run: every street in order, with its distances from the start line.
import ./route { Route, Turnaround }
import ./streets { Bars, Junction, Spot, Street, Walk }

pub const race_meters = 42_195

// One pass along a street. A runner has run `start` meters on entering it, and `end` on leaving.
// The leg that `turns_back` goes to the cone and returns, so every junction is a whole number of
// meters from the start line even if the cone stands on a half.
pub data Leg { street: Street, start: Int, end: Int, turns_back: Bool = false }

pub fn Leg.exit(self) -> Junction {
  if @turns_back { @street.from } else { @street.to }
}

spec fn Leg.fits_street(self) -> Bool {
  if @turns_back { 0 < @end - @start < 2 * @street.meters } else { @end - @start == @street.meters }
}

pub type Course { pub readonly start: Junction, pub readonly legs: List<Leg> = [] }
  // **One continuous route.** Each leg begins at the place and the distance where the last ended.
  claim every i in 0..@legs.size {
    @legs[i].street.from == if i == 0 { @start } else { @legs[i - 1].exit() }
  }
  claim every i in 0..@legs.size {
    @legs[i].start == if i == 0 { 0 } else { @legs[i - 1].end }
  }
  claim every leg in @legs { leg.fits_street() }

pub fn Course.finish(self) -> Junction {
  if @legs.last() is some(leg) { leg.exit() } else { @start }
}

pub fn Course.meters(self) -> Int { @legs.last()?.end else 0 }

// ## Laying it out

// The course's length with the cone at the far end of its spur, or at the first bar on it.
spec fn longest_meters(drawn: Route, bars: Bars) -> Int {
  spur_meters = if drawn.turnaround is some(turn) {
    total_meters(turn.spur.until_barred(bars).streets)
  } else {
    0
  }

  total_meters(drawn.walk.streets) + 2 * spur_meters
}

spec fn total_meters(run: [Street]) -> Int { run.sum(street => street.meters) }

// Whether the legs run the whole of each of these streets, in order, and nothing else.
spec fn runs_along(legs: [Leg], run: [Street]) -> Bool {
  legs.size == run.size and every i in 0..run.size { legs[i].runs(run[i]) }
}

spec fn Leg.runs(self, street: Street) -> Bool { @street == street and not @turns_back }

// Whether the legs go out along the first streets of a spur, and come back by the same ones. If
// there's an odd number of them, the middle one turns back partway along the next street.
spec fn runs_out_and_back(legs: [Leg], spur: [Street]) -> Bool {
  whole = legs.size / 2
  legs.size <= 2 * spur.size
    and (every i in 0..whole {
      legs[i].runs(spur[i]) and legs[legs.size - 1 - i].runs(spur[i].reversed())
    })
    and (legs.size % 2 == 0 or (legs[whole].street == spur[whole] and legs[whole].turns_back))
}

pub spec fn Course.follows(self, drawn: Route) -> Bool {
  run = drawn.walk.streets
  turn = drawn.turnaround else return runs_along(@legs, run)
  rejoins = turn.stop + @legs.size - run.size
  @legs.size >= run.size
    and runs_along(@legs[..turn.stop], run[..turn.stop])
    and runs_out_and_back(@legs[turn.stop..rejoins], turn.spur.streets)
    and runs_along(@legs[rejoins..], run[turn.stop..])
}

// Slides the turnaround to where it makes up the race distance, or comes nearest to that.
pub fn lay_out(drawn: Route, bars: Bars) -> Course {
  claim result.start == drawn.walk.start and result.finish() == drawn.walk.finish()

  // **The streets that were drawn.** Runners take each one in order, and only leave the route at
  // the turnaround's stop, to go out along its spur and back.
  claim result.follows(drawn)

  // **Runners take no barred street on the spur.**
  claim if drawn.turnaround is some(turn) {
    rejoins = turn.stop + result.legs.size - drawn.walk.streets.size
    every leg in result.legs[turn.stop..rejoins] { not bars.has(leg.street.ends()) }
  }

  // **The race distance.** A course is only short with the cone as far out as it may go, and only
  // over with it all the way in.
  spec shortest = total_meters(drawn.walk.streets)
  claim shortest <= result.meters() <= longest_meters(drawn, bars)
  claim if result.meters() < 42_195 { result.meters() == longest_meters(drawn, bars) }
  claim if result.meters() > 42_195 { result.meters() == shortest }

  walk = drawn.walk
  var course = Course { start: walk.start }
  turn = drawn.turnaround else {
    course.follow(walk, 0, walk.streets.size)
    return course
  }

  course.follow(walk, 0, turn.stop)
  course.run_out_and_back(turn.spur.until_barred(bars), 0, race_meters - walk.meters())
  course.follow(walk, turn.stop, walk.streets.size)
  course
}

// Runs from one stop of a walk to a later one.
fn Course.follow(edit self, walk: Walk, first: Int, last: Int) {
  proved require 0 <= first <= last <= walk.streets.size and @finish() == walk.junction_at(first)
  claim @start == old @start and @finish() == walk.junction_at(last)
  claim @meters() == old @meters() + total_meters(walk.streets[first..last])
  claim (old @legs).is_prefix_of(@legs)
  claim runs_along(@legs[old @legs.size..], walk.streets[first..last])

  for stop in first..last {
    invariant @start == old @start and @finish() == walk.junction_at(stop)
    invariant (old @legs).is_prefix_of(@legs)
    invariant runs_along(@legs[old @legs.size..], walk.streets[first..stop])

    @run_along(walk.streets[stop])
  }
}

// Adds as many of the `wanted` meters as the spur has room for beyond `stop`.
fn Course.run_out_and_back(edit self, spur: Walk, stop: Int, wanted: Int) {
  proved require 0 <= stop <= spur.streets.size and @finish() == spur.junction_at(stop)
  claim @start == old @start and @finish() == old @finish()
  claim @meters() == old @meters() + min(max(wanted, 0), 2 * total_meters(spur.streets[stop..]))
  claim (old @legs).is_prefix_of(@legs)
  claim runs_out_and_back(@legs[old @legs.size..], spur.streets[stop..])
  claim terminates

  if wanted <= 0 or stop == spur.streets.size { return }
  street = spur.streets[stop]
  if wanted < 2 * street.meters {
    @legs.push(Leg { street, start: @meters(), end: @meters() + wanted, turns_back: true })
    return
  }

  @run_along(street)

  // allow(deep-input): there is a level for each street of the spur, and a walk has at most 2,000.
  @run_out_and_back(spur, stop + 1, wanted - 2 * street.meters)
  @run_along(street.reversed())
}

fn Course.run_along(edit self, street: Street) {
  proved require street.from == @finish()

  @legs.push(Leg { street, start: @meters(), end: @meters() + street.meters })
}

// ## Places on it

// Whether a runner on this leg is at `spot` after `distance` meters, on the way out or back.
spec fn Leg.is_at(self, distance: Int, spot: Spot) -> Bool {
  is_outward = distance == @start + spot.offset
  is_homeward = distance == @end - spot.offset
  spot.street == @street
    and if @turns_back {
      2 * spot.offset <= @end - @start and (is_outward or is_homeward)
    } else {
      is_outward
    }
}

spec fn Course.is_at(self, distance: Int, spot: Spot) -> Bool {
  any leg in @legs { leg.is_at(distance, spot) }
}

// Returns where a runner is after `distance` meters, or none if that's past the finish.
pub fn Course.spot_at(self, distance: Int) -> Spot? {
  require distance > 0
  claim if result is some(spot) { @is_at(distance, spot) } else { distance > @meters() }

  leg = @legs[try @legs.find_where(each => distance <= each.end)]
  run = distance - leg.start
  Spot {
    street: leg.street,
    offset: if leg.turns_back { min(run, leg.end - distance) } else { run },
  }
}

pub fn Course.markers(self) -> List<Spot> {
  // **Markers follow distance.** Each whole kilometer has one, where a runner completes it.
  claim result.size == max(@meters() / 1000, 0)
  claim every i in 0..result.size { @is_at(1000 * (i + 1), result[i]) }

  var markers = List<Spot>()
  for index in 0..@meters() / 1000 {
    markers.push(@spot_at((index + 1) * 1000) else panic("a marker isn't past the finish"))
  }

  markers
}

// One pass through a junction.
pub data Corner { junction: Junction, distance: Int }

pub fn Course.corners(self) -> List<Corner> {
  // Both ends of every leg are listed, in order, and nothing else.
  claim result.size == @legs.size + 1 and result[0] == Corner { junction: @start, distance: 0 }
  claim every i, leg in @legs {
    result[i] == Corner { junction: leg.street.from, distance: leg.start }
      and result[i + 1] == Corner { junction: leg.exit(), distance: leg.end }
  }

  first: List<Corner> = [Corner { junction: @start, distance: 0 }]
  first + @legs.map(leg => Corner { junction: leg.exit(), distance: leg.end })
}

// Where runners turn. It may be at either end of its street, and then no leg turns back.
pub data Cone { street: Street, half_meters: Int }

// Whether the cone stands at the farthest point that runners reach on the spur, which is its base
// if they don't go onto it.
pub spec fn Course.turns_at(self, cone: Cone, drawn: Route) -> Bool {
  turn = drawn.turnaround else return false
  added = @legs.size - drawn.walk.streets.size
  if added <= 0 {
    return cone.street == turn.spur.streets.first() and cone.half_meters == 0
  }

  farthest = @legs[turn.stop + (added - 1) / 2]
  run = farthest.end - farthest.start
  cone.street == farthest.street
    and cone.half_meters == if farthest.turns_back { run } else { 2 * run }
}

pub fn Course.cone(self, drawn: Route) -> Cone? {
  proved require @follows(drawn)

  // **The cone is where runners turn.**
  claim (result is none) == (drawn.turnaround is none)
  claim if result is some(cone) { @turns_at(cone, drawn) }

  turn = try drawn.turnaround
  proof spur_adds_twice_the_way_out(self, drawn, turn)
  cone_on(turn.spur, @meters() - drawn.walk.meters())
}

// Finds the cone from how many meters the spur adds to the course.
fn cone_on(spur: Walk, added_meters: Int) -> Cone {
  claim every i, street in spur.streets {
    rest = added_meters - 2 * total_meters(spur.streets[..i])
    if (i == 0 or rest > 0) and rest <= 2 * street.meters {
      result.street == street and result.half_meters == rest
    }
  }

  var half_meters = added_meters
  for at, street in spur.streets {
    invariant half_meters == added_meters - 2 * total_meters(spur.streets[..at])
    invariant every i in 0..at { added_meters > 2 * total_meters(spur.streets[..i + 1]) }

    if half_meters <= 2 * street.meters { return Cone { street, half_meters } }
    half_meters -= 2 * street.meters
  }

  panic("a spur adds at most twice its length")
}

spec fn Course.meters_before(self, leg: Int) -> Int { @legs.get(leg - 1)?.end else 0 }

proof fn spur_adds_twice_the_way_out(laid: Course, drawn: Route, turn: Turnaround) {
  require drawn.turnaround == turn and laid.follows(drawn)

  spec (run, spur) = (drawn.walk.streets, turn.spur.streets)
  spec added = laid.legs.size - run.size
  spec (middle, rejoins) = (turn.stop + added / 2, turn.stop + added)
  claim laid.meters() - total_meters(run)
    == 2 * total_meters(spur[..added / 2])
      + laid.meters_before(middle + added % 2)
      - laid.meters_before(middle)

  // These add up the legs before the spur, out along it, back along it and after it.
  prove every i in 0..=turn.stop { laid.meters_before(i) == total_meters(run[..i]) }
  prove every i in 0..=added / 2 {
    laid.meters_before(turn.stop + i) == laid.meters_before(turn.stop) + total_meters(spur[..i])
  }

  prove every i in 0..=added / 2 {
    laid.meters_before(rejoins - i) == laid.meters_before(rejoins) - total_meters(spur[..i])
  }

  prove every i in 0..=run.size - turn.stop {
    laid.meters_before(rejoins + i)
      == laid.meters_before(rejoins) + total_meters(run[turn.stop..turn.stop + i])
  }
}

// Returns each distance at which runners pass a spot, in order.
pub fn Course.passes(self, spot: Spot) -> List<Int> {
  claim if spot.junction() is some(junction) {
    every distance: Int {
      result.has(distance) == @corners().has(Corner { junction, distance })
    }
  }

  // No pass is missed partway along a street, in either direction. A map can't have a loop.
  spec turned = Spot { street: spot.street.reversed(), offset: spot.street.meters - spot.offset }
  claim if spot.junction() is none and spot.street.from != spot.street.to {
    every distance: Int {
      if @is_at(distance, spot) or @is_at(distance, turned) { result.has(distance) }
    }
  }

  // Runners pass the end of a street even if they don't turn into it.
  if spot.junction() is some(junction) {
    return @corners().filter(corner => corner.junction == junction).map(corner => corner.distance)
  }

  @legs.flat_map(leg => leg.passes(spot))
}

fn Leg.passes(self, spot: Spot) -> List<Int> {
  if @street.ends() != spot.street.ends() { return [] }
  offset = if @street.from == spot.street.from { spot.offset } else { @street.meters - spot.offset }
  outward = @start + offset
  homeward = @end - offset
  if not @turns_back or outward == homeward { return [outward] }
  if outward < homeward { [outward, homeward] } else { [] }
}
