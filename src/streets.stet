// Streets, and unbroken walks along them.
import server/store
import ./names { Name }
import ./refusal { Refusal }

// These keep a course from growing too large to mirror.
const max_walk_streets = 2_000
const max_walk_meters = 1_000_000

pub type Junction = Name
pub type StreetMeters = Int where 1 <= it <= 100_000

// One block between two junctions, in one direction.
pub data Street { from: Junction, to: Junction, meters: StreetMeters, name: Text }

pub fn Street.reversed(self) -> Street { Street { ..self, from: @to, to: @from } }

// These identify the street, whichever way it's run.
pub fn Street.ends(self) -> (Junction, Junction) {
  claim result.0 <= result.1 and (result == (@from, @to) or result == (@to, @from))

  in_order(@from, @to)
}

pub fn in_order(one: Junction, other: Junction) -> (Junction, Junction) {
  if one < other { (one, other) } else { (other, one) }
}

// Something that can be closed to traffic.
pub type Place = junction(Junction) | street(ends: (Junction, Junction))

pub fn Place.describe(self) -> Text {
  match self {
    :junction(junction) => junction
    :street(ends) => "the street between {ends.0} and {ends.1}"
  }
}

// The streets that are barred to runners, by their ends.
pub type Bars = store.Table<(Junction, Junction), Bar>
pub data Bar {}

// A position on a street, `offset` meters from its `from` end.
pub data Spot { street: Street, offset: Size } where offset <= street.meters

pub fn Spot.junction(self) -> Junction? {
  if @offset == 0 { @street.from } else if @offset == @street.meters { @street.to } else { none }
}

// A walk's stops are numbered from 0 at its start, so street `i` leads from stop `i` to the next.
pub type Walk { pub readonly start: Junction, pub readonly streets: List<Street> = [] }
  // Each street begins where the one before it ends.
  claim every i in 0..@streets.size {
    @streets[i].from == if i == 0 { @start } else { @streets[i - 1].to }
  }

pub Walk is store.Row

pub fn Walk.new(start: Junction) -> Walk { Walk { start } }

pub fn Walk.junction_at(self, stop: Int) -> Junction {
  require 0 <= stop <= @streets.size

  if stop == 0 { @start } else { @streets[stop - 1].to }
}

pub fn Walk.finish(self) -> Junction { @junction_at(@streets.size) }

pub fn Walk.junctions(self) -> List<Junction> {
  List.filled_by(@streets.size + 1, stop => @junction_at(stop))
}

pub fn Walk.meters(self) -> Int { @streets.sum(street => street.meters) }

pub fn Walk.extend(edit self, street: Street) {
  require street.from == @finish()

  @streets.push(street)
}

pub fn Walk.check_size(self) {
  if @streets.size > max_walk_streets { fail Refusal.too_many(max_walk_streets, "streets") }
  if @meters() > max_walk_meters { fail Refusal.too_many(max_walk_meters, "meters") }
}

// Returns the walk with `stretch` in place of what lies between two stops.
pub fn Walk.spliced(self, first: Int, last: Int, stretch: Walk) -> Walk {
  proved require 0 <= first <= last <= @streets.size
  proved require stretch.start == @junction_at(first) and stretch.finish() == @junction_at(last)
  claim result.start == @start and result.finish() == @finish()
  claim result.streets == @streets[..first] + stretch.streets + @streets[last..]

  Walk { start: @start, streets: @streets[..first] + stretch.streets + @streets[last..] }
}

// Returns the walk as far as the junction before its first barred street.
pub fn Walk.until_barred(self, bars: Bars) -> Walk {
  claim result.start == @start and result.streets.is_prefix_of(@streets)
  claim every street in result.streets { not bars.has(street.ends()) }
  claim if @streets.get(result.streets.size) is some(next) { bars.has(next.ends()) }

  stop = @streets.find_where(street => bars.has(street.ends())) else @streets.size
  Walk { start: @start, streets: @streets[..stop] }
}

// A stop as people name it. `number` counts from 1, and is only needed if there are several visits.
pub data Visit { junction: Junction, number: Size? = none }

spec fn Walk.visits_before(self, stop: Int, junction: Junction) -> Int {
  range_list(0, stop)
    .count(i => (if i == 0 { some(@start) } else { @streets.get(i - 1)?.to }) == junction)
}

pub fn Walk.stops_at(self, junction: Junction) -> List<Int> {
  claim every stop in 0..@streets.size + 1 {
    if @junction_at(stop) == junction {
      result.get(@streets[..stop].count(street => street.from == junction)) == stop
    }
  }

  var stops = List<Int>()
  for stop in 0..@streets.size + 1 {
    invariant stops.size == @visits_before(stop, junction)
    invariant every i, found in stops {
      0 <= found < stop and @junction_at(found) == junction and @visits_before(found, junction) == i
    }

    invariant stop > @streets.size
      or stops.size == @streets[..stop].count(street => street.from == junction)

    if @junction_at(stop) == junction { stops.push(stop) }
  }

  stops
}

pub fn Walk.stop_of(self, visit: Visit) -> Int {
  claim if succeeds {
    0 <= result <= @streets.size and @junction_at(result) == visit.junction
  }

  // It's the visit with that number, or else the only one.
  claim if succeeds {
    if visit.number is some(number) {
      @visits_before(result, visit.junction) == number - 1
    } else {
      @visits_before(@streets.size + 1, visit.junction) == 1
    }
  }

  stops = @stops_at(visit.junction)
  if visit.number is some(number) {
    return stops.get(number - 1) else fail Refusal.not_on_route("{visit.junction}#{number}")
  }

  if stops.size > 1 { fail Refusal.ambiguous(visit.junction, stops.size) }
  stops.first() else fail Refusal.not_on_route(visit.junction)
}
