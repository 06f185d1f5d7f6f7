// The route as organizers draw it: a walk from start to finish, and a place for a turnaround.
import server/store
import ./refusal { Refusal }
import ./streets { Walk }

// At a stop of the route, runners go out along the spur as far as a cone, and back the same way.
pub data Turnaround { stop: Int, spur: Walk }

pub type Route { pub readonly walk: Walk, pub readonly turnaround: Turnaround? = none }
  claim @walk.streets.size > 0
  claim if @turnaround is some(turn) {
    0 <= turn.stop <= @walk.streets.size and turn.spur.start == @walk.junction_at(turn.stop)
  }

pub Route is store.Row

pub fn Route.new(take walk: Walk) -> Route {
  if walk.streets.is_empty() { fail Refusal.goes_nowhere }
  Route { walk }
}

pub fn Route.with_turnaround(self, stop: Int, take spur: Walk) -> Route {
  require 0 <= stop <= @walk.streets.size and spur.start == @walk.junction_at(stop)

  if spur.streets.is_empty() { fail Refusal.goes_nowhere }
  Route { walk: @walk, turnaround: Turnaround { stop, spur } }
}

// Replaces what lies between two stops.
pub fn Route.rerouted(self, first: Int, last: Int, stretch: Walk) -> Route {
  require 0 <= first <= @walk.streets.size and 0 <= last <= @walk.streets.size
  require stretch.start == @walk.junction_at(first) and stretch.finish() == @walk.junction_at(last)

  // Only that stretch changes, and the start and finish lines stay where they are.
  claim if succeeds {
    result.walk.streets == @walk.streets[..first] + stretch.streets + @walk.streets[last..]
      and result.walk.start == @walk.start
      and result.walk.finish() == @walk.finish()
  }

  claim if succeeds { result.turnaround?.spur == @turnaround?.spur }

  // The turnaround doesn't move if runners still come to it by the same streets.
  claim if succeeds and @turnaround is some(turn) and first < turn.stop < last {
    if @walk.streets[first..turn.stop].is_prefix_of(stretch.streets) {
      result.turnaround?.stop == turn.stop
    }
  }

  if first > last { fail Refusal.backward }
  walk = @walk.spliced(first, last, stretch)
  walk.check_size()
  route = Route(walk)
  turn = @turnaround else return route

  stop = if turn.stop <= first {
    turn.stop
  } else if turn.stop >= last {
    turn.stop - last + first + stretch.streets.size
  } else {
    // If the stretch passes the base on several laps, the turnaround keeps its own, or takes the
    // last.
    base = turn.spur.start
    lap = @walk.streets[first..turn.stop].count(street => street.from == base)
    stops = stretch.stops_at(base)
    first + (stops.get(lap) else stops.last() else fail Refusal.bypasses_turnaround(base))
  }

  route.with_turnaround(stop, turn.spur)
}
