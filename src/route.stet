// The route as organizers draw it.
import server/store
import ./refusal { Refusal }
import ./streets { Walk }

pub type Route { pub readonly walk: Walk }
  claim @walk.streets.size > 0

pub Route is store.Row

pub fn Route.new(take walk: Walk) -> Route {
  if walk.streets.is_empty() { fail Refusal.goes_nowhere }
  Route { walk }
}

// Replaces what lies between two stops.
pub fn Route.rerouted(self, first: Int, last: Int, stretch: Walk) -> Route {
  require 0 <= first <= @walk.streets.size and 0 <= last <= @walk.streets.size
  require stretch.start == @walk.junction_at(first) and stretch.finish() == @walk.junction_at(last)

  // Only that stretch changes, and the start and finish lines stay where they are.
  claim if succeeds {
    result.walk.streets == @walk.streets[..first] + stretch.streets + @walk.streets[last..]
      and result.walk.start == @walk.start
      and result.walk.finish() == @walk.finish()
  }

  if first > last { fail Refusal.backward }
  walk = @walk.spliced(first, last, stretch)
  walk.check_size()
  Route(walk)
}
