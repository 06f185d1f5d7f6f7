// The route as organizers draw it.
import server/store
import ./refusal { Refusal }
import ./streets { Walk }

pub type Route { pub readonly walk: Walk }
  claim @walk.streets.size > 0

pub Route is store.Row

pub fn Route.new(take walk: Walk) -> Route {
  if walk.streets.is_empty() { fail Refusal.goes_nowhere }
  Route { walk }
}
