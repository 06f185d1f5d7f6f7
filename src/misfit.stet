// Why the saved plan doesn't fit a new map. Each case says what the planner has to move.
import ./refusal { Refusal }
import ./streets { Place }

pub type Misfit =
  | route(RouteMisfit)
  | station(name: Text, reason: Refusal)
  | post(marshal: Text, junction: Text)
  | bar(from: Text, to: Text)
  | need(name: Text, place: Place)

pub data RouteMisfit { part: RoutePart, reason: Refusal }
pub type RoutePart = route | turnaround

pub fn Misfit.sentence(self) -> Text {
  match self {
    :route(misfit) => "for the {misfit.part}, {misfit.reason.sentence()}"
    :station(name, reason) => "for the station {name}, {reason.sentence()}"
    :post(marshal, junction) => "{marshal} is posted at {junction}, which has gone"
    :bar(from, to) => "the barred street between {from} and {to} has gone"
    :need(name, place) => "{name} needs {place.describe()}, which has gone"
  }
}
