// When a place has to be open to traffic. A need only shows a clash, and never prevents one.
import ./closings { Closings }
import ./schedule { TimeOfDay, Window }
import ./streets { Place }

// Both times are on the start's day.
pub data Need { place: Place, from: TimeOfDay, until: TimeOfDay } where from < until

// Returns the part of the need that each clashing closing takes, in order.
pub fn Need.overlaps(self, times: Closings) -> List<Window> {
  times.at(@place)
    .filter(closed => closed.from < @until and closed.until > @from)
    .map(closed => Window { from: max(closed.from, @from), until: min(closed.until, @until) })
}
