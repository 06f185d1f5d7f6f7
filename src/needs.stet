// When a place has to be open to traffic. A need only shows a clash, and never prevents one.
import ./schedule { TimeOfDay }
import ./streets { Place }

// Both times are on the start's day.
pub data Need { place: Place, from: TimeOfDay, until: TimeOfDay } where from < until
