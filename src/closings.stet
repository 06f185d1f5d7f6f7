// When each street and junction of the course is closed to traffic.
import ./course { Corner, Leg }
import ./schedule { Schedule, Window }
import ./streets { Junction }

// The times at which each place is closed.
pub type Closings<Place: Key + Copy + Owned> {
  pub readonly windows: Map<Place, List<Window>> = Map(),
}

spec fn covers(windows: [Window], needed: Window) -> Bool {
  any window in windows { window.from <= needed.from and needed.until <= window.until }
}

spec fn Closings.is_closed(self, place: Place, during: Window) -> Bool {
  @windows.get(place) is some(windows) and covers(windows, during)
}

pub fn of_streets(legs: [Leg], timing: Schedule) -> Closings<(Junction, Junction)> {
  // **A street is closed for every pass,** in either direction.
  claim every leg in legs {
    result.is_closed(leg.street.ends(), timing.window(leg.start, leg.end))
  }

  var closings = Closings<(Junction, Junction)> {}
  for leg in legs {
    closings.close(leg.street.ends(), timing.window(leg.start, leg.end))
  }

  closings
}

pub fn of_junctions(corners: [Corner], timing: Schedule) -> Closings<Junction> {
  claim every corner in corners {
    result.is_closed(corner.junction, timing.window(corner.distance, corner.distance))
  }

  var closings = Closings<Junction> {}
  for corner in corners {
    closings.close(corner.junction, timing.window(corner.distance, corner.distance))
  }

  closings
}

fn Closings.close(edit self, place: Place, added: Window) {
  claim @is_closed(place, added)
  claim every other: Place, window: Window {
    if (old self).is_closed(other, window) { @is_closed(other, window) }
  }

  add_window(edit @windows.get_or_insert(place, []), added)
}

// Passes come in the order that they're run, so a new window can only overlap the last.
fn add_window(edit windows: List<Window>, added: Window) {
  claim covers(windows, added)
  claim every window: Window {
    if covers(old windows, window) { covers(windows, window) }
  }

  if windows.last() is some(last) and last.from <= added.from <= last.until {
    windows[windows.size - 1].until = max(last.until, added.until)
  } else {
    windows.push(added)
  }
}
