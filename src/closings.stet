// When each street and junction of the course is closed to traffic.
import ./course { Corner, Course, Leg }
import ./schedule { Schedule, TimeOfDay, Window }
import ./streets { Place }

// The times at which each place is closed.
pub type Closings { pub readonly windows: Map<Place, List<Window>> = Map() }

const no_windows: List<Window> = []

pub fn Closings.at(self, place: Place) -> [Window] { @windows.get(place) else no_windows }

// Whether one of the place's closings begins before `until` and ends after `from`.
pub spec fn Closings.clash(self, place: Place, from: Int, until: Int) -> Bool {
  @windows.get(place) is some(windows) and clash_with(windows, from, until)
}

pub spec fn clash_with(windows: [Window], from: Int, until: Int) -> Bool {
  any closed in windows { clashes(closed, from, until) }
}

spec fn clashes(closed: Window, from: Int, until: Int) -> Bool {
  closed.from < until and closed.until > from
}

spec fn covers(windows: [Window], needed: Window) -> Bool {
  any window in windows { window.from <= needed.from and needed.until <= window.until }
}

pub spec fn protect(windows: [Window], timing: Schedule, near: Int, far: Int) -> Bool {
  any window in windows { timing.protects(window, near, far) }
}

spec fn Closings.protects(self, place: Place, timing: Schedule, near: Int, far: Int) -> Bool {
  @windows.get(place) is some(windows) and protect(windows, timing, near, far)
}

pub spec fn Closings.protects_course(self, laid: Course, timing: Schedule) -> Bool {
  (every leg in laid.legs {
    @protects(:street(leg.street.ends()), timing, leg.start, leg.end)
  })
    and every corner in laid.corners() {
      @protects(:junction(corner.junction), timing, corner.distance, corner.distance)
    }
}

spec fn pass_clashes(timing: Schedule, near: Int, far: Int, from: Int, until: Int) -> Bool {
  closes = timing.start + (near * timing.paces.fastest).floor_div(1000) - 60 * timing.margins.before
  opens = timing.start + (far * timing.paces.slowest).ceil_div(1000) + 60 * timing.margins.after
  closes < until and opens > from
}

spec fn legs_clash(legs: [Leg], timing: Schedule, place: Place, from: Int, until: Int) -> Bool {
  any leg in legs {
    place == :street(leg.street.ends()) and pass_clashes(timing, leg.start, leg.end, from, until)
  }
}

spec fn corners_clash(
  corners: [Corner],
  timing: Schedule,
  place: Place,
  from: Int,
  until: Int,
) -> Bool {
  any corner in corners {
    place == :junction(corner.junction)
      and pass_clashes(timing, corner.distance, corner.distance, from, until)
  }
}

pub fn of(maybe_laid: Course?, timing: Schedule) -> Closings {
  // **A street is closed for every pass,** in either direction, and so is a junction.
  claim if maybe_laid is some(laid) { result.protects_course(laid, timing) }

  // A place's closings clash with just the times that one of its passes does.
  claim every place: Place, from: Int, until: Int {
    if from < until {
      result.clash(place, from, until)
        == (maybe_laid is some(laid)
          and (legs_clash(laid.legs, timing, place, from, until)
            or corners_clash(laid.corners(), timing, place, from, until)))
    }
  }

  var closings = Closings {}
  laid = maybe_laid else return closings
  for at, leg in laid.legs {
    invariant every place: Place, from: Int, until: Int {
      if from < until {
        closings.clash(place, from, until)
          == legs_clash(laid.legs[..at], timing, place, from, until)
      }
    }

    closings.close(:street(leg.street.ends()), timing.window(leg.start, leg.end))
  }

  corners = laid.corners()
  for at, corner in corners {
    invariant every place: Place, from: Int, until: Int {
      if from < until {
        closings.clash(place, from, until)
          == (legs_clash(laid.legs, timing, place, from, until)
            or corners_clash(corners[..at], timing, place, from, until))
      }
    }

    closings.close(:junction(corner.junction), timing.window(corner.distance, corner.distance))
  }

  closings
}

// Starting later clashes with a time just if the present start clashes with one as much earlier.
pub proof fn move_with_start(maybe_laid: Course?, timing: Schedule, start: TimeOfDay) {
  spec delay = start - timing.start
  claim if of(maybe_laid, timing) returns present
      and of(maybe_laid, Schedule { ..timing, start }) returns moved {
    every place: Place, from: TimeOfDay, until: TimeOfDay {
      if from < until {
        moved.clash(place, from, until) == present.clash(place, from - delay, until - delay)
      }
    }
  }
}

fn Closings.close(edit self, place: Place, added: Window) {
  claim every other: Place, timing: Schedule, near: Int, far: Int {
    if (old self).protects(other, timing, near, far)
        or (other == place and timing.protects(added, near, far)) {
      @protects(other, timing, near, far)
    }
  }

  claim every other: Place, from: Int, until: Int {
    if from < until {
      @clash(other, from, until)
        == ((old self).clash(other, from, until)
          or (other == place and clashes(added, from, until)))
    }
  }

  add_window(edit @windows.get_or_insert(place, []), added)
}

// Passes come in the order that they're run, so a new window can only overlap the last.
fn add_window(edit windows: List<Window>, added: Window) {
  claim covers(windows, added)
  claim every window: Window {
    if covers(old windows, window) { covers(windows, window) }
  }

  claim every from: Int, until: Int {
    if from < until {
      clash_with(windows, from, until)
        == (clash_with(old windows, from, until) or clashes(added, from, until))
    }
  }

  if windows.last() is some(last) and last.from <= added.from <= last.until {
    windows[windows.size - 1].until = max(last.until, added.until)
  } else {
    windows.push(added)
  }
}
