// The course as it's run: every street in order, with its distances from the start line.
import ./route { Route }
import ./streets { Junction, Street }

pub const race_meters = 42_195

// One pass along a street. A runner has run `start` meters on entering it, and `end` on leaving.
pub data Leg { street: Street, start: Int, end: Int }

pub fn Leg.exit(self) -> Junction { @street.to }

spec fn Leg.fits_street(self) -> Bool { @end - @start == @street.meters }

pub type Course { pub readonly start: Junction, pub readonly legs: List<Leg> = [] }
  // **One continuous route.** Each leg begins at the place and the distance where the last ended.
  claim every i in 0..@legs.size {
    @legs[i].street.from == if i == 0 { @start } else { @legs[i - 1].exit() }
  }
  claim every i in 0..@legs.size {
    @legs[i].start == if i == 0 { 0 } else { @legs[i - 1].end }
  }
  claim every leg in @legs { leg.fits_street() }

pub fn Course.finish(self) -> Junction {
  if @legs.last() is some(leg) { leg.exit() } else { @start }
}

pub fn Course.meters(self) -> Int { @legs.last()?.end else 0 }

// ## Laying it out

pub fn lay_out(drawn: Route) -> Course {
  claim result.start == drawn.walk.start and result.finish() == drawn.walk.finish()
  claim result.meters() == drawn.walk.meters()

  var course = Course { start: drawn.walk.start }
  for stop, street in drawn.walk.streets {
    invariant course.start == drawn.walk.start and course.finish() == drawn.walk.junction_at(stop)
    invariant course.meters() == drawn.walk.streets[..stop].sum(each => each.meters)

    course.run_along(street)
  }

  course
}

fn Course.run_along(edit self, street: Street) {
  proved require street.from == @finish()

  @legs.push(Leg { street, start: @meters(), end: @meters() + street.meters })
}

// ## Places on it

// One pass through a junction.
pub data Corner { junction: Junction, distance: Int }

pub fn Course.corners(self) -> List<Corner> {
  first: List<Corner> = [Corner { junction: @start, distance: 0 }]
  first + @legs.map(leg => Corner { junction: leg.exit(), distance: leg.end })
}
