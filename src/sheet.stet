// Writes one revision of the plan out as the rows that clients mirror. README.md lists them.
part sheet/common_rows, sheet/closing_rows, sheet/post_rows, sheet/need_rows
part sheet/privacy, sheet/wording

import server/store
import ./closings { Closings }
import ./course { Cone, Corner, Course, Leg, race_meters }
import ./names { Name }
import ./needs { Minutes, Need }
import ./plan { Plan, Post, Station }
import ./route { Route }
import ./rows { Rows, SharedRows }
import ./schedule { Pace, Schedule, Window, seconds_per_day }
import ./staff { Member }
import ./streets { Bars, Junction, Place, Spot }

pub data Sheet {
  revision: Int,
  common: Rows = Rows(),  // Everyone gets these.
  for_organizers: Rows = Rows(),
  for_marshals: Map<Text, Rows> = Map(),
  needs: Map<Text, NeedRow> = Map(),
}

// A need can have thousands of overlaps, so its row isn't copied for each marshal at its place.
pub data NeedRow { place_key: Text, value: Frozen<Text> }

const no_rows: Rows = Rows()

// The rows that a member gets besides the common ones and the needs.
pub fn Sheet.rows_for(self, member: Member) -> read Rows {
  claim if member.role is :organizer { identical(result, @for_organizers) }

  match member.role {
    :organizer => @for_organizers
    :marshal => @for_marshals.get(member.name) else no_rows
  }
}

// A marshal gets the needs of the places whose closing times they get.
pub fn Sheet.needs_for(self, member: Member) -> SharedRows {
  claim every key: Text {
    if @needs.get(key) is some(row)
        and (member.role is :organizer or @rows_for(member).has(row.place_key)) {
      result.get(key) == row.value
    } else {
      not result.has(key)
    }
  }

  own = @rows_for(member)
  var shown = SharedRows()
  for key, row in @needs {
    if member.role is :organizer or own.has(row.place_key) { shown[key] = row.value }
  }

  shown
}

// `marshals` has the names of those who can sign in as one.
pub fn of(plan: Plan, marshals: Set<Text>) -> Sheet {
  claim result.revision == plan.revision

  // **The rows show the course that was laid out,** with its cone, length, corners and markers.
  claim if plan.route is some(drawn) {
    laid = course.lay_out(drawn, plan.bars)
    shows_cone(result.common, laid, drawn) and shows_course(result.common, laid, plan.schedule)
  }

  spec shown_course = laid_out(plan.route, plan.bars)
  claim shows_stations(result.common, plan.stations, shown_course)

  // **No runner meets traffic.** The closing times that organizers are sent cover every pass along
  // a street and through a junction, by the plan's own start, paces and margins.
  claim if plan.route is some(drawn) {
    laid = course.lay_out(drawn, plan.bars)
    times = closings.of(laid, plan.schedule)
    shows_closings(result.for_organizers, times) and times.protects_course(laid, plan.schedule)
  }

  // **A marshal gets the organizers' closing times for their own junctions, and for no others.**
  // They get nobody else's post, and the common rows have no closing, post, bar or need at all.
  claim every member: Member {
    own = result.rows_for(member)
    post = post_of(plan.posts, member.name)
    if member.role is :marshal {
      has_all_own(own, member.name, post)
        and has_times_of(own, result.for_organizers)
        and has_only_own(own, member.name, post)
    }
  }

  claim is_public(result.common)

  // **Organizers see a post as vacant exactly when its marshal can't sign in.**
  claim shows_vacancies(result.for_organizers, plan.posts, marshals)

  // Each need's row, and `starts`, are written from the same closings as the organizers' rows.
  spec shown_times = closings.of(shown_course, plan.schedule)
  claim shows_needs(result.needs, plan.needs, shown_times)
  claim shows_starts(result.for_organizers, plan, shown_times)

  // These leave the posts out, which `other_posts_are_hidden` relies on.
  claim identical(
    result.common,
    common_rows(plan.schedule, plan.route, shown_course, plan.stations),
  )
  claim identical(result.needs, need_rows(plan.needs, shown_times))
  spec shown_closings = closing_rows(shown_course, shown_times)
  claim every _, own in result.for_marshals { has_times_of(own, shown_closings) }

  maybe_laid = laid_out(plan.route, plan.bars)
  times = closings.of(maybe_laid, plan.schedule)
  closed = closing_rows(maybe_laid, times)
  for_marshals = marshal_rows(plan.posts, closed)
  for_organizers = organizer_rows(closed, for_marshals, plan, marshals, times)
  prove every junction: Junction {
    (for_organizers.get("junction/{junction}") else "open")
      == (shown_closings.get("junction/{junction}") else "open")
  }

  prove every _, own in for_marshals { has_times_of(own, for_organizers) }
  Sheet {
    revision: plan.revision,
    common: common_rows(plan.schedule, plan.route, maybe_laid, plan.stations),
    for_organizers,
    for_marshals,
    needs: need_rows(plan.needs, times),
  }
}

// There's no course until a route has been drawn.
fn laid_out(route: Route?, bars: Bars) -> Course? {
  route.map(drawn => course.lay_out(drawn, bars))
}

// Organizers get every closing, and with them the posts, the bars and `starts`.
fn organizer_rows(
  take closed: Rows,
  for_marshals: Map<Text, Rows>,
  plan: Plan,
  marshals: Set<Text>,
  times: Closings,
) -> Rows {
  proved require has_no_vacancies(closed)
  proved require every _, own in for_marshals {
    has_times_of(own, closed) and has_no_vacancies(own)
  }

  claim every junction: Junction {
    (result.get("junction/{junction}") else "open")
      == ((old closed).get("junction/{junction}") else "open")
  }

  claim if shows_closings(old closed, times) { shows_closings(result, times) }
  claim shows_starts(result, plan, times)
  claim shows_vacancies(result, plan.posts, marshals)

  var shown = closed
  add_posts(edit shown, for_marshals)
  add_vacancies(edit shown, plan.posts, marshals)
  add_bars(edit shown, plan.bars, times)
  add_starts(edit shown, plan, times)
  shown
}

spec fn differ_only_under(prefix: Str, before: Rows, after: Rows) -> Bool {
  every key: Text { key.starts_with(prefix) or after.get(key) == before.get(key) }
}
