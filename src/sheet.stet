// Writes one revision of the plan out as the rows that clients mirror. README.md lists them.
import server/store
import ./closings { Closings }
import ./course { Cone, Corner, Course, Leg, race_meters }
import ./names { Name }
import ./needs { Minutes, Need }
import ./plan { Plan, Post, Station }
import ./route { Route }
import ./rows { Rows, SharedRows }
import ./schedule { Pace, Schedule, Window, seconds_per_day }
import ./staff { Member }
import ./streets { Bars, Junction, Place, Spot }

pub data Sheet {
  revision: Int,
  common: Rows = Rows(),  // Everyone gets these.
  for_organizers: Rows = Rows(),
  for_marshals: Map<Text, Rows> = Map(),
  needs: Map<Text, NeedRow> = Map(),
}

// A need can have thousands of overlaps, so its row isn't copied for each marshal at its place.
pub data NeedRow { place_key: Text, value: Frozen<Text> }

const no_rows: Rows = Rows()

// The rows that a member gets besides the common ones and the needs.
pub fn Sheet.rows_for(self, member: Member) -> read Rows {
  claim if member.role is :organizer { identical(result, @for_organizers) }

  match member.role {
    :organizer => @for_organizers
    :marshal => @for_marshals.get(member.name) else no_rows
  }
}

// A marshal gets the needs of the places whose closing times they get.
pub fn Sheet.needs_for(self, member: Member) -> SharedRows {
  claim every key: Text {
    if @needs.get(key) is some(row)
        and (member.role is :organizer or @rows_for(member).has(row.place_key)) {
      result.get(key) == row.value
    } else {
      not result.has(key)
    }
  }

  own = @rows_for(member)
  var shown = SharedRows()
  for key, row in @needs {
    if member.role is :organizer or own.has(row.place_key) { shown[key] = row.value }
  }

  shown
}

// `marshals` has the names of those who can sign in as one.
pub fn of(plan: Plan, marshals: Set<Text>) -> Sheet {
  claim result.revision == plan.revision

  // **The rows show the course that was laid out,** with its cone, length, corners and markers.
  claim if plan.route is some(drawn) {
    laid = course.lay_out(drawn, plan.bars)
    shows_cone(result.common, laid, drawn) and shows_course(result.common, laid, plan.schedule)
  }

  claim shows_stations(result.common, plan.stations, laid_out(plan.route, plan.bars))

  // **No runner meets traffic.** The closing times that organizers are sent cover every pass along
  // a street and through a junction, by the plan's own start, paces and margins.
  claim if plan.route is some(drawn) {
    laid = course.lay_out(drawn, plan.bars)
    times = closings.of(laid, plan.schedule)
    shows_closings(result.for_organizers, times) and times.protects_course(laid, plan.schedule)
  }

  // **A marshal gets the organizers' closing times for their own junctions, and for no others.**
  // They get nobody else's post, and the common rows have no closing, post, bar or need at all.
  claim every member: Member {
    own = result.rows_for(member)
    post = post_of(plan.posts, member.name)
    if member.role is :marshal {
      has_all_own(own, member.name, post)
        and has_times_of(own, result.for_organizers)
        and has_only_own(own, member.name, post)
    }
  }

  claim is_public(result.common)

  // **Organizers see a post as vacant exactly when its marshal can't sign in.**
  claim shows_vacancies(result.for_organizers, plan.posts, marshals)

  // Each need's row, and `starts`, are written from the same closings as the organizers' rows.
  spec shown_times = closings.of(laid_out(plan.route, plan.bars), plan.schedule)
  claim shows_needs(result.needs, plan.needs, shown_times)
  claim shows_starts(result.for_organizers, plan, shown_times)

  // These leave the posts out, which `other_posts_are_hidden` relies on.
  claim identical(
    result.common,
    common_rows(plan.schedule, plan.route, laid_out(plan.route, plan.bars), plan.stations),
  )
  claim identical(result.needs, need_rows(plan.needs, shown_times))
  spec shown_closings = closing_rows(laid_out(plan.route, plan.bars), shown_times)
  claim every _, own in result.for_marshals { has_times_of(own, shown_closings) }

  laid = laid_out(plan.route, plan.bars)
  times = closings.of(laid, plan.schedule)
  closed = closing_rows(laid, times)
  for_marshals = marshal_rows(plan.posts, closed)
  for_organizers = with_planning_rows(with_posts(closed, for_marshals), plan, marshals, times)
  prove every junction: Junction {
    (for_organizers.get("junction/{junction}") else "open")
      == (shown_closings.get("junction/{junction}") else "open")
  }

  prove every _, own in for_marshals { has_times_of(own, for_organizers) }
  Sheet {
    revision: plan.revision,
    common: common_rows(plan.schedule, plan.route, laid, plan.stations),
    for_organizers,
    for_marshals,
    needs: need_rows(plan.needs, times),
  }
}

fn laid_out(route: Route?, bars: Bars) -> Course? {
  route.map(drawn => course.lay_out(drawn, bars))
}

// Other marshals' posts, held or vacant, make no difference to a marshal's rows, so no count or
// value gives one away.
pub proof fn other_posts_are_hidden(
  one: Plan,
  marshals: Set<Text>,
  other: Plan,
  other_marshals: Set<Text>,
  member: Member,
) {
  require member.role is :marshal
  require one.schedule == other.schedule and identical(one.route, other.route)
  require identical(one.stations, other.stations) and identical(one.bars, other.bars)
  require post_of(one.posts, member.name) == post_of(other.posts, member.name)

  claim if of(one, marshals) returns first and of(other, other_marshals) returns second {
    identical(first.common, second.common) and first.rows_for(member) == second.rows_for(member)
  }

  claim if identical(one.needs, other.needs)
      and of(one, marshals) returns first
      and of(other, other_marshals) returns second {
    first.needs_for(member) == second.needs_for(member)
  }

  if of(one, marshals) returns first and of(other, other_marshals) returns second {
    spec (own, same) = (first.rows_for(member), second.rows_for(member))
    prove identical(laid_out(one.route, one.bars), laid_out(other.route, other.bars))
    spec laid = laid_out(one.route, one.bars)
    prove identical(closings.of(laid, one.schedule), closings.of(laid, other.schedule))
    spec closed = closing_rows(laid, closings.of(laid, one.schedule))
    prove has_times_of(own, closed)
    prove has_times_of(same, closed)
    prove every key: Text { own.has(key) == same.has(key) }
    prove every key: Text {
      if key.starts_with("post/") { own.get(key) == same.get(key) }
    }

    prove every key: Text { own.get(key) == same.get(key) }
    prove if identical(one.needs, other.needs) { identical(first.needs, second.needs) }
  }
}

// ## What everyone gets

spec fn shows_cone(common: Rows, laid: Course, drawn: Route) -> Bool {
  if drawn.turnaround is none { return not common.has("cone") }
  any cone: Cone {
    laid.turns_at(cone, drawn) and common.get("cone") == cone_text(cone)
  }
}

spec fn shows_course(common: Rows, laid: Course, timing: Schedule) -> Bool {
  common.get("length") == length_text(laid.meters())
    and (every i, corner in laid.corners() {
      common.get("corner/{i}") == corner_text(corner, timing)
    })
    and every i, spot in laid.markers() { common.get("marker/{i + 1}") == spot_text(spot) }
}

spec fn shows_stations(common: Rows, stations: store.Table<Name, Station>, laid: Course?) -> Bool {
  every name: Name {
    if stations.row(name) is some(station) {
      common.get("station/{name}") == station_text(station, laid)
    }
  }
}

spec fn differ_only_under(prefix: Str, before: Rows, after: Rows) -> Bool {
  every key: Text { key.starts_with(prefix) or after.get(key) == before.get(key) }
}

spec fn is_public(common: Rows) -> Bool {
  every key, _ in common {
    not (key.starts_with("junction/") or key.starts_with("street/") or key.starts_with("post/"))
      and not (key.starts_with("barred/") or key.starts_with("need/") or key == "starts")
      and not key.starts_with("vacant/")
  }
}

fn common_rows(
  timing: Schedule,
  route: Route?,
  laid: Course?,
  stations: store.Table<Name, Station>,
) -> Rows {
  proved require if (route, laid) is (some(drawn), some(run)) { run.follows(drawn) }
  claim if (route, laid) is (some(drawn), some(run)) {
    shows_cone(result, run, drawn) and shows_course(result, run, timing)
  }

  claim shows_stations(result, stations, laid)
  claim is_public(result)

  var common = schedule_rows(timing)
  if (route, laid) is (some(drawn), some(run)) {
    add_route(edit common, drawn, run)
    add_course(edit common, run, timing)
  }

  add_stations(edit common, stations, laid)
  common
}

fn schedule_rows(timing: Schedule) -> Rows {
  var common = Rows()
  common["start"] = time_text(timing.start)
  common["paces"] = "{pace_text(timing.paces.fastest)} {pace_text(timing.paces.slowest)}"
  common["margins"] = "{timing.margins.before} {timing.margins.after}"
  common
}

fn add_route(edit common: Rows, drawn: Route, laid: Course) {
  proved require laid.follows(drawn) and not common.has("cone")
  claim shows_cone(common, laid, drawn)
  claim if is_public(old common) { is_public(common) }

  junctions = drawn.walk.junctions()
  common["route"] = junctions.join(" ")
  turn = drawn.turnaround else return
  base = turn.spur.start
  visit = junctions[..turn.stop + 1].count(junction => junction == base)
  common["turnaround"] = "{base}#{visit} {turn.spur.junctions()[1..].join(" ")}"
  if laid.cone(drawn) is some(cone) { common["cone"] = cone_text(cone) }
}

fn add_course(edit common: Rows, laid: Course, timing: Schedule) {
  claim shows_course(common, laid, timing)
  claim common.get("cone") == (old common).get("cone")
  claim if is_public(old common) { is_public(common) }

  common["length"] = length_text(laid.meters())
  add_corners(edit common, laid.corners(), timing)
  add_markers(edit common, laid.markers())
}

fn add_corners(edit common: Rows, corners: [Corner], timing: Schedule) {
  claim every i, corner in corners { common.get("corner/{i}") == corner_text(corner, timing) }
  claim differ_only_under("corner/", old common, common)

  for index, corner in corners {
    invariant every i in 0..index { common.get("corner/{i}") == corner_text(corners[i], timing) }

    common["corner/{index}"] = corner_text(corner, timing)
  }
}

fn add_markers(edit common: Rows, markers: [Spot]) {
  claim every i, spot in markers { common.get("marker/{i + 1}") == spot_text(spot) }
  claim differ_only_under("marker/", old common, common)

  for index, spot in markers { common["marker/{index + 1}"] = spot_text(spot) }
}

fn add_stations(edit common: Rows, stations: store.Table<Name, Station>, laid: Course?) {
  claim shows_stations(common, stations, laid)
  claim differ_only_under("station/", old common, common)

  for row in stations.all() {
    common["station/{row.key()}"] = station_text(row.value(), laid)
  }
}

// ## Closings

// Whether each place that's closed has a row with just those times.
spec fn shows_closings(shown: Rows, times: Closings) -> Bool {
  every place, windows in times.windows { shows_closing(shown, place, windows) }
}

spec fn shows_closing(shown: Rows, place: Place, windows: List<Window>) -> Bool {
  match place {
    :junction(_) => shown.get(place_key(place)) == windows_text(windows)
    :street(_) => any name: Text { shown.get(place_key(place)) == street_text(windows, name) }
  }
}

fn closing_rows(laid: Course?, times: Closings) -> Rows {
  claim if laid is not none { shows_closings(result, times) }
  claim has_no_vacancies(result)

  var closed = Rows()
  run = laid else return closed
  names = Map.of(run.legs, leg => (leg.street.ends(), leg.street.name))
  for place, windows in times.windows {
    invariant every done, earlier in times.windows {
      _rest.has(done) or shows_closing(closed, done, earlier)
    }

    prove every other, _ in times.windows {
      other == place or place_key(other) != place_key(place)
    } by {
      place_keys_differ(other, place)
    }

    closed[place_key(place)] = match place {
      :junction(_) => windows_text(windows)
      :street(ends) =>
        street_text(windows, names.get(ends) else panic("a closed street is on the course"))
    }
  }

  closed
}

fn place_key(place: Place) -> Text {
  match place {
    :junction(junction) => junction_key(junction)
    :street(ends) => "street/{ends.0}/{ends.1}"
  }
}

// This holds because no name has a slash in it.
proof fn place_keys_differ(one: Place, other: Place) {
  claim one == other or place_key(one) != place_key(other)
}

// ## Posts

spec fn post_of(posts: store.Table<Name, Post>, marshal: Text) -> Post? {
  posts.row(try Name.of(marshal))
}

spec fn has_all_own(own: Rows, marshal: Str, post: Post?) -> Bool {
  held = post else return true
  own.has("post/{marshal}") and every junction in held.junctions { own.has("junction/{junction}") }
}

spec fn has_only_own(own: Rows, marshal: Str, post: Post?) -> Bool {
  held = post else return own.is_empty()
  every key, value in own {
    (key == "post/{marshal}" and value == post_text(held))
      or any junction in held.junctions { key == "junction/{junction}" }
  }
}

// Whether each junction in `own` has the times that `closed` gives it, and is open if there are
// none.
spec fn has_times_of(own: Rows, closed: Rows) -> Bool {
  every key, value in own {
    key.starts_with("post/") or value == (closed.get(key) else "open")
  }
}

fn marshal_rows(posts: store.Table<Name, Post>, closed: Rows) -> Map<Text, Rows> {
  claim every marshal: Text { result.has(marshal) == (post_of(posts, marshal) is not none) }
  claim every marshal, own in result {
    post = post_of(posts, marshal)
    has_all_own(own, marshal, post)
      and has_only_own(own, marshal, post)
      and has_times_of(own, closed)
  }

  var for_marshals = Map<Text, Rows>()
  for row in posts.all() {
    for_marshals[row.key()] = post_rows(row.key(), row.value(), closed)
  }

  for_marshals
}

// A junction that has no closing is shown as open, so that its marshal is told when the course
// leaves it.
fn post_rows(marshal: Str, post: Post, closed: Rows) -> Rows {
  claim has_all_own(result, marshal, post) and has_only_own(result, marshal, post)
  claim has_times_of(result, closed)

  var own = Rows()
  own["post/{marshal}"] = post_text(post)
  for junction in post.junctions {
    key = junction_key(junction)
    own[key] = closed.get(key) else "open"
  }

  own
}

// Organizers get every marshal's rows too.
fn with_posts(take closed: Rows, for_marshals: Map<Text, Rows>) -> Rows {
  proved require every _, own in for_marshals { has_times_of(own, closed) }
  claim every key, value in old closed { result.get(key) == value }
  claim has_times_of(result, old closed)
  claim if has_no_vacancies(old closed)
      and (every _, own in for_marshals { has_no_vacancies(own) }) {
    has_no_vacancies(result)
  }

  for _, own in for_marshals {
    for key, value in own {
      if not closed.has(key) { closed[key] = value }
    }
  }

  closed
}

fn junction_key(junction: Junction) -> Text { "junction/{junction}" }

// ## Vacancies, bars and needs

fn with_planning_rows(take shown: Rows, plan: Plan, marshals: Set<Text>, times: Closings) -> Rows {
  proved require has_no_vacancies(shown)
  claim every junction: Junction {
    result.get("junction/{junction}") == (old shown).get("junction/{junction}")
  }

  claim if shows_closings(old shown, times) { shows_closings(result, times) }
  claim shows_starts(result, plan, times)
  claim shows_vacancies(result, plan.posts, marshals)

  add_vacancies(edit shown, plan.posts, marshals)
  add_bars(edit shown, plan.bars, times)
  add_starts(edit shown, plan, times)
  shown
}

spec fn has_no_vacancies(shown: Rows) -> Bool {
  every key, _ in shown { not key.starts_with("vacant/") }
}

spec fn shows_vacancies(shown: Rows, posts: store.Table<Name, Post>, marshals: Set<Text>) -> Bool {
  every name: Name {
    if posts.row(name) is some(post) and not marshals.has(name) {
      shown.get("vacant/{name}") == post_text(post)
    } else {
      not shown.has("vacant/{name}")
    }
  }
}

fn add_vacancies(edit shown: Rows, posts: store.Table<Name, Post>, marshals: Set<Text>) {
  proved require has_no_vacancies(shown)
  claim shows_vacancies(shown, posts, marshals)
  claim differ_only_under("vacant/", old shown, shown)

  all = posts.all().to_list()
  for at, (marshal, post) in all {
    invariant every i in 0..at {
      marshals.has(all[i].0) or shown.get("vacant/{all[i].0}") == post_text(all[i].1)
    }

    invariant every name: Name {
      if shown.has("vacant/{name}") { posts.row(name) is not none and not marshals.has(name) }
    }

    if not marshals.has(marshal) { shown["vacant/{marshal}"] = post_text(post) }
  }
}

fn add_bars(edit shown: Rows, bars: Bars, times: Closings) {
  claim differ_only_under("barred/", old shown, shown)

  for row in bars.all() {
    ends = row.key()
    is_used = times.windows.has(:street(ends))
    shown["barred/{ends.0}/{ends.1}"] = if is_used { "on-course" } else { "off-course" }
  }
}

spec fn shows_need(shown: Map<Text, NeedRow>, name: Name, need: Need, times: Closings) -> Bool {
  shown.get("need/{name}") is some(row)
    and row.place_key == place_key(need.place)
    and row.value.value == need_text(need, times)
}

spec fn shows_needs(
  shown: Map<Text, NeedRow>,
  needed: store.Table<Name, Need>,
  times: Closings,
) -> Bool {
  every name: Name {
    if needed.row(name) is some(need) {
      shows_need(shown, name, need, times)
    } else {
      not shown.has("need/{name}")
    }
  }
}

// **Organizers get every need, and a marshal just those at their own junctions.**
pub proof fn needs_go_to_their_marshals(
  plan: Plan,
  marshals: Set<Text>,
  member: Member,
  name: Name,
) {
  claim if plan.needs.row(name) is some(need) and of(plan, marshals) returns shown {
    shown.needs_for(member).has("need/{name}")
      == (member.role is :organizer
        or (need.place is :junction(junction)
          and post_of(plan.posts, member.name) is some(post)
          and post.junctions.has(junction)))
  }

  need = plan.needs.row(name) else return
  if of(plan, marshals) returns shown {
    has_just_own_places(
      shown.rows_for(member),
      member.name,
      post_of(plan.posts, member.name),
      need.place,
    )
  }
}

proof fn has_just_own_places(own: Rows, marshal: Str, post: Post?, place: Place) {
  claim if has_all_own(own, marshal, post) and has_only_own(own, marshal, post) {
    own.has(place_key(place))
      == (place is :junction(junction) and post is some(held) and held.junctions.has(junction))
  }
}

fn need_rows(needed: store.Table<Name, Need>, times: Closings) -> Map<Text, NeedRow> {
  claim shows_needs(result, needed, times)

  var shown = Map<Text, NeedRow>()
  all = needed.all().to_list()
  for at, (name, need) in all {
    invariant every i in 0..at { shows_need(shown, all[i].0, all[i].1, times) }
    invariant every other: Name {
      if shown.has("need/{other}") { needed.row(other) is not none }
    }

    shown["need/{name}"] = NeedRow {
      place_key: place_key(need.place),
      value: Frozen.of(need_text(need, times)),
    }
  }

  shown
}

spec fn shows_starts(shown: Rows, plan: Plan, times: Closings) -> Bool {
  needed = plan.needs.all().values()
  needed.is_empty()
    or shown.get("starts") == starts_text(needs.clear_starts(needed, times, plan.schedule.start))
}

fn add_starts(edit shown: Rows, plan: Plan, times: Closings) {
  claim shows_starts(shown, plan, times)
  claim differ_only_under("starts", old shown, shown)

  needed = plan.needs.all().values()
  if needed.is_empty() { return }
  shown["starts"] = starts_text(needs.clear_starts(needed, times, plan.schedule.start))
}

// ## Values

fn length_text(meters: Int) -> Text {
  if meters < race_meters { return "{meters} short {race_meters - meters}" }
  if meters > race_meters { return "{meters} over {meters - race_meters}" }
  "{meters} exact"
}

fn station_text(station: Station, laid: Course?) -> Text {
  match station {
    :pinned(spot) => {
      distances = laid?.passes(spot) else []
      if distances.is_empty() { return "pinned {spot_text(spot)} off-course" }
      "pinned {spot_text(spot)} at {distances.map(distance => "{distance}").join(" ")}"
    }
    :floating(distance) => {
      spot = laid?.spot_at(distance) else return "floating {distance} off-course"
      "floating {distance} at {spot_text(spot)}"
    }
  }
}

fn spot_text(spot: Spot) -> Text { "{spot.street.from} {spot.street.to} {spot.offset}" }

fn corner_text(corner: Corner, timing: Schedule) -> Text {
  first = time_text(timing.first_arrival(corner.distance))
  last = time_text(timing.last_arrival(corner.distance))
  "{corner.junction} {corner.distance} {first} {last}"
}

fn cone_text(cone: Cone) -> Text {
  "{cone.street.from} {cone.street.to} {half_text(cone.half_meters)}"
}

fn half_text(meters: Int) -> Text {
  if meters % 2 == 0 { "{meters / 2}" } else { "{meters / 2}.5" }
}

fn post_text(post: Post) -> Text { post.junctions.join(" ") }

fn need_text(need: Need, times: Closings) -> Text {
  // **A need shows `clear` exactly when none of its place's closings clashes with it.**
  claim need.is_clear(times)
    == (result == "{place_key(need.place)} {time_text(need.from)}..{time_text(need.until)} clear")

  overlaps = need.overlaps(times)
  verdict = if overlaps.is_empty() { "clear" } else { "clash {windows_text(overlaps)}" }
  "{place_key(need.place)} {time_text(need.from)}..{time_text(need.until)} {verdict}"
}

fn starts_text(ranges: [Minutes]) -> Text {
  if ranges.is_empty() { return "none" }
  ranges.map(range => "{minute_text(range.first)}..{minute_text(range.last)}").join(",")
}

fn minute_text(minute: Int) -> Text { "{(minute / 60).zero_pad(2)}:{(minute % 60).zero_pad(2)}" }

fn street_text(windows: [Window], name: Str) -> Text { "{windows_text(windows)} {name}" }

fn windows_text(windows: [Window]) -> Text {
  windows.map(window => "{time_text(window.from)}..{time_text(window.until)}").join(",")
}

// A time that isn't on race day ends with the number of days from it.
fn time_text(time: Int) -> Text {
  days = time.floor_div(seconds_per_day)
  seconds = time.floor_mod(seconds_per_day)
  clock = [seconds / 3600, seconds / 60 % 60, seconds % 60].map(part => part.zero_pad(2)).join(":")
  if days == 0 { clock } else if days > 0 { "{clock}+{days}d" } else { "{clock}{days}d" }
}

fn pace_text(pace: Pace) -> Text { "{pace / 60}:{(pace % 60).zero_pad(2)}" }

expect length_text(42_194) == "42194 short 1"
expect length_text(42_195) == "42195 exact"
expect length_text(42_196) == "42196 over 1"
expect time_text(32_405) == "09:00:05"
expect time_text(86_400) == "00:00:00+1d"
expect time_text(-60) == "23:59:00-1d"
