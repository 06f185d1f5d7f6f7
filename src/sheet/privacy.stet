// Who may see which rows, and the proofs that a marshal sees no more than that.
part of sheet

spec fn is_public(common: Rows) -> Bool {
  every key, _ in common {
    not (key.starts_with("junction/") or key.starts_with("street/") or key.starts_with("post/"))
      and not (key.starts_with("barred/") or key.starts_with("need/") or key == "starts")
      and not key.starts_with("vacant/")
  }
}

spec fn post_of(posts: store.Table<Name, Post>, marshal: Text) -> Post? {
  posts.row(try Name.of(marshal))
}

spec fn has_all_own(own: Rows, marshal: Str, post: Post?) -> Bool {
  held = post else return true
  own.has("post/{marshal}") and every junction in held.junctions { own.has("junction/{junction}") }
}

spec fn has_only_own(own: Rows, marshal: Str, post: Post?) -> Bool {
  held = post else return own.is_empty()
  every key, value in own {
    (key == "post/{marshal}" and value == post_text(held))
      or any junction in held.junctions { key == "junction/{junction}" }
  }
}

// Whether each junction in `own` has the times that `closed` gives it, and is open if there are
// none.
spec fn has_times_of(own: Rows, closed: Rows) -> Bool {
  every key, value in own {
    key.starts_with("post/") or value == (closed.get(key) else "open")
  }
}

// Other marshals' posts, held or vacant, make no difference to a marshal's rows, so no count or
// value gives one away.
pub proof fn other_posts_are_hidden(
  one: Plan,
  marshals: Set<Text>,
  other: Plan,
  other_marshals: Set<Text>,
  member: Member,
) {
  require member.role is :marshal
  require one.schedule == other.schedule and identical(one.route, other.route)
  require identical(one.stations, other.stations) and identical(one.bars, other.bars)
  require post_of(one.posts, member.name) == post_of(other.posts, member.name)

  claim if of(one, marshals) returns first and of(other, other_marshals) returns second {
    identical(first.common, second.common) and first.rows_for(member) == second.rows_for(member)
  }

  claim if identical(one.needs, other.needs)
      and of(one, marshals) returns first
      and of(other, other_marshals) returns second {
    first.needs_for(member) == second.needs_for(member)
  }

  if of(one, marshals) returns first and of(other, other_marshals) returns second {
    spec (own, same) = (first.rows_for(member), second.rows_for(member))
    prove identical(laid_out(one.route, one.bars), laid_out(other.route, other.bars))
    spec maybe_laid = laid_out(one.route, one.bars)
    prove identical(closings.of(maybe_laid, one.schedule), closings.of(maybe_laid, other.schedule))
    spec closed = closing_rows(maybe_laid, closings.of(maybe_laid, one.schedule))
    prove has_times_of(own, closed)
    prove has_times_of(same, closed)
    prove every key: Text { own.has(key) == same.has(key) }
    prove every key: Text {
      if key.starts_with("post/") { own.get(key) == same.get(key) }
    }

    prove every key: Text { own.get(key) == same.get(key) }
    prove if identical(one.needs, other.needs) { identical(first.needs, second.needs) }
  }
}

// **Organizers get every need, and a marshal just those at their own junctions.**
pub proof fn needs_go_to_their_marshals(
  plan: Plan,
  marshals: Set<Text>,
  member: Member,
  name: Name,
) {
  claim if plan.needs.row(name) is some(need) and of(plan, marshals) returns shown {
    shown.needs_for(member).has("need/{name}")
      == (member.role is :organizer
        or (need.place is :junction(junction)
          and post_of(plan.posts, member.name) is some(post)
          and post.junctions.has(junction)))
  }

  need = plan.needs.row(name) else return
  if of(plan, marshals) returns shown {
    has_just_own_places(
      shown.rows_for(member),
      member.name,
      post_of(plan.posts, member.name),
      need.place,
    )
  }
}

proof fn has_just_own_places(own: Rows, marshal: Str, post: Post?, place: Place) {
  claim if has_all_own(own, marshal, post) and has_only_own(own, marshal, post) {
    own.has(place_key(place))
      == (place is :junction(junction) and post is some(held) and held.junctions.has(junction))
  }
}
