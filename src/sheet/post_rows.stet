// Each marshal's own rows, and the organizers' rows of every post, held or vacant.
part of sheet

fn marshal_rows(posts: store.Table<Name, Post>, closed: Rows) -> Map<Text, Rows> {
  claim every marshal: Text { result.has(marshal) == (post_of(posts, marshal) is not none) }
  claim every marshal, own in result {
    post = post_of(posts, marshal)
    has_all_own(own, marshal, post)
      and has_only_own(own, marshal, post)
      and has_times_of(own, closed)
  }

  var for_marshals = Map<Text, Rows>()
  for row in posts.all() {
    for_marshals[row.key()] = post_rows(row.key(), row.value(), closed)
  }

  for_marshals
}

// A junction that has no closing is shown as open, so that its marshal is told when the course
// leaves it.
fn post_rows(marshal: Str, post: Post, closed: Rows) -> Rows {
  claim has_all_own(result, marshal, post) and has_only_own(result, marshal, post)
  claim has_times_of(result, closed)

  var own = Rows()
  own["post/{marshal}"] = post_text(post)
  for junction in post.junctions {
    key = junction_key(junction)
    own[key] = closed.get(key) else "open"
  }

  own
}

// Organizers get every marshal's rows too.
fn add_posts(edit shown: Rows, for_marshals: Map<Text, Rows>) {
  proved require every _, own in for_marshals { has_times_of(own, shown) }
  claim every key, value in old shown { shown.get(key) == value }
  claim has_times_of(shown, old shown)
  claim if has_no_vacancies(old shown)
      and (every _, own in for_marshals { has_no_vacancies(own) }) {
    has_no_vacancies(shown)
  }

  for _, own in for_marshals {
    for key, value in own {
      if not shown.has(key) { shown[key] = value }
    }
  }
}

spec fn has_no_vacancies(shown: Rows) -> Bool {
  every key, _ in shown { not key.starts_with("vacant/") }
}

spec fn shows_vacancies(shown: Rows, posts: store.Table<Name, Post>, marshals: Set<Text>) -> Bool {
  every name: Name {
    if posts.row(name) is some(post) and not marshals.has(name) {
      shown.get("vacant/{name}") == post_text(post)
    } else {
      not shown.has("vacant/{name}")
    }
  }
}

fn add_vacancies(edit shown: Rows, posts: store.Table<Name, Post>, marshals: Set<Text>) {
  proved require has_no_vacancies(shown)
  claim shows_vacancies(shown, posts, marshals)
  claim differ_only_under("vacant/", old shown, shown)

  all = posts.all().to_list()
  for at, (marshal, post) in all {
    invariant every i in 0..at {
      marshals.has(all[i].0) or shown.get("vacant/{all[i].0}") == post_text(all[i].1)
    }

    invariant every name: Name {
      if shown.has("vacant/{name}") { posts.row(name) is not none and not marshals.has(name) }
    }

    if not marshals.has(marshal) { shown["vacant/{marshal}"] = post_text(post) }
  }
}
