// A table of text rows, and the difference between two versions of one.

const piece_size = 64 << 10

pub type Rows = Map<Text, Text>

// Rows whose values are shared by every table that has them.
pub type SharedRows = Map<Text, Frozen<Text>>

pub data Difference<Value: Owned> { set: Map<Text, Value>, deleted: Set<Text> }

pub fn difference<Value: Equal + Copy + Owned>(
  before: Map<Text, Value>,
  after: Map<Text, Value>,
) -> Difference<Value> {
  // Applying it to the old table gives the new one.
  claim every key: Text {
    after.get(key)
      == if result.deleted.has(key) { none } else { result.set.get(key) else before.get(key) }
  }

  // A row that hasn't changed is left out.
  claim every key, value in result.set { before.get(key) != value }

  var set = Map<Text, Value>(), deleted = Set<Text>()
  for key, value in after {
    invariant every other: Text {
      set.get(other)
        == if _rest.has(other) or before.get(other) == after.get(other) {
          none
        } else {
          after.get(other)
        }
    }

    if before.get(key) != value { set[key] = value }
  }

  for key, _ in before {
    invariant every other: Text {
      deleted.has(other) == (before.has(other) and not after.has(other) and not _rest.has(other))
    }

    if not after.has(key) { deleted.add(key) }
  }

  Difference { set, deleted }
}

pub fn lines(changes: Difference<Text>) -> Text {
  var text = deletions(changes.deleted)
  for key, value in changes.set { add_set(edit text, key, value) }
  text
}

// Sends the same lines a piece at a time, so that they're never all in memory.
pub fn send_lines<E>(changes: Difference<Frozen<Text>>, send: fn(Str) fails E) {
  var piece = deletions(changes.deleted)
  for key, value in changes.set {
    if piece.size >= piece_size { send(replace(edit piece, "")) }
    add_set(edit piece, key, value.value)
  }

  if not piece.is_empty() { send(piece) }
}

fn deletions(keys: Set<Text>) -> Text { keys.map(key => "DEL {key}\n").join("") }

fn add_set(edit text: Text, key: Str, value: Str) { text.add("SET {key} {value}\n") }

test "only the rows that differ are sent" {
  before: Rows = Map.of_pairs([("kept", "1"), ("changed", "2"), ("gone", "3")])
  after: Rows = Map.of_pairs([("kept", "1"), ("changed", "4"), ("new", "5 6")])
  expect lines(difference(before, after)) == "DEL gone\nSET changed 4\nSET new 5 6\n"
}

test "shared rows are sent in pieces, which add up to the same lines" {
  before: Rows = Map.of_pairs([("kept", "1"), ("gone", "2")])
  var after: Rows = Map.of_pairs([("kept", "1")]), pieces = List<Text>()
  for key in ["a", "b", "c"] { after[key] = key.repeat(piece_size / 2) }

  was = Map.of(before.entry_list(), row => (row.key, Frozen.of(row.value)))
  now = Map.of(after.entry_list(), row => (row.key, Frozen.of(row.value)))
  send_lines(difference(was, now), piece => pieces.push(piece))
  expect pieces.size == 2 and pieces.join("") == lines(difference(before, after))
}
