// A table of text rows, and the difference between two versions of one.
pub type Rows = Map<Text, Text>
pub data Difference { set: Rows, deleted: Set<Text> }

pub fn difference(before: Rows, after: Rows) -> Difference {
  // Applying it to the old table gives the new one.
  claim every key: Text {
    after.get(key)
      == if result.deleted.has(key) { none } else { result.set.get(key) else before.get(key) }
  }

  // A row that hasn't changed is left out.
  claim every key, value in result.set { before.get(key) != value }

  var set = Rows(), deleted = Set<Text>()
  for key, value in after {
    invariant every other: Text {
      set.get(other)
        == if _rest.has(other) or before.get(other) == after.get(other) {
          none
        } else {
          after.get(other)
        }
    }

    if before.get(key) != value { set[key] = value }
  }

  for key, _ in before {
    invariant every other: Text {
      deleted.has(other) == (before.has(other) and not after.has(other) and not _rest.has(other))
    }

    if not after.has(key) { deleted.add(key) }
  }

  Difference { set, deleted }
}

pub fn Difference.lines(self) -> Text {
  var lines = ""
  for key in @deleted { lines.add("DEL {key}\n") }
  for key, value in @set { lines.add("SET {key} {value}\n") }
  lines
}

test "only the rows that differ are sent" {
  before: Rows = Map.of_pairs([("kept", "1"), ("changed", "2"), ("gone", "3")])
  after: Rows = Map.of_pairs([("kept", "1"), ("changed", "4"), ("new", "5 6")])
  expect difference(before, after).lines() == "DEL gone\nSET changed 4\nSET new 5 6\n"
}
