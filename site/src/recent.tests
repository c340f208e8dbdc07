fn named(name: Str) -> Saved {
  Saved { upright: name, turned: name, tiles: [], pull: 0, nib: :fine }
}

// Each draft is a name and a time in seconds, and its id is its position.
fn drafts_of(rows: [(Text, Int)]) -> Drafts {
  var drafts = Drafts()
  for i, (name, seconds) in rows {
    drafts["{i}"] = Draft {
      record: named(name),
      finished: [],
      kept_at: Moment.from_seconds(seconds),
    }
  }

  drafts
}

test "a design is listed once, by its newest draft, unless it's in the gallery" {
  drafts = drafts_of([("a", 5), ("b", 7), ("a", 9), ("c", 8), ("d", 7)])
  expect listed(drafts, [named("c")]) == ["2", "1", "4"] and spent(drafts, [named("c")]) == ["3"]
  expect listed(Drafts(), []) == []
}

test "only 20 other designs push a draft out, and copies and saved ones don't count" {
  rows = List.filled_by(21, i => ("n{i}", i)) + [("n20", 30), ("n1", -5)]
  expect listed(drafts_of(rows), []).size == 20 and spent(drafts_of(rows), []) == ["0"]
  expect listed(drafts_of(rows), [named("n7")]).last() == "0"
  expect spent(drafts_of(rows), [named("n7")]) == ["7"]
}

test "a new draft comes after one from the future" {
  drafts = drafts_of([("a", 9_000_000_000), ("b", 7)])
  expect next_moment(drafts, Moment.from_seconds(8)) == Moment.from_seconds(9_000_000_000) + 1ms
  expect next_moment(Drafts(), Moment.from_seconds(8)) == Moment.from_seconds(8)
}
