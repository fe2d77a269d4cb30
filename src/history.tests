fn Selection.texts(self) -> List<Text> { copy @reports.map(report => report.value)[@first..] }

fn History.texts(self) -> List<Text> { @recent(99).texts() }

test "the oldest reports make room for a new one" {
  var kept = History { keep: 3, max_bytes: 6 }
  for text in ["a", "b", "c", "d"] { kept.add(Frozen.of(text)) }
  expect kept.texts() == ["b", "c", "d"]
  kept.add(Frozen.of("large"))
  expect kept.texts() == ["d", "large"]
  kept.add(Frozen.of("enormous"))
  expect kept.texts() == ["enormous"]
  for text in ["e", "f"] { kept.add(Frozen.of(text)) }
  expect kept.texts() == ["e", "f"]
}

test "recent gives the latest reports, oldest first" {
  var kept = History.new(3)
  expect kept.recent(1).texts().is_empty()
  for text in ["a", "b", "c", "d"] { kept.add(Frozen.of(text)) }
  (count, expected) = each((0, ""), (1, "d"), (2, "c d"), (3, "b c d"), (4, "b c d"))
  expect kept.recent(count).texts().join(" ") == expected
}

test "what a reader was given doesn't change as the history moves on" {
  var kept = History.new(2)
  for text in ["a", "b"] { kept.add(Frozen.of(text)) }
  given = kept.recent(2)
  for text in ["c", "d", "e"] { kept.add(Frozen.of(text)) }
  expect given.texts() == ["a", "b"] and kept.texts() == ["d", "e"]
}
