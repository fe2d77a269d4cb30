fn History.texts(self) -> List<Text> { @recent(99).map(report => report.value) }

test "the oldest reports make room for a new one" {
  var kept = History { keep: 3, max_bytes: 6 }
  for text in ["a", "b", "c", "d"] { kept.add(Frozen.of(text)) }
  expect kept.texts() == ["b", "c", "d"]
  kept.add(Frozen.of("large"))
  expect kept.texts() == ["d", "large"]
  kept.add(Frozen.of("enormous"))
  expect kept.texts() == ["enormous"]
  for text in ["e", "f"] { kept.add(Frozen.of(text)) }
  expect kept.texts() == ["e", "f"]
}
