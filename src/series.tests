fn metrics_of(entries: [(Str, Str, Int)]) -> Metrics<Int> {
  var metrics = Metrics<Int>.new()
  for (name, tags, value) in entries { metrics.put(name, tags, value) }
  metrics
}

test "each pair of a name and tags is a series of its own" {
  metrics = metrics_of([("a", "", 1), ("a", "x", 2), ("b", "x", 3), ("a", "x", 4), ("a", "", 5)])
  expect metrics.size == 3
  expect metrics.get("a", "") == 5 and metrics.get("a", "x") == 4 and metrics.get("b", "x") == 3
  expect not metrics.has("b", "") and not metrics.has("a", "y") and not metrics.has("ax", "")
}

test "a name goes with its last series" {
  metrics = metrics_of([("a", "", 1), ("a", "x", 2), ("b", "", 2), ("b", "x", 1), ("c", "x", 1)])
  kept = metrics.filter_map(value => if value == 2 { 20 } else { none })
  expect kept == metrics_of([("a", "x", 20), ("b", "", 20)])
  expect kept.size == 2 and kept.families.keys() == ["a", "b"]
}
