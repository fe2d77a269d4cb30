import ./series { Metrics }

pub fn untagged<T: Copy + Owned>(entries: [(Str, T)]) -> Metrics<T> {
  var metrics = Metrics<T>.new()
  for (name, metric) in entries { metrics.put(name, "", metric) }
  metrics
}
