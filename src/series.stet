// The series of one type of metric, kept by name and then by tags. Tags are in their printed form,
// which is empty for the untagged series.

// The series that share a name. The untagged one is outside the map, so that a line without tags
// needs only one lookup.
pub data Family<T: Copy> { untagged: T? = none, tagged: Map<Text, T> = Map() }

pub fn Family.size(self) -> Size { Int(@untagged is not none) + @tagged.size }

pub fn Family.get(self, tags: Str) -> edit T? {
  if not tags.is_empty() { return @tagged.get(tags) }
  if edit @untagged is some(metric) { metric } else { none }
}

pub spec fn Family.sum(self, measure: fn(T) -> Int) -> Int {
  (if @untagged is some(metric) { measure(metric) } else { 0 }) + @tagged.values().sum(measure)
}

pub spec fn Family.any(self, test: fn(T) -> Bool) -> Bool {
  @untagged is some(metric) and test(metric) or any _, each in @tagged { test(each) }
}

// A claim can say that a call of this has returned, which it can't of a closure.
fn apply<T: Copy>(change: fn(T) -> T?, metric: T) -> T? { change(metric) }

spec fn becomes<T: Copy>(before: T?, after: T?, change: fn(T) -> T?) -> Bool {
  metric = before else return after is none
  apply(change, metric) returns _ and identical(after, apply(change, metric))
}

fn Family.filter_map(self, change: fn(T) -> T?) -> Family<T> {
  claim every tags: Text { becomes(@get(tags), result.get(tags), change) }
  claim result.tagged.size <= @tagged.size and result.size() <= @size()
  claim @tagged.has("") or not result.tagged.has("")

  var kept = Family<T> {}
  if @untagged is some(metric) { kept.untagged = apply(change, metric) }
  for tags, metric in @tagged {
    if apply(change, metric) is some(value) { kept.tagged[tags] = value }
  }

  kept
}

// `size` counts series, and not names.
pub type Metrics<T: Copy + Owned> {
  pub readonly families: Map<Text, Family<T>> = Map(),
  pub readonly size: Size = 0,
}
  claim @size == @families.values().sum(family => family.size())

  // No name outlasts its series, so a limit on series also limits names.
  claim every _, family in @families { family.size() > 0 }

  // A name has only one untagged series, so no line is in its total twice.
  claim every _, family in @families { not family.tagged.has("") }

pub fn Metrics.new<T: Copy + Owned>() -> Metrics<T> { Metrics {} }

pub fn Metrics.get(self, name: Str, tags: Str) -> edit T? { (try @families.get(name)).get(tags) }

pub fn Metrics.has(self, name: Str, tags: Str) -> Bool { @get(name, tags) is not none }

pub fn Metrics.tagged_count(self, name: Str) -> Size { @families.get(name)?.tagged.size else 0 }

pub spec fn Metrics.family(self, name: Str) -> Family<T> { @families.get(name) else Family {} }

pub spec fn Metrics.sum(self, measure: fn(T) -> Int) -> Int {
  @families.values().sum(family => family.sum(measure))
}

pub fn Metrics.put(edit self, name: Str, tags: Str, take metric: T) {
  edit family = @families.get_or_insert_by(name, () => Family {})
  before = family.size()
  if tags.is_empty() { family.untagged = metric } else { family.tagged[tags] = metric }
  if family.size() > before { @size += 1 }
}

// Returns the series for which `change` gives a value, with those values. It builds new maps, since
// a copy would keep the room of the series that are gone, and every name may once have had many.
pub fn Metrics.filter_map(self, change: fn(T) -> T?) -> Metrics<T> {
  claim every name: Text, tags: Text { becomes(@get(name, tags), result.get(name, tags), change) }
  claim result.size <= @size
  claim every name, family in result.families { family.tagged.size <= @tagged_count(name) }

  var families = Map<Text, Family<T>>(), size = 0
  families.reserve(@families.size)
  for name, family in @families {
    invariant size == families.values().sum(each => each.size())
    invariant size + _rest.entry_list().sum(entry => entry.value.size()) <= @size
    invariant every key, each in families {
      each.size() > 0
        and not _rest.has(key)
        and each.tagged.size <= @tagged_count(key)
        and not each.tagged.has("")
    }

    invariant every key: Text, tags: Text {
      _rest.has(key) or becomes(@get(key, tags), families.get(key)?.get(tags), change)
    }

    kept = family.filter_map(change)
    if kept.size() == 0 { continue }
    size += kept.size()
    families[name] = kept
  }

  Metrics { families, size }
}
