// Why a total is what its lines would have given without their tags. Interval.add says what a line
// does to one series, and totals.stet says that a total is taken over all of a name's series. These
// lemmas join the two.
part of totals

spec fn measured<T: Copy>(metric: T?, measure: fn(T) -> Int) -> Int {
  if metric is some(value) { measure(value) } else { 0 }
}

spec fn sum_of<T: Copy>(entries: SpecMap<Text, T>, measure: fn(T) -> Int) -> Int {
  entries.entry_list().sum(entry => measure(entry.value))
}

proof fn one_entry_less<T: Copy>(entries: SpecMap<Text, T>, key: Text, measure: fn(T) -> Int) {
  claim sum_of(entries.without(key), measure)
    == sum_of(entries, measure) - measured(entries.get(key), measure)
}

// The order of a map's entries doesn't change their sum.
proof fn sums_agree<T: Copy>(a: SpecMap<Text, T>, b: SpecMap<Text, T>, measure: fn(T) -> Int) {
  require every key: Text {
    measured(a.get(key), measure) == measured(b.get(key), measure)
  }

  decreases a.size() + b.size()
  claim sum_of(a, measure) == sum_of(b, measure)

  if a.size() + b.size() > 0 {
    spec key = if a.size() > 0 { a.entry_list()[0].key } else { b.entry_list()[0].key }

    // One key adds the same to both sums, and the rest agree by induction.
    one_entry_less(a, key, measure)
    one_entry_less(b, key, measure)
    sums_agree(a.without(key), b.without(key), measure)
  }
}

// A sum over a name's series changes by as much as the one series that changed.
proof fn sum_follows<T: Copy>(
  before: Family<T>,
  after: Family<T>,
  tags: Text,
  measure: fn(T) -> Int,
) {
  require not before.tagged.has("") and not after.tagged.has("")
  require every other: Text {
    other == tags or measured(after.get(other), measure) == measured(before.get(other), measure)
  }

  claim after.sum(measure) - before.sum(measure)
    == measured(after.get(tags), measure) - measured(before.get(tags), measure)

  spec a = SpecMap.of(after.tagged)
  spec b = SpecMap.of(before.tagged)
  one_entry_less(a, tags, measure)
  one_entry_less(b, tags, measure)
  prove tags == "" or measured(after.get(""), measure) == measured(before.get(""), measure)
  sums_agree(a.without(tags), b.without(tags), measure)
}

// Each of these is about one accepted line, and any one name. No claim depends on the line's tags.
pub proof fn counter_total_ignores_tags(
  input: Line,
  before: Interval,
  after: Interval,
  name: Text,
) {
  require interval.takes_effect(input, before, after), interval.spares_others(input, before, after)

  spec was = before.counters.family(name)
  spec now = after.counters.family(name)
  spec added = now.sum(count => count) - was.sum(count => count)
  claim if name == input.name and input.event is :count(value, rate) {
    amount.is_scaled(added, value, rate)
  } else {
    added == 0
  }

  prove every tags: Text {
    was.get(tags) == before.counters.get(name, tags)
      and now.get(tags) == after.counters.get(name, tags)
  }

  sum_follows(was, now, input.tags, count => count)
}

pub proof fn timer_total_ignores_tags(
  input: Line,
  before: Interval,
  after: Interval,
  name: Text,
  sample: Sample,
) {
  require interval.takes_effect(input, before, after), interval.spares_others(input, before, after)

  spec was = before.timers.family(name)
  spec now = after.timers.family(name)
  spec added = now.sum(entry => entry.count) - was.sum(entry => entry.count)
  spec new_samples = now.sum(entry => entry.samples.count_of(sample))
    - was.sum(entry => entry.samples.count_of(sample))
  claim if name == input.name and input.event is :time(timing, rate) {
    amount.is_scaled(added, amount.one, rate)
      and new_samples == Int(sample == Sample { timing, rate })
  } else {
    added == 0 and new_samples == 0
  }

  prove every tags: Text {
    was.get(tags) == before.timers.get(name, tags) and now.get(tags) == after.timers.get(name, tags)
  }

  sum_follows(was, now, input.tags, entry => entry.count)
  sum_follows(was, now, input.tags, entry => entry.samples.count_of(sample))
}

proof fn any_has_tags<T: Copy>(family: Family<T>, test: fn(T) -> Bool) {
  require not family.tagged.has("")
  claim family.any(test) == any tags: Text { family.get(tags) is some(metric) and test(metric) }

  prove every tags, metric in family.tagged { identical(family.get(tags), metric) }
}

pub proof fn set_total_ignores_tags(
  input: Line,
  before: Interval,
  after: Interval,
  name: Text,
  member: List<u8>,
) {
  require interval.takes_effect(input, before, after), interval.spares_others(input, before, after)

  spec was = before.sets.family(name)
  spec now = after.sets.family(name)
  spec is_sent = name == input.name and input.event is :member(sent) and sent == member
  claim now.any(members => members.has(member))
    == (is_sent or was.any(members => members.has(member)))

  prove every tags: Text {
    (now.get(tags) is some(members) and members.has(member))
      == (is_sent and tags == input.tags or was.get(tags) is some(earlier) and earlier.has(member))
  }

  prove not is_sent or now.get(input.tags) is some(members) and members.has(member)
  any_has_tags(now, members => members.has(member))
}
