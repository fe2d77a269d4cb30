// What all of a name's series come to. A total is only worked out for a report, so it uses no quota
// and can't reject a line.
part totals_lemmas

import ./amount { Amount, Sum }
import ./interval { Interval }
import ./line { Line }
import ./series { Family }
import ./timer { Sample, SeriesTimer, Timer }

fn add_up<T: Copy>(family: Family<T>, measure: fn(T) -> Amount) -> Sum {
  claim result == family.sum(measure)

  var total: Sum = if family.untagged is some(metric) { measure(metric) } else { 0 }
  for _, metric in family.tagged {
    invariant total + _rest.entry_list().sum(entry => measure(entry.value)) == family.sum(measure)
    invariant total.abs() <= amount.max_amount * (1 + family.tagged.size - _rest.size())

    total += measure(metric)
  }

  total
}

pub fn counter_total(family: Family<Amount>) -> Sum {
  claim result == family.sum(count => count)

  add_up(family, count => count)
}

pub fn timer_total(family: Family<SeriesTimer>) -> Timer {
  // As a `proved require`, this would make every proof about a Timer rest on those about printing.
  require family.size() > 0

  claim result.count == family.sum(entry => entry.count)
  claim result.samples.size == family.sum(entry => entry.samples.size) >= family.size()
  claim every sample: Sample {
    result.samples.count_of(sample) == family.sum(entry => entry.samples.count_of(sample))
  }

  var samples = List<Sample>()
  if family.untagged is some(entry) { samples.extend(entry.samples) }
  for _, entry in family.tagged { samples.extend(entry.samples) }
  Timer.from_samples(samples, count: add_up(family, entry => Amount(entry.count)))
}

// The members are borrowed, since one name may have the interval's whole quota of them.
pub fn all_members(family: Family<Set<List<u8>>>) -> Set<[u8]> {
  claim every member: List<u8> {
    result.has(member) == family.any(members => members.has(member))
  }

  var distinct = Set<[u8]>()
  if family.untagged is some(members) {
    for member in members { distinct.put(member) }
  }

  for _, members in family.tagged {
    for member in members { distinct.put(member) }
  }

  distinct
}
