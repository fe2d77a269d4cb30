# Notes

## Open questions
None.

## Rules that must always hold
1. Every accepted line counts in exactly one interval: the one that's open when the server reads it.
2. A counter sampled at one in ten adds ten times its value, and likewise for other rates.
3. A gauge keeps its level until it has been reported in N quiet intervals in a row, with
   `--forget-after N`, and for good without it. Counters, timers and sets start again empty.
4. A bad line costs only itself. It changes no metric, it's in the tally, and the good lines of its
   datagram still count.
5. A timer's percentile is a timing that was really sent, at the right rank by weight, and a set
   counts each member once.
6. An application never waits. The server sends it nothing, and a slow reader doesn't hold up its
   lines.
7. Nothing that anyone sends, with any tags and any mix of rates, or leaves unread, stops the server
   or takes it past 4 GB of memory, with any options, when it's started as README.md says.
8. A reply that ends with `end` is whole.
9. Two accepted lines share a series exactly when they have the same type, name and tags, in any
   order. Each series is a metric of its own under the rules above.
10. A total is what its accepted lines would have given without their tags, limits aside.
11. A reply to `recent N PREFIX` is just what `recent N` would have given, less the metric lines
    whose printed name doesn't start with PREFIX. No line is changed, moved or repeated.
12. No dropped datagram is counted twice, or as accepted or rejected.

## Other rules that a user would notice
- Intervals are numbered from 0, and timed from the server's start by the steady clock. They aren't
  aligned to the minute. Setting the date changes only their `start` and `end` labels.
- If printing falls behind, the server stops reading until one more report is done, and then reads
  for the rest of the interval that it's in. An interval in which it didn't read at all, for that
  reason or because it was suspended or too busy, has its number skipped.
- Drops from a skipped interval are in the next heading. So are those from a time when the system
  couldn't tell, if it can again, and the tally has `unknown` only until then. The system's count
  wraps, so 2^32 drops between two closings go unseen.
- Lines end with LF or CR LF, which the last may leave off. Empty lines aren't counted.
- `ms`, `h` and `d` are one type, so they share their series and quotas.
- Tags and set members are compared whole, byte for byte. So `env:a` and `env:b` are two, as are `a`
  and `A`, or `1` and `1.0`.
- A line is `bad_tags` only if nothing else is wrong with how it's written. One that's over both
  quotas of series is `too_many_series`, which points to the runaway tag.
- A rate on a gauge or a set has to be valid, and changes nothing.
- A gauge that's moved before it's set starts from 0.
- Any accepted line for a gauge starts its count of quiet intervals again, even with the same level.
  An interval that was only partly read can be quiet. The gauge is forgotten when its last quiet
  interval ends, so its place is free from the start of the next.
- Each line's scaled value or weight is rounded to a millionth by itself, so three counts of 1 at a
  rate of 0.3 total 9.999999. One of those or a mean that's halfway goes to the even millionth,
  while a number that's written halfway goes away from 0. A rate is kept to 18 places, and an
  exponent is from -999 to 999.
- A report lists counters, gauges, timers and then sets, each in order of name. A name's untagged
  series comes first, then its tagged ones in byte order of their printed tags, and then its total.
- A total uses no quota and rejects no line. A counter's, or a timer's `count`, may pass ±10^20.
- Any run of white space separates a command's words. A command may have 256 bytes, or 859 with a
  PREFIX. One without its line ending gets no reply, unless it passes 859 bytes.
- A connection that finds every place taken gets `error too many readers`, before any of it is read.
  Any other is closed with no reply as soon as it has begun with the bytes 0x16 0x03, or with
  capitals, a space and `/`. So is one whose first line is another HTTP request line of up to 859
  bytes, unless that's a command or begins with `recent` and a space. Once a connection's opening
  capitals pass 859 bytes, a pause of 250 ms gets it `error bad command`.
- A reply is cut off by a reset, whether or not its reader is reading. The reports that have been
  finished since it began count in full towards its 256 MiB, whatever its PREFIX.
