# Notes

## Open questions
None.

## Rules that must always hold
1. Every accepted line counts in exactly one interval: the one that's open when the server reads it.
2. A counter sampled at one in ten adds ten times its value, and likewise for other rates.
3. A gauge keeps its level until it has been reported in N quiet intervals in a row, with
   `--forget-after N`, and for good without it. Counters, timers and sets start again empty.
4. A bad line costs only itself. It changes no metric, it's in the tally, and the good lines of its
   datagram still count.
5. A timer's percentile is a timing that was really sent, at the right rank by weight, and a set
   counts each member once.
6. An application never waits. The server sends it nothing, and a slow reader doesn't hold up its
   lines.
7. Nothing that anyone sends, with any tags and any mix of rates, or leaves unread, stops the server
   or takes it past 4 GB of memory, with any options, when it's started as README.md says.
8. A reply that ends with `end` is whole.
9. Two accepted lines share a series exactly when they have the same type, name and tags, in any
   order. Each series is a metric of its own under the rules above.
10. A total is what its accepted lines would have given without their tags, limits aside.
11. A reply to `recent N PREFIX` is just what `recent N` would have given, less the metric lines
    whose printed name doesn't start with PREFIX. No line is changed, moved or repeated.
12. No dropped datagram is counted twice, or as accepted or rejected.

## Other rules that a user would notice
- Intervals are numbered from 0, and timed from the server's start by the steady clock. They aren't
  aligned to the minute. Setting the date changes only their `start` and `end` labels.
- If the server is suspended or too busy to read for a whole interval, that number is skipped.
- If printing falls behind, the server stops reading until one more report is done, and then reads
  for the rest of the interval that it's in. It drops no interval in which it read a line.
- Drops while an interval was skipped are in the next heading. So are those from a time when the
  system couldn't tell, if it can again. The tally has `unknown` only until then.
- The system's count of drops wraps, so 2^32 drops between two closings go unseen.
- Lines end with LF or CR LF, which the last may leave off. Empty lines aren't counted.
- Each type has its own names, so a counter and a gauge may share one.
- `ms`, `h` and `d` are one type, so they share their series and quotas.
- Tags are compared whole, byte for byte, so `env:a` and `env:b` are two tags, as are `a` and `A`.
- The 400 bytes are counted once empty and repeated tags are gone, however long the line was.
- A line is `bad_tags` only if nothing else is wrong with how it's written.
- A line that would be both its name's 10,001st tagged series and its type's 50,001st series is
  `too_many_series`, which points to the runaway tag.
- A name's untagged series isn't one of its 10,000. A gauge that was carried over is, until it's
  forgotten.
- A gauge that's moved before it's set starts from 0. To set a negative level, send 0 and then the
  negative number.
- An interval is quiet for a gauge if it accepted no line for it. Any accepted line starts the count
  again, even `+0` or the same level. A rejected line doesn't, nor does one of another type or with
  other tags.
- A skipped interval isn't a quiet one. One in which the server read for only part of the time is.
- A gauge is forgotten when its last quiet interval ends. Its place is free from the start of the
  next, and a later line makes it anew. Finished reports and the tally don't change.
- A rate on a gauge or a set has to be valid, and changes nothing.
- A sample's weight is just what it adds to `count`, so it's rounded to the nearest millionth.
- A mean or a scaled value that's halfway between two millionths goes to the even one. A number
  that's written halfway between them goes away from 0.
- A value is rounded before it's scaled, so 0.0000004 adds 0 at any rate.
- Each line is rounded by itself, so three counts of 1 at a rate of 0.3 total 9.999999. A rate is
  kept to 18 places, and an exponent is from -999 to 999.
- Set members are compared byte for byte, so `1` and `1.0` are two.
- A report lists counters, gauges, timers and then sets, each in order of name. A name's untagged
  series comes first, then its tagged ones in byte order of their printed tags, and then its total.
- A name gets a total even if it has only one series, so long as that's tagged. A gauge never does.
- A total uses no quota and rejects no line. A counter's, or a timer's `count`, may pass ±10^20.
- The history drops its oldest reports early if they'd pass 256 MiB, but always has the latest.
- A command needs its line ending. One without it gets no reply, unless it passes 859 bytes.
- A connection that begins with capital letters, a space and `/`, or with the bytes 0x16 0x03, is
  closed with no reply as soon as those have come. Once its capitals pass 859 bytes, a pause of
  250 ms gets it `error bad command`.
- So is one whose first line is any other HTTP request line of up to 859 bytes. `recent 1 HTTP/1.1`
  is a command, and not such a request.
- Any run of white space separates a command's words, so it's never part of a PREFIX. A command may
  have 256 bytes, or 859 with a PREFIX, which is room for a space and the longest one.
- A connection that finds every place taken gets `error too many readers`, before any of it is read.
- A reply is cut off if it takes over a minute to send, or as soon as the reports that have been
  finished since it began total more than 256 MiB, whether or not its reader is reading. Either way
  the connection is reset, and there's no `end`. Those reports count in full, whatever the reply's
  PREFIX.
