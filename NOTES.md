# Notes

## Open questions
- **Should intervals outlive the process?** The spec doesn't mention saving, so they don't. A restart
  loses the history, the open interval, the gauges' levels and the tally.
- **Should a gauge ever be forgotten?** The spec says that it keeps its level, so it's kept until the
  server stops. Eight datagrams can therefore take all 50,000 names, and every new gauge is rejected
  until a restart. The alternative is to forget a gauge that has been silent for long.
- **Should the server fit itself to its memory?** The spec gives no size, so the quotas and the
  history's 256 MiB are fixed, and under a 200 MB limit 50,000 long-named gauges stop it. Stalled
  readers add more (README.md). The alternative is to shorten the history, reject lines and cut off
  readers when memory is short.
- **Should the quotas grow with `--interval`?** They don't, so with `1h` a steady 1,400 timings a
  second fill theirs, and the percentiles leave out the rest of the hour.
- **Should readers be limited?** They share a core with the lines, and one address may take every
  place. 500 that fetched large reports without a pause made the system drop a sixth of 100,000
  datagrams a second. The alternative is a cap on readers, or a core of their own.
- **Who may send and read?** The spec has no accounts, so anyone who can reach a port may use it.

## Rules that must always hold
1. Every accepted line counts in exactly one interval: the one that's open when the server reads it.
2. A counter sampled at one in ten adds ten times its value, and likewise for other rates.
3. A gauge keeps its level through a quiet interval, while counters, timers and sets start again
   empty.
4. A bad line costs only itself. It changes no metric, it's in the tally, and the good lines of its
   datagram still count.
5. A timer's percentile is a timing that was really sent, at the right rank, and a set counts each
   member once.
6. An application never waits. The server sends it nothing, and a slow reader doesn't hold up its
   lines.
7. Nothing that anyone sends makes the server grow without limit, or stops it if it has the memory
   that README.md asks for.
8. A reply that ends with `end` is whole.

## Other rules that a user would notice
- Intervals are numbered from 0, and timed from the server's start by the steady clock. They aren't
  aligned to the minute. Setting the date changes only their `start` and `end` labels.
- If the server is suspended or too busy to read for a whole interval, that number is skipped.
- If printing falls behind, the server stops reading until one more report is done, and then reads
  for the rest of the interval that it's in. It drops no interval in which it read a line.
- A datagram that the system drops before the server reads it is neither accepted nor rejected.
- Lines end with LF or CR LF, which the last may leave off. Empty lines aren't counted.
- Each type has its own names, so a counter and a gauge may share one.
- A gauge that's moved before it's set starts from 0. To set a negative level, send 0 and then the
  negative number.
- A rate on a gauge or a set has to be valid, and changes nothing.
- A timer's percentiles and mean weigh every sample alike, whatever its rate.
- A mean or a scaled value that's halfway between two millionths goes to the even one. A number
  that's written halfway between them goes away from 0.
- A value is rounded before it's scaled, so 0.0000004 adds 0 at any rate.
- Each line is rounded by itself, so three counts of 1 at a rate of 0.3 total 9.999999. A rate is
  kept to 18 places, and an exponent is from -999 to 999.
- Set members are compared byte for byte, so `1` and `1.0` are two.
- A report lists counters, gauges, timers and then sets, each in order of name.
- The history drops its oldest reports early if they'd pass 256 MiB, but always has the latest.
- A command needs its line ending. One without it, or an HTTP request, gets no reply.
- A reader that finds every place taken gets `error too many readers`.
- A reader is disconnected after a minute of silence, or if one reply takes over a minute to send.
- A reply is also cut off as soon as the reports that have been finished since it began total more
  than 256 MiB, whether or not its reader is reading. Either way the connection is reset, and there's
  no `end`.
