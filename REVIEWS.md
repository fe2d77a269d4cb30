# Reviews

## 2027-01-07, at 3ce9137

**No bug was found.** All of this ran against the built server:

- 40,000 random lines over 30 intervals, with odd names, tags, numbers and rates, damaged lines and
  `--forget-after 2`, against a new model in exact fractions. Every report compared agreed, and
  4,350 replies to `recent N PREFIX` were just the full reply less the lines that don't match.
- Commands at their size limits, sent ahead, half-closed, unended, like HTTP, and followed by a bad
  one while a 90 MB reply was waiting. Bad options, a taken port and a 65,507-byte datagram.
- Two senders racing four readers: all 240,000 lines counted once, and no finished total changed.
- 100,000 datagrams a second beside a reader that never pauses, on four cores and on one, with none
  lost. A prefix over 550 reports took under 10 ms during a flood.
- A suspend, a restart, a shutdown during a reply, and a reply that was outrun. Neither reply that
  was cut off had an `end`. With every reader's place taken, lines still counted.
- Stalled readers who send commands ahead cost at most 91 KB each. The 4 GB wasn't measured again.

### For the owner to decide

README.md or NOTES.md allows each of these, but each could hurt a user. The worst is first.

1. **Dropped datagrams leave no trace.** Three senders sent 209,775 counts of 1 in 0.2 s. The report
   had `accepted=121624 rejected=0` and a total of 121624, and the tally had no rejection. So the
   check that README.md advises before trusting a total passes. Should readers be told of drops?
2. **The end of a large interval can itself cause such drops.** The interval had 50,000 series of
   each type with the longest names and tags, and 500,000 members. At a steady 100,000 datagrams a
   second, with no report being fetched, about 5,000 were lost around its end, both times. With
   40,000 short series of each type, 600 were lost at one end of two. None was lost at 20,000 a
   second, or with 4,000 series. The socket's buffer was 2 MiB, and many systems allow less.
   README.md doesn't list this limit.
3. **The history can be shorter than `--keep`, and a reply doesn't say why.** With 50,000 gauges
   that have 100 bytes of tags, `recent 60 PREFIX` gave 47 intervals after 63 had finished. Reports
   over about 4.5 MB do this, and those of the ticket on prefixes are already 1.9 MB.
4. **Dead gauges lock out their name at 10,000,** well before the 50,000 that README.md gives as the
   reason for `--forget-after`. After `g:1|g|#pod:N` for 10,000 pods, `g:5|g|#pod:new` was rejected
   two intervals later, and would be until a restart.
5. **Small values vanish, though they're accepted.** 100 lines of `tiny:0.0000004|c|@0.001` stand
   for 0.04, and gave `counter tiny 0`.
6. **Some lines that tagging clients send are rejected whole.** `a:1|c|#env:prod|c:83c0a99c`, with
   a container's id, is `malformed`. `d:1:2|ms` is `bad_value`, and the tags `city:Zürich` and
   `ua:a b` are `bad_tags`. They're tallied, but nothing says which names they had.

These were settled by earlier tickets, and behave as README.md says. A restart or `--forget-after`
makes a moved gauge start from 0, so 100 and then `-1` gave -1. A runaway tag makes a total too low:
15,000 users gave 10000, with `rejected=5000`. One address can take every reader's place.

## 2027-01-07, at 4ca4a98

**No bug was found.** This looked where the review above didn't, again with the built server:

- Leaks, with `--interval 1h`: 4 million datagrams, 36 million commands and 250,000 reset
  connections left it at 3 MB, with no files left open.
- slow/memory_ceiling.py passed twice, with a peak of 2.2 GB. Stalled readers cost at most 98 KB
  each, over 11 sizes of report and 6 ways of asking.
- 5 million timings in 7 orders, including those that are bad for a sort. Each had the right
  percentiles within 0.6 s. A line with 32,000 tags or 64,000 digits took under 4 ms.
- A flood of ten times what it can read, with 30 MB reports every second, on four cores and on one.
  No interval was skipped, and new readers were answered within 25 ms.
- Up to 50 readers fetching 106 MB at once, and 30 sending commands ahead without a pause.
- IPv6 with its 65,527-byte datagram, an empty datagram, `localhost`, fractional intervals, other
  StatsD dialects, metrics named `end` and `interval`, and a report sent back in as lines.
- The time limits on the real clock. A reply that was read over 55 s was whole, and those that
  needed 63 s and 90 s were reset with no `end`.

### For the owner to decide

README.md or NOTES.md allows each of these, and none is in the list above. The worst is first.

1. **A timer's percentiles mislead when its rates differ,** as they may between pods. Ten lines of
   `lat:10|ms|@0.01|#pod:busy` and ten of `lat:1000|ms|#pod:quiet` stand for 1,010 events, with a
   p99 of 10 and a mean of 19.8. `lat|*` had `count=1010`, but `p90=1000` and `mean=505`. Only
   NOTES.md says that rates are ignored there. Should samples be weighed by their rates?
2. **A gauge that's below zero drifts without limit.** A client that reports its level as
   `temp:-5|g` three times gets -15, with nothing rejected. That's StatsD's custom, but the way to
   set a negative level is only in NOTES.md.
3. **One busy name can blank all the other timers or sets.** After 5 million `db:10|ms`, 500,000
   `db:9000|ms` and a `pay:5|ms` were rejected. So `db` had `max=10`, and `pay` had no line. With
   `--interval 1h`, 1,400 timings a second are enough to hide the end of the hour. One set of
   500,000 ids likewise shut out `users:ann|s`. They're tallied, but no metric's line is marked.
4. **An interval that was only partly read looks whole.** With a steady 100 counts a second, 2 s
   intervals and a 5.3 s suspend, the reports gave 200, 50, a skipped number, 550 and 200. Each had
   its full dates and `rejected=0`, so a chart shows a dip and a spike that never happened.
5. **One greedy reader can cause drops, where README.md says hundreds.** There were 40,000 gauges
   named `g0` onward with 90 bytes of tags, and 100,000 datagrams a second. One reader repeated
   `recent 60 g1` (71 MB) without a pause, and each of 13 runs lost some of its 300,000 datagrams,
   from 223 to 25,436. None was lost with no reader, and at most 1,740 with plain `recent 60`. At
   50,000 a second, or with one fetch a second, one run in nine lost any. At 20,000 none did.
6. **Sets whose names have a colon are merged.** `Shop::Cart:ann|s` and `Shop::User:bob|s` were both
   accepted, and gave `set Shop 2`, since a member may have colons. `Shop::Cart:1|c` is rejected.
7. **A reader that polls once a minute loses its connection.** One that was silent for 58 s was
   answered, and after 60.1 s it had been closed without a word. That's the natural pace for
   `--interval 1m`, and only NOTES.md gives the limit.

Ending a large interval held up the reading of lines for as long as 88 ms, by the runtime's own
warning during slow/memory_ceiling.py. That fits item 2 of the review above.
