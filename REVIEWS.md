# Reviews

## 2027-01-07, at 3ce9137

**No bug was found.** All of this ran against the built server:

- 40,000 random lines over 30 intervals, with odd names, tags, numbers and rates, damaged lines and
  `--forget-after 2`, against a new model in exact fractions. Every report compared agreed, and
  4,350 replies to `recent N PREFIX` were just the full reply less the lines that don't match.
- Commands at their size limits, sent ahead, half-closed, unended, like HTTP, and followed by a bad
  one while a 90 MB reply was waiting. Bad options, a taken port and a 65,507-byte datagram.
- Two senders racing four readers: all 240,000 lines counted once, and no finished total changed.
- 100,000 datagrams a second beside a reader that never pauses, on four cores and on one, with none
  lost. A prefix over 550 reports took under 10 ms during a flood.
- A suspend, a restart, a shutdown during a reply, and a reply that was outrun. Neither reply that
  was cut off had an `end`. With every reader's place taken, lines still counted.
- Stalled readers who send commands ahead cost at most 91 KB each. The 4 GB wasn't measured again.

### For the owner to decide

README.md or NOTES.md allows each of these, but each could hurt a user. The worst is first.

1. **Dropped datagrams leave no trace.** Three senders sent 209,775 counts of 1 in 0.2 s. The report
   had `accepted=121624 rejected=0` and a total of 121624, and the tally had no rejection. So the
   check that README.md advises before trusting a total passes. Should readers be told of drops?
2. **The end of a large interval can itself cause such drops.** The interval had 50,000 series of
   each type with the longest names and tags, and 500,000 members. At a steady 100,000 datagrams a
   second, with no report being fetched, about 5,000 were lost around its end, both times. With
   40,000 short series of each type, 600 were lost at one end of two. None was lost at 20,000 a
   second, or with 4,000 series. The socket's buffer was 2 MiB, and many systems allow less.
   README.md doesn't list this limit.
3. **The history can be shorter than `--keep`, and a reply doesn't say why.** With 50,000 gauges
   that have 100 bytes of tags, `recent 60 PREFIX` gave 47 intervals after 63 had finished. Reports
   over about 4.5 MB do this, and those of the ticket on prefixes are already 1.9 MB.
4. **Dead gauges lock out their name at 10,000,** well before the 50,000 that README.md gives as the
   reason for `--forget-after`. After `g:1|g|#pod:N` for 10,000 pods, `g:5|g|#pod:new` was rejected
   two intervals later, and would be until a restart.
5. **Small values vanish, though they're accepted.** 100 lines of `tiny:0.0000004|c|@0.001` stand
   for 0.04, and gave `counter tiny 0`.
6. **Some lines that tagging clients send are rejected whole.** `a:1|c|#env:prod|c:83c0a99c`, with
   a container's id, is `malformed`. `d:1:2|ms` is `bad_value`, and the tags `city:Zürich` and
   `ua:a b` are `bad_tags`. They're tallied, but nothing says which names they had.

These were settled by earlier tickets, and behave as README.md says. A restart or `--forget-after`
makes a moved gauge start from 0, so 100 and then `-1` gave -1. A runaway tag makes a total too low:
15,000 users gave 10000, with `rejected=5000`. One address can take every reader's place.
