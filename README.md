# StatsD interval aggregator

This is a StatsD server, for a team that wants to measure its applications without ever making them
wait. An application sends it short lines of text over UDP, such as `hits:1|c` for one more hit, and
never gets a reply. The server totals counters, tracks gauges, ranks timings and counts the distinct
members of sets. Every ten seconds it closes an *interval* and writes a report of it. A *reader*,
such as a dashboard, connects over TCP to fetch the latest reports and a tally of rejected lines.

The arithmetic is proved, and so is the rule that every line that's read counts in exactly one
interval. Putting a report together and reading a command are only tested. The last two sections
have the details.

## Running it

Paste all of this into bash, in the project's folder. It builds the server, starts it in the
background, sends it seven lines, waits for the first interval to end, fetches the report and stops
the server.

```bash
stet build
(ulimit -n 10000; exec tmp/main --udp 127.0.0.1:8125 --tcp 127.0.0.1:8126) &
sleep 1
echo -n $'hits:1|c|#route:/cart,env:prod\nhits:4|c|#route:/pay' > /dev/udp/127.0.0.1/8125
echo -n $'hits:3|c|@0.1\ndepth:7|g\ndb:12.5|ms\nusers:ann|s\noops' > /dev/udp/127.0.0.1/8125
sleep 10
(exec 3<>/dev/tcp/127.0.0.1/8126; echo recent >&3; sed '/^end$/q' <&3)
kill $!
```

After the messages from the build and the server, it prints this report, with your own dates:

    interval 0 start=2027-01-06T09:00:00.000Z end=2027-01-06T09:00:10.000Z accepted=6 rejected=1
    counter hits 30
    counter hits|#env:prod,route:/cart 1
    counter hits|#route:/pay 4
    counter hits|* 35
    gauge depth 7
    timer db count=1 samples=1 min=12.5 p50=12.5 p90=12.5 p95=12.5 p99=12.5 max=12.5 mean=12.5
    set users 1
    end

The line `hits:3|c|@0.1` was sampled at one in ten, so it added 30. `hits|*` is the total of all the
`hits`, whatever their tags, and `oops` is the line that was rejected.

`--interval` sets how long an interval lasts, from `1s` to `1h` (`10s` by default). `--keep` sets
how many intervals readers can fetch (60 by default).

Gauges are kept for good, and there's room for 50,000, or for 10,000 tagged ones of one name. So if
their names or tags come and go, as they do when they're named after pods, add `--forget-after N`,
with N from 1 to 100000. A gauge is then forgotten once it has been reported in N quiet intervals in
a row, meaning intervals that accepted no line for it. The option doesn't suit a gauge that's only
moved now and then, since a move after it's forgotten starts from 0. Send such a gauge `+0` every
interval, or leave the option off.

## Sending

A datagram has any number of lines, each `NAME:VALUE|TYPE`. After that a line may have one each of
`|@RATE`, `|#TAGS` and `|c:ID`, in any order. ID is a container's id, which is any bytes other than
`|`, or none. It's ignored, so it's no part of a series.

| Type | What a line does | In the next interval |
|-|-|-|
| `c` | Adds VALUE ÷ RATE to a counter | Gone |
| `g` | Sets a gauge, or moves it if VALUE starts with `+` or `-` | Keeps its level, unless it's forgotten |
| `ms`, `h` or `d` | Gives a timer a sample that weighs 1 ÷ RATE, and adds that to its `count` | Gone |
| `s` | Adds VALUE to a set | Gone |

TAGS is a list with commas between, such as `env:prod,canary`. A tag is visible ASCII other than `,`
and `|`. Order, repeats and empty tags don't matter, and tags are printed once each, in byte order.
A *series* is a type, a name and a set of tags, which may be empty. Each is a metric of its own.

Numbers are decimals, such as `-1.5` or `1e-05`, kept to the nearest millionth. A bad line is
tallied under one of these reasons, and the rest of its datagram still counts.

| Reason | The line |
|-|-|
| `malformed` | Lacks a field, or has an extra one, such as a second rate, list of tags or id |
| `bad_name` | Has a name that isn't 1 to 200 visible ASCII characters, or contains `\|` |
| `bad_type` | Has another type |
| `bad_value` | Has no number within ±10^20, timing from 0 to 10^12, or member of 1 to 200 bytes |
| `bad_rate` | Has a rate that has a sign, or isn't over 0 and at most 1 |
| `overflow` | Would take its scaled value, or its series' count or level, beyond ±10^20 |
| `too_many_names` | Would be the interval's 50,001st series of its type |
| `too_many_timings` | Would be the interval's 5,000,001st timing |
| `too_many_members` | Would be the interval's 500,001st set member, counting each series' own |
| `bad_tags` | Has a tag with any other character, or tags that would print as over 400 bytes |
| `too_many_series` | Would be the interval's 10,001st tagged series of its name and type |

## Reading

A command is one line, and each reply ends with the line `end`. Any other line gets
`error bad command`, and the connection is closed. A connection that begins as HTTP or TLS is closed
with no reply.

- `recent N` gives up to N of the latest finished intervals, oldest first. `recent` gives one. A
  percentile is the smallest sample that at least that share of the weight is at or below, and
  `mean` is the weighted average.
- `recent N PREFIX` gives the same, less the metric lines whose printed name doesn't start with
  PREFIX. That's 1 to 602 visible ASCII characters, and none of them is special, not even `*`.
- `rejected` gives the tally since the server started: `lines accepted=6 rejected=1`, and then a
  line for each reason, such as `rejected malformed 1`. Last comes `datagrams dropped=N`, which is
  the sum over all closed intervals, or `unknown` if the system can't tell. Only Linux can.

If the system dropped any of the server's datagrams between the closing of the previous interval and
the closing of this one, the heading ends with ` dropped=N`. N counts datagrams, and not lines.

A tagged series is printed as `NAME|#TAGS`. A counter, timer or set name that has one also gets a
total, `NAME|*`, over all its series, including the untagged one. A counter's is their sum. A
timer's sums their counts, and takes its other figures from all their samples together. A set's
counts each member once. Gauges get no total, since levels needn't add up.

A printed name is a line's second word, so the prefix `hits|*` picks only that name's totals, and
`hits|#` only its tagged series. `hits` picks all of those, and `hits.x` too. Every heading is sent,
even if none of its lines match, and no figure changes. For the interval in "Running it",
`recent 1 hits|*` gives:

    interval 0 start=2027-01-06T09:00:00.000Z end=2027-01-06T09:00:10.000Z accepted=6 rejected=1
    counter hits|* 35
    end

**A total leaves out rejected lines and dropped datagrams.** So before you trust one, check the
heading's `rejected` and `dropped`, and the tally, whose `dropped` mustn't be `unknown`.

- If a runaway tag, such as a user's id, takes a name past its 10,000 series, the lines for further
  series are missing from its total too.
- The system drops datagrams when the server can't read them in time, as in a burst or while it's
  suspended. The end of a very large interval can cause drops too.
- Losses on the network aren't seen. A datagram that never reaches the machine is in no count.

A reply is cut off if it takes over a minute, or as soon as the reports that have been finished
since it began total more than 256 MiB. The connection is then closed with no `end`, so use a reply
only once you have its `end`.

A reader may be silent for a minute plus `--interval`, so it can keep its connection and poll once
an interval. After that it's disconnected.

## Limits

Some lines don't mean what you might expect:

- A name ends at its first colon. So `Shop::Cart:1|c` is rejected, and `Shop::Cart:ann|s` adds a
  member to the set `Shop`.
- Packed values, as in `d:1:2|ms`, are rejected. So are tags with spaces or non-ASCII text.
- `temp:-5|g` is a move, so sending it three times gives -15. To set a negative level, send
  `temp:0|g` first.
- A value is rounded to a millionth before it's scaled, so 0.0000004 adds 0 at any rate.

An interval and the history have only so much room:

- One busy name can use the whole quota of timings or members, and other names then get no line.
- Quotas don't grow with `--interval`. With `1h`, a steady 1,400 timings a second fill theirs.
- Five names with a runaway tag can take all 50,000 places of their type.
- Without `--forget-after`, dead gauges lock out their own name at 10,000 tagged series, well before
  the 50,000. Its new tagged series are then rejected until a restart.
- The history holds 256 MiB, so reports of over about 4.5 MB leave it with fewer than 60. With the
  longest names and tags a report can be about 180 MB, and the history then has only one.

These matter to whoever runs the server:

- Nothing is saved across a restart: not the history, the open interval, the gauges or the tally.
- There are no accounts, so both ports belong on a trusted network. Readers have no cap of their
  own, and one address may take every place.
- The server doesn't fit itself to the machine's memory. With less than the figure below, it may be
  killed.
- A suspension shows as a dip and then a spike. The lines that arrive meanwhile count in the
  interval in which the server wakes and reads them.
- Readers share a core with the lines. At 200,000 datagrams a second, even one greedy reader, which
  fetches without a pause, causes drops, and a prefix can cause more. Over 25 runs the owner's
  median loss was 0.5% beside `recent 60`, and 1.5% beside `recent 60 z` sent 100 at a time. So
  slow/prefix_reader.py passed its first half, at 100,000 a second, and failed at 200,000.

## Speed

These figures were measured in January 2027 on a four-core machine, with the sender on the same
machine and no reader. Each is the median of three runs of 25 seconds, over 1,000 names. No run lost
a line. The last two columns show how much of one core the server used.

| What was sent each second | Plain lines | With three tags and a rate |
|-|-|-|
| 200,000 datagrams of one line, of all four types | 68% | 75% |
| 1,000,000 lines in batches of 40, of all four types | 36% | 68% |
| 480,000 timings in batches of 40, which nearly fills their quota | 19% | 41% |

## Memory

**4 GB is enough, whatever senders and readers do, and with any options,** if the server is started
as above, under `ulimit -n 10000`. That limit matters because readers get three places for every
four files, and each reader can cost about 100 KB. So a higher limit can take more memory. The
system's own buffers for sockets aren't in the figure.

The most that has been measured is 2.4 GB. That was with every quota full, interval after interval,
the longest names and tags, a rate for every timing, a total for every series or one over nearly a
whole quota, a full history, 7,400 stalled readers, and printing so far behind that three intervals
were held at once. The history has up to 256 MiB of reports, and all stalled replies together
another 256 MiB.

## What's proved

`stet prove` checks the promises in this section for every possible input. The proofs start once a
datagram has been read. For those that are dropped, they start from the system's own count.

These promises cover the way from a datagram's bytes to the open interval:

- A line is read just as "Sending" says, and no other line is accepted. Its number and rate are
  their exact values, rounded once. That a timing has to be from 0 to 10^12 is only tested.
- Two accepted lines of one type and name share a series just when they have the same tags, in any
  order. The series has each tag once, in byte order.
- A datagram's lines take effect in order. A good one is accepted whatever is beside it, unless it
  would pass a quota or overflow.
- An accepted line changes its own series as the first table says, and no other. Dividing by its
  rate is right to the nearest millionth, and is exact if the rate is exactly one in n, as 0.1 is.
- An accepted line for a gauge starts its count of quiet intervals again, and no other line does.
- A rejected line changes no metric, and is tallied once, under a reason that's true of it.
- Each datagram that's read is added once, to the interval that the server's clock is then in.
- Lines come in no other way, and the server sends nothing over UDP.

These cover the step from one interval to the next:

- Every line that's read counts in exactly one interval. So the tally's `accepted` and `rejected`
  are the sums over all intervals, including the open one and those that the history has dropped.
- Each drop in the system's count is added to the tally once, and to the interval that's closing, so
  long as fewer than 2^32 come between two closings. No drop is counted as a line.
- No interval is opened twice, and none that has a line is skipped.
- A new interval has no counters, timers or sets. It has the last one's gauges at the same levels,
  except for just those that have now had `--forget-after` quiet intervals in a row. Without that
  option it has them all. An interval that the server skipped isn't a quiet one.
- An interval stays within its quotas, including each name's 10,000 tagged series.

These cover the way from a closed interval to a reader:

- Each closed interval is queued for printing once. Each that leaves the queue is added to the
  history once, as a report, unless printing gives up. That the queue passes them all on in order,
  and that printing gives up only at a shutdown, is only tested.
- A timer's `count` is the sum of its samples' weights, in a series and in a total. Its minimum,
  maximum and percentiles are timings that it got, at the right ranks by weight, and its weighted
  mean is right to the nearest millionth. A printed number reads back as the same value.
- A total is taken over all of its name's series: their exact sum, all their samples, or each of
  their members once. An accepted line changes it as the first table says, whatever its tags, and
  changes no other total.
- The history has the latest reports, in order. It drops one only to stay within `--keep` reports
  and 256 MiB, and never drops the newest.
- `recent N` sends the latest N of those, or all if there are fewer, oldest first and once each.
  If one can't be sent, no `end` follows.
- `recent N PREFIX` sends parts of the same reports, unchanged, in order and once each. Those parts
  are just the heading and the lines that match, so long as the report's lines are in order.
- A reply is due to be cut off just when the reports finished since it began total over 256 MiB.
  That it's then cut off, and its memory freed, is only tested.

**One promise rests on library code that isn't proved.** It's that each interval that leaves the
queue is added to the history once, as its report. Printing puts names and tags in order with the
library's `sort_by`, and the proof assumes that this works as its authors say. The other promises
don't rest on such code, though they all trust the compiler, its runtime and the operating system.

**Putting a report together is only tested.** That covers giving every series a line, choosing which
names get a total, putting each name and figure in its place, and the order of the lines.
Reading a command, including its N and PREFIX, is only tested too.

No overflow or bad index in this program's own code can stop it, short of a count of lines, drops
or intervals passing 2^63. Running out of memory or a failed UDP socket can.

## What's only tested

`stet test --scripts` runs the tests. Besides what's named above, these things are only tested:

- The server reads its options, starts up, wakes when a quiet interval ends, and dates each report.
- It reads the largest datagrams, and still reads lines while printing is behind.
- It asks the system for its count of drops.
- It prints the tally, ends each reply, turns away HTTP and TLS, and keeps readers to their time
  limits.
- Neither a slow reader nor printing holds up the rest. A prefix's lines are found without going
  through the report, and at 100,000 datagrams a second a prefix costs no more of them than a plain
  `recent`.
- A long history or a large match costs a reader no more memory, and a forgotten series' memory is
  freed.

The tests compare reports and the whole server's replies with a slow model, race senders and readers
on a simulated network, and make printing fall behind. Scripts fill every quota in the built
program, with and without tags, flood it, suspend it, stall its readers and take every reader's
place. Those in slow/ take over a minute, so they're run by hand.

The 4 GB isn't proved. slow/memory_ceiling.py measures the peak, and fails if a quarter of the
figure isn't left. No test checks the speed figures.
