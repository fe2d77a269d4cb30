#!/usr/bin/env python3
"""Fills every quota of one interval in the built server, with the longest names and members, and
has many readers fetch its report at once, and parts of it by prefix. The argument `tagged` adds the
longest tags."""
import sys
from concurrent.futures import ThreadPoolExecutor
from time import monotonic, sleep

from harness import MEMBERS, SERIES, TAGGED, TIMINGS, Reader, pack, running_server, send_all

INTERVAL_SECONDS = 30

# Ten readers fetch the largest report at once, beside the other scripts.
READ_TIMEOUT_SECONDS = 60


def name(number):
    return f"{number:0200}"


def untagged_lines():
    for i in range(SERIES):
        yield from (f"{name(i)}:{i}|c|@0.1", f"{name(i)}:{i}|g")
    for i in range(MEMBERS):
        yield f"{name(i % SERIES)}:{name(i)}|s"

    # One timer gets nearly all the timings, out of order.
    for i in range(SERIES - 1):
        yield f"{name(i)}:{i}|ms"
    count = TIMINGS - (SERIES - 1)
    for i in range(count):
        yield f"t:{1 + i * 1_000_003 % count}|ms"

    yield from ("new:1|c", "new:1|g", "t:1|ms", f"{name(0)}:new|s")


def tags(number):
    return f"|#{number:0400}"


def tagged_lines():
    for i in range(SERIES):
        yield from (f"{name(i)}:{i}|c{tags(i)}|@0.1", f"{name(i)}:{i}|g{tags(i)}")

    # Each member is in two series of its name.
    for i in range(MEMBERS):
        yield f"{name(i * SERIES // MEMBERS // TAGGED)}:{name(i // 2)}|s{tags(i % TAGGED)}"

    # One name gets nearly all the timings, dealt out among its series.
    for i in range(SERIES - TAGGED):
        yield f"{name(i)}:{i}|h{tags(i)}"
    for i in range(TIMINGS - (SERIES - TAGGED)):
        yield f"t:{i}|ms|#{i % TAGGED:04}"

    yield from ("new:1|c|#a", f"{name(0)}:1|g", "t:1|ms|#0000", f"{name(0)}:new|s{tags(0)}")
    yield from ("t:1|ms|#new", f"t:1|c{tags(0)}0")


def cpu_ticks(task):
    with open(f"/proc/{task}/stat") as stat:
        fields = stat.read().rpartition(")")[2].split()
    return int(fields[11]) + int(fields[12])


def wait_for_report(reader, pid):
    """Also checks that printing never holds the main thread, which reads lines and commands, for
    long. A delay is measured in that thread's CPU time, which a busy machine doesn't stretch."""
    main_thread = f"{pid}/task/{pid}"
    ticks_at_start, longest_delay, heading = cpu_ticks(pid), 0, None
    while heading is None:
        sleep(0.01)
        asked = cpu_ticks(main_thread)
        reader.send("recent")
        reply = reader.reply()
        heading = next(reply, None)
        longest_delay = max(longest_delay, cpu_ticks(main_thread) - asked)
    total = cpu_ticks(pid) - ticks_at_start
    assert longest_delay < total / 3, (longest_delay, total)
    return [heading, *reply]


def untagged_metrics():
    return (
        [f"counter {name(i)} {10 * i}" for i in range(SERIES)]
        + [f"gauge {name(i)} {i}" for i in range(SERIES)]
        + [
            f"timer {name(i)} count=1 samples=1 min={i} p50={i} p90={i} p95={i} p99={i} max={i} mean={i}"
            for i in range(SERIES - 1)
        ]
        + [
            "timer t count=4950001 samples=4950001 min=1 p50=2475001 p90=4455001 p95=4702501"
            " p99=4900501 max=4950001 mean=2475001"
        ]
        + [f"set {name(i)} 10" for i in range(SERIES)]
    )


def figures(timings):
    """Describes a range of timings."""
    count = len(timings)
    ranks = " ".join(f"p{p}={timings[-(-count * p // 100) - 1]}" for p in (50, 90, 95, 99))
    mean = f"{(timings[0] + timings[-1]) / 2}".removesuffix(".0")
    return f"count={count} samples={count} min={timings[0]} {ranks} max={timings[-1]} mean={mean}"


def tagged_metrics():
    for i in range(SERIES):
        yield from (f"counter {name(i)}{label} {10 * i}" for label in (tags(i), "|*"))
    yield from (f"gauge {name(i)}{tags(i)} {i}" for i in range(SERIES))
    for i in range(SERIES - TAGGED):
        yield from (f"timer {name(i)}{label} {figures([i])}" for label in (tags(i), "|*"))
    timings = range(TIMINGS - (SERIES - TAGGED))
    yield from (f"timer t|#{i:04} {figures(timings[i::TAGGED])}" for i in range(TAGGED))
    yield f"timer t|* {figures(timings)}"
    for i in range(SERIES // TAGGED):
        yield from (f"set {name(i)}{tags(series)} 10" for series in range(TAGGED))
        yield f"set {name(i)}|* 50000"


def check_prefixes(reader, heading, metrics):
    names, last = [line.split(" ", 2)[1] for line in metrics], name(SERIES - 1)
    for prefix in ("0", "t", "t|*", "t|#00", "~", last[:-2], f"{name(1)}|", last + tags(SERIES - 1)):
        matching = [line for line, printed in zip(metrics, names) if printed.startswith(prefix)]
        assert reader.ask(f"recent 1 {prefix}") == [heading, *matching], prefix


def count_report_lines(_):
    reader = Reader(READ_TIMEOUT_SECONDS)
    reader.send("recent")
    return sum(1 for _ in reader.reply())


def check_full_interval(server, datagrams, expected, is_tagged):
    reader = Reader(READ_TIMEOUT_SECONDS)
    send_all(datagrams, reader, monotonic() + INTERVAL_SECONDS)
    assert reader.ask("rejected")[-6:] == [
        "rejected too_many_names 2",
        "rejected too_many_timings 1",
        "rejected too_many_members 1",
        f"rejected bad_tags {int(is_tagged)}",
        f"rejected too_many_series {int(is_tagged)}",
        "datagrams dropped=0",
    ]
    heading, *metrics = wait_for_report(reader, server.pid)
    accepted, rejected = 2 * SERIES + MEMBERS + TIMINGS, 6 if is_tagged else 4
    assert heading.endswith(f" accepted={accepted} rejected={rejected}"), heading
    assert metrics == expected
    check_prefixes(reader, heading, metrics)

    before_fetches = cpu_ticks(server.pid)
    with ThreadPoolExecutor(10) as pool:
        sizes = pool.map(count_report_lines, range(10))
    assert list(sizes) == [1 + len(expected)] * 10

    # A search doesn't go through the report, so 200 cost less than those ten fetches.
    before_searches = cpu_ticks(server.pid)
    for i in range(200):
        assert reader.ask(f"recent 1 {name(SERIES - 1 - i)}")[0] == heading
    searches, fetches = cpu_ticks(server.pid) - before_searches, before_searches - before_fetches
    assert searches < fetches, (searches, fetches)

    server.terminate()
    assert server.wait(10) == 0


def main():
    is_tagged = sys.argv[1:] == ["tagged"]
    datagrams = list(pack(tagged_lines() if is_tagged else untagged_lines()))
    expected = list(tagged_metrics() if is_tagged else untagged_metrics())
    with running_server("--interval", f"{INTERVAL_SECONDS}s") as server:
        check_full_interval(server, datagrams, expected, is_tagged)


main()
