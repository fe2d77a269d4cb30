#!/usr/bin/env python3
"""Floods the built server and then suspends it, neither of which a scene can do. Readers have to be
served throughout, and the intervals have to add up to the tally and to what was sent."""
from concurrent.futures import ThreadPoolExecutor
from threading import Event
from time import sleep

from harness import application, ask, counts, running_server, suspended, wait_until

LINE_PAIRS = 4000
PARTLY_BAD_DATAGRAM = b"hits:1|c|@0.1\nx\n" * LINE_PAIRS


def dropped_in(line):
    """Reads a heading, or the tally's last line."""
    _, has_drops, count = line.partition(" dropped=")
    return int(count) if has_drops else 0


def intervals():
    """Maps each interval's number to its accepted, rejected, dropped and counters."""
    found = {}
    for line in ask("recent 1000"):
        words = line.split()
        if words[0] == "interval":
            number, counters = int(words[1]), {}
            assert number > max(found, default=-1), "an interval is repeated or out of order"
            found[number] = (*counts(line), dropped_in(line), counters)
        else:
            counters[words[1]] = int(words[2])
    return found


def flood(is_over):
    """Returns how many datagrams it sent."""
    sender, sent = application(), 0
    while not is_over.is_set():
        sender.send(PARTLY_BAD_DATAGRAM)
        sent += 1
    return sent


def adds_up(sent):
    """Whether the intervals add up to the tally, and to the datagrams of the flood."""
    found = intervals().values()
    accepted, rejected, dropped = (sum(each[field] for each in found) for field in range(3))
    first, *_, last = ask("rejected")
    is_tallied = (accepted, rejected, dropped) == (*counts(first), dropped_in(last))
    return is_tallied and rejected // LINE_PAIRS + dropped == sent


def check_flood():
    is_over = Event()
    with ThreadPoolExecutor() as pool:
        sending = pool.submit(flood, is_over)
        try:
            busy = lambda: sum(accepted > 0 for accepted, *_ in intervals().values())
            wait_until(lambda: busy() >= 3, "no intervals were published during a flood")
        finally:
            is_over.set()
    sent = sending.result()

    # The system drops much of a flood, but only whole datagrams.
    wait_until(lambda: adds_up(sent), "the intervals don't add up")
    for accepted, rejected, _, counters in intervals().values():
        assert accepted == rejected and accepted % LINE_PAIRS == 0, (accepted, rejected)
        assert counters.get("hits", 0) == 10 * accepted, (accepted, counters)
    return sent


def check_pause(server, flooded):
    """A line that arrives during a pause counts in the interval that's open when it's read."""
    last_ended = max(intervals())
    with suspended(server):
        application().send(b"late:1|c")
        sleep(3)

    late = lambda: [number for number, each in intervals().items() if "late" in each[3]]
    [number] = wait_until(late, "the line was lost")
    found = intervals()
    assert found[number] == (1, 0, 0, {"late": 1}), found

    # The pause lasted three intervals, so it covered at least two whole ones, which are skipped.
    assert number >= last_ended + 4, found
    assert sum(each not in found for each in range(last_ended, number)) >= 2, found
    assert adds_up(flooded)


with running_server("--interval", "1s", "--keep", "1000") as server:
    flooded = check_flood()
    check_pause(server, flooded)
