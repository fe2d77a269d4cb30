#!/usr/bin/env python3
"""Sends the built server more than the system will hold for it while it's suspended. Every datagram
has to show up once, as accepted or as dropped."""
from harness import application, ask, running_server, suspended, wait_until

DATAGRAMS = 100_000


def wait_for_interval(number):
    def report():
        latest = ask("recent")
        return latest if latest and latest[0].startswith(f"interval {number} ") else None

    return wait_until(report, f"interval {number} wasn't reported")


def check_drops(server):
    assert ask("rejected")[-2:] == ["rejected too_many_series 0", "datagrams dropped=0"]
    with suspended(server), application() as sender:
        for _ in range(DATAGRAMS):
            sender.send(b"hits:1|c")

    # Only closed intervals are in the sum.
    assert ask("rejected")[-1] == "datagrams dropped=0"

    heading, counter = wait_for_interval(0)
    accepted = int(counter.removeprefix("counter hits "))
    dropped = DATAGRAMS - accepted
    assert dropped > 0
    assert heading.endswith(f" accepted={accepted} rejected=0 dropped={dropped}"), heading
    assert ask("recent 1 zzz") == [heading]

    [quiet] = wait_for_interval(1)
    assert quiet.endswith(" accepted=0 rejected=0"), quiet
    assert ask("recent 9") == [quiet]
    first, *_, last = ask("rejected")
    assert first == f"lines accepted={accepted} rejected=0", first
    assert last == f"datagrams dropped={dropped}", last


with running_server("--interval", "5s", "--keep", "1") as server:
    check_drops(server)
