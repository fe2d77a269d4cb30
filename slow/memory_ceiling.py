#!/usr/bin/env python3
"""Fills every quota, interval after interval, with a full history and stalled readers in nearly
every place, and checks the server's peak against README.md's figure. It takes ten minutes. Set
PROGRAM to the server and PORT to a free port."""
import os
import resource
import socket
import subprocess
import sys
from collections import deque
from contextlib import contextmanager
from time import monotonic, sleep

sys.path.append(os.path.join(os.path.dirname(__file__), "..", "test"))
from harness import ADDRESS, MEMBERS, SERIES, TAGGED, TIMINGS
from harness import Reader, pack, peak_bytes, running_server, send_all

MAX_BYTES, FILE_LIMIT = 4_000_000_000, 10_000
CROWD = 7400  # That's nearly all of the 7,500 places.
INTERVAL_SECONDS = 11
LONGEST_AMOUNT, LONGEST_TIMING = "-99999999999999999999.999999", "999999999999.999999"


def full_interval(size, is_spread, is_tagged):
    """Fills every quota. Other sizes and shapes can't reuse the blocks that the last one freed.
    With tags, spreading gives every series a name and a total of its own. Otherwise one total has
    nearly all the timings, and another nearly all the members."""
    long = lambda number: "%0*d" % (size, number)
    name = lambda number: long(number // TAGGED if is_tagged and not is_spread else number)
    tags = lambda number: "|#%0*d" % (2 * size, number) if is_tagged else ""
    for i in range(SERIES):
        yield "%s:%s|c%s" % (name(i), LONGEST_AMOUNT, tags(i))
        yield "%0200d:%s|g|#%0400d" % (i, LONGEST_AMOUNT[1:], i)
    for i in range(MEMBERS):
        series = i % (SERIES if is_spread or i < SERIES else TAGGED if is_tagged else 1)
        yield "%s:%s|s%s" % (name(series), long(i), tags(series))

    # A list of 129 timings has just doubled. No two of them have the same rate.
    if is_spread:
        busy = [("%x" % i, "|#t" * is_tagged) for i in range(TIMINGS // 129 - SERIES // 129)]
    else:
        busy = [("t", "|#%x" % i) for i in range(TAGGED)] if is_tagged else [("t", "")]
    for i in range(SERIES - len(busy)):
        yield "%s:%s|ms|@3e-18%s" % (name(i), LONGEST_TIMING, tags(i))
    for i in range(TIMINGS - SERIES + len(busy)):
        busy_name, busy_tags = busy[i % len(busy)]
        yield "%s:%d|ms|@%de-9%s" % (busy_name, i * 7919 % 1000, 1 + i, busy_tags)


def largest_report():
    """Every series has the longest name, tags and figures, and a total. Most timings go unused."""
    for i in range(SERIES):
        name, tags = "%0200d" % i, "|#%0400d" % i
        yield "%s:%s|c%s" % (name, LONGEST_AMOUNT, tags)
        yield "%s:%s|ms|@3e-18%s" % (name, LONGEST_TIMING, tags)
        yield from ("%s:%0200d|s%s" % (name, member, tags) for member in range(MEMBERS // SERIES))


def stall(commands):
    """Small segments and a small window keep down what the system buffers for it."""
    reader = socket.socket()
    reader.setsockopt(socket.SOL_SOCKET, socket.SO_RCVBUF, 1024)
    reader.setsockopt(socket.IPPROTO_TCP, socket.TCP_MAXSEG, 536)
    reader.connect(ADDRESS)
    reader.sendall(commands)
    return reader


def renew(crowd):
    """Replaces a fifth of the crowd, so that nobody's minute runs out. A reader that sends commands
    ahead costs the most, since the server buffers their replies."""
    for _ in range(CROWD // 5):
        if len(crowd) == CROWD:
            crowd.popleft().close()
        crowd.append(stall(b"rejected\n" * 1500))


@contextmanager
def starved_printer(pid):
    """Has every thread but the main one share a core with a busy process, and give way to it."""
    *others, core = os.sched_getaffinity(0)
    busy = subprocess.Popen([sys.executable, "-c", "for _ in range(10**10): pass"])
    try:
        os.sched_setaffinity(busy.pid, [core])
        for thread in map(int, os.listdir(f"/proc/{pid}/task")):
            os.sched_setaffinity(thread, others if thread == pid else [core])
            if thread != pid:
                os.sched_setscheduler(thread, os.SCHED_IDLE, os.sched_param(0))
        yield
    finally:
        busy.kill()


def latest_heading():
    with stall(b"recent\n") as reader:
        return reader.makefile("rb").readline()


def check_memory(server, shapes, largest):
    reader, next_start = Reader(timeout=60), monotonic()
    holders, crowd = [], deque()

    def fill(what, intervals):
        nonlocal next_start
        for datagrams in intervals:
            sleep(max(0, next_start + 0.1 - monotonic()))
            next_start += INTERVAL_SECONDS
            holders.extend([stall(b"recent 100000\n"), stall(b"recent 100000 0\n")])
            assert send_all(datagrams, reader, next_start) == 0, "a line was rejected"
            renew(crowd)
            while len(os.listdir(f"/proc/{server.pid}/fd")) < len(crowd):
                assert monotonic() < next_start, "the readers didn't get their places"
                sleep(0.05)
        print(f"{what}: the peak so far is {peak_bytes(server) // 1_000_000} MB", flush=True)
        assert peak_bytes(server) < MAX_BYTES * 3 // 4, "too little of the margin is left"

    fill("the costliest totals", [shapes[0]] * 8)
    fill("the largest reports", [largest, shapes[1]] * 4)
    fill("changing shapes", shapes[::-1] + shapes[7::-1])

    # One full interval is then being printed, one is queued and one is open. There can't be more.
    with starved_printer(server.pid):
        latest = latest_heading()
        fill("printing behind", shapes[:2])
        assert latest_heading() == latest, "printing kept up"


def main():
    # The crowd needs this limit here too, and the server inherits it.
    resource.setrlimit(resource.RLIMIT_NOFILE, (FILE_LIMIT, FILE_LIMIT))
    shapes = [
        list(pack(full_interval(size, is_spread, is_tagged)))
        for is_tagged in (True, False)
        for size in (200, 170, 140, 110)
        for is_spread in (False, True)
    ]
    largest = list(pack(largest_report()))
    options = ["--interval", f"{INTERVAL_SECONDS}s", "--keep", "100000", "--forget-after", "100000"]
    with running_server(*options) as server:
        check_memory(server, shapes, largest)


main()
