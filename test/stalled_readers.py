#!/usr/bin/env python3
"""Has a new reader stall each second on a report of 10 MB, and checks that the built server frees
what they hold, while it serves a reader that keeps up. Every other one has a prefix that matches
all the lines. The argument is for how many seconds."""
import sys
from contextlib import suppress
from time import monotonic, sleep

from harness import Reader, ask, peak_bytes, running_server, send_large_gauges, wait_until

SECONDS = int(sys.argv[1]) if len(sys.argv) > 1 else 45
MAX_BYTES = 450_000_000


def stall(command):
    reader = Reader()
    reader.send(command)
    return reader


def read_until_closed(reader):
    received = b""
    with suppress(ConnectionResetError):
        while chunk := reader.socket.recv(1 << 20):
            received += chunk
    return received.decode()


def check_stalled_readers(server):
    gauges = send_large_gauges()
    wait_until(lambda: ask("recent")[1:] == gauges, "the gauges weren't reported")
    stalled, started = [], monotonic()
    for second in range(1, SECONDS + 1):
        stalled.append(stall("recent" if second % 2 else "recent 1 0"))
        heading, *metrics = ask("recent")
        assert heading.startswith("interval ") and metrics == gauges, heading
        assert peak_bytes(server) < MAX_BYTES, f"{peak_bytes(server)} bytes after {second} seconds"
        sleep(max(0, started + second - monotonic()))
    print(f"the server's peak was {peak_bytes(server) // 1_000_000} MB")

    # The first two readers have been cut off, and two that stalled for about ten seconds haven't.
    report = "".join(f"{line}\n" for line in gauges)
    for reader in stalled[:2]:
        part = read_until_closed(reader).partition("\n")[2]
        assert 0 < len(part) < len(report) and report.startswith(part), len(part)
    for reader in stalled[-10:-8]:
        assert list(reader.reply())[1:] == gauges


with running_server("--interval", "1s", "--keep", "1") as server:
    check_stalled_readers(server)
