#!/usr/bin/env python3
"""Checks that a reader who keeps reading, but too slowly, is cut off at each limit. A scene can't
show that, since its clients read all or nothing. Set PROGRAM to the server and PORT to a free port.
"""
import os
import sys
from time import monotonic, sleep

sys.path.append(os.path.join(os.path.dirname(__file__), "..", "test"))
from harness import Reader, running_server, send_large_gauges


def seconds_until_cut_off():
    reader = Reader(timeout=10)
    reader.send("recent 10")
    asked = monotonic()
    try:
        while monotonic() - asked < 100 and reader.socket.recv(50_000):
            sleep(0.1)
    except ConnectionResetError:
        pass
    return monotonic() - asked


def check_cut_off(interval_seconds, earliest):
    with running_server("--interval", f"{interval_seconds}s") as server:
        send_large_gauges()
        sleep(10 * interval_seconds)
        seconds = seconds_until_cut_off()

        # It first reads what the system had buffered.
        assert earliest <= seconds < earliest + 30, seconds
        assert server.poll() is None, "the server stopped"


# The 26th report passes 256 MiB, so the minute comes first only with the longer interval.
check_cut_off(interval_seconds=1, earliest=25)
check_cut_off(interval_seconds=3, earliest=60)
