#!/usr/bin/env python3
"""Checks that a reader who keeps reading, but too slowly, is cut off at each limit. A scene can't
show that, since its clients read all or nothing. Set PROGRAM to the server and PORT to a free port.
"""
import os
import socket
import subprocess
from time import monotonic, sleep

PORT = int(os.environ["PORT"])
ADDRESS = ("127.0.0.1", PORT)


def send_gauges():
    """Makes each report about 10 MB."""
    application = socket.socket(type=socket.SOCK_DGRAM)
    for first in range(0, 50_000, 250):
        lines = (f"{i:0200}:1|g" for i in range(first, first + 250))
        application.sendto("\n".join(lines).encode(), ADDRESS)
        sleep(0.005)


def seconds_until_cut_off():
    reader = socket.create_connection(ADDRESS, timeout=10)
    reader.sendall(b"recent 10\n")
    asked = monotonic()
    try:
        while monotonic() - asked < 100 and reader.recv(50_000):
            sleep(0.1)
    except ConnectionResetError:
        pass
    return monotonic() - asked


def check_cut_off(interval_seconds, earliest):
    address = f"127.0.0.1:{PORT}"
    options = ["--udp", address, "--tcp", address, "--interval", f"{interval_seconds}s"]
    server = subprocess.Popen([os.environ["PROGRAM"], *options], stdout=subprocess.PIPE)
    try:
        assert server.stdout.readline().startswith(b"listening"), "the server didn't start"
        send_gauges()
        sleep(10 * interval_seconds)
        seconds = seconds_until_cut_off()

        # It first reads what the system had buffered.
        assert earliest <= seconds < earliest + 30, seconds
        assert server.poll() is None, "the server stopped"
    finally:
        server.kill()
        server.wait()


# The 26th report passes 256 MiB, so the minute comes first only with the longer interval.
check_cut_off(interval_seconds=1, earliest=25)
check_cut_off(interval_seconds=3, earliest=60)
