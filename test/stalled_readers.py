#!/usr/bin/env python3
"""Has a new reader stall each second on a report of 10 MB, and checks that the built server frees
what they hold, while it serves a reader that keeps up. Every other one has a prefix that matches
all the lines. The argument is for how many seconds."""
import os
import socket
import subprocess
import sys
from contextlib import suppress
from time import monotonic, sleep

ADDRESS = ("127.0.0.1", int(os.environ["PORT"]))
SECONDS = int(sys.argv[1]) if len(sys.argv) > 1 else 45
GAUGES, BATCH = 50_000, 250
MAX_BYTES = 450_000_000
TIMEOUT_SECONDS = 20


def request(command):
    reader = socket.create_connection(ADDRESS, timeout=TIMEOUT_SECONDS)
    reader.sendall(command + b"\n")
    return reader


def read_reply(reader):
    with reader:
        stream, lines = reader.makefile("rb"), []
        while (line := stream.readline()) != b"end\n":
            assert line, "the reply was cut off"
            lines.append(line)
        return lines


def ask(command):
    return read_reply(request(command))


def wait_until(condition, failure):
    deadline = monotonic() + TIMEOUT_SECONDS
    while not condition():
        assert monotonic() < deadline, failure


def send_gauges():
    """Waits for each datagram to be tallied, so that the system never has to drop one."""
    application = socket.socket(type=socket.SOCK_DGRAM)
    for first in range(0, GAUGES, BATCH):
        lines = (b"%0200d:1|g" % i for i in range(first, first + BATCH))
        application.sendto(b"\n".join(lines), ADDRESS)
        tally = b"lines accepted=%d rejected=0\n" % (first + BATCH)
        wait_until(lambda: ask(b"rejected")[0] == tally, "a datagram was lost")


def peak_bytes(pid):
    with open(f"/proc/{pid}/status") as status:
        return next(int(line.split()[1]) * 1024 for line in status if line.startswith("VmHWM"))


def read_until_closed(reader):
    received = b""
    with suppress(ConnectionResetError):
        while chunk := reader.recv(1 << 20):
            received += chunk
    return received


def check_stalled_readers(pid):
    gauges = [b"gauge %0200d 1\n" % i for i in range(GAUGES)]
    wait_until(lambda: ask(b"recent")[1:] == gauges, "the gauges weren't reported")
    stalled, started = [], monotonic()
    for second in range(1, SECONDS + 1):
        stalled.append(request(b"recent" if second % 2 else b"recent 1 0"))
        heading, *metrics = ask(b"recent")
        assert heading.startswith(b"interval ") and metrics == gauges, heading
        assert peak_bytes(pid) < MAX_BYTES, f"{peak_bytes(pid)} bytes after {second} seconds"
        sleep(max(0, started + second - monotonic()))
    print(f"the server's peak was {peak_bytes(pid) // 1_000_000} MB")

    # The first two readers have been cut off, and two that stalled for about ten seconds haven't.
    report = b"".join(gauges)
    for reader in stalled[:2]:
        part = read_until_closed(reader).partition(b"\n")[2]
        assert 0 < len(part) < len(report) and report.startswith(part), len(part)
    for reader in stalled[-10:-8]:
        assert read_reply(reader)[1:] == gauges


def main():
    address = "{}:{}".format(*ADDRESS)
    options = ["--udp", address, "--tcp", address, "--interval", "1s", "--keep", "1"]
    server = subprocess.Popen([os.environ["PROGRAM"], *options], stdout=subprocess.PIPE)
    try:
        assert server.stdout.readline().startswith(b"listening"), "the server didn't start"
        send_gauges()
        check_stalled_readers(server.pid)
    finally:
        server.kill()


main()
