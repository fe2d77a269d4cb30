#!/usr/bin/env python3
"""Sends the built server more than the system will hold for it while it's suspended. Every datagram
has to show up once, as accepted or as dropped."""
import os
import signal
import socket
import subprocess
from time import monotonic, sleep

PORT = int(os.environ["PORT"])
ADDRESS = ("127.0.0.1", PORT)
DATAGRAMS = 100_000


def ask(command):
    with socket.create_connection(ADDRESS, timeout=20) as reader:
        reader.sendall(command.encode() + b"\n")
        stream, lines = reader.makefile(), []
        while (line := stream.readline()) != "end\n":
            assert line, "the reply was cut off"
            lines.append(line.rstrip("\n"))
        return lines


def wait_for_interval(number):
    deadline = monotonic() + 20
    while not (report := ask("recent")) or not report[0].startswith(f"interval {number} "):
        assert monotonic() < deadline, f"interval {number} wasn't reported"
        sleep(0.05)
    return report


def send_while_suspended(server):
    server.send_signal(signal.SIGSTOP)
    os.waitpid(server.pid, os.WUNTRACED)
    application = socket.socket(type=socket.SOCK_DGRAM)
    for _ in range(DATAGRAMS):
        application.sendto(b"hits:1|c", ADDRESS)
    server.send_signal(signal.SIGCONT)


def check_drops(server):
    assert ask("rejected")[-2:] == ["rejected too_many_series 0", "datagrams dropped=0"]
    send_while_suspended(server)

    # Only closed intervals are in the sum.
    assert ask("rejected")[-1] == "datagrams dropped=0"

    heading, counter = wait_for_interval(0)
    accepted = int(counter.removeprefix("counter hits "))
    dropped = DATAGRAMS - accepted
    assert dropped > 0
    assert heading.endswith(f" accepted={accepted} rejected=0 dropped={dropped}"), heading
    assert ask("recent 1 zzz") == [heading]

    [quiet] = wait_for_interval(1)
    assert quiet.endswith(" accepted=0 rejected=0"), quiet
    assert ask("recent 9") == [quiet]
    first, *_, last = ask("rejected")
    assert first == f"lines accepted={accepted} rejected=0", first
    assert last == f"datagrams dropped={dropped}", last


def main():
    address = f"127.0.0.1:{PORT}"
    options = ["--udp", address, "--tcp", address, "--interval", "5s", "--keep", "1"]
    server = subprocess.Popen([os.environ["PROGRAM"], *options], stdout=subprocess.PIPE)
    try:
        assert server.stdout.readline().startswith(b"listening"), "the server didn't start"
        check_drops(server)
    finally:
        server.kill()


main()
