#!/usr/bin/env python3
"""Floods the built server and then suspends it, neither of which a scene can do. Readers have to be
served throughout, and the intervals have to add up to the tally and to what was sent."""
import os
import signal
import socket
import subprocess
from concurrent.futures import ThreadPoolExecutor
from threading import Event
from time import monotonic, sleep

PORT = int(os.environ["PORT"])
ADDRESS = ("127.0.0.1", PORT)
TIMEOUT_SECONDS = 20
LINE_PAIRS = 4000
PARTLY_BAD_DATAGRAM = b"hits:1|c|@0.1\nx\n" * LINE_PAIRS


def ask(command):
    """Returns the reply's lines, each as a list of words."""
    with socket.create_connection(ADDRESS, timeout=TIMEOUT_SECONDS) as reader:
        reader.sendall(command.encode() + b"\n")
        stream, lines = reader.makefile(), []
        while (line := stream.readline()) != "end\n":
            assert line, "the reply was cut off"
            lines.append(line.split())
        return lines


def counts(words):
    """Returns the accepted and rejected lines, and the dropped datagrams."""
    fields = dict(word.split("=") for word in words if "=" in word)
    return int(fields["accepted"]), int(fields["rejected"]), int(fields.get("dropped", 0))


def intervals():
    """Maps each interval's number to its counts and its counters."""
    found = {}
    for words in ask("recent 1000"):
        if words[0] == "interval":
            number, counters = int(words[1]), {}
            assert number > max(found, default=-1), "an interval is repeated or out of order"
            found[number] = (*counts(words), counters)
        else:
            counters[words[1]] = int(words[2])
    return found


def wait_until(condition, failure):
    deadline = monotonic() + TIMEOUT_SECONDS
    while not condition():
        assert monotonic() < deadline, failure
        sleep(0.05)


def flood(is_over):
    """Returns how many datagrams it sent."""
    application, sent = socket.socket(type=socket.SOCK_DGRAM), 0
    while not is_over.is_set():
        application.sendto(PARTLY_BAD_DATAGRAM, ADDRESS)
        sent += 1
    return sent


def adds_up(sent):
    """Whether the intervals add up to the tally, and to the datagrams of the flood."""
    found = intervals().values()
    accepted, rejected, dropped = (sum(each[field] for each in found) for field in range(3))
    first, *_, last = ask("rejected")
    is_tallied = (accepted, rejected, dropped) == counts(first + last)
    return is_tallied and rejected // LINE_PAIRS + dropped == sent


def check_flood():
    is_over = Event()
    with ThreadPoolExecutor() as pool:
        sending = pool.submit(flood, is_over)
        try:
            busy = lambda: sum(accepted > 0 for accepted, *_ in intervals().values())
            wait_until(lambda: busy() >= 3, "no intervals were published during a flood")
        finally:
            is_over.set()
    sent = sending.result()

    # The system drops much of a flood, but only whole datagrams.
    wait_until(lambda: adds_up(sent), "the intervals don't add up")
    for accepted, rejected, _, counters in intervals().values():
        assert accepted == rejected and accepted % LINE_PAIRS == 0, (accepted, rejected)
        assert counters.get("hits", 0) == 10 * accepted, (accepted, counters)
    return sent


def check_pause(server, flooded):
    """A line that arrives during a pause counts in the interval that's open when it's read."""
    last_ended = max(intervals())
    server.send_signal(signal.SIGSTOP)
    os.waitpid(server.pid, os.WUNTRACED)
    socket.socket(type=socket.SOCK_DGRAM).sendto(b"late:1|c", ADDRESS)
    sleep(3)
    server.send_signal(signal.SIGCONT)

    late = lambda: [number for number, each in intervals().items() if "late" in each[3]]
    wait_until(late, "the line was lost")
    [number] = late()
    found = intervals()
    assert found[number] == (1, 0, 0, {"late": 1}), found

    # The pause lasted three intervals, so it covered at least two whole ones, which are skipped.
    assert number >= last_ended + 4, found
    assert sum(each not in found for each in range(last_ended, number)) >= 2, found
    assert adds_up(flooded)


def main():
    address = f"127.0.0.1:{PORT}"
    options = ["--udp", address, "--tcp", address, "--interval", "1s", "--keep", "1000"]
    server = subprocess.Popen([os.environ["PROGRAM"], *options], stdout=subprocess.PIPE)
    try:
        assert server.stdout.readline().startswith(b"listening"), "the server didn't start"
        flooded = check_flood()
        check_pause(server, flooded)
    finally:
        server.kill()


main()
