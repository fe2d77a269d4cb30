#!/usr/bin/env python3
"""Sends a steady 100,000 datagrams a second while one reader fetches without a pause. A reader with
a prefix mustn't cost more of them than one without. It needs four idle cores for a few minutes. Set
PROGRAM to the server and PORT to a free port."""
import os
import socket
import subprocess
from multiprocessing import Event, Process
from statistics import median
from time import monotonic, sleep

ADDRESS = ("127.0.0.1", int(os.environ["PORT"]))
GAUGES, PER_SECOND, DATAGRAMS, RUNS = 40_000, 100_000, 300_000, 5
PLAIN = b"recent 60\n"
PREFIXED = [b"recent 60 g1\n"]


def accepted():
    with socket.create_connection(ADDRESS, timeout=20) as reader:
        reader.sendall(b"rejected\n")
        return int(reader.makefile("rb").readline().split()[1].removeprefix(b"accepted="))


def repeat(commands, is_over):
    reader, buffer = socket.create_connection(ADDRESS, timeout=20), bytearray(1 << 20)
    while not is_over.is_set():
        reader.sendall(commands)
        tail = b""
        while not tail.endswith(b"\nend\n"):
            size = reader.recv_into(buffer)
            assert size, "the reply was cut off"
            tail = tail[-5:] + buffer[max(0, size - 5) : size]


def lost_beside(commands, application):
    is_over, before = Event(), accepted()
    reader = Process(target=repeat, args=[commands, is_over])
    reader.start()
    start = monotonic()
    for sent in range(DATAGRAMS):
        while (monotonic() - start) * PER_SECOND < sent:
            pass
        application.send(b"hits:1|c")
    is_over.set()
    reader.join()
    assert reader.exitcode == 0
    sleep(0.3)
    return DATAGRAMS - (accepted() - before)


def check_losses():
    application = socket.socket(type=socket.SOCK_DGRAM)
    application.connect(ADDRESS)
    for first in range(0, GAUGES, 500):
        application.send(b"\n".join(b"g%d:1|g|#%s" % (first + i, b"t" * 90) for i in range(500)))
        sleep(0.01)
    sleep(61)
    assert accepted() == GAUGES

    losses = {commands: [] for commands in [PLAIN, *PREFIXED]}
    for _ in range(RUNS):
        for commands, lost in losses.items():
            lost.append(lost_beside(commands, application))
    for commands, lost in losses.items():
        print(commands.splitlines()[0].decode(), "lost", *lost)

    # Any run may lose a few, when the machine holds up the server.
    allowed = median(losses[PLAIN]) + DATAGRAMS // 1000
    assert all(median(lost) <= allowed for lost in losses.values())


def main():
    address = "{}:{}".format(*ADDRESS)
    options = ["--udp", address, "--tcp", address, "--interval", "1s"]
    server = subprocess.Popen([os.environ["PROGRAM"], *options], stdout=subprocess.PIPE)
    try:
        assert server.stdout.readline().startswith(b"listening"), "the server didn't start"
        check_losses()
    finally:
        server.kill()


if __name__ == "__main__":
    main()
