#!/usr/bin/env python3
"""Sends datagrams at a steady rate while one reader fetches without a pause. A reader with a prefix
mustn't cost more of them than one without. It needs four idle cores for five minutes. Set PROGRAM
to the server and PORT to a free port.

The first half is at 100,000 datagrams a second. The second is at 200,000, and is known to fail on
some machines. At that rate even one greedy reader causes drops, and a prefix can cause more. Over
25 runs the owner's median loss was 0.5% beside `recent 60`, and 1.5% beside `recent 60 z` sent 100
at a time. README.md lists that as a limit, so don't loosen this check to make it pass."""
import os
import sys
from multiprocessing import Event, Process
from statistics import median
from time import monotonic, sleep

sys.path.append(os.path.join(os.path.dirname(__file__), "..", "test"))
from harness import Reader, application, ask, counts, running_server

GAUGES, DATAGRAMS, RUNS = 40_000, 300_000, 5
PLAIN = b"recent 60\n"

# These match every line, a quarter, a few and none. Replies to commands that are sent ahead are
# buffered, so that's tried too, with a last command whose reply marks the end.
LAST = b"recent 0\n"
ALONE = [b"recent 60 %s\n" % prefix for prefix in (b"g", b"g1", b"g11", b"g1111", b"z")]
PREFIXED = ALONE + [command * 100 + LAST for command in ALONE[2:]]


def accepted():
    return counts(ask("rejected")[0])[0]


def repeat(commands, is_over):
    reader, buffer = Reader().socket, bytearray(1 << 20)
    ending = b"\nend\nend\n" if commands.endswith(LAST) else b"\nend\n"
    while not is_over.is_set():
        reader.sendall(commands)
        tail = b""
        while not tail.endswith(ending):
            size = reader.recv_into(buffer)
            assert size, "the reply was cut off"
            tail = tail[-9:] + buffer[max(0, size - 9) : size]


def lost_beside(commands, sender, per_second):
    is_over, before = Event(), accepted()
    reader = Process(target=repeat, args=[commands, is_over])
    reader.start()
    start = monotonic()
    for sent in range(DATAGRAMS):
        while (monotonic() - start) * per_second < sent:
            pass
        sender.send(b"hits:1|c")
    is_over.set()
    reader.join()
    assert reader.exitcode == 0
    sleep(0.3)
    return DATAGRAMS - (accepted() - before)


def build_history(sender):
    for first in range(0, GAUGES, 500):
        sender.send(b"\n".join(b"g%d:1|g|#%s" % (first + i, b"t" * 90) for i in range(500)))
        sleep(0.01)
    sleep(61)
    assert accepted() == GAUGES


def check_losses(sender, per_second):
    print(f"At {per_second} a second:")
    losses = {commands: [] for commands in [PLAIN, *PREFIXED]}
    for _ in range(RUNS):
        for commands, lost in losses.items():
            lost.append(lost_beside(commands, sender, per_second))
    for commands, lost in losses.items():
        first, *ahead = commands.decode().splitlines()
        print(f"{first}, and {len(ahead)} sent ahead, lost", *lost)

    # Any run may lose a few, when the machine holds up the server.
    allowed = median(losses[PLAIN]) + DATAGRAMS // 1000
    assert all(median(lost) <= allowed for lost in losses.values())


def main():
    with running_server("--interval", "1s"), application() as sender:
        build_history(sender)
        for per_second in (100_000, 200_000):
            check_losses(sender, per_second)


if __name__ == "__main__":
    main()
