"""What the scripts in test/ and slow/ share: running the built server, sending it lines and reading
its replies. PROGRAM names the server, and PORT is a free port, which it uses for both UDP and TCP.
"""
import os
import resource
import signal
import socket
import subprocess
from contextlib import contextmanager
from time import monotonic, sleep

ADDRESS = ("127.0.0.1", int(os.environ["PORT"]))
TIMEOUT_SECONDS = 20
LARGEST_DATAGRAM = 65_507

# The quotas that README.md gives.
SERIES, TAGGED, TIMINGS, MEMBERS = 50_000, 10_000, 5_000_000, 500_000


@contextmanager
def running_server(*options, file_limit=None):
    """Yields the server's process once it's listening, and kills it afterward."""
    address = "{}:{}".format(*ADDRESS)
    limit_files = lambda: resource.setrlimit(resource.RLIMIT_NOFILE, (file_limit, file_limit))
    server = subprocess.Popen(
        [os.environ["PROGRAM"], "--udp", address, "--tcp", address, *options],
        stdout=subprocess.PIPE,
        preexec_fn=limit_files if file_limit else None,
    )
    try:
        assert server.stdout.readline().startswith(b"listening"), "the server didn't start"
        yield server
    finally:
        server.kill()
        server.wait()


@contextmanager
def suspended(server):
    server.send_signal(signal.SIGSTOP)
    os.waitpid(server.pid, os.WUNTRACED)
    yield
    server.send_signal(signal.SIGCONT)


def peak_bytes(server):
    with open(f"/proc/{server.pid}/status") as status:
        return next(int(line.split()[1]) * 1024 for line in status if line.startswith("VmHWM"))


def wait_until(condition, failure):
    """Returns the first true value that the condition gives."""
    deadline = monotonic() + TIMEOUT_SECONDS
    while not (value := condition()):
        assert monotonic() < deadline, failure
        sleep(0.05)
    return value


class Reader:
    """A connection that stays open between commands."""

    def __init__(self, timeout=TIMEOUT_SECONDS):
        self.socket = socket.create_connection(ADDRESS, timeout)
        self.stream = self.socket.makefile("rb")

    def close(self):
        self.stream.close()
        self.socket.close()

    def send(self, command):
        self.socket.sendall(command.encode() + b"\n")

    def reply(self):
        """Yields the next reply's lines as they come, without their LFs or the `end`."""
        while (line := self.stream.readline()) != b"end\n":
            assert line.endswith(b"\n"), "the reply was cut off"
            yield line[:-1].decode()

    def ask(self, command):
        self.send(command)
        return list(self.reply())


def ask(command):
    """Asks on a connection of its own."""
    reader = Reader()
    reply = reader.ask(command)
    reader.close()
    return reply


def counts(line):
    """Returns the accepted and rejected lines of a heading, or of the tally's first line."""
    fields = dict(word.split("=") for word in line.split() if "=" in word)
    return int(fields["accepted"]), int(fields["rejected"])


def application():
    """Returns a socket whose datagrams go to the server."""
    sender = socket.socket(type=socket.SOCK_DGRAM)
    sender.connect(ADDRESS)
    return sender


def pack(lines):
    """Yields datagrams that are as full as they can be, each with its number of lines."""
    batch, size = [], 0
    for line in lines:
        if size + len(line) > LARGEST_DATAGRAM:
            yield "\n".join(batch).encode(), len(batch)
            batch, size = [], 0
        batch.append(line)
        size += len(line) + 1
    yield "\n".join(batch).encode(), len(batch)


def send_all(datagrams, reader, deadline):
    """Sends what `pack` made, and waits for each datagram to be tallied, so that the system never
    has to drop one. Returns how many lines the server has rejected since it started."""
    tally = lambda: counts(reader.ask("rejected")[0])
    sender, sent = application(), sum(tally())
    for datagram, line_count in datagrams:
        sender.send(datagram)
        sent += line_count
        while (tallied := sum(tally())) < sent:
            assert monotonic() < deadline, "the lines weren't all tallied in time"
        assert tallied == sent, "a line was tallied twice"
    return tally()[1]


def send_large_gauges():
    """Takes every gauge's place, so that each report is about 10 MB. Returns a report's lines."""
    names, reader = [f"{number:0200}" for number in range(SERIES)], Reader()
    datagrams = pack(f"{name}:1|g" for name in names)
    assert send_all(datagrams, reader, monotonic() + TIMEOUT_SECONDS) == 0
    reader.close()
    return [f"gauge {name} 1" for name in names]
