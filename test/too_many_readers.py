#!/usr/bin/env python3
"""Gives the built server few file descriptors, and takes every place that it has for a reader. The
next reader has to be told so, while lines still count and the others are still served."""
import os
import resource
import socket
import subprocess
from time import monotonic, sleep

ADDRESS = ("127.0.0.1", int(os.environ["PORT"]))
FILE_LIMIT = 64
TIMEOUT_SECONDS = 20
REFUSAL = b"error too many readers\n"


def connect():
    return socket.create_connection(ADDRESS, timeout=TIMEOUT_SECONDS).makefile("rwb")


def ask(reader, command):
    """Returns the reply, up to its `end` or until the connection is closed."""
    reader.write(command + b"\n")
    reader.flush()
    reply = b""
    while not reply.endswith(b"end\n") and (line := reader.readline()):
        reply += line
    return reply


def wait_until(condition, failure):
    deadline = monotonic() + TIMEOUT_SECONDS
    while not condition():
        assert monotonic() < deadline, failure
        sleep(0.05)


def check_full_server():
    readers = []
    while (reply := ask(reader := connect(), b"recent 0")) == b"end\n":
        readers.append(reader)
        assert len(readers) < FILE_LIMIT, "no reader was refused"
    assert reply == REFUSAL and len(readers) >= FILE_LIMIT // 2, (reply, len(readers))

    socket.socket(type=socket.SOCK_DGRAM).sendto(b"hits:1|c", ADDRESS)
    has_line = lambda each: ask(each, b"rejected").startswith(b"lines accepted=1 rejected=0\n")
    wait_until(lambda: has_line(readers[0]), "the line wasn't counted")
    assert all(map(has_line, readers)), "a reader lost its place"

    readers.pop().close()
    wait_until(lambda: has_line(connect()), "the place wasn't given to a new reader")


def main():
    address = "{}:{}".format(*ADDRESS)
    server = subprocess.Popen(
        [os.environ["PROGRAM"], "--udp", address, "--tcp", address],
        stdout=subprocess.PIPE,
        preexec_fn=lambda: resource.setrlimit(resource.RLIMIT_NOFILE, (FILE_LIMIT, FILE_LIMIT)),
    )
    try:
        assert server.stdout.readline().startswith(b"listening"), "the server didn't start"
        check_full_server()
    finally:
        server.kill()


main()
