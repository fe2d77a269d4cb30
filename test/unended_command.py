#!/usr/bin/env python3
"""Has a reader close its sending side after a command, which a scene can't do. The command is
answered only if it has its line ending."""
import socket

from harness import Reader, application, ask, running_server, wait_until


def all_that_answers(sent):
    reader = Reader()
    reader.socket.sendall(sent)
    reader.socket.shutdown(socket.SHUT_WR)
    return reader.stream.read()


with running_server("--interval", "1s"):
    application().send(b"hits:1|c\nother:1|c")
    wait_until(lambda: "counter hits 1" in ask("recent 60"), "the line wasn't reported")
    assert all_that_answers(b"recent 1") == b""
    assert all_that_answers(b"recent 1\n").endswith(b"\nend\n")
