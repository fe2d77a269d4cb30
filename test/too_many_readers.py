#!/usr/bin/env python3
"""Gives the built server few file descriptors, and takes every place that it has for a reader. The
next reader has to be told so, while lines still count and the others are still served."""
from harness import Reader, application, running_server, wait_until

FILE_LIMIT = 64


def take_place():
    """Returns a reader that has been answered, or none if it was told that there's no place."""
    reader = Reader()
    reader.send("recent 0")
    answer = reader.stream.readline()
    if answer == b"end\n":
        return reader
    assert answer + reader.stream.read() == b"error too many readers\n", answer
    return None


def has_line(reader):
    return reader.ask("rejected")[0] == "lines accepted=1 rejected=0"


def check_full_server():
    readers = []
    while reader := take_place():
        readers.append(reader)
        assert len(readers) < FILE_LIMIT, "no reader was refused"
    assert len(readers) >= FILE_LIMIT // 2, len(readers)

    application().send(b"hits:1|c")
    wait_until(lambda: has_line(readers[0]), "the line wasn't counted")
    assert all(map(has_line, readers)), "a reader lost its place"

    readers.pop().close()
    assert has_line(wait_until(take_place, "the place wasn't given to a new reader"))


with running_server(file_limit=FILE_LIMIT):
    check_full_server()
