#!/usr/bin/env python3
"""Tries how the built server takes lines from a real socket, whose buffers hold megabytes.

PROGRAM is the server's path, and PORT is a free port.
"""
import json
import socket
import time
from collections import Counter
from itertools import takewhile

from run import HOTELS, Client, search
from updates import serving, update, write_hotels_with

CUT = update(["h0"], 5, room="r")


def write_flat_file():
    rate = {"first": "2027-01-01", "last": "2028-12-31", "price": 10000, "available": 50}
    write_hotels_with([{"id": "r", "sleeps": 2, "rates": [rate]}])


def searches(count, nights):
    return [search(f"s{i}", [40, 38], nights) for i in range(count)]


def cancels(count):
    return [{"type": "cancel", "id": f"s{i}"} for i in range(count)]


def lines(*requests):
    return b"".join(json.dumps(each, separators=(",", ":")).encode() + b"\n" for each in requests)


def replies_to(data, half_closes=True):
    """Sends the bytes in one write on a new connection, and yields replies until the server closes it."""
    client = Client()
    client.socket.sendall(data)
    if half_closes:
        client.socket.shutdown(socket.SHUT_WR)
    for line in client.lines:
        yield json.loads(line)


def an_update_before_the_close_waits_for_no_search():
    said = [(each["id"], each["type"], each.get("version")) for each in replies_to(lines(*searches(1000, 7), CUT))]
    assert "done" not in [kind for _, kind, _ in said[:said.index(("u", "updated", 1))]]
    counts = Counter((name, kind) for name, kind, _ in said)
    for i in range(1000):
        assert [counts[f"s{i}", kind] for kind in ["offer", "settled", "done"]] == [HOTELS, 1, 1]


def cancels_before_the_close_wait_for_no_search():
    replies = takewhile(lambda each: each["type"] != "done", replies_to(lines(*searches(1000, 365), *cancels(1000))))
    assert [each["id"] for each in replies if each["type"] == "canceled"] == [f"s{i}" for i in range(1000)]


if __name__ == "__main__":
    write_flat_file()
    for trial in [
        an_update_before_the_close_waits_for_no_search,
        cancels_before_the_close_wait_for_no_search,
    ]:
        started = time.monotonic()
        with serving(trial.__name__):
            trial()
        print(f"{trial.__name__}: {time.monotonic() - started:.2f} s")
