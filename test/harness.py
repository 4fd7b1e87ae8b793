"""What the scripts share: files of hotels, requests, a client, and running the built server.

`stet test --scripts` sets PROGRAM to the server's path, and PORT to a free port. This file has no
#! line, so it isn't run as a script itself.
"""
import json
import os
import socket
import subprocess
import time
from contextlib import contextmanager
from datetime import date, timedelta

PORT = int(os.environ["PORT"])
HOTELS = 500
LONGEST_LINE = 131_072  # in bytes, without the newline
NEW_YEAR = -59  # 2027-01-01, as `day` counts


def day(number):
    return str(date(2027, 3, 1) + timedelta(number))


# Files of hotels


def write_hotels(hotels):
    with open("hotels.json", "w") as file:
        file.write(json.dumps({"hotels": hotels}))


def identical_hotels(room_types, rates):
    """Hotels h0, h1 and so on in Lisbon, whose rooms r0, r1 and so on all have these rates."""
    rooms = [{"id": f"r{i}", "sleeps": 2, "rates": rates} for i in range(room_types)]
    return [{"id": f"h{i}", "city": "Lisbon", "rooms": rooms} for i in range(HOTELS)]


def flat_rate(first, last):
    return {"first": first, "last": last, "price": 10000, "available": 50}


def nightly_rates(nights, start=0):
    return [flat_rate(day(i), day(i)) for i in range(start, start + nights)]


# Requests


def search(name, guests, nights, start=0, top=1, city="Lisbon"):
    return {"type": "search", "id": name, "city": city, "check_in": day(start), "nights": nights,
            "guests": guests, "top": top}


def cancel(name):
    return {"type": "cancel", "id": name}


def change(hotel, room=0, price=5, first=day(0), last=day(0), **fields):
    """The hotel and the room are given by their numbers."""
    return {"hotel": f"h{hotel}", "room": f"r{room}", "first": first, "last": last, "price": price, **fields}


def update(changes, name="u"):
    return {"type": "update", "id": name, "changes": changes}


def longest_update(changes, name="u"):
    """An update with as many of the first changes as fit in a line."""
    size = len(encode(update([], name))) - 2  # The newline doesn't count, and the last change has no comma.
    for count, each in enumerate(changes):
        size += len(encode(each))  # Its newline stands for a comma.
        if size > LONGEST_LINE:
            return update(changes[:count], name)
    raise AssertionError("those changes don't fill a line")


def encode(*requests):
    return b"".join(json.dumps(each, separators=(",", ":")).encode() + b"\n" for each in requests)


# The client and the server


class Client:
    def __init__(self):
        self.socket = socket.create_connection(("127.0.0.1", PORT), timeout=120)
        self.socket.setsockopt(socket.IPPROTO_TCP, socket.TCP_NODELAY, 1)
        self.lines = self.socket.makefile("rb")

    def send(self, *requests):
        self.socket.sendall(encode(*requests))

    def read(self):
        return json.loads(self.lines.readline())

    def save(self, *updates):
        """Sends all of the updates before it reads, and returns their versions."""
        self.send(*updates)
        return [self.read()["version"] for _ in updates]

    def quote(self):
        """Runs a search to its end, and returns its one version, each hotel's price and the top price."""
        self.send(search("s", [40], 1))
        replies = list(iter(self.read, {"type": "done", "id": "s"}))
        [version] = {reply["version"] for reply in replies}
        [[top]] = [reply["top"] for reply in replies if reply["type"] == "settled"]
        prices = {reply["offer"]["hotel"]: reply["offer"]["price"] for reply in replies if reply["type"] == "offer"}
        assert len(prices) == len(replies) - 1 == HOTELS
        return version, prices, top["price"]


def command(folder=None, port=PORT):
    words = [os.environ["PROGRAM"], "--listen", f"127.0.0.1:{port}", "--hotels", "hotels.json"]
    return words + ["--updates", folder] if folder else words


@contextmanager
def serving(folder=None, **settings):
    """Runs the server with these environment variables, and kills it at the end."""
    server = subprocess.Popen(command(folder), stdout=subprocess.PIPE, env={**os.environ, **settings})
    try:
        assert server.stdout.readline().startswith(b"listening")
        yield server
    finally:
        server.kill()
        server.wait()


def check_shutdown(server):
    server.terminate()
    assert server.wait(10) == 0


def run_trials(*trials):
    for trial in trials:
        started = time.monotonic()
        trial()
        print(f"{trial.__name__}: {time.monotonic() - started:.2f} s")
