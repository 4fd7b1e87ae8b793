#!/usr/bin/env python3
"""Tries how the built server takes lines from a real socket, whose buffers hold megabytes.

PROGRAM is the server's path, and PORT is a free port.
"""
import json
import random
import socket
import struct
import time
from collections import Counter
from itertools import takewhile

from run import HOTELS, PORT, Client, day, search
from updates import NEW_YEAR, quote, serving, update, write_hotels_with

CUT = update(["h0"], 5, room="r")
LONGEST_LINE = 131_072


def write_flat_file():
    rate = {"first": "2027-01-01", "last": "2028-12-31", "price": 10000, "available": 50}
    write_hotels_with([{"id": "r", "sleeps": 2, "rates": [rate]}])


def searches(count, nights):
    return [search(f"s{i}", [40, 38], nights) for i in range(count)]


def cancels(count):
    return [{"type": "cancel", "id": f"s{i}"} for i in range(count)]


def lines(*requests):
    return b"".join(json.dumps(each, separators=(",", ":")).encode() + b"\n" for each in requests)


def padded(request, size):
    """The request's line, with spaces added to make `size` bytes before its newline."""
    return lines(request)[:-1].ljust(size) + b"\n"


def replies_to(data, half_closes=True):
    """Sends the bytes in one write on a new connection, and yields replies until the server closes it."""
    client = Client()
    client.socket.sendall(data)
    if half_closes:
        client.socket.shutdown(socket.SHUT_WR)
    for line in client.lines:
        yield json.loads(line)


@serving("update")
def an_update_before_the_close_waits_for_no_search():
    said = [(each["id"], each["type"], each.get("version")) for each in replies_to(lines(*searches(1000, 7), CUT))]
    assert "done" not in [kind for _, kind, _ in said[:said.index(("u", "updated", 1))]]
    counts = Counter((name, kind) for name, kind, _ in said)
    for i in range(1000):
        assert [counts[f"s{i}", kind] for kind in ["offer", "settled", "done"]] == [HOTELS, 1, 1]


@serving("cancels")
def cancels_before_the_close_wait_for_no_search():
    replies = takewhile(lambda each: each["type"] != "done", replies_to(lines(*searches(1000, 365), *cancels(1000))))
    assert [each["id"] for each in replies if each["type"] == "canceled"] == [f"s{i}" for i in range(1000)]


@serving("drawn")
def every_request_is_taken_promptly_whether_or_not_a_close_follows():
    """Requests of each kind and any length come behind any number of searches."""
    rng = random.Random(0)
    for _ in range(30):
        count = rng.choice([1, 100, rng.randrange(600, 1400), rng.randrange(1, 5000)])
        requests = [(each, "canceled") for each in rng.sample(cancels(count), min(count - 1, 200))]
        requests += [(CUT, "updated"), (search("no adult", [9], 1), "refused")] * rng.choice([1, 20])
        rng.shuffle(requests)
        sizes = rng.choices([0, rng.randrange(LONGEST_LINE), LONGEST_LINE], [len(requests), 1, 1], k=len(requests))
        data = lines(*searches(count, 365)) + b"".join(padded(each, size) for (each, _), size in zip(requests, sizes))

        for half_closes in [False, True]:
            # Searches may go on during a save, so the offers just before an `updated` aren't counted.
            answers, offers, replies = [], 0, replies_to(data, half_closes)
            while len(answers) < len(requests):
                reply = next(replies)
                assert reply["type"] != "done" or count < 100
                if reply["type"] in ["canceled", "updated", "refused"]:
                    answers.append((reply["id"], reply["type"]))
                elif requests[len(answers)][1] != "updated":
                    offers += 1
                    assert offers < HOTELS
            assert answers == [(each["id"], kind) for each, kind in requests]


def check_march(data):
    """Checks the replies to a search of three nights, once the year's prices are in."""
    offer, notice, *rest = replies_to(data)
    assert [night["amount"] for night in offer["offer"]["rooms"][0]["nights"]] == [9059, 9060, 9061]
    assert (notice["top"], notice["version"]) == ([{"hotel": "h0", "price": 27180}], 2)
    assert len(rest) == HOTELS and rest[-1]["type"] == "done"


def a_year_of_nightly_prices_is_one_update():
    changes = [
        {"hotel": "h0", "room": "r", "first": day(NEW_YEAR + i), "last": day(NEW_YEAR + i), "price": 9000 + i}
        for i in range(365)
    ]
    march = search("s", [40, 38], 3)
    with serving("year"):
        assert list(replies_to(lines(CUT))) == [{"type": "updated", "id": "u", "version": 1}]
        replies = replies_to(lines(*searches(10, 365), {**CUT, "changes": changes}))
        said = Counter((each["type"], each.get("version")) for each in replies)
        assert said["updated", 2] == 1 and said["done", None] == 10
        check_march(lines(march))

    with serving("year"):
        check_march(lines(march))
        check_march(padded(march, 131_072))
        assert list(replies_to(padded(march, 131_073))) == [{"type": "closing", "reason": "line_too_long"}]


@serving("reset")
def an_unfinished_line_isnt_acted_on_at_a_reset():
    for count in [0, 1, 1000]:
        for size in [0, 70_000, LONGEST_LINE]:
            for pause in [0, 0.002, 0.1]:
                with socket.create_connection(("127.0.0.1", PORT)) as client:
                    client.setsockopt(socket.SOL_SOCKET, socket.SO_LINGER, struct.pack("ii", 1, 0))
                    client.sendall(lines(*searches(count, 365)) + padded(CUT, size)[:-1])
                    time.sleep(pause)
    time.sleep(0.5)
    assert quote(Client())[0] == 0


if __name__ == "__main__":
    write_flat_file()
    for trial in [
        an_update_before_the_close_waits_for_no_search,
        cancels_before_the_close_wait_for_no_search,
        every_request_is_taken_promptly_whether_or_not_a_close_follows,
        a_year_of_nightly_prices_is_one_update,
        an_unfinished_line_isnt_acted_on_at_a_reset,
    ]:
        started = time.monotonic()
        trial()
        print(f"{trial.__name__}: {time.monotonic() - started:.2f} s")
