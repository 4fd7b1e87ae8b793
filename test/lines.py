#!/usr/bin/env python3
"""Tries how the built server takes lines from a real socket, whose buffers hold megabytes."""
import json
import random
import socket
import struct
import time
from collections import Counter
from itertools import takewhile

from harness import (
    HOTELS, LONGEST_LINE, NEW_YEAR, PORT, Client, cancel, change, day, encode, flat_rate, identical_hotels, run_trials,
    search, serving, update, write_hotels,
)


def searches(count, nights):
    return [search(f"s{i}", [40, 38], nights) for i in range(count)]


def cancels(count):
    return [cancel(f"s{i}") for i in range(count)]


def padded(request, size):
    """The request's line, with spaces added to make `size` bytes before its newline."""
    return encode(request)[:-1].ljust(size) + b"\n"


def replies_to(data, half_closes=True):
    """Sends the bytes in one write on a new connection, and yields replies until the server closes it."""
    client = Client()
    client.socket.sendall(data)
    if half_closes:
        client.socket.shutdown(socket.SHUT_WR)
    for line in client.lines:
        yield json.loads(line)


@serving("update")
def an_update_before_the_close_waits_for_no_search():
    replies = replies_to(encode(*searches(1000, 7), update([change(hotel=0)])))
    said = [(each["id"], each["type"], each.get("version")) for each in replies]
    assert "done" not in [kind for _, kind, _ in said[:said.index(("u", "updated", 1))]]
    counts = Counter((name, kind) for name, kind, _ in said)
    for i in range(1000):
        assert [counts[f"s{i}", kind] for kind in ["offer", "settled", "done"]] == [HOTELS, 1, 1]


@serving("cancels")
def cancels_before_the_close_wait_for_no_search():
    replies = takewhile(lambda each: each["type"] != "done", replies_to(encode(*searches(1000, 365), *cancels(1000))))
    assert [each["id"] for each in replies if each["type"] == "canceled"] == [f"s{i}" for i in range(1000)]


@serving("drawn")
def every_request_is_taken_promptly_whether_or_not_a_close_follows():
    """Requests of each kind and any length come behind any number of searches."""
    rng = random.Random(0)
    others = [(update([change(hotel=0)]), "updated"), (search("no adult", [9], 1), "refused")]
    for _ in range(30):
        count = rng.choice([1, 100, rng.randrange(600, 1400), rng.randrange(1, 5000)])
        requests = [(each, "canceled") for each in rng.sample(cancels(count), min(count - 1, 200))]
        requests += others * rng.choice([1, 20])
        rng.shuffle(requests)
        sizes = rng.choices([0, rng.randrange(LONGEST_LINE), LONGEST_LINE], [len(requests), 1, 1], k=len(requests))
        data = encode(*searches(count, 365)) + b"".join(padded(each, size) for (each, _), size in zip(requests, sizes))

        for half_closes in [False, True]:
            # Searches may go on during a save, so the offers just before an `updated` aren't counted.
            answers, offers, replies = [], 0, replies_to(data, half_closes)
            while len(answers) < len(requests):
                reply = next(replies)
                assert reply["type"] != "done" or count < 100
                if reply["type"] in ["canceled", "updated", "refused"]:
                    answers.append((reply["id"], reply["type"]))
                elif requests[len(answers)][1] != "updated":
                    offers += 1
                    assert offers < HOTELS
            assert answers == [(each["id"], kind) for each, kind in requests]


def check_march(data):
    """Checks the replies to a search of three nights, once the year's prices are in."""
    offer, notice, *rest = replies_to(data)
    assert [night["amount"] for night in offer["offer"]["rooms"][0]["nights"]] == [9059, 9060, 9061]
    assert (notice["top"], notice["version"]) == ([{"hotel": "h0", "price": 27180}], 2)
    assert len(rest) == HOTELS and rest[-1]["type"] == "done"


def a_year_of_nightly_prices_is_one_update():
    changes = [change(hotel=0, price=9000 + i, first=day(NEW_YEAR + i), last=day(NEW_YEAR + i)) for i in range(365)]
    march = search("s", [40, 38], 3)
    with serving("year"):
        assert list(replies_to(encode(update([change(hotel=0)])))) == [{"type": "updated", "id": "u", "version": 1}]
        replies = replies_to(encode(*searches(10, 365), update(changes)))
        said = Counter((each["type"], each.get("version")) for each in replies)
        assert said["updated", 2] == 1 and said["done", None] == 10
        check_march(encode(march))

    with serving("year"):
        check_march(encode(march))
        check_march(padded(march, LONGEST_LINE))
        assert list(replies_to(padded(march, LONGEST_LINE + 1))) == [{"type": "closing", "reason": "line_too_long"}]


@serving("reset")
def an_unfinished_line_isnt_acted_on_at_a_reset():
    for count in [0, 1, 1000]:
        for size in [0, 70_000, LONGEST_LINE]:
            for pause in [0, 0.002, 0.1]:
                with socket.create_connection(("127.0.0.1", PORT)) as client:
                    client.setsockopt(socket.SOL_SOCKET, socket.SO_LINGER, struct.pack("ii", 1, 0))
                    client.sendall(encode(*searches(count, 365)) + padded(update([change(hotel=0)]), size)[:-1])
                    time.sleep(pause)
    time.sleep(0.5)
    assert Client().quote()[0] == 0


if __name__ == "__main__":
    write_hotels(identical_hotels(room_types=1, rates=[flat_rate("2027-01-01", "2028-12-31")]))
    run_trials(
        an_update_before_the_close_waits_for_no_search,
        cancels_before_the_close_wait_for_no_search,
        every_request_is_taken_promptly_whether_or_not_a_close_follows,
        a_year_of_nightly_prices_is_one_update,
        an_unfinished_line_isnt_acted_on_at_a_reset,
    )
