#!/usr/bin/env python3
"""Tries updates on the built server when its memory is full, which a scene can't simulate.

PROGRAM is the server's path, and PORT is a free port.
"""
import json
import time
from concurrent.futures import ThreadPoolExecutor

from run import HOTELS, Client, day, search
from updates import NEW_YEAR, quote, serving, write_hotels

ROOMS = [(hotel, room) for hotel in range(HOTELS) for room in range(6)]


def cut(rooms, price=5, name="u"):
    changes = [
        {"hotel": f"h{hotel}", "room": f"r{room}", "first": day(0), "last": day(0), "price": price}
        for hotel, room in rooms
    ]
    return {"type": "update", "id": name, "changes": changes}


def cut_each(hotels):
    return [cut([(hotel, 0)], name=f"u{hotel}") for hotel in hotels]


def send_updates(client, updates):
    """Checks that each update is taken or is `not_saved`, in order. Returns those taken, by version."""
    taken = {}
    with ThreadPoolExecutor(1) as pool:
        pool.submit(client.send, *updates)
        for update in updates:
            reply = json.loads(client.lines.readline())
            assert reply.get("id") == update["id"], reply
            if reply["type"] == "updated":
                taken[reply["version"]] = update
            else:
                assert reply["reason"] == "not_saved", reply
    return taken


def check_rates(client, taken):
    """A search shows all of the updates that were taken, and nothing of any other."""
    prices = {(f"h{hotel}", f"r{room}"): 10000 for hotel, room in ROOMS}
    for version in range(1, len(taken) + 1):
        prices.update(((each["hotel"], each["room"]), each["price"]) for each in taken[version]["changes"])
    cheapest = {f"h{hotel}": min(prices[f"h{hotel}", f"r{room}"] for room in range(6)) for hotel in range(HOTELS)}
    assert quote(client)[:2] == (len(taken), cheapest)


def fill_with_updates():
    client, taken = Client(), {}
    for room in ROOMS:
        one = send_updates(client, [cut([room])])
        if not one:
            return taken
        taken.update(one)
    raise AssertionError("memory never filled")


def stall():
    """Returns a client that doesn't read, whose search keeps the newest version in memory."""
    client = Client()
    client.send(search("s", [40] * 20, 365, NEW_YEAR))
    assert client.socket.recv(1)
    return client


def updates_have_filled_memory():
    with serving("updates", STET_MEMORY="200M"):
        taken, client = fill_with_updates(), Client()
        assert len(taken) > 1000
        assert not send_updates(client, [cut([(hotel, 0) for hotel in range(400, 500)])])
        taken.update(send_updates(client, cut_each(range(400, 500))))
        check_rates(client, taken)


def stalled_clients_have_filled_memory():
    with serving("stalled", STET_MEMORY="600M"):
        stalled, taken = [], {}
        for _ in range(8):
            stalled.append(stall())
            client = Client()
            taken.update(send_updates(client, cut_each(range(HOTELS))))
            check_rates(client, taken)
        assert 3 * HOTELS <= len(taken) < 8 * HOTELS


if __name__ == "__main__":
    write_hotels(room_types=6, nights=400, start=NEW_YEAR)
    for trial in [
        updates_have_filled_memory,
        stalled_clients_have_filled_memory,
    ]:
        started = time.monotonic()
        trial()
        print(f"{trial.__name__}: {time.monotonic() - started:.2f} s")
