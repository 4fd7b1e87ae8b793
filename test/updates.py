#!/usr/bin/env python3
"""Tries updates on the built server: beside searches, through a kill, and at the owner's load.

PROGRAM is the server's path, and PORT is a free port.
"""
import json
import os
import subprocess
import time
from concurrent.futures import ThreadPoolExecutor
from contextlib import contextmanager
from itertools import count

from run import HOTELS, PORT, Client, day, search

ENDS = ["h0", f"h{HOTELS - 1}"]
NEW_YEAR = -59  # 2027-01-01, as `day` counts


def write_hotels(room_types, nights, start=0):
    """Each room has a rate of its own for each night, at 10000."""
    rates = [{"first": day(i), "last": day(i), "price": 10000, "available": 50} for i in range(start, start + nights)]
    write_hotels_with([{"id": f"r{i}", "sleeps": 2, "rates": rates} for i in range(room_types)])


def write_hotels_with(rooms):
    with open("hotels.json", "w") as file:
        file.write(json.dumps({"hotels": [{"id": f"h{i}", "city": "Lisbon", "rooms": rooms} for i in range(HOTELS)]}))


def command(folder, port=PORT):
    return [os.environ["PROGRAM"], "--listen", f"127.0.0.1:{port}", "--hotels", "hotels.json", "--updates", folder]


@contextmanager
def serving(folder, **settings):
    server = subprocess.Popen(command(folder), stdout=subprocess.PIPE, env={**os.environ, **settings})
    try:
        assert server.stdout.readline().startswith(b"listening")
        yield server
    finally:
        server.kill()
        server.wait()


def update(hotels, price, first=day(0), last=day(0), **fields):
    changes = [{"hotel": each, "room": "r0", "first": first, "last": last, "price": price, **fields} for each in hotels]
    return {"type": "update", "id": "u", "changes": changes}


def save(client, *updates):
    """Sends all of the updates before it reads, and returns their versions."""
    client.send(*updates)
    return [json.loads(client.lines.readline())["version"] for _ in updates]


def quote(client):
    """Runs a search to its end, and returns its one version, each hotel's price and the top price."""
    client.send(search("s", [40], 1))
    replies = list(iter(lambda: json.loads(client.lines.readline()), {"type": "done", "id": "s"}))
    [version] = {reply["version"] for reply in replies}
    [[top]] = [reply["top"] for reply in replies if reply["type"] == "settled"]
    prices = {reply["offer"]["hotel"]: reply["offer"]["price"] for reply in replies if reply["type"] == "offer"}
    assert len(prices) == len(replies) - 1 == HOTELS
    return version, prices, top["price"]


def price_at(version):
    return 5000 if version % 2 else 10000


def check_version(client):
    version, prices, top = quote(client)
    assert top == price_at(version)
    assert all(price == (top if hotel in ENDS else 10000) for hotel, price in prices.items())
    return version


def each_search_has_one_whole_version_even_after_a_kill():
    write_hotels(room_types=1, nights=1)
    answered = [0]

    def keep_updating():
        client = Client()
        for version in count(1):
            try:
                assert save(client, update(ENDS, price_at(version))) == [version]
            except (OSError, json.JSONDecodeError):  # The server has been killed.
                return
            answered.append(version)

    def keep_searching(_):
        client, versions = Client(), set()
        while len(versions) < 60 and not updater.done():
            least = answered[-1]
            version = check_version(client)
            assert version >= least
            versions.add(version)
        return versions

    with ThreadPoolExecutor(5) as pool, serving("odd-and-even") as server:
        updater = pool.submit(keep_updating)
        seen = set().union(*pool.map(keep_searching, range(4)))
        assert {version % 2 for version in seen} == {0, 1}
        assert subprocess.run(command("odd-and-even", PORT + 1), timeout=60).returncode == 3
        assert not updater.done()
        server.kill()
        updater.result()

    with serving("odd-and-even"):
        assert check_version(Client()) - answered[-1] in (0, 1)


def megabytes(server):
    with open(f"/proc/{server.pid}/status") as status:
        return next(int(line.split()[1]) for line in status if line.startswith("VmRSS")) // 1024


def change_each_hotel(client, price):
    for start in range(0, HOTELS, 50):
        save(client, *[update([f"h{i}"], price) for i in range(start, start + 50)])


def memory_stays_level_and_the_largest_update_is_taken():
    write_hotels(room_types=6, nights=400)
    with serving("load") as server:
        client, memory, started = Client(), [], time.monotonic()
        for price in range(30):
            change_each_hotel(client, price)
            assert quote(client) == ((price + 1) * HOTELS, {f"h{i}": price for i in range(HOTELS)}, price)
            memory.append(megabytes(server))

        # Keeping each old version of a hotel would take over 1,000 MB.
        pace = 30 * HOTELS / (time.monotonic() - started)
        print(f"  {pace:.0f} updates a second, in {memory[9]} MB and then {memory[-1]} MB")
        assert pace > 100 and memory[-1] < memory[9] + 100

        # A full line of changes, each to every date that there is.
        largest = update([f"h{i % HOTELS}" for i in range(1238)], 7, "0000-01-01", "9999-12-31", available=1)
        assert 130_900 < len(json.dumps(largest)) <= 131_072
        assert save(client, largest) == [30 * HOTELS + 1]
        before = quote(client)
        assert before[2] == 7

    with serving("load") as server:
        assert quote(Client()) == before
        server.terminate()
        assert server.wait(10) == 0


if __name__ == "__main__":
    for trial in [each_search_has_one_whole_version_even_after_a_kill, memory_stays_level_and_the_largest_update_is_taken]:
        started = time.monotonic()
        trial()
        print(f"{trial.__name__}: {time.monotonic() - started:.2f} s")
