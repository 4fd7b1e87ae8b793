#!/usr/bin/env python3
"""Tries updates on the built server when its memory is full, which a scene can't simulate."""
import random
import time
from concurrent.futures import ThreadPoolExecutor
from contextlib import suppress

from harness import (
    HOTELS, NEW_YEAR, Client, change, identical_hotels, longest_update, nightly_rates, run_trials, search, serving,
    update, write_hotels,
)

ROOMS = [(hotel, room) for hotel in range(HOTELS) for room in range(6)]


def changes_to(rooms, price=5):
    return [change(hotel, room, price) for hotel, room in rooms]


def update_each(hotels):
    return [update([change(hotel)], f"u{hotel}") for hotel in hotels]


def send_updates(client, updates, reads_after=0):
    """Checks that each update is taken or is `not_saved`, in order. Returns those taken, by version."""
    taken = {}
    with ThreadPoolExecutor(1) as pool:
        pool.submit(client.send, *updates)
        time.sleep(reads_after)
        for sent in updates:
            reply = client.read()
            assert reply.get("id") == sent["id"], reply
            if reply["type"] == "updated":
                taken[reply["version"]] = sent
            else:
                assert reply["reason"] == "not_saved", reply
    return taken


def check_rates(client, taken):
    """A search shows all of the updates that were taken, and nothing of any other."""
    prices = {(f"h{hotel}", f"r{room}"): 10000 for hotel, room in ROOMS}
    for version in range(1, len(taken) + 1):
        prices.update(((each["hotel"], each["room"]), each["price"]) for each in taken[version]["changes"])
    cheapest = {f"h{hotel}": min(prices[f"h{hotel}", f"r{room}"] for room in range(6)) for hotel in range(HOTELS)}
    assert client.quote()[:2] == (len(taken), cheapest)


def fill_with_updates():
    client, taken = Client(), {}
    for hotel, room in ROOMS:
        one = send_updates(client, [update([change(hotel, room)])])
        if not one:
            return taken
        taken.update(one)
    raise AssertionError("memory never filled")


def stall(searches=1):
    """Returns a client that doesn't read, whose searches keep the newest version in memory."""
    client = Client()
    client.send(*[search(f"s{i}", [40] * 20, 365, NEW_YEAR) for i in range(searches)])
    assert client.socket.recv(1)
    return client


def updates_have_filled_memory():
    with serving("updates", STET_MEMORY="200M"):
        taken, client = fill_with_updates(), Client()
        assert len(taken) > 1000
        assert not send_updates(client, [update([change(hotel) for hotel in range(400, 500)])])
        taken.update(send_updates(client, update_each(range(400, 500))))
        check_rates(client, taken)


def stalled_clients_have_filled_memory():
    with serving("stalled", STET_MEMORY="600M"):
        stalled, taken = [], {}
        for _ in range(8):
            stalled.append(stall())
            client = Client()
            taken.update(send_updates(client, update_each(range(HOTELS))))
            check_rates(client, taken)
        assert 3 * HOTELS <= len(taken) < 8 * HOTELS


def an_update_that_fits_is_taken_beside_one_that_doesnt():
    with serving("beside", STET_MEMORY="200M"):
        client, small = Client(), update([change(hotel=0, price=7)])
        taken = send_updates(client, [small, longest_update(changes_to(ROOMS[::2] + ROOMS[1::2])), small])
        assert taken == {1: small, 2: small}
        check_rates(client, taken)


def updates_that_fit_are_taken_from_several_clients_at_once():
    """Memory is about two thirds full, and these updates add nothing to it."""
    def keep_updating(hotel):
        client = Client()
        return [client.save(update([change(hotel)])) for _ in range(2000)]

    with serving("at-once", STET_MEMORY="150M"), ThreadPoolExecutor(4) as pool:
        assert sorted(sum(pool.map(keep_updating, range(4)), [])) == [[i + 1] for i in range(8000)]


def fill_with_old_versions(stalled, searches):
    taken = {}
    while len(taken) == len(stalled) * HOTELS:
        stalled.append(stall(searches))
        taken.update(send_updates(Client(), update_each(range(HOTELS))))
    return taken


def searches_have_taken_most_of_what_updates_left():
    with serving("crowded", STET_MEMORY="600M"), ThreadPoolExecutor(6) as pool:
        stalled = []
        taken = fill_with_old_versions(stalled, searches=2000)
        for _ in range(5):
            with suppress(ConnectionError):  # Its own searches may get it reset.
                stalled.append(stall(searches=2000))
            time.sleep(0.3)

        clients = [Client() for _ in range(6)]
        largest = [longest_update(changes_to(ROOMS))] * 30
        assert not any(pool.map(lambda client: send_updates(client, largest), clients))
        check_rates(clients[0], taken)


def draw_update(rng, size, name):
    """All of the rooms won't fit in a line, so that size makes the longest update."""
    changes = changes_to(rng.sample(ROOMS, size), rng.randrange(10000))
    return longest_update(changes, name) if size == len(ROOMS) else update(changes, name)


def draw_updates(rng):
    sizes = rng.choices([1, 3, 20, 100, 175, len(ROOMS)], [30, 5, 3, 2, 2, 2], k=rng.choice([1, 30, 200]))
    return [draw_update(rng, size, f"u{i}") for i, size in enumerate(sizes)]


def every_update_is_answered_truly_whatever_fills_memory():
    """Several clients at once send any number of updates of any size. Those may be what fills it."""
    stalled = []
    for seed, (limit, fill) in enumerate([
        ("160M", dict),
        ("240M", dict),
        ("128M", fill_with_updates),
        ("200M", fill_with_updates),
        ("200M", lambda: fill_with_old_versions(stalled, searches=1)),
        ("600M", lambda: fill_with_old_versions(stalled, searches=3000)),
    ]):
        rng = random.Random(seed)
        with serving(f"drawn-{seed}", STET_MEMORY=limit), ThreadPoolExecutor(3) as pool:
            taken = fill()
            clients = [Client() for _ in range(3)]
            for _ in range(4):
                for each in pool.map(send_updates, clients, [draw_updates(rng) for _ in clients]):
                    taken.update(each)

            # Megabytes of updates pile up behind replies that aren't being read yet.
            backlog = [update([change(*rng.choice(ROOMS))], f"{i:0200}") for i in range(12_600)]
            taken.update(send_updates(clients[0], backlog, reads_after=1))
            for client in clients:
                check_rates(client, taken)

        stalled.clear()
        with serving(f"drawn-{seed}"):
            check_rates(Client(), taken)


if __name__ == "__main__":
    write_hotels(identical_hotels(room_types=6, rates=nightly_rates(400, NEW_YEAR)))
    run_trials(
        updates_have_filled_memory,
        stalled_clients_have_filled_memory,
        an_update_that_fits_is_taken_beside_one_that_doesnt,
        updates_that_fit_are_taken_from_several_clients_at_once,
        searches_have_taken_most_of_what_updates_left,
        every_update_is_answered_truly_whatever_fills_memory,
    )
