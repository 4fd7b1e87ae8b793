#!/usr/bin/env python3
"""Tries the built server on real sockets, with hundreds of hotels and the largest requests."""
import random
import socket
from collections import Counter
from concurrent.futures import ThreadPoolExecutor
from datetime import date, timedelta

from harness import HOTELS, Client, cancel, check_shutdown, day, run_trials, search, serving, write_hotels

LARGEST_PARTY = [40] * 25 + [9] * 25
FILE = {}  # the hotels that the server was given, by id


def make_hotel(rng, name, city):
    """A hotel with six types of room, whose rates change each week for over a year."""
    level = rng.randrange(4000, 30000)
    rooms = []
    for kind, sleeps in enumerate([1, 2, 2, 3, 4, 5]):
        rates = [
            {"first": day(start), "last": day(start + 6), "available": rng.randrange(4, 20),
             "price": level * (sleeps + 2) // 4 + rng.randrange(2000), "min_stay": rng.choice([1, 1, 1, 3])}
            for start in range(0, 400, 7)
        ]
        rooms.append({"id": f"r{kind}", "sleeps": sleeps, "extra_adult": 1500, "rates": rates})
    return {
        "id": name, "city": city, "rooms": rooms, "cots_under": level % 6,
        "child_charges": [{"from_age": 3, "price": rng.randrange(2000)}],
        "free_nights": [{"nth": rng.randrange(3, 8), "first": day(0), "last": day(200)}],
        "fees": [{"name": "tax", "amount": 200, "per": "adult_night"},
                 {"name": "cleaning", "amount": rng.randrange(3000), "per": "room"}],
    }


def random_search(rng, name):
    guests = [40] * rng.randrange(1, 5) + [rng.randrange(18) for _ in range(rng.randrange(4))]
    return search(name, guests, rng.randrange(1, 10), rng.randrange(300), rng.choice([1, 5, 20]))


def run_searches(client, searches, cancels=False, half_closes=False):
    """Sends every search before it reads, checks each reply, and returns the offers' prices."""
    client.send(*searches)
    if half_closes:
        client.socket.shutdown(socket.SHUT_WR)
    still_open = {each["id"]: each for each in searches}
    prices = {name: [] for name in still_open}
    settled, offered = {}, set()
    while still_open:
        reply = client.read()
        name = reply["id"]
        asked = still_open[name]
        if reply["type"] == "offer":
            check_offer(reply["offer"], asked)
            check_against_file(reply["offer"], asked)
            assert (name, reply["offer"]["hotel"]) not in offered
            offered.add((name, reply["offer"]["hotel"]))
            prices[name].append(reply["offer"]["price"])
        elif reply["type"] == "settled":
            assert name not in settled
            settled[name] = [entry["price"] for entry in reply["top"]]
            if cancels:
                client.send(cancel(name))
        else:
            assert reply["type"] == "done" or (cancels and reply["type"] == "canceled"), reply
            assert settled[name] == sorted(prices[name])[:asked["top"]]
            del still_open[name]
    return prices


def check_offer(offer, asked):
    ages, rooms = asked["guests"], offer["rooms"]
    first = date.fromisoformat(asked["check_in"])
    nights = [str(first + timedelta(i)) for i in range(asked["nights"])]
    assert max(room["cots"] for room in rooms) - min(room["cots"] for room in rooms) <= 1
    assert sorted(guest for room in rooms for guest in room["guests"]) == list(range(len(ages)))
    for room in rooms:
        assert any(ages[guest] >= 18 for guest in room["guests"])
        assert [night["date"] for night in room["nights"]] == nights
    amounts = [night["amount"] for room in rooms for night in room["nights"]]
    assert sum(amounts) + sum(fee["amount"] for fee in offer["fees"]) == offer["price"]


def check_against_file(offer, asked):
    """The proofs begin after the file is read and end before a reply is written. This spans both."""
    hotel, ages, nights = FILE[offer["hotel"]], asked["guests"], asked["nights"]
    start = (date.fromisoformat(asked["check_in"]) - date.fromisoformat(day(0))).days
    [child], [deal], [tax, cleaning] = hotel["child_charges"], hotel["free_nights"], hotel["fees"]
    counts = Counter(room["room"] for room in offer["rooms"])
    assert hotel["city"] == asked["city"]
    for room in offer["rooms"]:
        [kind] = [each for each in hotel["rooms"] if each["id"] == room["room"]]
        adults = sum(ages[guest] >= 18 for guest in room["guests"])
        children = sum(child["from_age"] <= ages[guest] < 18 for guest in room["guests"])
        supplement = max(adults - 2, 0) * kind["extra_adult"] + children * child["price"]
        assert room["cots"] == sum(ages[guest] < hotel["cots_under"] for guest in room["guests"])
        assert len(room["guests"]) - room["cots"] <= kind["sleeps"]
        for i, night in enumerate(room["nights"]):
            rate = kind["rates"][(start + i) // 7]
            is_free = (i + 1) % deal["nth"] == 0 and night["date"] <= deal["last"]
            assert counts[room["room"]] <= rate["available"] and nights >= rate["min_stay"]
            assert night["free"] == is_free
            assert night["amount"] == (0 if is_free else rate["price"] + supplement)
    assert offer["fees"] == [
        {"name": "tax", "amount": tax["amount"] * sum(age >= 18 for age in ages) * nights},
        {"name": "cleaning", "amount": cleaning["amount"] * len(offer["rooms"])},
    ]


def many_clients_at_once():
    def visit(seed):
        rng = random.Random(seed)
        return run_searches(Client(), [random_search(rng, f"s{i}") for i in range(3)])

    with ThreadPoolExecutor(20) as pool:
        answers = list(pool.map(visit, list(range(10)) * 2))
    assert answers[:10] == answers[10:]


def a_client_that_closes_its_side_gets_every_reply():
    client = Client()
    prices = run_searches(client, [search(f"s{i}", [40, 38], 3) for i in range(20)], half_closes=True)
    assert all(len(each) == HOTELS for each in prices.values())
    assert client.lines.readline() == b""


def canceling_saves_most_of_the_work():
    rng = random.Random(1)
    prices = run_searches(Client(), [random_search(rng, f"s{i}") for i in range(200)], cancels=True)
    offers = sum(len(each) for each in prices.values())
    print(f"  {offers} offers were sent, of {200 * HOTELS}")
    assert offers < 200 * HOTELS * 0.8


def new_searches_dont_hold_up_an_old_one():
    """Beside one search there are always eight others, each replaced at its first offer."""
    client, others, replaced = Client(), 8, set()
    client.send(search("old", [40, 38], 3), *[search(f"s{i}", [40, 38], 7) for i in range(others)])
    while (reply := client.read()) != {"type": "done", "id": "old"}:
        name = reply["id"]
        if reply["type"] == "offer" and name != "old" and name not in replaced:
            client.send(cancel(name), search(f"s{others + len(replaced)}", [40, 38], 7))
            replaced.add(name)
            # The old search needs a turn for each hotel, its notice and its end.
            assert len(replaced) <= others * (HOTELS + 2)


def the_most_open_searches():
    searches = [search(f"{i:0200}", [40], 1, city="Faro") for i in range(10_000)]
    assert all(len(each) == 5 for each in run_searches(Client(), searches).values())


def the_largest_party_for_the_longest_stay():
    prices = run_searches(Client(), [search("big", LARGEST_PARTY, 365, top=1000)])
    assert len(prices["big"]) == HOTELS


def the_most_cots():
    """One adult can only take 49 babies where they all have cots."""
    nursery, mixed = [40] + [0] * 49, [40] * 20 + list(range(6)) * 5
    prices = run_searches(Client(), [search("nursery", nursery, 365), search("mixed", mixed, 365)])
    assert len(prices["nursery"]) == sum(FILE[f"h{i}"]["cots_under"] > 0 for i in range(HOTELS))
    assert len(prices["mixed"]) == HOTELS


def a_full_server_says_so_and_serves_the_clients_that_it_has():
    """It needs a server with little memory, which has room for few clients."""
    clients = []
    for _ in range(100):
        client = Client()
        client.send(search("a", [40], 1, city="Atlantis"))
        reply = client.read()
        if reply["type"] != "settled":
            break
        assert client.read() == {"type": "done", "id": "a"}
        clients.append(client)
    assert clients and reply == {"type": "closing", "reason": "full"}
    for client in clients:
        assert len(run_searches(client, [search("b", [40], 3, city="Faro")])["b"]) == 5


def main():
    rng = random.Random(0)
    hotels = [make_hotel(rng, f"h{i}", "Lisbon" if i < HOTELS else "Faro") for i in range(HOTELS + 5)]
    FILE.update((hotel["id"], hotel) for hotel in hotels)
    write_hotels(hotels)

    with serving() as server:
        run_trials(
            many_clients_at_once,
            a_client_that_closes_its_side_gets_every_reply,
            canceling_saves_most_of_the_work,
            new_searches_dont_hold_up_an_old_one,
            the_most_open_searches,
            the_largest_party_for_the_longest_stay,
            the_most_cots,
        )
        check_shutdown(server)

    with serving(STET_MEMORY="512M") as server:
        run_trials(a_full_server_says_so_and_serves_the_clients_that_it_has)
        check_shutdown(server)


if __name__ == "__main__":
    main()
