#!/usr/bin/env python3
"""Tries updates on the built server: beside searches, through a kill, and at the owner's load."""
import json
import subprocess
import time
from concurrent.futures import ThreadPoolExecutor
from itertools import count

from harness import (
    HOTELS, LONGEST_LINE, PORT, Client, change, check_shutdown, command, encode, identical_hotels, longest_update,
    nightly_rates, run_trials, serving, update, write_hotels,
)

ENDS = [0, HOTELS - 1]  # the first hotel and the last


def price_at(version):
    return 5000 if version % 2 else 10000


def check_version(client):
    version, prices, top = client.quote()
    assert top == price_at(version)
    assert prices == {f"h{i}": top if i in ENDS else 10000 for i in range(HOTELS)}
    return version


def each_search_has_one_whole_version_even_after_a_kill():
    write_hotels(identical_hotels(room_types=1, rates=nightly_rates(1)))
    answered = [0]

    def keep_updating():
        client = Client()
        for version in count(1):
            try:
                assert client.save(update([change(i, price=price_at(version)) for i in ENDS])) == [version]
            except (OSError, json.JSONDecodeError):  # The server has been killed.
                return
            answered.append(version)

    def keep_searching(_):
        client, versions = Client(), set()
        while len(versions) < 60 and not updater.done():
            least = answered[-1]
            version = check_version(client)
            assert version >= least
            versions.add(version)
        return versions

    with ThreadPoolExecutor(5) as pool, serving("odd-and-even") as server:
        updater = pool.submit(keep_updating)
        seen = set().union(*pool.map(keep_searching, range(4)))
        assert {version % 2 for version in seen} == {0, 1}
        assert subprocess.run(command("odd-and-even", PORT + 1), timeout=60).returncode == 3
        assert not updater.done()
        server.kill()
        updater.result()

    with serving("odd-and-even"):
        assert check_version(Client()) - answered[-1] in (0, 1)


def megabytes(server):
    with open(f"/proc/{server.pid}/status") as status:
        return next(int(line.split()[1]) for line in status if line.startswith("VmRSS")) // 1024


def change_each_hotel(client, price):
    for start in range(0, HOTELS, 50):
        client.save(*[update([change(i, price=price)]) for i in range(start, start + 50)])


def memory_stays_level_and_the_largest_update_is_taken():
    write_hotels(identical_hotels(room_types=6, rates=nightly_rates(400)))
    with serving("load") as server:
        client, memory, started = Client(), [], time.monotonic()
        for price in range(30):
            change_each_hotel(client, price)
            assert client.quote() == ((price + 1) * HOTELS, {f"h{i}": price for i in range(HOTELS)}, price)
            memory.append(megabytes(server))

        # Keeping each old version of a hotel would take over 1,000 MB.
        pace = 30 * HOTELS / (time.monotonic() - started)
        print(f"  {pace:.0f} updates a second, in {memory[9]} MB and then {memory[-1]} MB")
        assert pace > 100 and memory[-1] < memory[9] + 100

        # A full line of changes, each to every date that there is.
        forever = [change(i, price=7, first="0000-01-01", last="9999-12-31", available=1) for i in range(HOTELS)]
        largest = longest_update(forever * 3)
        assert 0 <= LONGEST_LINE - len(encode(largest).rstrip()) < len(encode(forever[-1]))
        assert client.save(largest) == [30 * HOTELS + 1]
        before = client.quote()
        assert before[2] == 7

    with serving("load") as server:
        assert Client().quote() == before
        server.terminate()
        assert server.wait(10) == 0


if __name__ == "__main__":
    run_trials(
        each_search_has_one_whole_version_even_after_a_kill,
        memory_stays_level_and_the_largest_update_is_taken,
    )
