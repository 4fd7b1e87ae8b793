#!/usr/bin/env python3
"""Tries the built server on real sockets. PROGRAM is its path, and PORT is a free port."""
import json
import os
import socket
import subprocess

PORT = int(os.environ["PORT"])

with open("hotels.json", "w") as file:
    json.dump({"hotels": [{"id": "alfama", "city": "Lisbon", "rooms": []}]}, file)

command = [os.environ["PROGRAM"], "--listen", f"127.0.0.1:{PORT}", "--hotels", "hotels.json"]
server = subprocess.Popen(command, stdout=subprocess.PIPE)
try:
    assert server.stdout.readline().startswith(b"listening")
    with socket.create_connection(("127.0.0.1", PORT), timeout=60) as client:
        client.sendall(b'{"type":"search","id":"a","city":"Lisbon",'
                       b'"check_in":"2027-03-01","nights":2,"guests":[40]}\n')
        assert json.loads(client.makefile().readline()) == {
            "type": "settled", "id": "a", "top": [], "unfinished": 0}
    server.terminate()
    assert server.wait(10) == 0
finally:
    server.kill()
