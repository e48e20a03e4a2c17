#!/usr/bin/env python3
# Whatever a client was doing, it gives up its place once its connection is known to be broken.
import itertools, time
from harness import Client, Server

REQUESTS = ["", "STA", "STATUS\n", "WAIT\n", "WAIT\nSTATUS\n", "WATCH\n", "WATCH\nWAIT\n"]


def join():
    """Returns a connection that the server has answered, or None if there's no room."""
    client = Client(timeout=30)
    reply = client.send("RECIPES")
    if reply == "OK 0":
        return client

    assert reply.startswith("ERR crowded "), reply
    client.close()


def take_every_place(at_least):
    clients, deadline = [], time.monotonic() + 15
    while True:
        clients += iter(join, None)
        if len(clients) >= at_least or time.monotonic() > deadline:
            return clients
        time.sleep(0.1)


def leave(clients, request, half_closes_first):
    for client in clients:
        client.write(request)
        if half_closes_first:
            client.close_sending_side()

    # A reset is also how it ends for a client that quit and doesn't answer TCP's keepalive probe.
    time.sleep(0.3)
    for client in clients:
        client.reset()


with Server(speed=1, max_files=200):
    clients = take_every_place(at_least=1)
    places = len(clients)

    # In real time, pumping down takes over five minutes, so no WAIT ends by itself.
    assert clients[0].send("PUMP") == "OK"
    for request, half_closes_first in itertools.product(REQUESTS, [False, True]):
        leave(clients, request, half_closes_first)
        clients = take_every_place(at_least=places)
        assert len(clients) == places, (
            f"{places - len(clients)} of {places} places are still held after {request!r}, {half_closes_first=}"
        )
