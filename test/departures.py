#!/usr/bin/env python3
# Whatever a client was doing, it gives up its place once its connection is known to be broken.
# The test runner sets PROGRAM and PORT.
import itertools, os, resource, socket, struct, subprocess, time

PORT = int(os.environ["PORT"])
REQUESTS = [b"", b"STA", b"STATUS\n", b"WAIT\n", b"WAIT\nSTATUS\n", b"WATCH\n", b"WATCH\nWAIT\n"]


def connect():
    return socket.create_connection(("127.0.0.1", PORT), timeout=30)


def join():
    """Returns a connection that the server has answered, or None if there's no room."""
    client = connect()
    client.sendall(b"RECIPES\n")
    reply = client.recv(100)
    if reply == b"OK 0\n":
        return client

    assert reply.startswith(b"ERR crowded "), reply
    client.close()


def take_every_place(at_least):
    clients, deadline = [], time.monotonic() + 15
    while True:
        clients += iter(join, None)
        if len(clients) >= at_least or time.monotonic() > deadline:
            return clients
        time.sleep(0.1)


def leave(clients, request, half_closes_first):
    for client in clients:
        client.sendall(request)
        if half_closes_first:
            client.shutdown(socket.SHUT_WR)

    # A reset is also how it ends for a client that quit and doesn't answer TCP's keepalive probe.
    time.sleep(0.3)
    for client in clients:
        client.setsockopt(socket.SOL_SOCKET, socket.SO_LINGER, struct.pack("ii", 1, 0))
        client.close()


server = subprocess.Popen(
    [os.environ["PROGRAM"], "--port", str(PORT)],
    stdout=subprocess.PIPE,
    preexec_fn=lambda: resource.setrlimit(resource.RLIMIT_NOFILE, (200, 200)),
)
try:
    assert server.stdout.readline().startswith(b"listening"), "the server didn't start"
    clients = take_every_place(at_least=1)
    places = len(clients)

    # In real time, pumping down takes over five minutes, so no WAIT ends by itself.
    clients[0].sendall(b"PUMP\n")
    assert clients[0].recv(100) == b"OK\n"
    for request, half_closes_first in itertools.product(REQUESTS, [False, True]):
        leave(clients, request, half_closes_first)
        clients = take_every_place(at_least=places)
        assert len(clients) == places, (
            f"{places - len(clients)} of {places} places are still held after {request}, {half_closes_first=}"
        )
finally:
    server.kill()
