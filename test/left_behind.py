#!/usr/bin/env python3
# The lines behind a WAIT run just if their client is still there. This needs real sockets, since the
# simulated network doesn't reset a connection when a reply reaches a client that has closed it.
# The test runner sets PROGRAM and PORT.
import contextlib, os, socket, subprocess, time

PORT = int(os.environ["PORT"])


class Client:
    def __init__(self, requests=""):
        self.socket = socket.create_connection(("127.0.0.1", PORT), timeout=60)
        self.lines = self.socket.makefile()
        self.socket.sendall(requests.encode())

    def read(self):
        return self.lines.readline().rstrip("\n")

    def do(self, *requests):
        for request in requests:
            self.socket.sendall(request.encode() + b"\n")
            reply = self.read()
            assert reply.startswith("OK"), f"{request} gave {reply}"
        return reply

    def rows(self, request):
        return [self.read().split() for _ in range(int(self.do(request).split()[1]))]

    def close(self):
        self.lines.close()
        self.socket.close()


@contextlib.contextmanager
def chamber(speed):
    """Runs the server on the same data each time, and gives the engineer's connection."""
    command = [os.environ["PROGRAM"], "--port", str(PORT), "--speed", str(speed)]
    server = subprocess.Popen(command, stdout=subprocess.PIPE)
    try:
        assert server.stdout.readline().startswith(b"listening"), "the server didn't start"
        yield Client()
    finally:
        server.kill()
        server.wait()


def a_client_that_has_quit_does_not_end_a_paused_layer(engineer):
    engineer.do("RESUME")
    script = Client("WAIT\nEND\n")
    time.sleep(0.2)
    script.close()
    time.sleep(1)

    engineer.do("CLOSE")
    time.sleep(0.5)
    [layer] = engineer.rows("LAYERS")
    assert layer[3] == "unfinished", layer


with chamber(speed=1000) as engineer:
    engineer.do("LOAD crown", "PUMP", "WAIT", "HEAT tio2", "WAIT", "OPEN tio2 thickness 1000", "CLOSE")

# In real time, the layer takes an hour, so each WAIT lasts until the engineer's CLOSE.
with chamber(speed=1) as engineer:
    a_client_that_has_quit_does_not_end_a_paused_layer(engineer)

with chamber(speed=1000) as engineer:
    engineer.do("RESUME", "WAIT")
    [layer] = engineer.rows("LAYERS")
    assert layer[3] == "signal" and abs(float(layer[1]) - 1000) <= 0.2, layer
