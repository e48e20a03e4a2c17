#!/usr/bin/env python3
# Takes about two minutes, because that's how long TCP takes to find that a silent peer has gone.
# Run `stet build`, and then `slow/abandoned_waits.py tmp/main`.
import resource, socket, subprocess, sys, tempfile, time


def connect():
    return socket.create_connection(("127.0.0.1", port), timeout=10)


def send(request):
    with connect() as client:
        client.sendall(request + b"\n")
        return client.makefile().readline()


with tempfile.TemporaryDirectory() as data:
    server = subprocess.Popen(
        [sys.argv[1], "--port", "0", "--data", data],
        stdout=subprocess.PIPE,
        preexec_fn=lambda: resource.setrlimit(resource.RLIMIT_NOFILE, (1024, 1024)),
    )
    try:
        port = int(server.stdout.readline().split(b":")[1])

        # In real time, pumping down takes over five minutes.
        assert send(b"PUMP") == "OK\n"
        for _ in range(600):
            with connect() as client:
                client.sendall(b"WAIT\n")
            time.sleep(0.002)

        deadline = time.monotonic() + 210
        while not (reply := send(b"STATUS")).startswith("OK "):
            assert time.monotonic() < deadline, f"the engineer is still shut out: {reply}"
            time.sleep(1)

        assert "vacuum=poor" in reply, "the chamber settled, which ends every WAIT anyway"
    finally:
        server.kill()
