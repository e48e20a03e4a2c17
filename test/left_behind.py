#!/usr/bin/env python3
# The lines behind a WAIT run just if their client is still there. This needs real sockets, since the
# simulated network doesn't reset a connection when a reply reaches a client that has closed it.
import contextlib, itertools, time
from harness import Client, Server

# The server reads 64 KB ahead, so with this much to read it doesn't see a close while it waits.
MANY_QUERIES = "BATCHES\n" * 10_000
LEFT_BEHIND = [
    "END\n", "SEAL\n", "COOL tio2\n", "SWAP flint\n", "DELETE RECIPE a\n", "\nLAYERS\nRECIPE b tio2 550 max\n",
    "UNLOAD\nWAIT\nWATCH\nTRY CURVE a crown\nHEAT mgf2\n", MANY_QUERIES + "END\n",
]


@contextlib.contextmanager
def chamber(speed):
    """Runs the server on the same data each time, and gives the engineer's connection."""
    with Server(speed, data="data"):
        yield Client()


def a_client_that_has_quit_does_not_end_a_paused_layer(engineer):
    engineer.do("RESUME")
    script = Client()
    script.write("WAIT\nEND\n")
    time.sleep(0.2)
    script.close()
    time.sleep(1)

    engineer.do("CLOSE")
    time.sleep(0.5)
    [layer] = engineer.rows("LAYERS")
    assert layer[3] == "unfinished", layer


def leave_lines_and_quit():
    """Leaves each kind of line behind a WAIT, and quits in each way."""
    clients = []
    for before, behind, half_closes_first, resets in itertools.product(
        ["", "STATUS\n"], LEFT_BEHIND, [False, True], [False, True]
    ):
        client = Client()
        client.write(before + "WAIT\n" + behind)
        clients.append((client, resets))
        if before:
            client.read()
        if half_closes_first:
            client.close_sending_side()

    time.sleep(0.2)
    for client, resets in clients:
        if resets:
            client.reset()
        else:
            client.close()


def check_untouched(engineer, ending):
    time.sleep(0.5)
    status = engineer.do("STATUS")
    assert all(part in status for part in ["valve=pumping", "mgf2=off", "tio2=on", "glass=crown layers="]), status
    assert [layer[3] for layer in engineer.rows("LAYERS")] == [ending]
    assert engineer.rows("RECIPES") == [["a"]]


def nothing_that_is_left_behind_runs(engineer, pause):
    engineer.do("RESUME")
    leave_lines_and_quit()
    time.sleep(pause)
    engineer.do("CLOSE")
    check_untouched(engineer, "unfinished")


def a_client_that_stays_has_every_line_run(engineer, queries, half_closes):
    engineer.do("RESUME")
    client = Client()
    client.write("WAIT\n" + queries + "RECIPE b tio2 550 max\n")
    if half_closes:
        client.close_sending_side()
    time.sleep(0.2)
    engineer.do("CLOSE")

    # It needn't have read any of its replies yet.
    deadline = time.monotonic() + 20
    while ["b"] not in engineer.rows("RECIPES"):
        assert time.monotonic() < deadline, "its last line hasn't run"
        time.sleep(0.05)

    assert " shutter=closed " in client.read()
    assert all(client.read() == "OK 0" for _ in queries.split()) and client.read() == "OK"
    engineer.do("DELETE RECIPE b")


with chamber(speed=1000) as engineer:
    engineer.do("RECIPE a mgf2 550 min")
    engineer.do("LOAD crown", "PUMP", "WAIT", "HEAT tio2", "WAIT", "OPEN tio2 thickness 1000", "CLOSE")

# In real time, the layer takes an hour, so each WAIT lasts until the engineer's CLOSE.
with chamber(speed=1) as engineer:
    for pause in [0, 1.2]:
        nothing_that_is_left_behind_runs(engineer, pause)
    for queries, half_closes in itertools.product(["", MANY_QUERIES], [False, True]):
        a_client_that_stays_has_every_line_run(engineer, queries, half_closes)
    a_client_that_has_quit_does_not_end_a_paused_layer(engineer)

# Here the WAITs end because the layer does.
with chamber(speed=400) as engineer:
    engineer.do("RESUME")
    leave_lines_and_quit()
    engineer.do("WAIT")
    check_untouched(engineer, "signal")
    [layer] = engineer.rows("LAYERS")
    assert abs(float(layer[1]) - 1000) <= 0.2, layer
