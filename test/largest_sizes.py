#!/usr/bin/env python3
# Drives the built server over real sockets, at its largest sizes, and checks its curves against a
# textbook formula. Each check has a fresh chamber.
import math, threading, time
from harness import Client, Server

GLASSES = {"silica": (1.448, 0.0035), "crown": (1.5046, 0.0042), "flint": (1.689, 0.0134)}
MATERIALS = {
    "mgf2": (1.370, 0.0027), "sio2": (1.448, 0.0035), "al2o3": (1.612, 0.0055), "zro2": (2.0, 0.016),
    "tio2": (2.2, 0.045),
}
CAUCHY = GLASSES | MATERIALS


def reflectance(glass, layers, wavelength):
    """The textbook product of characteristic matrices, for rows of LAYERS."""
    index = lambda name: CAUCHY[name][0] + CAUCHY[name][1] / (wavelength / 1000) ** 2
    b, c = 1, index(glass)
    for _, thickness, _, _, material, *_ in layers:
        n = index(material)
        phase = 2 * math.pi * n * float(thickness) / wavelength
        cos, i_sin = math.cos(phase), 1j * math.sin(phase)
        b, c = cos * b + i_sin / n * c, i_sin * n * b + cos * c
    return 100 * abs((b - c) / (b + c)) ** 2


def check_curve(curve, glass, layers):
    assert [int(wavelength) for wavelength, _ in curve] == list(range(380, 781, 10))
    for wavelength, percent in curve:
        assert abs(float(percent) - reflectance(glass, layers, int(wavelength))) < 0.0001, wavelength


def longest_recipe_survives_a_kill(server):
    # Half waves don't add up to a mirror, so the signal stays strong to the last layer.
    steps = ["tio2 400 max", "tio2 400 min"] * 15 + ["mgf2 400 min", "mgf2 400 max"] * 35
    engineer = Client()
    engineer.do("RECIPE long " + ", ".join(steps), "LOAD crown", "RUN long")
    before = []
    while len(before) < 10:
        time.sleep(0.05)
        before = engineer.rows("LAYERS")

    server.kill()
    server.start()

    watchers = [Client() for _ in range(100)]
    for watcher in watchers:
        watcher.write("WATCH\n")

    # A client that has nothing more to say still gets its reply.
    for request in ["WAIT\n", "WATCH\n"]:
        watchers.append(Client())
        watchers[-1].write(request)
        watchers[-1].close_sending_side()

    for watcher in reversed(watchers):
        assert next(line for line in watcher.lines if line[0] != "*").startswith("OK valve=venting")

    engineer = Client()
    curve = engineer.rows("UNLOAD")
    layers = engineer.rows("LAYERS 1")
    assert [" ".join(layer[4:]) for layer in layers] == steps
    assert layers[:len(before) - 1] == before[:-1]
    assert float(layers[len(before) - 1][1]) >= float(before[-1][1])
    check_curve(curve, "crown", layers)


def curve_covers_every_material_and_an_unfinished_layer(glass):
    engineer = Client()
    engineer.do(f"LOAD {glass}", "PUMP", "WAIT", *(f"HEAT {name}" for name in MATERIALS), "WAIT")
    for name in ["zro2", "mgf2", "al2o3", "sio2"]:
        engineer.do(f"OPEN {name} 550 max", "WAIT")

    # The shutter trips as the vacuum is lost.
    engineer.do("OPEN tio2 550 hand", "SEAL", "WAIT")
    layers = engineer.rows("LAYERS")
    assert layers[4][3] == "unfinished" and float(layers[4][1]) > 1
    check_curve(engineer.rows("CURVE"), glass, layers)

    engineer.do("END", *(f"COOL {name}" for name in MATERIALS), "WAIT", "VENT", "WAIT")
    check_curve(engineer.rows("UNLOAD"), glass, layers)


def every_layer_can_have_a_fresh_test_glass():
    engineer = Client()
    engineer.do("LOAD silica", "PUMP", "WAIT", "HEAT mgf2", "HEAT zro2", "WAIT")
    glasses = (list(GLASSES) * 34)[:100]
    for glass, material in zip(glasses, ["mgf2", "zro2"] * 50):
        engineer.do(f"SWAP {glass}", f"OPEN {material} thickness 20", "WAIT")

    layers = engineer.rows("LAYERS")
    assert [layer[-2:] for layer in layers] == [["on", glass] for glass in glasses]
    for glass, layer in zip(glasses, layers):
        assert abs(float(layer[1]) - 20) <= 0.2, layer
        assert abs(float(layer[2]) - reflectance(glass, [layer], int(layer[5]))) < 0.0001, layer

    assert " test=flint " in engineer.do("SWAP flint", "COOL mgf2", "COOL zro2", "WAIT", "VENT", "WAIT")
    check_curve(engineer.rows("UNLOAD"), "silica", layers)


def longest_trials_hold_nobody_up():
    engineer = Client()
    longest = {"turns": ["al2o3 780 max after 20"] * 100, "thick": ["tio2 thickness 1000", "zro2 thickness 1000"] * 50}
    engineer.do(*(f"RECIPE {name} {','.join(steps)}" for name, steps in longest.items()), "PUMP")

    began, triers = time.monotonic(), [Client() for _ in range(8)]
    for trier, name in zip(triers, list(longest) * 4):
        trier.write(f"TRY LAYERS {name} crown\n")

    engineer.do("STATUS", "SEAL")
    assert time.monotonic() - began < 1
    assert [trier.read() for trier in triers] == ["OK 100"] * 8
    assert time.monotonic() - began < 5

    for name in longest:
        layers = engineer.rows(f"TRY LAYERS {name} crown")
        check_curve(engineer.rows(f"TRY CURVE {name} crown"), "crown", layers)

    assert all(abs(float(layer[1]) - 1000) <= 0.2 for layer in layers)


def flood_of_trials(count):
    """Returns how many seconds it took to answer them all."""
    engineer, triers = Client(), [Client() for _ in range(count)]
    engineer.do("RECIPE t " + ",".join(["tio2 thickness 1000", "zro2 thickness 1000"] * 50))

    began = time.monotonic()
    for trier in triers:
        trier.write("TRY LAYERS t crown\n")

    engineer.do("STATUS")
    assert time.monotonic() - began < 1

    # These WAITs end only if the chamber's time is passing.
    engineer.do("PUMP", "WAIT", "VENT", "WAIT")
    assert time.monotonic() - began < 3
    for trier in triers:
        assert trier.read() == "OK 100" and [trier.read() for _ in range(100)][-1].startswith("100 ")

    return time.monotonic() - began


def tables_fill_up():
    steps = ", ".join(["al2o3 780 rise 100.0000 after 20"] * 100)
    save = lambda names: Client().do(*(f"RECIPE {name:032} {steps}" for name in names))
    savers = [threading.Thread(target=save, args=[range(first, 1000, 20)]) for first in range(20)]
    for saver in savers:
        saver.start()
    for saver in savers:
        saver.join()

    engineer = Client()
    assert len(engineer.rows("RECIPES")) == 1000
    assert engineer.send("RECIPE extra mgf2 550 min").startswith("ERR full ")

    # Several clients share the work, so that their commands share syncs.
    def cycle():
        client = Client()
        while True:
            client.send("LOAD crown")
            reply = client.send("UNLOAD")
            if reply.startswith("OK"):
                for _ in range(41):
                    client.read()
            elif not reply.startswith("ERR empty "):
                return

    cyclers = [threading.Thread(target=cycle) for _ in range(8)]
    for cycler in cyclers:
        cycler.start()
    for cycler in cyclers:
        cycler.join()

    assert engineer.rows("BATCHES") == [[str(number)] for number in range(1, 10_001)]
    assert engineer.send("UNLOAD").startswith("ERR full ")
    assert engineer.do("DELETE BATCH 2", "UNLOAD") == "OK 41 batch=10001"


with Server() as server:
    longest_recipe_survives_a_kill(server)
for glass in GLASSES:
    with Server():
        curve_covers_every_material_and_an_unfinished_layer(glass)
with Server():
    every_layer_can_have_a_fresh_test_glass()
with Server():
    longest_trials_hold_nobody_up()
with Server():
    assert flood_of_trials(50) < 5
with Server():
    flood_of_trials(200)
with Server() as server:
    tables_fill_up()
    server.stop_cleanly()
