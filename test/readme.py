#!/usr/bin/env python3
# Runs README.md's first session, its `say` and its examples in bash, against the built server.
import pathlib, re, subprocess, textwrap
from harness import PORT, Client, Server

README = (pathlib.Path(__file__).parent.parent / "README.md").read_text()
SAY = textwrap.dedent(re.search(r"^    say\(\) \{(.*\}|(\n.*)+?\n    \})$", README, re.M)[0]).replace("7000", str(PORT))
EXAMPLES = [textwrap.dedent(block) for block in re.findall(r"^    say .*(?:\n    .*)*", README, re.M)]


def bash(script, *arguments):
    """Returns whether the script succeeded, and the lines that it printed."""
    command = ["bash", "-c", f"{SAY}\n{script}", "bash", *arguments]
    done = subprocess.run(command, stdout=subprocess.PIPE, text=True, timeout=120)
    return done.returncode == 0, done.stdout.splitlines()


def say(*lines):
    return bash('say "$@"', *lines)


def the_first_session_goes_as_shown():
    shown = textwrap.dedent(re.search(r"^    > .*(\n    .*)*", README, re.M)[0])
    with Server(speed=100):
        engineer, session = Client(), []
        for request in re.findall(r"^> (.*)", shown, re.M):
            reply = engineer.send(request)
            count = re.match(r"OK (\d+)", reply)
            session += [f"> {request}", reply] + [engineer.read() for _ in range(int(count[1]) if count else 0)]

    pattern = ".*".join(re.escape(part) for part in shown.split("…"))
    assert re.fullmatch(pattern, "\n".join(session), re.S), session


def a_mistyped_recipe_does_not_run_the_old_one():
    with Server():
        assert say("RECIPE a mgf2 thickness 300")[0]
        succeeded, printed = say("RECIPE a mgf2 thickness 100,", "LOAD crown", "RUN a")
        assert not succeeded and len(printed) == 1 and printed[0].startswith("ERR arguments "), printed
        assert say("LAYERS")[1][0].startswith("ERR empty ")


def nothing_is_sent_after_a_refusal():
    # Each kind of reply comes before each kind of refusal, and has this many lines.
    accepted = [
        ([], 0), (["STATUS"], 1), (["BATCHES"], 1), (["TRY CURVE a crown"], 42), (["LOAD crown", "UNLOAD"], 43),
        (["", " ", "WAIT"], 1), (["STATUS\nSTATUS"], 2), (["RECIPE a"], 2),
    ]
    refused = {
        "END": "empty", "LOAD jade": "bad_glass", "TRY LAYERS a silica": "flat", "HELLO": "unknown",
        "a" * 5000: "too_long",
    }
    with Server():
        assert say("RECIPE a sio2 550 min")[0]
        for before, count in accepted:
            for line, reason in refused.items():
                succeeded, printed = say(*before, line, "DELETE RECIPE a")
                assert not succeeded and len(printed) == count + 1, (before, reason, printed)
                assert printed[-1].startswith(f"ERR {reason} "), printed

        succeeded, printed = say("PUMP", "WATCH", "END", "DELETE RECIPE a")
        assert not succeeded and printed[-2].startswith("OK valve=pumping ") and printed[-1].startswith("ERR empty ")
        assert say("RECIPES") == (True, ["OK 1", "a"])

        # A line that gets no reply is a failure too, as it is below with no server.
        assert say("QUIT", "STATUS") == (False, ["OK"])

    assert bash("say STATUS 2>/dev/null || echo failed") == (True, ["failed"])


def no_example_goes_on_after_a_say_that_failed():
    for example in EXAMPLES:
        assert bash(f"say() {{ echo refused; false; }}\n{example}") == (False, ["refused"]), example


def the_examples_run_to_their_ends():
    broadband, by_hand, trial, design, mirror = EXAMPLES
    shown = textwrap.dedent(re.search(r"^    OK 4$(\n    .*)*", README, re.M)[0])

    # The vacuum has to be lost before the layer ends, so that example runs at README.md's own speed.
    sessions = [([broadband], 3, 1000), ([by_hand], 1, 100), ([trial, design], 4, 1000), ([mirror], 30, 1000)]
    for examples, layers, speed in sessions:
        with Server(speed):
            for example in examples:
                succeeded, printed = bash(example)
                assert succeeded and not any(line.startswith("ERR") for line in printed), printed
                assert example != trial or shown in "\n".join(printed), printed

            assert printed[-42] == "OK 41 batch=1" and printed[-1].startswith("780 "), printed
            assert say("LAYERS 1")[1][0] == f"OK {layers}"


the_first_session_goes_as_shown()
nothing_is_sent_after_a_refusal()
no_example_goes_on_after_a_say_that_failed()
a_mistyped_recipe_does_not_run_the_old_one()
the_examples_run_to_their_ends()
