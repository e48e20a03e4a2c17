#!/usr/bin/env python3
# Runs README.md's `say` in bash, against the built server. The test runner sets PROGRAM and PORT.
import contextlib, os, pathlib, re, subprocess, tempfile, textwrap

PORT = os.environ["PORT"]
README = (pathlib.Path(__file__).parent.parent / "README.md").read_text()
SAY = textwrap.dedent(re.search(r"^    say\(\) \{(.*\}|(\n.*)+?\n    \})$", README, re.M)[0]).replace("7000", PORT)


@contextlib.contextmanager
def fresh_chamber(speed=1000):
    with tempfile.TemporaryDirectory(dir=".") as data:
        command = [os.environ["PROGRAM"], "--port", PORT, "--data", data, "--speed", str(speed)]
        server = subprocess.Popen(command, stdout=subprocess.PIPE)
        try:
            assert server.stdout.readline().startswith(b"listening"), "the server didn't start"
            yield
        finally:
            server.kill()
            server.wait()


def bash(script, *arguments):
    """Returns whether the script succeeded, and the lines that it printed."""
    command = ["bash", "-c", f"{SAY}\n{script}", "bash", *arguments]
    done = subprocess.run(command, stdout=subprocess.PIPE, text=True, timeout=120)
    return done.returncode == 0, done.stdout.splitlines()


def say(*lines):
    return bash('say "$@"', *lines)


def a_mistyped_recipe_does_not_run_the_old_one():
    with fresh_chamber():
        assert say("RECIPE a mgf2 thickness 300")[0]
        succeeded, printed = say("RECIPE a mgf2 thickness 100,", "LOAD crown", "RUN a")
        assert not succeeded and len(printed) == 1 and printed[0].startswith("ERR arguments "), printed
        assert say("LAYERS")[1][0].startswith("ERR empty ")


a_mistyped_recipe_does_not_run_the_old_one()
