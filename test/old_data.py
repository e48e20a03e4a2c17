#!/usr/bin/env python3
# Recipes, a batch and a run in progress carry on from a data folder that was written before there
# were steps by thickness or counts of turns. The test runner sets PROGRAM and PORT.
import base64, lzma, os, socket, subprocess

PORT = int(os.environ["PORT"])

# That program was stopped partway through the second layer of the recipe "three".
OLD_FILES = {
    "state.0": """
        /Td6WFoAAATm1rRGAgAhARwAAAAQz1jM4AA/AAldAAUMVA6SZsAAAAAAAABfxZ0OPOatwAABJUBcJKm+H7bzfQEAAAAABFla
    """,
    "state.1": """
        /Td6WFoAAATm1rRGAgAhARwAAAAQz1jM4Q//CHVdAAVuMDMajV8oG9M7oCTY4VTz7ZXSbB+e41yOjNy8EzTu5QhRkt67FKtNkqIF
        +mqdLW2xkl1C427fD38aWLClbenz4QCLwf7F8bIAOlu4shhta0qaVfCA6Bl/FiRgvc6MytgnLZAqYcNenXLhyhnR60jRseJ4NwQb
        iV6EXzAQybVhkp9OJuFCKXlffxKpgPGAMweXQYD37C5dPuzlSCRzjmPWUNwUoDmwtQ65BCpa52rTms4aP/2h9czhBA3f/GO1+GmD
        NL90knS4X6Vj0RJ7zZJOlvX8jz0+f61ZgoAB7TemM9WzvvhjWLfmsAk87GSFlehjJfBR0fJCr1rAWgtGcMkyv8nzBY9TnwlMRQeg
        vteTpsHAWM/9DLv4OEmMQ40DgOiEyQrc0+TCZ5aYAfY2v8JrsuodfQergicaQKKPjuiUMvXWdZQkn3bYsbVqDw6N869QMY1FSBB+
        5bsGZXN04j339r1/CF1jBLyi4Vk+EiMO+8muwpG6Q63y3I5/rUelCjy36a0CFQV2KmGkmAEp3WCj4jfXDtG4VqRxadFccTviOlUR
        9uM4mUnLaEH+lEiGuOxlZHTAwvk/zGLvQcN5g9Z62oFuvA4IHWPwIGXcaKJxV3iGnhrZqXRF4ptxdafXEa6i1sGUwYoN0Xh3w0JF
        SvqFCvuOCrPQCoCKtjDD4B4+P8Zf2Px2PaRzcFofe5yyF4pNXVO90CYOF7oRNjInot493lqwqNy6wtmWO92Cf/stOXjUKdbs47Oa
        1NirC5gOBfEsGFXd8MeI77DYP0kUlJrXF+/dCCsyGEHce8TR9bII2/J2l13iMuCnJ8SJERvuUmXKvXj3LALlrreTJoEnH8Uo6M4q
        5bsp6xtu/4g2U/TcjBWcJ7h2vCe5URs0LYFkKu0XTnOXDBLr5f20iDWJAcjdMe++zFt3/M+VRp2VuBULaQWl0Q7giTxMrWYSO3/Z
        OT1rIM+YV3SkTgYA7U8UO0tTEugs5dkRpX4oAgjm7OLbHLjFOUVYG43Nic1/AHO/0hA17H2dpoHf5un4Zgjz9x+GXkC1KkvTvzo7
        HBAgnbvhPoElTtXv5mP4Te6VHsNY0o9OQu2bjOaEAx7jxF7O7iuocxAb6T3cTQ3fVh85Uv/CCDG8VPB0POht9UUNCni8E8xJ5a1i
        2rTOwLaRG1AUm8VWTDMiOJmIAQMyarf725SUUTHnm5+lft3BLBOwyS5ipRwdJBaDxra2vjaqPONUV37MhP+/4haqWGec3zKJdOGf
        VDEzc4gBN0+KRhOgiL+A7iUjb5iQUsqCTiRFvFEmms+PvRJykeb7N1VSpf4ZbW4A9WrcQn/5lQbSRTBAHfFQ36oTuAXzaw40OyUS
        gfNXjyPYsMRQM56zVFfZkdRc6NTjtFBSs0lli6EVg+XQEKnQ01LQOC3gx0NV1Fpf9awWwGv02DZg2dH8ZNge4M3fub3vyMDZfPZG
        rgIGq0K3NqCgp0/im3AbnuYey6c+0A2aav4a3pzMwv+l9+l5UogkpGm2IeGPek05DRkeGKFTa0tSD7NUvgejAy/DYIo1eDCx1HqA
        epQ/MF/HFkwAcsJprLfYoNZz1Oy7GtWbTnV5/OhK9iVzslGcXdsBghdIALBjdz412/AsuyVlYpXYOZOSSsNFKwo8Hw4xXi9ckxr2
        8DI0HdIUCkB1z7+/uH9jN7MnAcf6GDgzAcNhDeHt5PynrBirre2eYjHkkRK+YPE29cGzXqU8whro8WQ/Bap/Dl6yEeXhS1zW9iVH
        lD/0a5npTPzMAMmAO77t+Nwn7dKerBVVj3x/cY9TuQZy/6SpmaFNtoWjZj+o6dE5LioHGFM228c/FlwnPyJec3Wv0dMcLbLs2boy
        IQI9kRdYZ0SLs6YT+Sd6lkRuUNNum6p7BvU8nx/it/3SlzOlUu0MICGCve7LPaZiD6t3yXdyjzHlRkmZFeC3aJnxRxvMksLL5rnJ
        /+sE/pu+VMENXV2ztmRxsSb5HZ5SzWPLjx/A9Wzu6lWVkZ5dZgoYH3kIYx1y8R3Qjgiq/FuAcbvd9s31+eNJ0YMwQoGcRkqHZ1Sb
        2ZYyTFfJVTJUtUZcZIl9UD25vQEWuxYv/2KDJHPmsn2bMzFl7VLuldh5mdJMfKfRAP0LBOuQFQNtzEFJNcPUpTJmyr4JsLqulcZC
        FRzdpNOAnXc/SlaWg9KJNY0DK5xuZt+7rG8aX1Qp4JEz1om61zMXiAv9/nhYfW8UoUsA6md76INNpJLKz7vp8mYG49exlVe70oNC
        V/Hi8l8ENJT/ShGyELKGdktDu5g+4r3DzmDGYP3OvkXBczlRo7N3MM79UyxDlC98EMvm2Y3l0YWZZjGNucBIje738a661Ia7infm
        Susc5wV/yEt2PfqxXs7fDp65KDKKegr+9RJiLKvRb/Vu1asCChtYioPhsmJy5FoAlRzywaFus56KOeG6g6ldMCsE7gbdpo7UDyM7
        hFevnX9ZyRZdy7pV/bRqgbOa91LHIek9gBRSvrFC/DuaHnbt2dFKRO/nusxspti88m4Gmr9YS6dxXQs/Gk1kIY3SThxa9DHEg64T
        hx+4198mWxR2HXuYdqsHPxMap5uQo8bvp8AKRQg+fqsaQhxqf5opajaqu81bTw3STa9T9M+0wMliTE0TlvEjUYFGlHRrXxeDF7FQ
        IQxoMe7g4bQoIe+8r9d+5sw2ZH8bKJczKD7/ujc4LMyfS71Vm+wK1pqaXgV4rAEjTAoOk9b/VUHaiSSyJnzCLOnZoq8L4vzcHtqW
        ZTEkK+cnpFla+Mc1QhHVsQ4SwiL9Zc1TtNdV3fiZqA6aLaJIaMuHsY24XvO65pcpARMYyl9hEsCR4fYa2YrEXN0k22oDxyoFW4Kr
        V2fxMK7Y6rvsdzF4V51XIzjZyrWSAAAAAFRlvQBYChBTAAGREYCgBABWgaIYscRn+wIAAAAABFla
    """,
    "state.end": """
        /Td6WFoAAATm1rRGAgAhARwAAAAQz1jMAQAZCjgxNTk0MjAxNiA1OTQ1IDI3IDIgMzAxNAoAAACDq9Qv4TLrhQABMhogGJQwH7bz
        fQEAAAAABFla
    """,
}


def send(request):
    client.sendall(request.encode() + b"\n")
    return replies.readline().rstrip("\n")


def listing(request):
    return [replies.readline().rstrip("\n") for _ in range(int(send(request).split()[1]))]


os.mkdir("data", 0o700)
for name, packed in OLD_FILES.items():
    with open(f"data/{name}", "wb") as file:
        file.write(lzma.decompress(base64.b64decode(packed)))

command = [os.environ["PROGRAM"], "--port", str(PORT), "--speed", "1000"]
server = subprocess.Popen(command, stdout=subprocess.PIPE)
try:
    assert server.stdout.readline().startswith(b"listening"), "the server didn't start"
    client = socket.create_connection(("127.0.0.1", PORT), timeout=60)
    replies = client.makefile()

    assert listing("RECIPES") == ["every", "single", "three"]
    assert listing("RECIPE every") == ["tio2 450 rise 12.0000", "tio2 450 fall 12.0000", "mgf2 550 hand"]
    assert listing("LAYERS 1") == ["1 99.940 0.2141 signal mgf2 550 min"]

    assert send("WAIT").endswith(" shutter=closed glass=crown layers=3")
    first, *rest = listing("LAYERS")
    assert first == "1 100.061 1.2540 signal mgf2 550 min"
    assert [line.split(" ", 3)[3] for line in rest] == ["signal mgf2 550 max", "signal mgf2 550 min"]
    assert all(99 < float(line.split()[1]) < 100.5 for line in rest), rest
finally:
    server.kill()
