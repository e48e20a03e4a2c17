#!/usr/bin/env python3
# Recipes, a batch and a run in progress carry on from the data folders that earlier versions wrote.
import base64, contextlib, lzma, os
from harness import Client, Server

# This is from before there were steps by thickness or counts of turns. That program was stopped
# partway through the second layer of the recipe "three".
BEFORE_THICKNESS = {
    "state.0": """
        /Td6WFoAAATm1rRGAgAhARwAAAAQz1jM4AA/AAldAAUMVA6SZsAAAAAAAABfxZ0OPOatwAABJUBcJKm+H7bzfQEAAAAABFla
    """,
    "state.1": """
        /Td6WFoAAATm1rRGAgAhARwAAAAQz1jM4Q//CHVdAAVuMDMajV8oG9M7oCTY4VTz7ZXSbB+e41yOjNy8EzTu5QhRkt67FKtNkqIF
        +mqdLW2xkl1C427fD38aWLClbenz4QCLwf7F8bIAOlu4shhta0qaVfCA6Bl/FiRgvc6MytgnLZAqYcNenXLhyhnR60jRseJ4NwQb
        iV6EXzAQybVhkp9OJuFCKXlffxKpgPGAMweXQYD37C5dPuzlSCRzjmPWUNwUoDmwtQ65BCpa52rTms4aP/2h9czhBA3f/GO1+GmD
        NL90knS4X6Vj0RJ7zZJOlvX8jz0+f61ZgoAB7TemM9WzvvhjWLfmsAk87GSFlehjJfBR0fJCr1rAWgtGcMkyv8nzBY9TnwlMRQeg
        vteTpsHAWM/9DLv4OEmMQ40DgOiEyQrc0+TCZ5aYAfY2v8JrsuodfQergicaQKKPjuiUMvXWdZQkn3bYsbVqDw6N869QMY1FSBB+
        5bsGZXN04j339r1/CF1jBLyi4Vk+EiMO+8muwpG6Q63y3I5/rUelCjy36a0CFQV2KmGkmAEp3WCj4jfXDtG4VqRxadFccTviOlUR
        9uM4mUnLaEH+lEiGuOxlZHTAwvk/zGLvQcN5g9Z62oFuvA4IHWPwIGXcaKJxV3iGnhrZqXRF4ptxdafXEa6i1sGUwYoN0Xh3w0JF
        SvqFCvuOCrPQCoCKtjDD4B4+P8Zf2Px2PaRzcFofe5yyF4pNXVO90CYOF7oRNjInot493lqwqNy6wtmWO92Cf/stOXjUKdbs47Oa
        1NirC5gOBfEsGFXd8MeI77DYP0kUlJrXF+/dCCsyGEHce8TR9bII2/J2l13iMuCnJ8SJERvuUmXKvXj3LALlrreTJoEnH8Uo6M4q
        5bsp6xtu/4g2U/TcjBWcJ7h2vCe5URs0LYFkKu0XTnOXDBLr5f20iDWJAcjdMe++zFt3/M+VRp2VuBULaQWl0Q7giTxMrWYSO3/Z
        OT1rIM+YV3SkTgYA7U8UO0tTEugs5dkRpX4oAgjm7OLbHLjFOUVYG43Nic1/AHO/0hA17H2dpoHf5un4Zgjz9x+GXkC1KkvTvzo7
        HBAgnbvhPoElTtXv5mP4Te6VHsNY0o9OQu2bjOaEAx7jxF7O7iuocxAb6T3cTQ3fVh85Uv/CCDG8VPB0POht9UUNCni8E8xJ5a1i
        2rTOwLaRG1AUm8VWTDMiOJmIAQMyarf725SUUTHnm5+lft3BLBOwyS5ipRwdJBaDxra2vjaqPONUV37MhP+/4haqWGec3zKJdOGf
        VDEzc4gBN0+KRhOgiL+A7iUjb5iQUsqCTiRFvFEmms+PvRJykeb7N1VSpf4ZbW4A9WrcQn/5lQbSRTBAHfFQ36oTuAXzaw40OyUS
        gfNXjyPYsMRQM56zVFfZkdRc6NTjtFBSs0lli6EVg+XQEKnQ01LQOC3gx0NV1Fpf9awWwGv02DZg2dH8ZNge4M3fub3vyMDZfPZG
        rgIGq0K3NqCgp0/im3AbnuYey6c+0A2aav4a3pzMwv+l9+l5UogkpGm2IeGPek05DRkeGKFTa0tSD7NUvgejAy/DYIo1eDCx1HqA
        epQ/MF/HFkwAcsJprLfYoNZz1Oy7GtWbTnV5/OhK9iVzslGcXdsBghdIALBjdz412/AsuyVlYpXYOZOSSsNFKwo8Hw4xXi9ckxr2
        8DI0HdIUCkB1z7+/uH9jN7MnAcf6GDgzAcNhDeHt5PynrBirre2eYjHkkRK+YPE29cGzXqU8whro8WQ/Bap/Dl6yEeXhS1zW9iVH
        lD/0a5npTPzMAMmAO77t+Nwn7dKerBVVj3x/cY9TuQZy/6SpmaFNtoWjZj+o6dE5LioHGFM228c/FlwnPyJec3Wv0dMcLbLs2boy
        IQI9kRdYZ0SLs6YT+Sd6lkRuUNNum6p7BvU8nx/it/3SlzOlUu0MICGCve7LPaZiD6t3yXdyjzHlRkmZFeC3aJnxRxvMksLL5rnJ
        /+sE/pu+VMENXV2ztmRxsSb5HZ5SzWPLjx/A9Wzu6lWVkZ5dZgoYH3kIYx1y8R3Qjgiq/FuAcbvd9s31+eNJ0YMwQoGcRkqHZ1Sb
        2ZYyTFfJVTJUtUZcZIl9UD25vQEWuxYv/2KDJHPmsn2bMzFl7VLuldh5mdJMfKfRAP0LBOuQFQNtzEFJNcPUpTJmyr4JsLqulcZC
        FRzdpNOAnXc/SlaWg9KJNY0DK5xuZt+7rG8aX1Qp4JEz1om61zMXiAv9/nhYfW8UoUsA6md76INNpJLKz7vp8mYG49exlVe70oNC
        V/Hi8l8ENJT/ShGyELKGdktDu5g+4r3DzmDGYP3OvkXBczlRo7N3MM79UyxDlC98EMvm2Y3l0YWZZjGNucBIje738a661Ia7infm
        Susc5wV/yEt2PfqxXs7fDp65KDKKegr+9RJiLKvRb/Vu1asCChtYioPhsmJy5FoAlRzywaFus56KOeG6g6ldMCsE7gbdpo7UDyM7
        hFevnX9ZyRZdy7pV/bRqgbOa91LHIek9gBRSvrFC/DuaHnbt2dFKRO/nusxspti88m4Gmr9YS6dxXQs/Gk1kIY3SThxa9DHEg64T
        hx+4198mWxR2HXuYdqsHPxMap5uQo8bvp8AKRQg+fqsaQhxqf5opajaqu81bTw3STa9T9M+0wMliTE0TlvEjUYFGlHRrXxeDF7FQ
        IQxoMe7g4bQoIe+8r9d+5sw2ZH8bKJczKD7/ujc4LMyfS71Vm+wK1pqaXgV4rAEjTAoOk9b/VUHaiSSyJnzCLOnZoq8L4vzcHtqW
        ZTEkK+cnpFla+Mc1QhHVsQ4SwiL9Zc1TtNdV3fiZqA6aLaJIaMuHsY24XvO65pcpARMYyl9hEsCR4fYa2YrEXN0k22oDxyoFW4Kr
        V2fxMK7Y6rvsdzF4V51XIzjZyrWSAAAAAFRlvQBYChBTAAGREYCgBABWgaIYscRn+wIAAAAABFla
    """,
    "state.end": """
        /Td6WFoAAATm1rRGAgAhARwAAAAQz1jMAQAZCjgxNTk0MjAxNiA1OTQ1IDI3IDIgMzAxNAoAAACDq9Qv4TLrhQABMhogGJQwH7bz
        fQEAAAAABFla
    """,
}

# This is from before there was SWAP. Its run was stuck at the second step of the recipe "low".
BEFORE_SWAP = {
    "state.0": """
        /Td6WFoAAATm1rRGAgAhARYAAAB0L+Wj4AA/AAldAAUMVA6SZsAAAAAAAABfxZ0OPOatwAABJUBcJKm+H7bzfQEAAAAABFla
    """,
    "state.1": """
        /Td6WFoAAATm1rRGAgAhARYAAAB0L+Wj4Q//CSBdAAVuMjfREtgoUKbBa8hQ2fZPSqXnAqX+fXVOgqjkkvWxn5HghsKNefzucYKt
        AUJBVTjyk5Bj5wSkfPjgRedEK9w4SuebD5K5jNhxoFNSLG3b2zhHZKd7tnRF0aQhoBk716eeCpDQ5HLlu6/CUVU8A5aw2PU2LGRy
        Y2uJ38CLeO9fZujdqM4TLNuRQLppbw5JbaDalLWi50Smm6OMaHKTPIcmP5uIkVmLrkTEGAJ1I7aOh294pQF4mLAAyPpjOZXdRAgI
        GEwpEJ3ajOml6K590PJ2IJxKI5TMRR/AGyV9NtHxB65C1wcXd9nThF4CEBD+Zj6Sl0Gz1VeEVx9Jq54cPxqwKffAugWR4yFR7inR
        sENcEBd4r8h3InRZLxciT7owUy4tGBZTyUIMJFQzrd0ZXae/Ouo5TWenAG5zY1JGIZbBU7ihMkYWSC57137IuvGu+gsbBoh5J+8D
        OQ4vE8f1QjxCggqRjzd3CvlGctOQnRk4kJX0hPMzh2dWHCuePGLx/p3OWyRvKTIpu6mc+FbJmbe9VDmJS6GJbm8eWpArsxde18oN
        KzJ3k/HqvMqpPRDaOWFHamGW8i5xudGI/uMYTjwIwAGbtPAUCaKZCj57uivL08UtguOJLQSHWpZUaSPm++NH9lxp4uD3rfg+QWAW
        g5x0rZWe6elXpzOnBcD7ZhjlFmLIXbH0vjFWTZ/h+H8JmCNv0XbGrLyJjpArkWzLUVu+6K/twck5OQOttUBZJyR8yAWLzgkLK7mg
        X+EJgEakYKEB+rD7p+xKW61blIpNUSvMtt3sjYZavR/OBF6HCNbzkjC8ubuy1XCCmzhRXahOCHeqg0pab0PE2z70KElwXzn+032k
        eBEl4iBNb6s+xtxP/9PPyN/VjhidzTANA5RdI/T1kNqlohR4FNoo6LCRmZFab7fKmfbRmgOxRm4mMg9N2jATwEL37ac8owCAK8m6
        sBdDChVGtebQXuMd1GWOtn3+dfxJ8dk6kafELfVkD3WGp+eJOW1R+a3QDX26XYcmOwu6FZ/fRWoO1nMQ8TxBGwK91/iDxyY9PLz6
        Ve1NpIBnc09L5PzSE6qzhEGDBGINAxWREH/QF/5TzH5Yac409Rqql0PlTSl9e16Y41yz7twNoD0qeHJo4nO22J5we728y2/z3xJa
        oC2R0kpO7lI02vlapeIM95awNR6xV3w8mDRIcsX6+YHDgOInX0bsupEyFVn32ddWT+o9M3853k+2de/9b+dLBk6CcBp9HyLEUcYT
        x7fBOJjn6b32rZS8qPcttgOkCTBxilyD6mfWPAikXahgzwdCvdwwFfWeg6pwYDmIJJHwFVbyrUf9+5ei8NcgKRBvNPR/ICuMmYPu
        8UvCJvxLrkmndOBtGNa3LCatspL2nYtVN9gZfmyvW0nX0MgdciG1dv6+TZf0IntwphWt6N/DdcKSoXHlTIpEnC2bSm7fFJFA3zVi
        jptIn4R1kjF5DstuCzO0GgSp1STZTwzBF4M0rYELRWRxbXZcPA82QcFfmsthsUPCSaHKz9t49neAqJBO1pEpD2ViV2zm5ILwsjc7
        Wnv50ELDDqX/IVvVLKj3qwH8mz80t4rWaq80g3WRa0dbKryoMhuDSru5ElofVxWN+WiQVeYqpbPQN9NGDDHrG0Me2kroAZeNmzAp
        DV/ZwFhtL6rwHpmHZw8uX83fJ+5KEvB2CVeXASqQQDdPhCe4sGlb7YucNY0LswzL6JXvGrDNEoEnikwS5fjILlU5Xf5q6L8wC4Dq
        DU5h9W1FcF0SVpBieSlTm5Wx/EoTdB7/bi5Zvgq68rNdIKZY2m0K7f7ce/XKl3yHdY7EHgOhE/NX9b5yYZ8KR6+u1BI53dNYbWdN
        u1UhTCVP96B5b6l6vMwmEZTGXZrIoe4Moo1ad89KwJBzodKv+3gXWa38bJ/msV6Fm7FwCN1ezHQKNv4XcwABiZHFtdkH74u8d9rL
        oSo0goyAaXwUGsbvkNU8tWdnGLO5QZdQg6mXbMCiPHb1py0Qxd4ZXXTvJf9xnl7viUQbXWldc0AyxdMGYzjIWbK44sPxy8kTT09p
        tmVERsa+E8hhfvdsqKNEtN5orUSWZVy+J9XKPhAKfQKwIqhQMLBrd3qo3uVyJBSLLFNvCDugTfyob58hSEhFUvLhCxb3xQPaW/S3
        xGcvNpbnSXp3qx/8PWaDS8z/YF/q4rnyO3X164xYOZj+yqJDHe0b60Z+zQmbS3bRZalnQz0WWRcTFzd+QzooKSYMrEeCntD19Fr+
        aVBp/pIoaBFrrVbWFHeapYZDt9uXUgVCkgdZ93PQ+Q0Iq/enh0eSqLR1pXikoU7OYgBMMzPlH+G/BplrPt2rRWHiRa/wtOgDpcAU
        lNmADbKj4NxSUxqPwF/siim+eBPMVqABbSvRFde1gGdJjwRKKKudpUGO3G7tom+YekP7C1arq8gSog/v2AdgzzdFZc95Voaw0/HK
        9+BsA1/xds1k+dUTYUNE1lb6rml7CDiQ2suVbIYcDK7fqRS78KG3S8RKntK9kpEyuxDKOncBCzNGNAou56+/TW048lWOHcRsImDO
        RTkbEgW24Gg/vSaD/wnHvRwk3sXXGF9z33zqbGzfFtMWX3Irjij4z5o1Bu7VZNhcwpBJc8XozO6NTc9QyhfDKCxHQiV8Al1Gjpjl
        eKFb74sxzzPkh/+HmsnGq+cH/2djZmOmRkzrFr3uUfB7QcUVnRVhUQvFQbUzA7anyZEKQSF5Ww0kTwsXgiXPL8Wr+Q4HeCW7v++I
        OeqtnEAqp7BfYfVKTOgQBSLX9Uo0sLefLvqZOSHVHfLIgmpsiBc7YDFtkg4Q/uEbBLWt3Je+lSLV9iSOsctRXpr8DRLFbRzXzXTk
        2X/8DI8xSp5L7Y9TgkJ4LVWFIRA5Z5F9kcCu5GQ++yR8r7nGGf6FWh8hyzrPThi9rvo3+B7hA2aikRb4eBDrwhVDobzIKjaihNNl
        pEXoYoNYapk+ZhmpjwjWzD+Qrx7FnBtunXncmYvDW7bjKQphJYBAxwvfiadGCdqdtIiSNSiX1ivkhAzUCmbFSjbmDtksHmuzglDA
        +KFMY+n+EazgSw+34zGCneLRnczBtaPHEMyY+3RgY+E076DymHoffbYeAAXKRWV3KWWhAAG8EoCgBABu7TDkscRn+wIAAAAABFla
    """,
    "state.end": """
        /Td6WFoAAATm1rRGAgAhARYAAAB0L+WjAQAZCjgyODQ2NzgyOSA2MTQyIDIyIDIgMzUwMwoAAACbwPMDZeGuJgABMhogGJQwH7bz
        fQEAAAAABFla
    """,
}


@contextlib.contextmanager
def server_on(folder, files):
    """Runs the server on these files, and gives the engineer's connection."""
    os.mkdir(folder, 0o700)
    for name, packed in files.items():
        with open(f"{folder}/{name}", "wb") as file:
            file.write(lzma.decompress(base64.b64decode(packed)))

    with Server(data=folder):
        yield Client()


with server_on("before-thickness", BEFORE_THICKNESS) as engineer:
    assert engineer.listing("RECIPES") == ["every", "single", "three"]
    assert engineer.listing("RECIPE every") == ["tio2 450 rise 12.0000", "tio2 450 fall 12.0000", "mgf2 550 hand"]
    assert engineer.listing("LAYERS 1") == ["1 99.940 0.2141 signal mgf2 550 min"]

    assert engineer.send("WAIT").endswith(" shutter=closed glass=crown layers=3")
    first, *rest = engineer.listing("LAYERS")
    assert first == "1 100.061 1.2540 signal mgf2 550 min"
    assert [line.split(" ", 3)[3] for line in rest] == ["signal mgf2 550 max", "signal mgf2 550 min"]
    assert all(99 < float(line.split()[1]) < 100.5 for line in rest), rest

with server_on("before-swap", BEFORE_SWAP) as engineer:
    assert engineer.listing("LAYERS 1") == ["1 100.055 3.7282 signal mgf2 380 rise 3.7184 for 100.000"]
    assert engineer.send("STATUS").endswith(" glass=crown layers=1 recipe=low done=1/2 run=stuck:unreachable")

    assert engineer.send("SWAP flint") == "OK" and engineer.send("RESUME") == "OK"
    assert engineer.send("WAIT").endswith(" glass=crown test=flint layers=2")
    first, second = engineer.listing("LAYERS")
    assert first == "1 5.010 6.5055 signal tio2 380 rise 6.4975 for 5.000"
    assert second.endswith(" signal mgf2 550 fall 0.5000 on flint"), second
