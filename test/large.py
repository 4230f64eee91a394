#!/usr/bin/env python3
"""Runs the built program on a feature film, checked by Python's fractions, and on huge cuts."""

import math
import os
import pathlib
import random
import subprocess
from fractions import Fraction


def run(command, lines):
    pathlib.Path("cut").write_text("\n".join(lines))
    done = subprocess.run([os.environ["PROGRAM"], command, "cut"], capture_output=True, text=True)
    return done.returncode, done.stdout


def check_feature():
    """A reel of 3,000 shots at different speeds, which is sped up and reversed twice as a whole."""
    random.seed(1)
    speeds = [Fraction(random.randint(5_000, 20_000), 10_000) for _ in range(3_000)]
    lines = [f"shot s{shot} 1001-1072" for shot in range(len(speeds))]
    lines += ["sequence reel", *(f"clip s{shot} speed {speed}" for shot, speed in enumerate(speeds))]
    lines += ["sequence backward", "clip reel reverse speed 25/24", "final", "clip backward reverse"]

    expected, time = [], Fraction(0)
    for shot, speed in enumerate(speeds):
        while (frame := math.floor(time * speed)) < 72:
            expected.append(f"{len(expected)} s{shot} {1001 + frame}\n")
            time += Fraction(25, 24)
        time -= 72 / speed
    assert run("frames", lines) == (0, "".join(expected))


def check_longest():
    lines = ["shot a 1-5184000", "final", "clip a speed 2 speed 1/2"]
    assert run("list", lines) == (0, "a 1-5184000\n")
    assert run("compare", lines) == (
        1,
        "never rendered, on screen: 2,591,999 frames\n  a 2-5183998x2\n"
        "never rendered, spare: 0 frames\nrendered needlessly: 0 frames\n",
    )
    assert run("list", [*lines, "clip a speed 5184000/1"]) == (2, "")


def check_many_reverses():
    lines = ["shot a 1-3", "final", "clip a" + " reverse" * 200_000]
    assert run("frames", lines) == (0, "0 a 1\n1 a 2\n2 a 3\n")


def check_deepest():
    """Each way of nesting, too deep for a recursion. None changes the first three frames."""
    depth, trim = 300_000, "00:00:00:00 00:00:00:03"
    for step in [trim, "speed 1", "reverse", "hold 00:00:00:02 for 1", "\nclip s0"]:
        lines = ["rate 24", "shot s0 1-3"]
        lines += [f"sequence s{level + 1}\nclip s{level} {step}" for level in range(depth)]
        lines += ["final", f"clip s{depth} {trim}"]
        assert run("frames", lines) == (0, "0 s0 1\n1 s0 2\n2 s0 3\n"), step
    assert run("compare", lines)[0] == 0


check_deepest()
check_many_reverses()
check_feature()
check_longest()
