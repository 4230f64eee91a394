#!/usr/bin/env python3
"""Runs the built program on large rendered lists."""

import os
import pathlib
import random
import subprocess
from time import monotonic


def run(command, lines, rendered):
    pathlib.Path("cut").write_text("\n".join(lines))
    pathlib.Path("rendered").write_text("\n".join(rendered))
    args = [os.environ["PROGRAM"], command, "cut", "--rendered", "rendered"]
    done = subprocess.run(args, capture_output=True, text=True)
    return done.returncode, done.stdout


def check_many_paths():
    """208,500 paths in no order, for 1,500 shots that each lack a frame, and last ten seconds."""
    shots = range(1_500)
    lines = ["rate 24", *(f"shot s{shot} 1001-1140" for shot in shots), "final"]
    lines += [f"clip s{shot} hold 00:00:05:00 for 100" for shot in shots]
    paths = [f"my show/s{shot}.{n}.exr" for shot in shots for n in range(1001, 1141) if n != 1003]
    random.seed(1)
    random.shuffle(paths)

    started = monotonic()
    assert run("list", lines, paths) == (0, "".join(f"s{shot} 1003\n" for shot in shots))
    assert run("compare", lines, paths)[1].startswith("never rendered, on screen: 1,500 frames\n")
    starts = [f"{shot // 360:02}:{shot // 6 % 60:02}:{shot % 6}0" for shot in shots]
    holes = "".join(f"{start}:02 {start}:03 s{shot} 1003\n" for shot, start in enumerate(starts))
    assert run("holes", lines, paths) == (1, holes)
    assert monotonic() - started < 15


def check_longest_rendered():
    """The longest cut, with the most strays, and a long range that's repeated 200,000 times."""
    lines = ["rate 24", "shot a 1-5184000", "final", "clip a"]
    rendered = ["a 1-5184000x2"] * 200_000 + ["b 1-5184000"]
    assert run("list", lines, rendered) == (0, "a 2-5184000x2\n")
    assert run("compare", lines, rendered) == (
        1,
        "never rendered, on screen: 2,592,000 frames\n  a 2-5184000x2\n"
        "never rendered, spare: 0 frames\nrendered needlessly: 0 frames\n"
        "not in any shot: 5,184,000 frames\n  b 1-5184000\n",
    )
    code, holes = run("holes", lines, rendered)
    assert (code, holes.count("\n")) == (1, 2_592_000)
    assert holes.endswith("\n59:59:59:23 60:00:00:00 a 5184000\n")
    assert run("list", lines, [*rendered, "a 0"]) == (2, "")


check_many_paths()
check_longest_rendered()
