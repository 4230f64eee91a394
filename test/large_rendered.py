#!/usr/bin/env python3
"""Runs the built program on large rendered lists."""

import os
import pathlib
import random
import subprocess
from time import monotonic


def run(command, lines, rendered):
    pathlib.Path("cut").write_text("\n".join(lines))
    pathlib.Path("rendered").write_text("\n".join(rendered))
    args = [os.environ["PROGRAM"], command, "cut", "--rendered", "rendered"]
    done = subprocess.run(args, capture_output=True, text=True)
    return done.returncode, done.stdout


def numbers(printed):
    """Counts out the ranges that end each line."""
    found = []
    for line in printed.splitlines():
        for written in line.split()[-1].split(","):
            ends, _, step = written.partition("x")
            first, _, last = ends.partition("-")
            found += range(int(first), int(last or first) + 1, int(step or 1))
    return found


def check_many_paths():
    """208,500 paths in no order, for 1,500 shots that each lack a frame, and last ten seconds."""
    shots = range(1_500)
    lines = ["rate 24", *(f"shot s{shot} 1001-1140" for shot in shots), "final"]
    lines += [f"clip s{shot} hold 00:00:05:00 for 100" for shot in shots]
    paths = [f"my show/s{shot}.{n}.exr" for shot in shots for n in range(1001, 1141) if n != 1003]
    random.seed(1)
    random.shuffle(paths)

    started = monotonic()
    assert run("list", lines, paths) == (0, "".join(f"s{shot} 1003\n" for shot in shots))
    assert run("compare", lines, paths)[1].startswith("never rendered, on screen: 1,500 frames\n")
    starts = [f"{shot // 360:02}:{shot // 6 % 60:02}:{shot % 6}0" for shot in shots]
    holes = "".join(f"{start}:02 {start}:03 s{shot} 1003\n" for shot, start in enumerate(starts))
    assert run("holes", lines, paths) == (1, holes)
    assert monotonic() - started < 15


def check_many_slashes():
    """200,000 deep paths for 2,000 shots whose names end one another, and two of a million folders."""
    names = ["e/" * depth + f"s{shot}" for shot in range(100) for depth in range(20)]
    deepest = "e/" * 1_000_000 + "s0"
    lines = [f"shot {name} 1-101" for name in [*names, deepest]]
    lines += ["final", *(f"clip {name}" for name in names)]
    paths = [f"my show/{'v/' * 20}{name}.{n}.exr" for name in names for n in range(1, 101)]
    paths += [f"e/{deepest}.1.exr", f"{deepest[2:]}.101.exr"]

    started = monotonic()
    assert run("list", lines, paths) == (0, "".join(f"{n} 101\n" for n in names if n != names[19]))
    assert run("compare", lines, paths)[1].endswith(f" {deepest} 1\nnot in any shot: 0 frames\n")
    assert monotonic() - started < 15


def check_many_retakes():
    """200,000 paths of one shot in no order, with 2,000 retakes among them, short and long."""
    frames = 200_000
    lines = ["rate 25", "shot a 0-999999999", "final", "clip a 00:00:00:00 02:13:20:00"]
    random.seed(2)
    jobs = [(f"my show/a.{n}.exr", n, n, 1) for n in range(frames)]
    for _ in range(2_000):
        first, step = random.randrange(frames), random.choice([1, 2, 7, 1_000])
        last = first + random.choice([0, 30, 5_000, 999_000_000])
        jobs.append((f"retake a {first}-{last}x{step}", first, last, step))
    random.shuffle(jobs)

    is_rendered = bytearray(frames)
    for line, first, last, step in jobs:
        named = slice(first, last + 1, step)
        is_rendered[named] = bytes([line.endswith(".exr")]) * len(range(frames)[named])
    lacking = [n for n in range(frames) if not is_rendered[n]]
    spare = list(range(frames, frames + 8))
    rendered = [line for line, *_ in jobs]

    started = monotonic()
    code, left = run("list", lines, rendered)
    assert (code, numbers(left)) == (0, lacking + spare)
    code, holes = run("holes", lines, rendered)
    assert (code, numbers(holes)) == (1, lacking)
    code, report = run("compare", lines, rendered)
    heading, missed, rest = report.split("\n", 2)
    assert (code, heading) == (1, f"never rendered, on screen: {len(lacking):,} frames")
    assert numbers(missed) == lacking
    assert rest.endswith("rendered needlessly: 0 frames\nnot in any shot: 0 frames\n")
    assert run("list", lines, [*rendered, left]) == (0, "")
    assert monotonic() - started < 20


def check_repeats_around_retakes():
    """Long ranges that are rendered and sent back again and again aren't counted out each time."""
    lines = ["shot a 1-200000", "final", "clip a"]
    rendered = ["a 1-200000", "retake a 1-200000"] * 2_000 + ["a 1-200000x2"] * 200_000
    started = monotonic()
    assert run("list", lines, rendered) == (0, "a 2-200000x2\n")
    assert run("compare", lines, rendered)[1].startswith("never rendered, on screen: 100,000 ")
    assert monotonic() - started < 15


def check_longest_rendered():
    """The longest cut, with the most strays, and a long range that's repeated 200,000 times."""
    lines = ["rate 24", "shot a 1-5184000", "final", "clip a"]
    rendered = ["a 1-5184000x2"] * 200_000 + ["b 1-5184000"]
    assert run("list", lines, rendered) == (0, "a 2-5184000x2\n")
    assert run("compare", lines, rendered) == (
        1,
        "never rendered, on screen: 2,592,000 frames\n  a 2-5184000x2\n"
        "never rendered, spare: 0 frames\nrendered needlessly: 0 frames\n"
        "not in any shot: 5,184,000 frames\n  b 1-5184000\n",
    )
    code, holes = run("holes", lines, rendered)
    assert (code, holes.count("\n")) == (1, 2_592_000)
    assert holes.endswith("\n59:59:59:23 60:00:00:00 a 5184000\n")
    assert run("list", lines, [*rendered, "a 0"]) == (2, "")


check_many_paths()
check_many_slashes()
check_many_retakes()
check_repeats_around_retakes()
check_longest_rendered()
