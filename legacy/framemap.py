"""The pipeline's older module, which reads timecodes and works out render lists.

Its timecode reader is still in use. Its mapping works in floating point and rounds to a whole frame
after every retime. That's kept just as it is, mistakes included, to show what used to be rendered.
"""

import bisect
import itertools
import math
import re

# For each rate: the frames in a timecode's second, and the labels that drop-frame skips in a minute.
RATES = {
    "23.976": (24, 0),
    "24": (24, 0),
    "25": (25, 0),
    "29.97": (30, 2),
    "30": (30, 0),
    "48": (48, 0),
    "50": (50, 0),
    "59.94": (60, 4),
    "60": (60, 0),
}

TIMECODE = re.compile(r"(\d\d):(\d\d):(\d\d)([:;])(\d\d)", re.ASCII)

# Timecodes run out after a day, which is this many frames at the fastest rate.
MAX_FRAMES = 24 * 60 * 60 * 60


def read_timecode(text, rate):
    """Returns how many frames after 00:00:00:00 a timecode is. HH:MM:SS;FF is drop-frame."""
    per_second, dropped = RATES[rate]
    match = TIMECODE.fullmatch(text)
    if not match:
        raise ValueError("expected HH:MM:SS:FF")

    hours, minutes, seconds, frames = map(int, match.group(1, 2, 3, 5))
    if hours > 23 or minutes > 59 or seconds > 59:
        raise ValueError("there's no such time of day")
    if frames >= per_second:
        raise ValueError(f"frames go up to {per_second - 1} at rate {rate}")

    all_minutes = hours * 60 + minutes
    labels = (all_minutes * 60 + seconds) * per_second + frames
    if match.group(4) == ":":
        return labels

    if not dropped:
        raise ValueError(f"rate {rate} has no drop-frame timecodes")
    if minutes % 10 != 0 and seconds == 0 and frames < dropped:
        raise ValueError("drop-frame counting skips it")
    return labels - dropped * (all_minutes - all_minutes // 10)


class Speed:
    def __init__(self, factor):
        self.factor = factor

    def new_length(self, length):
        return math.ceil(length / self.factor)

    def source_frame(self, frame, length):
        return min(int(frame * self.factor), length - 1)


class Reverse:
    def new_length(self, length):
        return length

    def source_frame(self, frame, length):
        return length - 1 - frame


class Hold:
    def __init__(self, at, extra):
        self.at, self.extra = at, extra

    def new_length(self, length):
        return length + self.extra

    def source_frame(self, frame, length):
        at = min(self.at, length - 1)
        return frame if frame < at else max(frame - self.extra, at)


class Shot:
    def __init__(self, first, last):
        self.first, self.last = first, last
        self.length = last - first + 1


class Clip:
    """A shot or a sequence from `start` up to `end`, with each retime applied in turn."""

    def __init__(self, source, retimes=(), start=0, end=None):
        self.source, self.start = source, start
        self.length = (source.length if end is None else end) - start
        self.steps = []
        for retime in retimes:
            self.steps.append((retime, self.length))
            self.length = retime.new_length(self.length)

    def source_frame(self, frame):
        for retime, length in reversed(self.steps):
            frame = retime.source_frame(frame, length)
        return min(self.start + frame, self.source.length - 1)


class Sequence:
    def __init__(self, clips):
        self.clips = clips
        *self.starts, self.length = itertools.accumulate((clip.length for clip in clips), initial=0)


def trace(source, frame):
    """Returns the clips that a sequence's frame comes through, outermost first, and its shot's frame."""
    clips = []
    while isinstance(source, Sequence):
        index = bisect.bisect_right(source.starts, frame) - 1
        clip = source.clips[index]
        clips.append(clip)
        source, frame = clip.source, clip.source_frame(frame - source.starts[index])
    return clips, source.first + frame


def render_list(final, spare):
    """Returns the set of frames to render for each Shot, with `spare` more at each cut."""
    if final.length > MAX_FRAMES:
        raise ValueError(f"it makes the final cut longer than {MAX_FRAMES:,} frames")

    wanted = {}
    traces = (trace(final, frame) for frame in range(final.length))
    for clips, between_cuts in itertools.groupby(traces, key=lambda traced: traced[0]):
        shot = clips[-1].source
        shown = [frame for _, frame in between_cuts]
        low, high = min(shown), max(shown)
        before = range(max(low - spare, shot.first), low)
        after = range(high + 1, min(high + spare, shot.last) + 1)
        wanted.setdefault(shot, set()).update(before, shown, after)
    return wanted
