"""The Python side of old_mapping.stet. It turns a cut list into the old module's objects."""

import framemap
from stet import Retime, Source


def old_retime(retime):
    match retime:
        case Retime.speed(factor):
            return framemap.Speed(factor.numerator / factor.denominator)
        case Retime.reverse:
            return framemap.Reverse()
        case Retime.hold(at, extra):
            return framemap.Hold(at, extra)


def old_clip(event, shots, sequences):
    match event.source:
        case Source.shot(index):
            source = shots[index]
        case Source.sequence(index):
            source = sequences[index]
    start, end = event.trim or (0, None)
    return framemap.Clip(source, [old_retime(retime) for retime in event.retimes], start, end)


def old_sequence(events, shots, sequences):
    return framemap.Sequence([old_clip(event, shots, sequences) for event in events])


def render_lists(cuts, spare):
    shots = [framemap.Shot(shot.first, shot.last) for shot in cuts.shots]
    sequences = []
    for events in cuts.sequences:
        sequences.append(old_sequence(events, shots, sequences))

    wanted = framemap.render_list(old_sequence(cuts.final_cut, shots, sequences), spare)
    return [sorted(wanted.get(shot, ())) for shot in shots]
