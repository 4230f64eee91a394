"""The Python side of timecode.stet."""

import framemap
from stet import InvalidTimecode


def rates():
    return list(framemap.RATES)


def counting(rate):
    return framemap.RATES[rate]


def frames(timecode, rate):
    try:
        return framemap.read_timecode(timecode, rate)
    except ValueError as error:
        raise InvalidTimecode(str(error))
