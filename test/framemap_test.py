#!/usr/bin/env python3
"""Tests the old Python module by itself, and pins the mistakes that its mapping has to keep."""

import pathlib
import sys
import unittest

sys.dont_write_bytecode = True
sys.path.insert(0, str(pathlib.Path(__file__).resolve().parent.parent / "legacy"))

from framemap import Clip, Hold, Reverse, Sequence, Shot, Speed, read_timecode, render_list, trace


def shown(length, *retimes):
    final = Sequence([Clip(Shot(0, length - 1), retimes)])
    return [trace(final, frame)[1] for frame in range(final.length)]


class Timecodes(unittest.TestCase):
    def test_known_values(self):
        self.assertEqual(read_timecode("01:02:03:04", "24"), 89_356)
        self.assertEqual(read_timecode("01:00:00:00", "29.97"), 108_000)
        self.assertEqual(read_timecode("01:00:00;00", "29.97"), 107_892)
        self.assertEqual(read_timecode("01:00:00;00", "59.94"), 215_784)

    def test_drop_frame_labels_count_each_frame_once(self):
        counted = [
            read_timecode(f"00:{minute:02}:{second:02};{frame:02}", "29.97")
            for minute in range(21)
            for second in range(60)
            for frame in range(2 if second == 0 and minute % 10 else 0, 30)
        ]
        self.assertEqual(counted, list(range(len(counted))))

    def test_refusals(self):
        for text in ["", "1:00:00:00", "24:00:00:00", "00:60:00:00", "00:00:00:30", "00:01:00;01"]:
            self.assertRaises(ValueError, read_timecode, text, "29.97")
        self.assertRaises(ValueError, read_timecode, "00:00:00;00", "24")


class Mapping(unittest.TestCase):
    def test_each_retime(self):
        self.assertEqual(shown(5, Speed(2.0)), [0, 2, 4])
        self.assertEqual(shown(3, Reverse()), [2, 1, 0])
        self.assertEqual(shown(3, Hold(1, 2)), [0, 1, 1, 1, 2])

    def test_rounding_at_every_step_loses_frames(self):
        self.assertEqual(shown(6, Speed(2.0), Speed(0.5)), [0, 0, 2, 2, 4, 4])

    def test_floating_point_falls_short_of_frame_63(self):
        self.assertEqual(shown(100, Speed(1.4))[45], 62)

    def test_spare_frames_stop_at_the_ends_of_the_shot(self):
        shot = Shot(1, 20)
        final = Sequence([Clip(shot, [Speed(2.0)], start=1, end=6)])
        self.assertEqual(render_list(final, 2), {shot: {1, 2, 4, 6, 7, 8}})


unittest.main()
