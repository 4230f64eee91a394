import ./parser
import ./timecode { Timecodes }
import ./writer { Rate, Style }

fn timeline_of(text: Str) -> Timeline {
  parser.parse(text + "\nclip a").timeline else panic("it has a rate")
}

test "hours count on past 23" {
  expect timeline_of("rate 25\nshot a 1-9\nfinal at 23:59:59:22").timecode(5) == "24:00:00:02"
  expect timeline_of("rate 24\nshot a 1-9\nfinal at 23:59:59:23").timecode(5_184_000)
    == "83:59:59:23"
  expect timeline_of("rate 29.97\nshot a 1-9\nfinal at 23:59:59;29").timecode(1801) == "24:01:00;02"
}

test "without an at, it starts at zero and is non-drop, whatever the shots are" {
  expect timeline_of("rate 29.97\nshot a 1-9 at 01:00:00;00\nfinal").timecode(1800) == "00:01:00:00"
}

test "timecodes are those found by counting labels one at a time" (style: Style, tick: u16) {
  expect style.timeline().timecode(tick) == style.final_timecode(tick)
}

test "the timecodes around the start of each minute read back through the old reader" {
  rate = each(Rate.ntsc_drop, Rate.double_drop)
  timeline = Timeline { start: 0, per_second: rate.per_second, dropped: rate.dropped }
  var tick = 0
  for minute in 0..24 * 60 - 1 {
    tick += 60 * rate.per_second - if minute % 10 == 0 { 0 } else { rate.dropped }
    for near in [tick - 1, tick] {
      expect Timecodes.frames(timeline.timecode(near), rate.written) == near
    }
  }
}
