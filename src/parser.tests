import ./mapping
import ./model { Plan }
import ./timeline { Timeline }
import ./writer { Rate, Start, Style, Written }

const example = """
  rate 29.97  # Drop-frame skips the labels 00 and 01 at this minute.
  shot fall 1001-1100 at 00:00:59;20

  sequence dream
    clip fall 00:00:59;25 00:01:00;02 speed 200% reverse
  final at 01:00:00;00
    clip dream hold 00:00:00;01 for 6
  """

test "every kind of line is read" {
  text = each(example, "\u{feff}" + example.replace("\n", "\r\n"))
  fall = Event {
    line: 5,
    source: :shot(0),
    trim: Trim { start: 5, end: 10 },
    retimes: [:speed(Fraction.whole(2)), :reverse],
  }

  expect parse(text) == CutList {
    shots: [Shot { id: 0, first: 1001, last: 1100 }],
    shot_names: ["fall"],
    sequences: [[fall]],
    final_cut: [Event { line: 7, source: :sequence(0), trim: none, retimes: [:hold(1, 6)] }],
    timeline: Timeline { start: 107_892, per_second: 30, dropped: 2 },
  }
}

test "a generated edit reads back from its text, at every rate" (plan: Plan, style: Style) {
  cuts = plan.cut_list()
  for rate in Rate.all {
    at_rate = Style { ..style, rate }
    expect parse(at_rate.write(cuts)) == at_rate.timed(cuts)
  }
}

// Generated edits seldom cross the top of an hour.
test "a drop-frame clip can cross any minute of the day" {
  rate = each(Rate.ntsc_drop, Rate.double_drop)
  cuts = CutList {
    shots: [Shot { id: 0, first: 1, last: 9 }],
    shot_names: ["a"],
    final_cut: [Event { line: 4, source: :shot(0), trim: Trim { start: 1, end: 5 }, retimes: [] }],
  }

  for minute in 0..24 * 60 - 1 {
    style = Style { rate, starts: [Start { minute, lead: 3 }, none, none], notation: :ratio }
    expect parse(style.write(cuts)) == style.timed(cuts)
  }
}

// `lines` start at line 3, and | separates them.
fn complaint(lines: Str, rate: Str = "24") -> Text {
  _ = parse("rate {rate}\nshot a 1-99 at 00:00:01:00\n" + lines.replace("|", "\n")) catch e {
    return "{e.line}: {e.message}"
  }

  "accepted"
}

test "mistakes in the list's structure" {
  expect complaint("") == "2: the list ends with no final cut"
  expect complaint("reel 1") == "3: expected rate, shot, sequence, final or clip"
  expect complaint("clip a") == "3: a clip belongs under a sequence or final line"
  expect complaint("sequence s|final|clip a") == "3: no clips follow this line"
  expect complaint("sequence s|clip s") == "4: no earlier shot or sequence is named s"
  expect complaint("final|clip a|final") == "5: there's already a final cut"
  expect complaint(each("sequence a", "shot a 1-2")) == "3: the name a is already used"
}

test "mistakes in rates and shots" {
  expect complaint("rate 25") == "3: the rate is already set"
  expect parse("rate 26") fails Mistake {
    line: 1,
    message: "the rate has to be one of 23.976, 24, 25, 29.97, 30, 48, 50, 59.94, 60",
  }

  expect parse("shot a 1-2 at 01:00:00:00") fails Mistake {
    line: 1,
    message: "a rate line has to come before any timecode",
  }

  expect complaint("shot \x1b 1-2") == "3: a name can't have a control character"
  expect complaint("shot b {each("5", "5-4", "-1-5", "1-1000000000")}")
    .starts_with("3: expected frames")
}

test "mistakes in the final cut's timecode" {
  expect complaint("final {each("at", "01:00:00:00", "at 01:00:00:00 on")}|clip a")
    == "3: expected final [at TIMECODE]"
  expect complaint("final at 24:00:00:00|clip a")
    == "3: 24:00:00:00 isn't a timecode: there's no such time of day"
  expect parse("shot a 1-2\nfinal at 01:00:00:00\nclip a\nrate 24") fails Mistake {
    line: 2,
    message: "a rate line has to come before any timecode",
  }
}

test "a list has a timeline if it has a rate, even one that comes last" {
  expect parse("shot a 1-2\nfinal\nclip a").timeline is none
  expect parse("shot a 1-2\nfinal\nclip a\nrate 50").timeline
    == Timeline { start: 0, per_second: 50, dropped: 0 }
}

test "mistakes in clips" {
  expect complaint("final|clip a 00:00:01:00") == "4: an in point needs an out point"
  expect complaint("final|clip a 00:00:00:23 00:00:02:00")
    == "4: the in point is before the shot starts"
  expect complaint("final|clip a 00:00:02:00 00:00:02:00")
    == "4: the out point has to be after the in point"
  expect complaint("final|clip a 00:00:01:00 00:00:01:24")
    == "4: 00:00:01:24 isn't a timecode: frames go up to 23 at rate 24"
  expect complaint("final|clip a speed {each("0", "-1", "1/0")}").starts_with("4: expected a speed")
  expect complaint("final|clip a hold 00:00:00:00 for 0") == "4: a hold lasts 1 to 5,184,000 frames"
  expect complaint("final|clip a reverse speed").ends_with("for FRAMES at speed")
}

test "a bare speed is compared with 10 exactly, and both forms in the message are accepted" {
  expect complaint("final|clip a speed {each("9.{"9".repeat(40)}", "0009", ".5")}") == "accepted"

  bare = each("10", "010", "10.", "10.0", "12.5", "9".repeat(5_000))
  expect complaint("final|clip a reverse speed 2 speed {bare}")
    == "4: a speed of 10 or more has to be written as {bare}% or {bare}/1"
  expect complaint("final|clip a speed {bare}% speed {bare}/1") == "accepted"
}

test "whichever speed loses its %, the list is refused at that line unless it's below 10" (
  plan: Plan,
  style: Style,
  tenths: u8,
) {
  // Generated edits seldom have a speed as slow as this one, which is on either side of 10%.
  slow = "\nclip wide speed {1 + tenths / 10}.{tenths % 10}%"
  text = Style { ..style, notation: :percent }.write(plan.cut_list()) + slow
  for at, byte in text.bytes {
    if byte != '%' { continue }

    (line, number) = (text[..at].count("\n") + 1, text[..at].cut_last(' ').1 else panic("no word"))
    is_below_ten = number.find('.') == 1
    _ = parse(text[..at] + text[at + 1..]) catch mistake {
      expect mistake.line == line and mistake.message.ends_with(" {number}% or {number}/1")
      expect not is_below_ten
      continue
    }

    expect is_below_ten
  }
}

test "a damaged list is mapped or refused, with no panic" (changes: [(u8, u8); 2]) {
  var words = example.replace("\n", " \n ").split(' ').map(word => "{word}")
  for (target, source) in changes {
    words[Int(target) % words.size] = words[Int(source) % words.size]
  }

  clips = parse(words.join(" ")).final_clips() catch _ { return }
  expect clips.all(clip => not mapping.frames(clip).is_empty())
}

test "a # in a name is refused, since it would hide the clip's retimes" {
  message = "a name can't have a #, and a comment after it needs a space first"
  expect complaint("sequence take#1|clip a speed 2|final|clip take#1 speed 1/2") == "3: {message}"
  expect complaint("final|clip a#2 speed 2") == "4: {message}"
  expect complaint("final#cut|clip a #2|clip a reverse#again") == "accepted"
}

test "whatever is in a name, the edit reads back the same or is refused" (
  plan: Plan,
  style: Style,
  drawn: Char,
) {
  cuts = plan.cut_list()
  text = style.write(cuts)
  for char in List.filled_by(128, code => Char(u8(code))) + [drawn] {
    parsed = parse(text.replace("reel0", "reel0{char}b")) catch _ {
      expect char is ' ' | '#' or char.is_unsafe_to_print()
      continue
    }

    expect parsed == style.timed(cuts)
  }
}

test "a comment that ends with a lone CR doesn't hide the next clip" {
  expect complaint("final|clip a speed 2 # fast\rclip a") == "4: a line has to end with LF or CR LF"
  expect complaint("final|clip a speed 2 # fast\r\r|clip a # slow\r") == "accepted"
}

// These are all of Unicode's line breaks.
const line_breaks: List<Text> = [
  "\n",
  "\r\n",
  "\r",
  "\x0b",
  "\x0c",
  "\u{85}",
  "\u{2028}",
  "\u{2029}",
]

test "however a comment ends, the edit reads back the same or is refused" (
  plan: Plan,
  style: Style,
) {
  cuts = plan.cut_list()
  text = style.write(cuts)
  lines = text.lines()
  for next in 1..lines.size {
    if lines[next].is_empty() { continue }

    for ending in line_breaks {
      parsed = parse(
        lines[..next].join("\n") + " # note" + ending + lines[next..].join("\n")
      ) catch _ {
        expect not ending.ends_with("\n")
        continue
      }

      expect parsed == style.timed(cuts)
    }
  }
}

// Stet doesn't damage the input of a test that runs Python, so this does it by hand.
test "a list with one character changed is mapped or refused, with no panic" (drawn: Char) {
  for at in 0..example.size {
    clips = parse("{example[..at]}{drawn}{example[at + 1..]}").final_clips() catch _ { continue }
    expect clips.all(clip => not mapping.frames(clip).is_empty())
  }
}

test "a shot's at sets its kind, even where both kinds count the same frame" {
  expect complaint("final|clip a 00:00:01;00 00:00:02;00", each("29.97", "59.94"))
    == "4: 00:00:01;00 is drop-frame, but has to be non-drop like 00:00:01:00 on line 2"
}

test "without an at, the first in point sets the kind, even in a sequence that's never used" {
  source = each("shot b 1-200|", "sequence b|clip a")
  lines =
    "{source}|sequence unused|clip b|clip b 00:00:01:00 00:00:02:00|clip b 00:00:00:00 00:00:00:01"
  expect complaint("{lines}|final|clip b 00:00:01;00 00:00:02;00", "29.97")
    == "10: 00:00:01;00 is drop-frame, but has to be non-drop like 00:00:01:00 on line 7"
}

test "a mix is reported rather than points that are out of order or before the shot" {
  expect complaint("final|clip a 00:00:02:00 00:00:01;00", "29.97")
    == "4: 00:00:01;00 is drop-frame, but has to be non-drop like 00:00:01:00 on line 2"
  expect complaint("final|clip a 00:00:00:00 00:00:02;00", "29.97")
    == "4: 00:00:02;00 is drop-frame, but has to be non-drop like 00:00:01:00 on line 2"
}

test "a word that isn't a timecode is reported rather than a mix" {
  expect complaint("final|clip a 00:00:01;00 00:00:02;00")
    == "4: 00:00:01;00 isn't a timecode: rate 24 has no drop-frame timecodes"
  expect complaint("final|clip a 00:00:01;00 00:01:00;00", "29.97")
    == "4: 00:01:00;00 isn't a timecode: drop-frame counting skips it"
}

test "a hold is counted as it's written, whatever its shot's kind" {
  clip = "clip a 00:00:00;00 00:02:00;02 hold 00:01:00:02 for 1 hold 00:01:00;02 for 1"
  expect parse("rate 29.97\nshot a 1-4000\nfinal\n{clip}").final_cut[0].retimes
    == [:hold(1802, 1), :hold(1800, 1)]
}

// The mistake for the first timecode that's unlike the first of its shot or sequence.
fn first_mix(timecodes: [Written]) -> Mistake? {
  for timecode in timecodes.filter(timecode => timecode.owner != "hold") {
    first = timecodes.first_where(other => other.owner == timecode.owner) else panic("it's there")
    kinds = match (timecode.word[8], first.word[8]) {
      (':', ';') => "non-drop, but has to be drop-frame"
      (';', ':') => "drop-frame, but has to be non-drop"
      else => continue
    }

    return Mistake {
      line: timecode.line,
      message: "{timecode.word} is {kinds} like {first.word} on line {first.line}",
    }
  }

  none
}

const owners: List<Text> = ["wide", "close", "pan", "reel0", "reel1", "hold", "final"]

test "an edit with both kinds of timecode reads back the same, unless a source mixes them" (
  plan: Plan,
  drawn: Style,
  are_drop_frame: [Bool; 7],
  drawn_slips: [u8; 4],
) {
  cuts = plan.cut_list()
  style = Style { ..drawn, rate: each(Rate.ntsc_drop, Rate.double_drop) }
  count = style.write_mixed(cuts, (_, _) => false).1.size

  // Each source has its own kind. No timecode slips to the other, then each does, then several do.
  var trials: List<List<Int>> = [[]]
  for position in 0..count { trials.push([position]) }
  trials.push(drawn_slips.map(slip => Int(slip) % (count + 1)))

  for slips in trials {
    (text, timecodes) = style.write_mixed(cuts, (owner, position) => {
      are_drop_frame[owners.find(owner) else panic("a new name")] != slips.has(position)
    })

    parsed = parse(text) catch mistake {
      expect first_mix(timecodes) == mistake
      continue
    }

    is_drop_frame = timecodes.any(written => written.owner == "final" and written.word.has(';'))
    expect parsed == (if is_drop_frame { style } else { style.non_drop() }).timed(cuts)
    expect first_mix(timecodes) is none
  }
}
