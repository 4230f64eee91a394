// Reads the text of a rendered list, whose format README.md describes.
import ./cut_list { CutList }
import ./line_format
import ./mistake { Mistake }
import ./rendered_list { Kind, RenderedList }
import ./shot { FrameNumber, Shot }
import ./shot_index { ShotIndex }
import ./span { Span, Step }
import ./strays { TooManyStrays, max_strays }

// What one line names. `shot` is the shot that has this name, if there is one.
data Entry { kind: Kind, name: Str, shot: Shot?, spans: List<Span> }

fn look_up(name: Str, shots: ShotIndex, line: Int) -> Shot? {
  line_format.check_name(name, line)
  shots.by_name.get(name)
}

fn parse_number(digits: Str, line: Int) -> FrameNumber {
  if digits.parse_digits(10) is some(number) and FrameNumber.of(number) is some(frame) {
    return frame
  }

  fail Mistake { line, message: "expected a frame number from 0 to 999,999,999 at \"{digits}\"" }
}

// Any step that's too large for a Size is past the last frame too, so clamping it changes nothing.
fn parse_step(digits: Str) -> Step? { Step.of(try digits.parse_size_clamped()) }

fn parse_range(range: Str, line: Int) -> Span {
  (first_digits, rest) = range.cut('-')
  first = parse_number(first_digits, line)
  (last_digits, step_digits) = (rest else first_digits).cut('x')
  last = parse_number(last_digits, line)
  if last < first {
    fail Mistake { line, message: "the range {range} runs downward" }
  }

  step = parse_step(step_digits else "1")
    else fail Mistake { line, message: "expected a step of 1 or more in {range}" }
  Span { first, last, step }
}

fn parse_ranges(ranges: Str, line: Int) -> List<Span> {
  ranges.split(',').map(range => parse_range(range, line))
}

// A path can be two or three words as well, but it always has a dot in its last.
fn could_be_ranges(last_word: Str) -> Bool { not last_word.has('.') }

fn parse_named_ranges(name: Str, ranges: Str, shots: ShotIndex, line: Int) -> Entry {
  spans = parse_ranges(ranges, line)
  Entry { kind: :render, name, shot: look_up(name, shots, line), spans }
}

// Returns the name and the number's digits.
fn split_path(path: Str, shots: ShotIndex) -> (Str, Str)? {
  from path

  (numbered, some(extension)) = path.cut_last('.') else return none
  (stem, some(digits)) = numbered.cut_last('.') else return none

  // In `a.1/b.exr`, that dot is a folder's, so the file has no number rather than a bad one.
  if digits.has('/') { return none }

  name = shots.owner_of(stem) else stem.cut_last('/').1 else stem
  is_one_word = name.words().first() == name
  is_extension =
    not extension.is_empty() and extension.bytes.all(c => c.is_letter() or c.is_digit())
  if is_one_word and is_extension { (name, digits) } else { none }
}

fn parse_path(path: Str, shots: ShotIndex, line: Int) -> Entry {
  line_format.check_has_no_break(path, line)
  (name, digits) = split_path(path, shots) else fail Mistake {
    line,
    message: "expected NAME RANGES, or a path that ends with NAME.NUMBER.EXTENSION",
  }

  number = parse_number(digits, line)
  shot = look_up(name, shots, line)
  Entry { kind: :render, name, shot, spans: [Span { first: number, last: number }] }
}

spec fn has_frame_of(span: Span, shot: Shot) -> Bool {
  any number: Int { span.has(number) and shot.first <= number <= shot.last }
}

fn parse_retake_range(range: Str, name: Str, shot: Shot, line: Int) -> Span {
  claim if succeeds { has_frame_of(result, shot) }

  span = parse_range(range, line)
  inside = span.between(shot.first, shot.last) else fail Mistake {
    line,
    message: "{range} names no frame of {name}, which has {shot.first}-{shot.last}",
  }

  prove inside.has(inside.first)
    and span.has(inside.first)
    and shot.first <= inside.first <= shot.last
  span
}

// Whether a line is meant as a retake, even a mistyped one.
fn is_retake(words: [Str], shots: ShotIndex) -> Bool {
  match words {
    // This is how `list` prints a shot that's called retake.
    ["retake", ranges] if could_be_ranges(ranges) => not shots.by_name.has("retake")
    ["retake", ..] => true
    else => false
  }
}

fn parse_retake(text: Str, words: [Str], shots: ShotIndex, line: Int) -> Entry {
  claim if succeeds {
    result.kind == :retake
      and shots.by_name.get(result.name) is some(shot)
      and result.shot == shot
      and every span in result.spans { has_frame_of(span, shot) }
  }

  match words {
    [_, name, ranges] if could_be_ranges(ranges) => {
      shot = look_up(name, shots, line)
        else fail Mistake { line, message: "no shot is named {name}" }
      spans = ranges.split(',').map(range => parse_retake_range(range, name, shot, line))
      Entry { kind: :retake, name, shot, spans }
    }
    [_, ranges] if could_be_ranges(ranges) => {
      _ = parse_ranges(ranges, line)  // A mistake in the ranges is reported first.
      fail Mistake {
        line,
        message: "expected retake NAME RANGES, but there's no name before {ranges}",
      }
    }
    else => {
      line_format.check_has_no_break(text, line)
      fail Mistake { line, message: "expected retake NAME RANGES" }
    }
  }
}

fn parse_entry(text: Str, shots: ShotIndex, line: Int) -> Entry {
  // **A retake never passes for a render.** A line that starts with that word only says that frames
  // are rendered by giving ranges for a shot of that name.
  claim if succeeds and result.kind == :render and text.words().list() is ["retake", ..] {
    result.name == "retake"
      and shots.by_name.has("retake")
      and text.words().list() is [_, ranges]
      and parse_ranges(ranges, line) returned result.spans
  }

  claim if succeeds { result.shot == shots.by_name.get(result.name) }

  words = text.words().list()
  if is_retake(words, shots) {
    parse_retake(text, words, shots, line)
  } else if words is [name, ranges] and could_be_ranges(ranges) {
    parse_named_ranges(name, ranges, shots, line)
  } else {
    parse_path(text, shots, line)
  }
}

fn decode(contents: [u8]) -> Str {
  contents.utf8() else {
    before = contents.split('\n').list().find_where(line => line.utf8() is none)
      else panic("no character has a line feed in it")
    fail Mistake { line: before + 1, message: "it isn't UTF-8 text" }
  }
}

// Drops a byte order mark from the start, even a doubled one, unless it begins a shot's name.
// `list` may print such a name first, and that has to read back.
fn without_byte_order_mark(text: Str, shots: ShotIndex) -> Str {
  from text

  if text.words().first() is some(word) and shots.by_name.has(word) { return text }
  text.trim_prefix("\u{feff}").trim_prefix("\u{feff}")
}

pub fn parse(contents: [u8], cuts: CutList) -> RenderedList {
  // **No retake is lost.** Each of its ranges takes back at least one frame of a shot.
  claim before RenderedList.add(_, _, named, span, kind) {
    kind == :render or (named is some(shot) and has_frame_of(span, shot))
  }

  shots = ShotIndex(cuts)
  text = without_byte_order_mark(decode(contents), shots)
  var rendered = RenderedList()

  // `lines()` would drop a byte order mark that was kept. The CR of a CR LF is trimmed below.
  for index, whole in text.split('\n').list() {
    line = index + 1
    written = line_format.without_comment(whole, line).trim()
    if written.is_empty() { continue }

    entry = parse_entry(written, shots, line)
    for span in entry.spans {
      rendered.add(entry.name, entry.shot, span, entry.kind) catch TooManyStrays(_) {
        limit = max_strays.with_commas()
        fail Mistake { line, message: "there are more than {limit} frames that aren't in any shot" }
      }
    }
  }

  rendered
}
