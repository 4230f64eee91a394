// Reads the text of a cut list, whose format README.md describes. Python reads the timecodes.
import ./cut_list { CutList, Event, HoldLength, Retime, Source, Speed, Trim }
import ./fraction { Fraction }
import ./line_format
import ./mistake { Mistake }
import ./shot { FrameNumber, Shot, max_frames }
import ./timecode { Timecode, Timecodes }

// A shot or a sequence, with the timecode of its first frame if `at` gives one.
data Named { source: Source, starts_at: Timecode? = none, first_in_point: Timecode? = none }

// The clip lines after `sequence NAME`, or after `final`, which has no name.
data Block { name: Text?, line: Int, events: List<Event> = [] }

type Parser {
  cuts: CutList = CutList {},
  names: Map<Text, Named> = Map(),
  rate: Text? = none,
  final_starts_at: Timecode? = none,
  block: Block? = none,
  line: Int = 1,
}

fn Parser.mistake(self, take message: Text) -> Mistake { Mistake { line: @line, message } }

fn Parser.read_rate(edit self, words: [Str]) {
  if @rate is not none { fail @mistake("the rate is already set") }

  known = Timecodes.rates()
  if words is [rate] and known.has(rate) {
    @rate = rate
  } else {
    fail @mistake("the rate has to be one of {known.join(", ")}")
  }
}

fn Parser.timecode(self, word: Str) -> Timecode {
  rate = @rate else fail @mistake("a rate line has to come before any timecode")
  Timecode.read(word, rate, @line) catch e { fail @mistake("{word} isn't a timecode: {e.reason}") }
}

fn Parser.check_is_new(self, name: Str) {
  if @names.has(name) { fail @mistake("the name {name} is already used") }
  line_format.check_name(name, @line)
}

fn parse_shot(id: Size, frames: Str) -> Shot? {
  (before, after) = frames.cut('-')
  first = try FrameNumber.of(try before.parse_digits(10))
  last = try FrameNumber.of(try (try after).parse_digits(10))
  if first <= last { Shot { id, first, last } } else { none }
}

fn Parser.read_shot(edit self, words: [Str]) {
  starts_at: Timecode? = match words {
    [_, _] => none
    [_, _, "at", start] => @timecode(start)
    else => fail @mistake("expected shot NAME FIRST-LAST [at TIMECODE]")
  }

  name = words[0]
  @check_is_new(name)
  shot = parse_shot(@cuts.shots.size, words[1])
    else fail @mistake("expected frames such as 1001-1096, in order and of at most nine digits")

  @names[name] = Named { source: :shot(shot.id), starts_at }
  @cuts.shots.push(shot)
  @cuts.shot_names.push(name)
}

fn Parser.check_same_kind(self, point: Timecode, first: Timecode) {
  if point.kind != first.kind {
    wanted = "{first.kind.label} like {first.word} on line {first.line}"
    fail @mistake("{point.word} is {point.kind.label}, but has to be {wanted}")
  }
}

fn Parser.trim(self, in_point: Timecode, out_point: Timecode, named: Named) -> Trim {
  // A mix of kinds is reported first, since it can make good points look out of place.
  first = named.starts_at else named.first_in_point else in_point
  @check_same_kind(in_point, first)
  @check_same_kind(out_point, first)

  start = in_point.frames_after(named.starts_at)
  end = start + out_point.frames_after(in_point)
  if start < 0 { fail @mistake("the in point is before the shot starts") }
  if end <= start { fail @mistake("the out point has to be after the in point") }
  Trim { start, end }
}

fn parse_speed(word: Str) -> Speed? { Speed.of(try Fraction.parse(word)) }
fn parse_hold_length(word: Str) -> HoldLength? { HoldLength.of(try word.parse_digits(10)) }

fn Parser.speed(self, word: Str) -> Speed {
  speed = parse_speed(word) else fail @mistake("expected a speed above 0, such as 150%, 1.5 or 3/2")

  // A bare number this large is most likely a percentage that has lost its %.
  if not (word.has('%') or word.has('/') or speed.is_below(Fraction.whole(10))) {
    fail @mistake("a speed of 10 or more has to be written as {word}% or {word}/1")
  }

  speed
}

fn Parser.retimes(self, words: [Str]) -> List<Retime> {
  var retimes = List<Retime>(), rest = words
  loop {
    match rest {
      [] => return retimes
      ["reverse", ..] => {
        retimes.push(:reverse)
        rest = rest[1..]
      }
      ["speed", word, ..] => {
        retimes.push(:speed(@speed(word)))
        rest = rest[2..]
      }
      ["hold", at, "for", word, ..] => {
        extra = parse_hold_length(word)
          else fail @mistake("a hold lasts 1 to {max_frames.with_commas()} frames")
        retimes.push(:hold(@timecode(at).frames_after(none), extra))
        rest = rest[4..]
      }
      else =>
        fail @mistake("expected speed FACTOR, reverse or hold TIMECODE for FRAMES at {rest[0]}")
    }
  }
}

fn Parser.event(edit self, words: [Str]) -> Event {
  [name, ..] = words else fail @mistake("expected clip NAME [IN OUT] [RETIME]...")
  named = @names.get(name) else fail @mistake("no earlier shot or sequence is named {name}")

  var rest = words[1..], trim: Trim? = none
  if rest is [in_word, ..] and in_word[0].is_digit() {
    out_word = rest.get(1) else fail @mistake("an in point needs an out point")
    in_point = @timecode(in_word)
    trim = @trim(in_point, @timecode(out_word), named)
    if named.first_in_point is none { @names[name].first_in_point = in_point }
    rest = rest[2..]
  }

  Event { line: @line, source: named.source, trim, retimes: @retimes(rest) }
}

fn Parser.read_clip(edit self, words: [Str]) {
  event = @event(words)
  edit block = @block else fail @mistake("a clip belongs under a sequence or final line")
  block.events.push(event)
}

fn Parser.start_sequence(edit self, words: [Str]) {
  [name] = words else fail @mistake("expected sequence NAME")
  @check_is_new(name)
  @block = Block { name, line: @line }
}

fn Parser.start_final(edit self, words: [Str]) {
  @final_starts_at = match words {
    [] => none
    ["at", start] => @timecode(start)
    else => fail @mistake("expected final [at TIMECODE]")
  }

  if not @cuts.final_cut.is_empty() { fail @mistake("there's already a final cut") }
  @block = Block { name: none, line: @line }
}

// A sequence only gets its name here, so it can't contain itself.
fn Parser.end_block(edit self) {
  block = @block.take() else return
  if block.events.is_empty() {
    fail Mistake { line: block.line, message: "no clips follow this line" }
  }

  if block.name is some(name) {
    @names[name] = Named { source: :sequence(@cuts.sequences.size) }
    @cuts.sequences.push(block.events)
  } else {
    @cuts.final_cut = block.events
  }
}

// Returns the words before any comment.
fn Parser.words_of(self, line: Str) -> List<Str> {
  from line

  before = line_format.without_comment(line, @line)
  words = before.words().list()
  if before.size == line.size { return words }

  // In `clip take#2 speed 2`, the editor didn't mean to comment out the speed.
  if words is ["shot" | "sequence" | "clip", name] and before.ends_with(name) {
    fail @mistake("a name can't have a #, and a comment after it needs a space first")
  }

  words
}

pub fn parse(text: Str) -> CutList {
  var parser = Parser {}
  for index, line in text.trim_prefix("\u{feff}").lines() {
    parser.line = index + 1
    words = parser.words_of(line)
    keyword = words.first() else continue
    if keyword != "clip" { parser.end_block() }

    match keyword {
      "rate" => parser.read_rate(words[1..])
      "shot" => parser.read_shot(words[1..])
      "sequence" => parser.start_sequence(words[1..])
      "final" => parser.start_final(words[1..])
      "clip" => parser.read_clip(words[1..])
      else => fail parser.mistake("expected rate, shot, sequence, final or clip")
    }
  }

  parser.end_block()
  if parser.cuts.final_cut.is_empty() { fail parser.mistake("the list ends with no final cut") }
  if parser.rate is some(rate) {
    parser.cuts.timeline = timecode.timeline_from(parser.final_starts_at, rate)
  }

  parser.cuts
}
