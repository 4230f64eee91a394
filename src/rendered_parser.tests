import ./report

const names: List<Text> = ["a", "b.v2", "x/y", "a.1.exr", "\u{feff}a", "retake"]

// Returns what the text names, of shots that each have frames 0 to 20.
fn named(text: [u8]) -> Text {
  cuts = CutList {
    shots: List.filled_by(names.size, id => Shot { id, first: 0, last: 20 }),
    shot_names: names,
  }

  rendered = parse(text, cuts) catch e { return "{e.line}: {e.message}" }
  report.list(rendered.frames(), names)
}

test "ranges may end between steps, repeat, overlap and come in any order" {
  expect named("a 1-10x4") == "a 1-9x4\n"
  expect named("b.v2 7\na 4-6,1-2,5\na 5-8\nb.v2 7-7x3") == "a 1-2,4-8\nb.v2 7\n"
  expect named("x/y 0\na.1.exr 20-999999999x999999999") == "x/y 0\na.1.exr 20\n"
  expect named("a 0000000000000000000000003-05x02") == "a 3,5\n"
  expect named("a 3-9x99999999999999999999999") == "a 3\n"
}

test "a path names one frame, whatever its folders are called" {
  folder = each("", "/", "my show/v2/", "a 1-9/", "a.5.exr/", "my  long show.v2/")
  expect named("{folder}b.v2.0011.{each("exr", "JP2", "7")}") == "b.v2 11\n"
  expect named("x/y.3.exr\na.1.exr.4.exr") == "x/y 3\na.1.exr 4\n"
}

// What may come between two slashes. With so few, one name often ends another.
table Part | written: Str {
  plain    | "a"
  longer   | "ba"
  dotted   | "a.1"
  empty    | ""
}

type Parts = List<Part> where 1 <= it.size <= 3

fn joined(parts: [Part]) -> Text { parts.map(part => part.written).join("/") }

// Returns the frames that a text names, and then its strays, where each shot has only frame 1.
fn frames_and_strays(text: Str, shot_names: List<Text>) -> (Text, Text)? {
  shots = List.filled_by(shot_names.size, id => Shot { id, first: 1, last: 1 })
  rendered = parse(text, CutList { shots, shot_names }) catch _ { return none }
  strays = rendered.strays.layout()
  (report.list(rendered.frames(), shot_names), report.list(strays.frames, strays.names))
}

test "a path counts for just the longest name that ends it, in any order of shots" (
  drawn: List<Parts>,
  folder: Parts,
) {
  declared = Set.of(drawn.map(parts => joined(parts)).filter(name => name != "")).keys()
  paths: List<List<Part>> = drawn.flat_map(parts => [copy parts[..], folder[..] + parts[..]])
  for path in paths + [copy folder[..]] {
    longest_first = List.filled_by(path.size, start => joined(path[start..]))
    last = joined(path.last_items(1))
    expected: (Text, Text)? = match longest_first.first_where(name => declared.has(name)) {
      some(name) => ("{name} 1\n", "{name} 2\n")
      none if last == "" => none
      none => ("", "{last} 1-2\n")
    }

    text = "{joined(path)}.1.exr\n{joined(path)}.2.exr"
    for order in [declared, declared.reversed()] {
      expect frames_and_strays(text, order) == expected
    }
  }
}

test "indents, blank lines, comments and line ends are as in a cut list" {
  expect named(each("", "\n", "\u{feff}", " # nothing yet")) == ""
  expect named("\u{feff}# done\r\n\r\n\t a \t1-2#two\r\n  out/a.3.exr  # one\r\n") == "a 1-3\n"
  expect named("\u{feff}b.v2 1") == "b.v2 1\n"
}

test "a shot's name keeps its byte order mark, even at the start of the file" {
  expect named("\u{feff}a 1-2\r\na 3") == "a 3\n\u{feff}a 1-2\n"
}

test "a doubled byte order mark is dropped too, but not a third, or one on a later line" {
  expect named("\u{feff}\u{feff}a 1") == "a 1\n"
  expect named("\u{feff}\u{feff}\u{feff}a 1") == "\u{feff}a 1\n"
  expect named("a 1\n\u{feff}b.v2 1") == "a 1\n"
}

test "a line break can't hide a frame in a comment or in a folder's name" {
  start = each("a 1 # one", "out/a.1.exr")
  expect named("{start}{each("\r", "\x0c", "\u{2028}")}out/a.2.exr")
    == "1: a line has to end with LF or CR LF"
}

test "a line of neither form is refused" {
  line = each(
    "a",
    "a 1, 2",
    "a 1 2",
    "a#2 1-5",
    "a.exr",
    "a.1.",
    ".1.exr",
    "out/.1.exr",
    "a.1.ex_r",
    "a.1.éxr",
    "a.1.exr/",
    "a.1/b.exr",
    "a.1.exr/b",
    "out/a copy.1.exr",
    "out/ a.1.exr",
    "take#2/a.1.exr",
    "a 1.5",
  )
  expect named("a 1\n\n{line}\na 9-6")
    == "3: expected NAME RANGES, or a path that ends with NAME.NUMBER.EXTENSION"
}

test "mistakes in numbers, ranges and names" {
  line = each(
    "a 1000000000",
    "a 1-1000000000",
    "a -1",
    "a +1",
    "a 1-",
    "a 1,",
    "a 5x2",
    "a 1-2-3",
    "a.1000000000.exr",
    "a.-1.exr",
    "a..exr",
    "a.1-5.exr",
  )
  expect named(line).starts_with("1: expected a frame number from 0 to 999,999,999 at ")
  expect named("a 9-6") == "1: the range 9-6 runs downward"
  expect named("a 1-{each("9x0", "1x0", "9x", "9x-1", "9x2x2")}").starts_with("1: expected a step")
  expect named(each("b\x1b 1", "b\x1b.1.exr")) == "1: a name can't have a control character"
  expect named(concat(["a 1\n# caf", [0xe9], "\na 2"])) == "2: it isn't UTF-8 text"
}

test "which of a line's two mistakes is reported" {
  expect named("b\x1b 9-6") == "1: the range 9-6 runs downward"
  expect named("b\x1b.x.exr").starts_with("1: expected a frame number")
  expect named("retake b\x1b 9-6") == "1: a name can't have a control character"
  expect named("retake a 1\ra 2") == "1: a line has to end with LF or CR LF"
  expect parse("retake 9-6", CutList {}) fails Mistake {
    line: 1,
    message: "the range 9-6 runs downward",
  }
}

test "the line with one stray too many is refused" {
  expect named("a 0-5184019\nb.1.exr") == "a 0-20\n"
  expect named("a 0-5184019\nb.1.exr\nb.1.exr")
    == "3: there are more than 5,184,000 frames that aren't in any shot"
}

test "a retake takes back the ranges and paths above it, however often they're given" {
  expect named("a 1-9\na 2-5\nout/a.3.exr\nb.v2 3\nretake a 3-7x2,9") == "a 1-2,4-8x2\nb.v2 3\n"
  expect named("a 1-9\nretake a 2-5\nretake a 4-7\nretake a 15") == "a 1,8-9\n"
  expect named("x/y 1\na.1.exr 1-2\nretake x/y 1\nretake a.1.exr 01") == "a.1.exr 2\n"
  expect named("a 1-3\r\n\t retake \ta  2#see out/a.2.exr\r\n") == "a 1,3\n"
  expect named("\u{feff}retake a 1") == ""
}

test "a line below a retake is a new render, until that's taken back too" {
  again = each("a 2", "out/a.2.exr")
  expect named("a 1-4\nretake a 2-3\n{again}") == "a 1-2,4\n"
  expect named("a 1-4\nretake a 2-3\n{again}\nretake a 2-3") == "a 1,4\n"
}

test "a shot or a folder may still be called retake" {
  expect named("retake 1-3\nretake.4.exr\nretake retake 2") == "retake 1,3-4\n"
  folder = each("retake", "retakes", "./retake shots", "./retake a 1", "my retake shots")
  expect named("a 1\n{folder}/a.2.exr") == "a 1-2\n"
}

test "a line whose first word is retake is never a path" {
  start = each("retake ", " retake\t", "\u{feff}retake ")
  folder = each("", "shots", "a 1", "a 1-2 see out")
  expect named("{start}{folder}/{each("a", "retake")}.2.exr") == "1: expected retake NAME RANGES"
}

test "a retake with too little or too much on its line is refused" {
  rest = each("", "a 1 flicker", "a 1, 2", "a b 1", "a 1.5", "a.1.exr", "a 1 a.1.exr", "retake a 1")
  expect named("a 1\nretake {rest}") == "2: expected retake NAME RANGES"
  expect named("{each("Retake", "retakes")} a 1").starts_with("1: expected NAME RANGES")
  expect named("retake a").starts_with("1: expected a frame number")
}

test "a retake's name and ranges are refused as on any other line" {
  line = each("a 9-6", "a 1-9x0", "a 5x2", "a 1,", "a 1000000000", "b\x1b 1", "a 1 # one\ra 2")
  expect named(line).starts_with("1: ")
  expect named("retake {line}") == named(line)
}

test "a retake's name has to be a shot's, however many frames it gives" {
  expect named("b 1\nretake b {each("1", "0-999999999")}") == "2: no shot is named b"
  expect named("retake y 1") == "1: no shot is named y"
}

test "each range of a retake has to name a frame of its shot" {
  expect named("a 0-20\nretake a 20-30,0-99x50") == "a 1-19\n"
  range = each("21", "021-30", "21-999999999")
  expect named("retake a 1,{range},22") == "1: {range} names no frame of a, which has 0-20"
}

test "a retake's strays count toward the same limit" {
  expect named("a 0-5184019\nretake a 1-21") == "a 0\n"
  expect named("a 0-5184019\nretake a 1-21\n{each("retake a 20-21", "b 1")}")
    == "3: there are more than 5,184,000 frames that aren't in any shot"
}

test "a list with one character changed is read or refused, with no panic" (drawn: Char) {
  example = "a 1-10x4,12-30 # note\nmy show/b.v2.0011.exr\nretake a 5-13x2\n"
  for at in 0..example.size { _ = named("{example[..at]}{drawn}{example[at + 1..]}") }
}
