// The rules for lines and names that a cut list and a rendered list share.
import ./mistake { Mistake }

fn is_line_break(char: Char) -> Bool { char is '\n'..='\r' | '\u{85}' | '\u{2028}' | '\u{2029}' }

// A text editor may show what follows a break in this part of a line as a line of its own.
pub fn check_has_no_break(part: Str, line: Int) {
  if part.chars.any(is_line_break) {
    fail Mistake { line, message: "a line has to end with LF or CR LF" }
  }
}

// Returns the part of a line that's before any comment.
pub fn without_comment(text: Str, line: Int) -> Str {
  (before, after) = text.cut('#')
  if after is some(comment) { check_has_no_break(comment.trim_end(), line) }
  before
}

pub fn check_name(name: Str, line: Int) {
  if name.chars.any(char => char.is_unsafe_to_print()) {
    fail Mistake { line, message: "a name can't have a control character" }
  }
}
