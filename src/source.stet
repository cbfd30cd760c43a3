// The lines of a sketch, and mistakes in them.
import unicode

// Lines and columns count from 1, as an editor's do.
pub data Mistake { line: Int, column: Int, message: Text }

// A line that isn't blank, without its trailing spaces.
pub data Line { number: Int, chars: List<Char> }

// Returns the position of the first character that isn't a space.
pub fn Line.start(self) -> Size { @chars.find_where(c => c != ' ') else @chars.size }

pub fn Line.text(self) -> Text { text_of(@chars) }

// `at` is a position in `chars`.
pub fn Line.mistake(self, at: Int, message: Str) -> Mistake {
  Mistake { line: @number, column: at + 1, message }
}

pub fn text_of(chars: [Char]) -> Text {
  var text = ""
  for c in chars { text.push_char(c) }
  text
}

// Leaves out blank lines and comments, and reads a no-break space as an ordinary one.
pub fn read_lines(text: Str) -> List<Line> {
  var lines = List<Line>()
  for index, raw in text.replace("\u{a0}", " ").lines() {
    if raw.is_blank() { continue }

    // An Å has to take one column, however the editor saved it.
    line = Line { number: index + 1, chars: unicode.nfc(raw.trim_end()).char_list() }
    if raw.trim_start().starts_with("//") {
      check_comment(line)
      continue
    }

    if line.chars.find_where(c => c.is_unsafe_to_print()) is some(at) {
      fail line.mistake(at, "a sketch can't have tabs or other control characters")
    }

    // Bytes that aren't UTF-8 arrive as this character, so that their place can be reported.
    if line.chars.find('\u{fffd}') is some(at) { fail line.mistake(at, "this isn't UTF-8 text") }

    lines.push(line)
  }

  lines
}

// An editor may show what follows a line break as a line of its own, which mustn't be skipped.
fn check_comment(line: Line) {
  start = line.chars.find('/') else panic("a comment begins with //")
  offset = line.chars[start..].find_where(is_line_break) else return
  at = start + offset
  if not text_of(line.chars[at..]).is_blank() {
    fail line.mistake(at, "a comment has a line break: lines must end with LF or CRLF")
  }
}

fn is_line_break(c: Char) -> Bool {
  c is '\r' | '\u{b}' | '\u{c}' | '\u{85}' | '\u{2028}' | '\u{2029}'
}
