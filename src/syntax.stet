// What the model, the stock and the shop have in common as files.
import unicode

// Something wrong in a file. It has no line number if it's about the whole file.
pub data Mistake { line_number: Int?, message: Text }

// A line, cut at its first #. The text has lost its trailing spaces.
pub data Line { number: Int, text: Str, comment: Str }

pub fn Line.mistake(self, message: Str) -> Mistake { Mistake { line_number: @number, message } }

// Keeps blank lines, but leaves out those that hold only a comment.
pub fn lines(file: Str) -> List<Line> {
  var kept = List<Line>()
  for index, line in file.trim_prefix("\u{feff}").lines() {
    if unicode.trim(line).chars.any(is_line_break) {
      message = "a line has to end in LF or CR LF, and this has another kind of break"
      fail Mistake { line_number: index + 1, message }
    }

    (text, comment) = line.cut('#')
    if comment is none or not text.is_blank() {
      kept.push(Line { number: index + 1, text: text.trim_end(), comment: comment else "" })
    }
  }

  kept
}

fn is_line_break(c: Char) -> Bool { c is '\n'..='\r' | '\u{85}' | '\u{2028}' | '\u{2029}' }

// Whether a space of any kind, or the end of the line, sets this rest of a line off from its start.
pub fn is_set_off(rest: Str) -> Bool { rest.first_chars(1).chars.all(c => c.is_space()) }
