// What the model, the stock and the shop have in common as files.
import unicode
import ./model { Color }

// Something wrong in a file. It has no line number if it's about the whole file.
pub data Mistake { line_number: Int?, message: Text }

// A line, cut at its first #. The text has lost its trailing spaces.
pub data Line { number: Int, text: Str, comment: Str }

pub fn Line.mistake(self, message: Str) -> Mistake { Mistake { line_number: @number, message } }

// Keeps blank lines, but leaves out those that hold only a comment.
pub fn lines(file: Str) -> List<Line> {
  var kept = List<Line>()
  for index, line in file.trim_prefix("\u{feff}").lines() {
    if unicode.trim(line).chars.any(is_line_break) {
      message = "a line has to end in LF or CR LF, and this has another kind of break"
      fail Mistake { line_number: index + 1, message }
    }

    (text, comment) = line.cut('#')
    if comment is none or not text.is_blank() {
      kept.push(Line { number: index + 1, text: text.trim_end(), comment: comment else "" })
    }
  }

  kept
}

fn is_line_break(c: Char) -> Bool { c is '\n'..='\r' | '\u{85}' | '\u{2028}' | '\u{2029}' }

// Whether a space of any kind, or the end of the line, sets this rest of a line off from its start.
pub fn is_set_off(rest: Str) -> Bool { rest.first_chars(1).chars.all(c => c.is_space()) }

// For a line that names a color, where "gray #1" and "gray #2" would otherwise both be gray.
pub fn Line.refuse_hash_in_name(self) {
  if not is_set_off(@comment) {
    fail @mistake("a color's name can't hold a #, and a comment needs a space after its #")
  }
}

// Whether a name is free of what's left over from a price or a list. With that, it would be another
// color than the one that was meant.
pub spec fn is_bare(name: Color) -> Bool { not name.has('@') and not name.ends_with(",") }

// Every file spells a color this way, so that "Light  Gray" in one is "light gray" in another.
pub fn spelling(typed: Str) -> Text {
  visible = unicode.split_where(typed, unicode.is_default_ignorable).join("")
  unicode.name_key(unicode.words(visible).join(" "))
}

pub fn Line.color(self, typed: Str) -> Color {
  claim if succeeds { result == spelling(typed) and is_bare(result) }

  if typed.char_list().any(c => c.is_unsafe_to_print() and not c.is_space()) {
    fail @mistake("the color's name has a control character")
  }

  name = spelling(typed)
  if name.is_empty() { fail @mistake("the color's name is missing") }
  if name.has('@') {
    fail @mistake("a color's name can't hold an @, so remove it and any price that came with it")
  }

  if name.ends_with(",") {
    fail @mistake("a color's name can't end in a comma, so remove that comma")
  }

  name
}
