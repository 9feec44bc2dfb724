// Reads a color's name from a line of a model, a stock or a shop. Every check on a name is here.
import unicode
import ./model { Color }
import ./stock { parse_shape }
import ./syntax { Line, is_set_off }

// A line that names a color. A name can only be read from one, so no reader can skip its check.
pub type ColorLine { line: Line }

// Refuses a # in the name, where "gray #1" and "gray #2" would otherwise both be gray. Do this
// before reading the rest of the line, since the # of "1 1x1 #ff0000" makes that look too short.
pub fn ColorLine.new(line: Line) -> ColorLine {
  if not is_set_off(line.comment) {
    fail line.mistake("a color's name can't hold a #, and a comment needs a space after its #")
  }

  ColorLine { line }
}

// What has the color. Only a brick's can be followed by a second entry that ran into it.
pub type Subject = cube | brick

pub fn ColorLine.color(self, typed: Str, subject: Subject) -> Color {
  claim if succeeds { result == spelling(typed) and has_no_leftovers(result) }

  name = spelling(typed)

  // This comes before the @ and the comma, since removing those wouldn't mend such a line.
  if subject == :brick and size_in(name) is some(size) {
    fail @line.mistake("{size} is a second size, and each kind of brick needs its own line")
  }

  if typed.char_list().any(c => c.is_unsafe_to_print() and not c.is_space()) {
    fail @line.mistake("the color's name has a control character")
  }

  if name.is_empty() { fail @line.mistake("the color's name is missing") }
  if name.has('@') {
    fail @line.mistake(
      "a color's name can't hold an @, so remove it and any price that came with it"
    )
  }

  if name.ends_with(",") {
    fail @line.mistake("a color's name can't end in a comma, so remove that comma")
  }

  name
}

// Whether a name is free of what's left over from a price or a list. With that, it would be another
// color than the one that was meant.
pub spec fn has_no_leftovers(name: Color) -> Bool { not name.has('@') and not name.ends_with(",") }

// Every file spells a color this way, so that "Light  Gray" in one is "light gray" in another.
pub fn spelling(typed: Str) -> Text {
  visible = unicode.split_where(typed, unicode.is_default_ignorable).join("")
  unicode.name_key(unicode.words(visible).join(" "))
}

fn size_in(name: Str) -> Text? {
  unicode.words(name).first_where(word => parse_shape(word) is not none)
}
