// A name that a person gives to something, such as a plant or a boiler.
import unicode

// It's one line, so that it can't pass for other lines of a mail. It has no space around it, so
// that "B1" and "B1 " can't be two boilers.
pub type Label = Text
  where is_label(it), "must be one line of 1 to 100 characters, with no space at either end"

fn is_label(text: Str) -> Bool {
  1 <= text.char_count() <= 100
    and unicode.trim(text) == text
    and not text.chars.any(c => c.is_unsafe_to_print() or (c.is_space() and c != ' '))
}

expect ["B1", "Kessel Süd 2", "x".repeat(100)].all(text => is_label(text))
expect not ["", " ", "B1 ", "B\n1", "B\t1", "B\u{0}1", "x".repeat(101)].any(text => is_label(text))
