// A name that a person gives to something, such as a plant or a boiler.
import unicode

// It's one line, so that it can't pass for other lines of a mail. It has no space around it and
// nothing hidden in it, since a search for "B1" would miss a boiler that only looks like that.
pub type Label = Text
  where is_label(it), "must be one line of 1 to 100 characters, with no space at either end",
    not hides_a_char(it), "can't have an invisible character"

fn is_label(text: Str) -> Bool {
  1 <= text.char_count() <= 100
    and unicode.trim(text) == text
    and not text.chars.any(c => c.is_unsafe_to_print() or (c.is_space() and c != ' '))
}

// Some scripts and emoji need a joiner or a variation selector. After ASCII, those do nothing.
fn hides_a_char(text: Str) -> Bool {
  var follows_ascii = true
  for c in text.chars {
    if is_invisible(c) and (follows_ascii or not shapes_text(c)) { return true }
    follows_ascii = Int(c) < 128
  }

  false
}

const blank_braille_cell: Char = '\u{2800}'

fn is_invisible(c: Char) -> Bool {
  unicode.is_default_ignorable(c) or unicode.category(c) is :format or c == blank_braille_cell
}

fn shapes_text(invisible: Char) -> Bool {
  invisible is '\u{200c}' | '\u{200d}' or unicode.category(invisible) is :nonspacing_mark
}

expect ["B1", "Kessel Süd 2", "x".repeat(100)].all(text => is_label(text))
expect not ["", " ", "B1 ", "B\n1", "B\t1", "B\u{0}1", "x".repeat(101)].any(text => is_label(text))
