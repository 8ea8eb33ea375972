fn invisible_chars() -> List<Char> {
  var found = List<Char>()
  for code in 0..0x11_0000 {
    if Char.of(u32(code)) is some(c) and unicode.is_default_ignorable(c) { found.push(c) }
  }

  found
}

test "no invisible character makes a second name that looks like B1, or a blank one" {
  for c in invisible_chars() {
    for text in ["{c}", "{c}{c}", "{c}B1", "B{c}1", "B1{c}", "B1 {c}", "{c}Котёл"] {
      expect Label.of(copy text) is none
    }
  }
}

test "a name may have the joiners and selectors that its script or its emoji need" {
  for text in ["دیگ\u{200c}بخار", "⚠\u{fe0f}", "❤\u{fe0f}\u{200d}🔥", "葛\u{e0100}飾"] {
    expect Label.of(copy text) is not none
  }
}

expect Label.of("Котёл\u{200b}") is none

// Unicode 15's formatting characters, and the blank Braille cell. They're written out, so that the
// test doesn't share a gap with the properties that the code asks about.
const blank_ranges: [(Int, Int); 22] = [
  (0xad, 0xad),
  (0x600, 0x605),
  (0x61c, 0x61c),
  (0x6dd, 0x6dd),
  (0x70f, 0x70f),
  (0x890, 0x891),
  (0x8e2, 0x8e2),
  (0x180e, 0x180e),
  (0x200b, 0x200f),
  (0x202a, 0x202e),
  (0x2060, 0x2064),
  (0x2066, 0x206f),
  (0x2800, 0x2800),
  (0xfeff, 0xfeff),
  (0xfff9, 0xfffb),
  (0x110bd, 0x110bd),
  (0x110cd, 0x110cd),
  (0x13430, 0x1343f),
  (0x1bca0, 0x1bca3),
  (0x1d173, 0x1d17a),
  (0xe0001, 0xe0001),
  (0xe0020, 0xe007f),
]

test "each character is refused if it's a blank, in any script, and accepted if it shows" {
  for code in 0..0x11_0000 {
    c = Char.of(u32(code)) else continue
    if blank_ranges.any(((first, last)) => first <= code <= last) {
      for text in ["{c}", "{c}B1", "B{c}1", "B1{c}", "{c}Котёл"] {
        expect Label.of(copy text) is none
      }

      is_joiner = code is 0x200c | 0x200d
      for text in ["Ко{c}тёл", "Кот{c}"] { expect (Label.of(copy text) is not none) == is_joiner }
    } else if "LMNPS".has(unicode.category(c).label[0]) and not unicode.is_default_ignorable(c) {
      expect Label.of("B{c}") is not none
    }
  }
}
