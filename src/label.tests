fn invisible_chars() -> List<Char> {
  var found = List<Char>()
  for code in 0..0x11_0000 {
    if Char.of(u32(code)) is some(c) and unicode.is_default_ignorable(c) { found.push(c) }
  }

  found
}

test "no invisible character makes a second name that looks like B1, or a blank one" {
  for c in invisible_chars() {
    for text in ["{c}", "{c}{c}", "{c}B1", "B{c}1", "B1{c}", "B1 {c}", "{c}Котёл"] {
      expect Label.of(copy text) is none
    }
  }
}

test "a name may have the joiners and selectors that its script or its emoji need" {
  for text in ["دیگ\u{200c}بخار", "⚠\u{fe0f}", "❤\u{fe0f}\u{200d}🔥", "葛\u{e0100}飾"] {
    expect Label.of(copy text) is not none
  }
}

expect Label.of("Котёл\u{200b}") is none
