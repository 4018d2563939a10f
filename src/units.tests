test "a label can begin or end with any sign, but with no separator, control or format character" {
  for code in 0..=0x10ffff {
    char = Char.of(u32(code)) else continue
    kind = unicode.category(char).label
    if kind.starts_with("Z") or kind == "Cc" or kind == "Cf" {
      expect Label.of("N1{char}") is none and Label.of("{char}N1") is none
    } else if unicode.is_punctuation_or_symbol(char) {
      expect Label.of("{char}N1{char}") is not none
    }
  }
}
