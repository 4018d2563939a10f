test "a new delivery note may have the characters from ! to ~, and no other" {
  set_time_limit(120s)
  for code in 0..=0x10ffff {
    char = Char.of(u32(code)) else continue
    expect is_allowed("N{char}1") == (0x21 <= code <= 0x7e)
  }
}

test "a new delivery note has 1 to 100 characters" {
  for size in 0..=101 { expect is_allowed("N".repeat(size)) == (1 <= size <= 100) }
}

fn is_allowed(note: Str) -> Bool {
  body = json.object().text("delivery_note", note).text("shipped_on", "2027-03-01")
  json.try_decode<NewDispatch>(body.int("quantity", 1).finish()) is not none
}
