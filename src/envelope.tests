test "any bytes come back from one line of ASCII, whatever white space is around it" (
  contents: List<u8>,
) {
  text = seal(contents)
  expect text.bytes.all(byte => '!' <= byte <= '~')
  space = each("", "\n", " \t\r\n", "\u{b}\u{a0}\u{2028}")
  expect open("{space}{text}{space}") == contents
}

fn flaw_in(text: Str) -> Flaw? {
  _ = open(text) catch flaw { return flaw }
  none
}

fn flaw_at(place: Size) -> Flaw {
  if place < prefix.size { :foreign } else { :damaged }
}

test "a text that's cut short at either end is refused" (contents: List<u8>) {
  text = seal(contents)
  for size in 0..text.size {
    expect flaw_in(text[..size]) == flaw_at(size)
    expect open(text[text.size - size..]) fails :foreign
  }
}

test "a text with any one character changed is refused" {
  text = seal("contents"[..each(0..=8)])
  others = List.filled_by(128, code => Char(u8(code))) + ['ö', '\u{a0}', '😀']
  for at in 0..text.size {
    for other in others {
      changed = "{text[..at]}{other}{text[at + 1..]}"
      if changed == text { continue }
      expect flaw_in(changed) == flaw_at(at)
    }
  }
}
