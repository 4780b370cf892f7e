// Makes a file's name safe to show on one line of a terminal.

// Unicode's control characters include the line feed, the carriage return and the escape.
pub spec fn has_no_controls(text: [u8]) -> Bool {
  every code in utf8_chars(text) { 0x20 <= code < 0x7f or code >= 0xa0 }
}

// Writes each byte of a control character as \x and two hex digits. `system.unquoted_line` won't
// do, since it keeps tabs, and escapes some characters that aren't controls.
pub fn escape_controls(name: Str) -> Text {
  claim has_no_controls(result)

  var shown = ""
  for c in name.chars {
    invariant has_no_controls(shown)

    if Int(c) is 0..=0x1f | 0x7f..=0x9f {
      for byte in "{c}".bytes {
        invariant has_no_controls(shown)

        shown.add("\\x{byte.hex(2)}")
      }
    } else {
      shown.push_char(c)
    }
  }

  shown
}
