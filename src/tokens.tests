import ./helpers { texts_of }

// Returns the code in a text, without comments or whitespace, or none if the text is refused.
fn code_of(text: Str) -> Text? {
  _ = Tokens.new(text) catch _ { return none }
  on_one_line(text).replace(" ", "")
}

// The same, by C's phases of translation. Like GCC, it allows blanks after a backslash.
fn code_in_c(text: Str) -> Text {
  var joined = ""
  for line in text.replace("??/", "\\").replace("\r\n", "\n").replace("\r", "\n").split('\n') {
    joined.add(line.trim_end().strip_suffix("\\") else "{line}\n")
  }

  var code = "", at = 0
  while at < joined.size {
    rest = joined[at..]
    if rest.starts_with("//") {
      at += rest.find_or_end('\n')
    } else if rest.starts_with("/*") and rest[2..].find_bytes("*/") is some(length) {
      at += length + 4
    } else {
      code.add(rest[..1].trim())
      at += 1
    }
  }

  code
}

test "the code between comments is what C would see, or else the text is refused" {
  (opening, ending) = (each("", "//", "/*"), each("\n", " \r\n"))
  for middle in texts_of(["/", "*", "\\{ending}", "??/{ending}", ending, "\r", "a"], 5) {
    text = "{opening}{middle}b/**/\nc"
    match code_of(text) {
      none => expect middle.replace(ending, "").has('\r') or middle.has('\\') or middle.has('?')
      // No token has one, so it's refused later.
      some(code) if code.has('\\') or code.has('?') => {}
      some(code) => expect (text, code) == (text, code_in_c(text))
    }
  }
}

test "a backslash ends its line whatever blanks follow it" {
  expect code_of("// é\\{each("\t", "\u{b}", "\u{c}", "\u{0}", "\r")}\nb") is none
}

test "a backslash that changes nothing is allowed in a comment" {
  expect code_of("/****\\\n| a |\n\\****/ b // C:\\temp\r\r\nc") == "bc"
}
