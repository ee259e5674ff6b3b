// Returns the size of the type R, or else the error.
fn outcome(text: Str) -> Text {
  var types = Types.new(8), input = Tokens.new(text)
  {
    while types.read_record(edit input) {}
  } catch e {
    return "{e.line}:{e.column}: {e.message}"
  }

  record = types.named("R") else return "no R"
  "{record.size} bytes"
}

test "records are read" {
  expect outcome("struct R \{ u8 a; u32 b; };") == "8 bytes"
  expect outcome("packed struct R \{ u8 a; u32 b; }") == "5 bytes"
  expect outcome("union U \{ u16 a; char b[3]; } struct R \{ bool on; U u[2][0x3]; }") == "26 bytes"
  expect outcome("\u{feff}// é\r\nstruct /* a\n comment */ R \{ u8 a; }") == "1 bytes"
}

test "a mistake in a record is located" {
  expect outcome("struct R \{\n  int a;\n}") == "2:3: no type `int` is declared above"
  expect outcome("struct R \{ R next; }") == "1:12: no type `R` is declared above"
  expect outcome("struct R \{ }") == "1:12: expected a field's type"
  expect outcome("struct R \{ u8 a }") == "1:17: expected `;`"
  expect outcome("struct R \{ u8 a; u8 a; }") == "1:21: `a` is already a field"
  expect outcome("struct R \{ u8 a : 3; }") == "1:15: bit-fields aren't supported"
  expect outcome("struct R \{ u8 send; }") == "1:15: `send` is a keyword"
  expect outcome("struct u8 \{ u8 a; }") == "1:8: `u8` is already a type"
  expect outcome("packed R") == "1:8: expected `struct` or `union`"
}

test "an array's size is checked" {
  expect outcome("struct R \{ u8 a[0]; }") == "1:17: an array can't be empty"
  expect outcome("struct R \{ u8 a[010]; }") == "1:17: a number can't begin with 0"
  expect outcome(
    "struct R \{ u8 a[{each("-1", "n", "99999999999999999999", "0x100000000000001")}]; }"
  ) == "1:17: expected a whole number, of at most 2^56"
  expect outcome("struct R \{ u16 a[0x100000000000000]; }")
    == "1:16: this takes more than 2^56 bytes"
  expect outcome("struct R \{ u8 a[0x100000000000000]; u8 b; }")
    == "1:8: this takes more than 2^56 bytes"
}

test "a comment that isn't closed doesn't hide the rest of the file" {
  expect outcome("struct R \{ u8 a; /* u8 b; }") == "1:18: expected a field's type"
}
