import ./parse

const source = """
  struct Pair \{ u8 tag; u16 value; }
  union Detail \{ u8 code; u32 load; Pair pair; char text[5]; }
  struct Status \{ u8 floor; Detail detail; Pair pairs[3]; u8 name[5]; }
  routine f() \{ u8 first; Status s; }
  """

fn named(start: Size, end: Size) -> List<Text> {
  variable = parse.read_program(source, 8).variables[1]
  bytes = Mask.of(Span { start: variable.span.start + start, end: variable.span.start + end })
  labels(variable, bytes).map(label => "{label.span.start}..{label.span.end} {label.text}")
}

test "fields and padding are named" {
  expect named(0, 32) == ["0..32 all of s"]
  expect named(0, 12) == ["0..1 s.floor", "1..4 padding after s.floor", "4..12 all of s.detail"]
  expect named(28, 32) == ["28..29 s.name[4]", "29..32 padding after s.name"]
}

test "whole items of an array are named together" {
  expect named(25, 28) == ["25..28 s.name[1] to s.name[3]"]
  expect named(13, 24) == [
    "13..14 padding after s.pairs[0].tag",
    "14..16 s.pairs[0].value",
    "16..24 s.pairs[1] to s.pairs[2]",
  ]
  expect named(16, 23) == [
    "16..20 all of s.pairs[1]",
    "20..21 s.pairs[2].tag",
    "21..22 padding after s.pairs[2].tag",
    "22..23 part of s.pairs[2].value",
  ]
}

test "a union's bytes are named by the member that explains them" {
  expect named(5, 12) == ["5..12 union tail after s.detail.code"]
  expect named(8, 12) == ["8..12 union tail after s.detail.load"]
  expect named(5, 6) == ["5..6 padding after s.detail.pair.tag"]
  expect named(6, 7) == ["6..7 part of s.detail.load"]
  expect named(10, 12) == ["10..12 padding at the end of s.detail"]
}

test "every byte gets exactly one label" {
  variable = parse.read_program(source, 8).variables[1]
  for start in 0..32 {
    for end in start..=32 {
      var next = start
      for label in labels(variable, Mask.of(Span { start: 1 + start, end: 1 + end })) {
        expect label.span.start == next
        next = label.span.end
      }

      expect next == end
    }
  }
}
