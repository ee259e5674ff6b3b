import server/scenarios { CommandResult, run_command }
import ./main { with_tool }
import ./parse

const source = """
  struct Pair \{ u8 tag; u16 value; }
  union Detail \{ u8 code; u32 load; Pair pair; char text[5]; }
  struct Status \{ u8 floor; Detail detail; Pair pairs[3]; u8 name[5]; }
  routine f() \{ u8 first; Status s; }
  """

fn named(start: Size, end: Size) -> List<Text> {
  variable = parse.read_program(source, 8).variables[1]
  bytes = Mask.of(Span { start: variable.span.start + start, end: variable.span.start + end })
  labels(variable, variable.span.start, bytes)
    .map(label => "{label.span.start}..{label.span.end} {label.text}")
}

test "fields and padding are named" {
  expect named(0, 32) == ["0..32 all of s"]
  expect named(0, 12) == ["0..1 s.floor", "1..4 padding after s.floor", "4..12 all of s.detail"]
  expect named(28, 32) == ["28..29 s.name[4]", "29..32 padding after s.name"]
}

test "whole items of an array are named together" {
  expect named(25, 28) == ["25..28 s.name[1] to s.name[3]"]
  expect named(13, 24) == [
    "13..14 padding after s.pairs[0].tag",
    "14..16 s.pairs[0].value",
    "16..24 s.pairs[1] to s.pairs[2]",
  ]
  expect named(16, 23) == [
    "16..20 all of s.pairs[1]",
    "20..21 s.pairs[2].tag",
    "21..22 padding after s.pairs[2].tag",
    "22..23 part of s.pairs[2].value",
  ]
}

test "a union's bytes are named by the member that explains them" {
  expect named(5, 12) == ["5..12 union tail after s.detail.code"]
  expect named(8, 12) == ["8..12 union tail after s.detail.load"]
  expect named(5, 6) == ["5..6 padding after s.detail.pair.tag"]
  expect named(6, 7) == ["6..7 part of s.detail.load"]
  expect named(10, 12) == ["10..12 padding at the end of s.detail"]
}

test "every byte gets exactly one label" {
  variable = parse.read_program(source, 8).variables[1]
  for start in 0..32 {
    for end in start..=32 {
      var next = start
      for label in labels(variable, variable.span.start, Mask.of(Span {
        start: 1 + start,
        end: 1 + end,
      })) {
        expect label.span.start == next
        next = label.span.end
      }

      expect next == end
    }
  }
}

test "the bytes of a union's member are named within it" with scenarios {
  input = """
    struct A \{ u8 x; u32 y; };
    struct B \{ u16 p; u16 q; u32 z; };
    union U \{ A a; B b; };
    routine f() \{
      U u;
      u.b.p = 1;
      send(u.b);
    }

    """
  expected = """
    <stdin>:7: in f, `send(u.b)` may send 6 unset bytes
      bytes 2-3: u.b.q
      bytes 4-7: u.b.z
        line 5: unset from `U u`
        line 7: sent

    <stdin>:5: in f, add just after `U u`:
      clear(bytes(u, 2, 6));

    1 send may leak, and 1 store would stop that.

    """
  with_tool(() => {
    expect run_command("-", input: input) == CommandResult { exit_code: 1, stdout: expected }
  })
}

test "a member is named at any depth, and inside `bytes`" with scenarios {
  input = """
    struct A \{ u8 x; u32 y; };
    struct B \{ u16 p; u16 q; u32 z; };
    union U \{ A a; B b; };
    struct Box \{ u8 kind; U slots[2]; };
    routine f() \{
      Box box;
      box.slots[1].b.p = 1;
      send(bytes(box.slots[1].b, 0, 4));
      send(box.slots[0].b);
    }

    """
  expected = """
    <stdin>:8: in f, `send(bytes(box.slots[1].b, 0, 4))` may send 2 unset bytes
      bytes 14-15: box.slots[1].b.q
        line 6: unset from `Box box`
        line 8: sent

    <stdin>:9: in f, `send(box.slots[0].b)` may send 8 unset bytes
      bytes 4-11: all of box.slots[0].b
        line 6: unset from `Box box`
        line 9: sent

    <stdin>:6: in f, add just after `Box box`:
      clear(bytes(box, 4, 8));
      clear(bytes(box, 14, 2));

    2 sends may leak, and 2 stores would stop that.

    """
  with_tool(() => {
    expect run_command("-", input: input) == CommandResult { exit_code: 1, stdout: expected }
  })
}

test "the member is still a guess in a whole union, and where the bytes start" with scenarios {
  input = """
    struct A \{ u8 x; u32 y; };
    struct B \{ u16 p; u16 q; u32 z; };
    union U \{ A a; B b; };
    routine show(U &v) \{
      send(v.b.q);
      send(v);
    }
    routine f() \{
      U u;
      u.b.p = 1;
      u.b.z = 2;
      show(u);
    }

    """
  expected = """
    <stdin>:5: in show, `send(v.b.q)` may send 2 unset bytes
      bytes 2-3: v.b.q
        line 9: unset from `U u`, as
          bytes 2-3: padding after u.a.x
        line 12: calls `show(u)`
        line 5: sent

    <stdin>:6: in show, `send(v)` may send 2 unset bytes
      bytes 2-3: padding after v.a.x
        line 9: unset from `U u`, as
          bytes 2-3: padding after u.a.x
        line 12: calls `show(u)`
        line 6: sent

    <stdin>:9: in f, add just after `U u`:
      clear(bytes(u, 2, 2));

    2 sends may leak, and 1 store would stop that.

    """
  with_tool(() => {
    expect run_command("-", input: input) == CommandResult { exit_code: 1, stdout: expected }
  })
}
