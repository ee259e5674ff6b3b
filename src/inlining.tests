// These tests read what's reported about calls.
import ./finder { Settings }
import ./source { Source }

fn report(text: Str, max_stores: Int = 3) -> Text {
  finder.check(Source.new("<stdin>", text), Settings { max_alignment: 8, max_stores }).output
}

// Returns the steps of each path that's shown, as in "2 unset, 3 calls, 1 sent".
fn paths(lines: [Text]) -> List<Text> {
  var found = List<Text>(), steps = List<Text>()
  for line in report(lines.join("\n")).lines() {
    step = line.strip_prefix("    line ") else continue
    steps.push(step.words().list()[..2].join(" ").replace(":", ""))
    if step.ends_with(": sent") { found.push(replace(edit steps, []).join(", ")) }
  }

  found
}

test "a send is reported once for each call by which it leaks" {
  text = """
    routine show(u16 code) \{
      send(code);
      code = 0;
    }
    routine report() \{
      u16 fault;
      show(7);
      show(fault);
      show(fault);
    }
    """
  expect report(text) == """
    <stdin>:2: in show, `send(code)` may send 2 unset bytes
      bytes 0-1: code
        line 6: unset from `u16 fault`, as
          bytes 0-1: fault
        line 8: calls `show(fault)`
        line 2: sent

    <stdin>:2: in show, `send(code)` may send 2 unset bytes
      bytes 0-1: code
        line 6: unset from `u16 fault`, as
          bytes 0-1: fault
        line 9: calls `show(fault)`
        line 2: sent

    <stdin>:6: in report, add just after `u16 fault`:
      clear(fault);

    2 sends may leak, and 1 store would stop that.

    """
}

test "a path lists the calls that it has a step in, and no other" {
  expect paths([
    "routine idle(u8 n) \{ if (g()) \{ return; } n = 1; }",
    "routine inner(u8 n) \{ send(n); }",
    "routine outer(u8 n) \{",
    "  idle(n);",
    "  u8 twin = n;",
    "  inner(twin + 1); }",
    "routine f() \{ u8 a;",
    "  idle(a);",
    "  outer(a); }",
  ]) == ["7 unset, 9 calls, 5 copied, 6 calls, 2 sent"]
}

test "a path shows the early returns that a helper skips on its way to a send" {
  expect paths([
    "routine tell(u8 n) \{",
    "  if (a()) \{",
    "    if (b()) \{ return; } }",
    "  u8 spare;",
    "  if (c()) \{ return; }",
    "  send(n); send(spare); }",
    "routine f() \{ u8 a; if (d()) \{ return; }",
    "  tell(a);",
    "  u8 b; send(b); }",
  ])
    == [
      "7 unset, 8 calls, 2 takes, 3 skips, 5 skips, 6 sent",
      "8 calls, 2 takes, 3 skips, 4 unset, 5 skips, 6 sent",
      "9 unset, 9 sent",
    ]
}
