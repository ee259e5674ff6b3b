// These tests read what's reported about calls.
import ./helpers { check_text }

// Returns the steps of each path that's shown, as in "2 unset, 3 calls, 1 sent".
fn paths(lines: [Text]) -> List<Text> {
  var found = List<Text>(), steps = List<Text>()
  for line in check_text(lines.join("\n")).output.lines() {
    step = line.strip_prefix("    line ") else continue
    steps.push(step.words().list()[..2].join(" ").replace(":", ""))
    if step.ends_with(": sent") { found.push(replace(edit steps, []).join(", ")) }
  }

  found
}

test "a send is reported once for each call by which it leaks" {
  text = """
    routine show(u16 code) \{
      send(code);
      code = 0;
    }
    routine report() \{
      u16 fault;
      show(7);
      show(fault);
      show(fault);
    }
    """
  expect check_text(text).output == """
    <stdin>:2: in show, `send(code)` may send 2 unset bytes
      bytes 0-1: code
        line 6: unset from `u16 fault`, as
          bytes 0-1: fault
        line 8: calls `show(fault)`
        line 2: sent

    <stdin>:2: in show, `send(code)` may send 2 unset bytes
      bytes 0-1: code
        line 6: unset from `u16 fault`, as
          bytes 0-1: fault
        line 9: calls `show(fault)`
        line 2: sent

    <stdin>:6: in report, add just after `u16 fault`:
      clear(fault);

    2 sends may leak, and 1 store would stop that.

    """
}

test "a path lists the calls that it has a step in, and no other" {
  expect paths([
    "routine idle(u8 n) \{ if (g()) \{ return; } n = 1; }",
    "routine inner(u8 n) \{ send(n); }",
    "routine outer(u8 n) \{",
    "  idle(n);",
    "  u8 twin = n;",
    "  inner(twin + 1); }",
    "routine f() \{ u8 a;",
    "  idle(a);",
    "  outer(a); }",
  ]) == ["7 unset, 9 calls, 5 copied, 6 calls, 2 sent"]
}

test "a path shows the early returns that a helper skips on its way to a send" {
  expect paths([
    "routine tell(u8 n) \{",
    "  if (a()) \{",
    "    if (b()) \{ return; } }",
    "  u8 spare;",
    "  if (c()) \{ return; }",
    "  send(n); send(spare); }",
    "routine f() \{ u8 a; if (d()) \{ return; }",
    "  tell(a);",
    "  u8 b; send(b); }",
  ])
    == [
      "7 unset, 8 calls, 2 takes, 3 skips, 5 skips, 6 sent",
      "8 calls, 2 takes, 3 skips, 4 unset, 5 skips, 6 sent",
      "9 unset, 9 sent",
    ]
}

test "one helper fills a record, and another sends it" {
  text = """
    struct Trip \{ u8 from_floor; u8 to_floor; u32 milliseconds; };
    routine fill(Trip &t, u8 floor) \{
      t.from_floor = floor;
      t.to_floor = floor + 1;
      t.milliseconds = read_timer();
    }
    routine transmit(Trip &out) \{
      send(out);
    }
    routine report(u8 floor) \{
      Trip trip;
      fill(trip, floor);
      transmit(trip);
    }
    """
  expect check_text(text).output == """
    <stdin>:8: in transmit, `send(out)` may send 2 unset bytes
      bytes 2-3: padding after out.to_floor
        line 11: unset from `Trip trip`, as
          bytes 2-3: padding after trip.to_floor
        line 13: calls `transmit(trip)`
        line 8: sent

    <stdin>:11: in report, add just after `Trip trip`:
      clear(bytes(trip, 2, 2));

    1 send may leak, and 1 store would stop that.

    """
}

test "an early return leaves the rest of a helper undone" {
  text = """
    routine read_load(u32 &grams) \{
      if (sensor_is_down()) \{
        return;
      }
      grams = weigh_car();
    }
    routine report() \{
      u32 load;
      read_load(load);
      send(load);
    }
    """
  expect check_text(text).output == """
    <stdin>:10: in report, `send(load)` may send 4 unset bytes
      bytes 0-3: load
        line 8: unset from `u32 load`
        line 9: calls `read_load(load)`
        line 2: takes `if (sensor_is_down())`
        line 10: sent

    <stdin>:8: in report, add just after `u32 load`:
      clear(load);

    1 send may leak, and 1 store would stop that.

    """
}

test "a helper's stores are merged across its callers" {
  text = """
    struct Entry \{ u8 tag; u16 value; u8 flag; u32 time; };
    routine make(Entry &out) \{
      Entry e;
      e.tag = 1;
      e.value = 2;
      e.flag = 3;
      e.time = now();
      out = e;
    }
    routine head() \{
      Entry a;
      make(a);
      send(bytes(a, 0, 4));
    }
    routine tail() \{
      Entry b;
      make(b);
      send(bytes(b, 4, 8));
    }
    """
  expect check_text(text, max_stores: 1).output == """
    <stdin>:13: in head, `send(bytes(a, 0, 4))` may send 1 unset byte
      byte 1: padding after a.tag
        line 12: calls `make(a)`
        line 3: unset from `Entry e`, as
          byte 1: padding after e.tag
        line 8: copied by `out = e`
        line 13: sent

    <stdin>:18: in tail, `send(bytes(b, 4, 8))` may send 3 unset bytes
      bytes 5-7: padding after b.flag
        line 17: calls `make(b)`
        line 3: unset from `Entry e`, as
          bytes 5-7: padding after e.flag
        line 8: copied by `out = e`
        line 18: sent

    <stdin>:3: in make, add just after `Entry e`:
      clear(bytes(e, 1, 7));

    2 sends may leak, and 1 store would stop that.

    """
}

test "arguments that overlap each see what's written through the other" {
  text = """
    routine relay(u32 &a, u32 &b) \{
      a = 1;
      send(b);
    }
    routine report() \{
      u32 word;
      u8 frame[6];
      relay(word, word);
      relay(bytes(frame, 0, 4), bytes(frame, 2, 4));
    }
    """
  expect check_text(text).output == """
    <stdin>:3: in relay, `send(b)` may send 2 unset bytes
      bytes 2-3: part of b
        line 7: unset from `u8 frame[6]`, as
          bytes 4-5: frame[4] to frame[5]
        line 9: calls `relay(bytes(frame, 0, 4), bytes(frame, 2, 4))`
        line 3: sent

    <stdin>:7: in report, add just after `u8 frame[6]`:
      clear(bytes(frame, 4, 2));

    1 send may leak, and 1 store would stop that.

    """
}

test "a path skips an early return that would have set its bytes" {
  expect paths([
    "routine fill(u8 &n) \{",
    "  if (a()) \{ n = 1; return; } }",
    "routine f() \{ u8 a; fill(a);",
    "  send(a); }",
  ]) == ["3 unset, 3 calls, 2 skips, 4 sent"]
}

// The helper's lines are numbered from 1, and its caller is on the line after them.
fn path_through(helper: [Text]) -> Text {
  caller = "} routine f() \{ u8 a; u8 b; h(a, b); send(a); }"
  lines = "routine h(u8 &n, u8 &other) \{ {helper.join("\n")}\n{caller}".lines()
  paths(lines.map(line => copy line)).join("; ")
}

test "a path leaves out the early returns that can't change its bytes" {
  stop = "if (g()) \{ return; }"
  expect path_through([stop, "other = 1;"]) == "3 unset, 3 sent"
  expect path_through(["n = other;", stop]) == "3 unset, 3 calls, 1 copied, 3 sent"
  expect path_through([stop, "n = 1;"]) == "3 unset, 3 calls, 1 takes, 3 sent"
  expect path_through(["if (g()) \{ n = 1; return; }", stop]) == "3 unset, 3 calls, 1 skips, 3 sent"
  expect path_through(["if (g()) \{ n = other;", stop, "} else \{ n = 1; }"])
    == "4 unset, 4 calls, 1 takes, 1 copied, 4 sent"
  expect path_through(["if (g()) \{", stop, "return; }", "n = 1;"])
    == "5 unset, 5 calls, 1 takes, 5 sent"
  expect path_through(["n = 1;", stop, "u8 junk; n = junk;", stop])
    == "5 calls, 2 skips, 3 unset, 3 copied, 5 sent"
}

test "an early return matters only to the bytes that a later call writes" {
  expect paths([
    "routine set_low(u8 &pair[2]) \{ pair[0] = 1; }",
    "routine fill(u16 &word) \{ if (g()) \{ return; } set_low(word); }",
    "routine f() \{ u16 a; fill(a); send(a); }",
  ]) == ["3 unset, 3 calls, 2 takes, 3 sent", "3 unset, 3 sent"]
}

test "a branch whose arms all return is no way out by itself" {
  both = "if (g()) \{ n = 1; return; } else \{ n = 2; return; }"
  expect path_through([both]) == ""
  expect path_through(["if (g()) \{", both, "}", "n = 3;"]) == ""
}

test "a path shows the way around a call whose second early return sets its bytes" {
  expect paths([
    "routine fill(u8 &n) \{ if (a()) \{ return; }",
    "  if (b()) \{ n = 1; return; } }",
    "routine f() \{ u8 a;",
    "  if (c()) \{ fill(a); }",
    "  send(a); }",
  ]) == ["3 unset, 4 takes, 4 calls, 1 takes, 5 sent"]
}

test "a path shows the way around a call whose parameter's stores would clear its bytes" {
  expect paths([
    "routine wipe(u8 &pair[2]) \{ clear(pair[0]); {each("", "if (g()) \{ return; }")} }",
    "routine fill(u16 &word) \{ if (g()) \{ return; } wipe(word); }",
    "routine f() \{ u16 a; fill(a); send(a); }",
  ]) == ["3 unset, 3 calls, 2 takes, 3 sent", "3 unset, 3 sent"]
}
