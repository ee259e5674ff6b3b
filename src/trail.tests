// These tests cover which steps a path shows.
import server/scenarios { CommandResult, run_command, write_file }
import ./helpers { check_text }
import ./main { with_tool }

test "a path follows bytes through copies, computations and arms" with scenarios {
  input = """
    struct Pair \{ u8 tag; u16 value; }
    routine f(Pair given) \{
      u8 frame[6];
      u16 sum;
      if (a()) \{ sum = 1; } else if (b()) \{ sum = 2; }
      if (c()) \{
        clear(frame);
      } else \{
        given.value = sum * 2;
        bytes(frame, 2, 4) = given;
      }
      if (d()) \{ return; }
      if (e()) \{ send(bytes(frame, 1, 5)); }
    }
    """
  expected = """
    <stdin>:13: in f, `send(bytes(frame, 1, 5))` may send 4 unset bytes
      byte 1: frame[1]
        line 3: unset from `u8 frame[6]`
        line 8: takes `else`
        line 13: takes `if (e())`
        line 13: sent
      byte 3: frame[3]
        line 2: unset from `Pair given`, as
          byte 1: padding after given.tag
        line 8: takes `else`
        line 10: copied by `bytes(frame, 2, 4) = given`
        line 13: takes `if (e())`
        line 13: sent
      bytes 4-5: frame[4] to frame[5]
        line 4: unset from `u16 sum`, as
          byte 0: part of sum
        line 5: skips `if (a())` and each `else if`
        line 8: takes `else`
        line 9: used by `given.value = sum * 2`
        line 10: copied by `bytes(frame, 2, 4) = given`
        line 13: takes `if (e())`
        line 13: sent

    """
  with_tool(() => {
    expect run_command("-", input: input).stdout.starts_with(expected)
  })
}

// Returns the steps of each path that's shown, as in "2 unset, 3 calls, 1 sent".
fn paths(lines: [Text]) -> List<Text> {
  var found = List<Text>(), steps = List<Text>()
  for line in check_text(lines.join("\n")).output.lines() {
    step = line.strip_prefix("    line ") else continue
    steps.push(step.words().list()[..2].join(" ").replace(":", ""))
    if step.ends_with(": sent") { found.push(replace(edit steps, []).join(", ")) }
  }

  found
}

// The helper's lines are numbered from 1, and its caller is on the line after them.
fn path_through(helper: [Text]) -> Text {
  caller = "} routine f() \{ u8 a; u8 b; h(a, b); send(a); }"
  lines = "routine h(u8 &n, u8 &other) \{ {helper.join("\n")}\n{caller}".lines()
  paths(lines.map(line => copy line)).join("; ")
}

test "a path lists the calls that it has a step in, and no other" {
  expect paths([
    "routine idle(u8 n) \{ if (g()) \{ return; } n = 1; }",
    "routine inner(u8 n) \{ send(n); }",
    "routine outer(u8 n) \{",
    "  idle(n);",
    "  u8 twin = n;",
    "  inner(twin + 1); }",
    "routine f() \{ u8 a;",
    "  idle(a);",
    "  outer(a); }",
  ]) == ["7 unset, 9 calls, 5 copied, 6 calls, 2 sent"]
}

test "a path shows the early returns that a helper skips on its way to a send" {
  expect paths([
    "routine tell(u8 n) \{",
    "  if (a()) \{",
    "    if (b()) \{ return; } }",
    "  u8 spare;",
    "  if (c()) \{ return; }",
    "  send(n); send(spare); }",
    "routine f() \{ u8 a; if (d()) \{ return; }",
    "  tell(a);",
    "  u8 b; send(b); }",
  ])
    == [
      "7 unset, 8 calls, 2 takes, 3 skips, 5 skips, 6 sent",
      "8 calls, 2 takes, 3 skips, 4 unset, 5 skips, 6 sent",
      "9 unset, 9 sent",
    ]
}

test "an early return leaves the rest of a helper undone" {
  text = """
    routine read_load(u32 &grams) \{
      if (sensor_is_down()) \{
        return;
      }
      grams = weigh_car();
    }
    routine report() \{
      u32 load;
      read_load(load);
      send(load);
    }
    """
  expect check_text(text).output == """
    <stdin>:10: in report, `send(load)` may send 4 unset bytes
      bytes 0-3: load
        line 8: unset from `u32 load`
        line 9: calls `read_load(load)`
        line 2: takes `if (sensor_is_down())`
        line 10: sent

    <stdin>:8: in report, add just after `u32 load`:
      clear(load);

    1 send may leak, and 1 store would stop that.

    """
}

test "a path skips an early return that would have set its bytes" {
  expect paths([
    "routine fill(u8 &n) \{",
    "  if (a()) \{ n = 1; return; } }",
    "routine f() \{ u8 a; fill(a);",
    "  send(a); }",
  ]) == ["3 unset, 3 calls, 2 skips, 4 sent"]
}

test "a path leaves out the early returns that can't change its bytes" {
  stop = "if (g()) \{ return; }"
  expect path_through([stop, "other = 1;"]) == "3 unset, 3 sent"
  expect path_through(["n = other;", stop]) == "3 unset, 3 calls, 1 copied, 3 sent"
  expect path_through([stop, "n = 1;"]) == "3 unset, 3 calls, 1 takes, 3 sent"
  expect path_through(["if (g()) \{ n = 1; return; }", stop]) == "3 unset, 3 calls, 1 skips, 3 sent"
  expect path_through(["if (g()) \{ n = other;", stop, "} else \{ n = 1; }"])
    == "4 unset, 4 calls, 1 takes, 1 copied, 4 sent"
  expect path_through(["if (g()) \{", stop, "return; }", "n = 1;"])
    == "5 unset, 5 calls, 1 takes, 5 sent"
  expect path_through(["n = 1;", stop, "u8 junk; n = junk;", stop])
    == "5 calls, 2 skips, 3 unset, 3 copied, 5 sent"
}

test "an early return matters only to the bytes that a later call writes" {
  expect paths([
    "routine set_low(u8 &pair[2]) \{ pair[0] = 1; }",
    "routine fill(u16 &word) \{ if (g()) \{ return; } set_low(word); }",
    "routine f() \{ u16 a; fill(a); send(a); }",
  ]) == ["3 unset, 3 calls, 2 takes, 3 sent", "3 unset, 3 sent"]
}

test "a branch whose arms all return is no way out by itself" {
  both = "if (g()) \{ n = 1; return; } else \{ n = 2; return; }"
  expect path_through([both]) == ""
  expect path_through(["if (g()) \{", both, "}", "n = 3;"]) == ""
}

test "a path shows the way around a call whose second early return sets its bytes" {
  expect paths([
    "routine fill(u8 &n) \{ if (a()) \{ return; }",
    "  if (b()) \{ n = 1; return; } }",
    "routine f() \{ u8 a;",
    "  if (c()) \{ fill(a); }",
    "  send(a); }",
  ]) == ["3 unset, 4 takes, 4 calls, 1 takes, 5 sent"]
}

test "a path shows the way around a call whose parameter's stores would clear its bytes" {
  expect paths([
    "routine wipe(u8 &pair[2]) \{ clear(pair[0]); {each("", "if (g()) \{ return; }")} }",
    "routine fill(u16 &word) \{ if (g()) \{ return; } wipe(word); }",
    "routine f() \{ u16 a; fill(a); send(a); }",
  ]) == ["3 unset, 3 calls, 2 takes, 3 sent", "3 unset, 3 sent"]
}

test "a path skips a whole chain of conditions on its way to a computed byte" with scenarios {
  input = """
    union Detail \{ u8 code; u32 grams; };
    routine report() \{
      u8 floor;
      Detail d;
      if (at_top()) \{
        floor = 9;
      } else if (at_bottom()) \{
        floor = 0;
      }
      d.code = floor + 1;
      send(d);
    }

    """
  expected = """
    car.pad:11: in report, `send(d)` may send 4 unset bytes
      byte 0: d.code
        line 3: unset from `u8 floor`, as
          byte 0: floor
        line 5: skips `if (at_top())` and each `else if`
        line 10: used by `d.code = floor + 1`
        line 11: sent
      bytes 1-3: union tail after d.code
        line 4: unset from `Detail d`
        line 11: sent

    car.pad:3: in report, add just after `u8 floor`:
      clear(floor);

    car.pad:4: in report, add just after `Detail d`:
      clear(bytes(d, 1, 3));

    1 send may leak, and 2 stores would stop that.

    """
  with_tool(() => {
    write_file("car.pad", input)
    expect run_command("car.pad") == CommandResult { exit_code: 1, stdout: expected }
  })
}

test "each byte's path takes the early return that leaves it unset" with scenarios {
  input = """
    struct Load \{ u16 car; u16 limit; };
    routine fill(Load &load) \{
      if (is_parked()) \{
        load.car = 0;
        return;
      }
      load.limit = 630;
      if (sensor_is_down()) \{
        return;
      }
      load.car = weigh_car();
    }
    routine report() \{
      Load now;
      fill(now);
      send(now);
    }

    """
  expected = """
    <stdin>:16: in report, `send(now)` may send 4 unset bytes
      bytes 0-1: now.car
        line 14: unset from `Load now`
        line 15: calls `fill(now)`
        line 3: skips `if (is_parked())`
        line 8: takes `if (sensor_is_down())`
        line 16: sent
      bytes 2-3: now.limit
        line 14: unset from `Load now`
        line 15: calls `fill(now)`
        line 3: takes `if (is_parked())`
        line 16: sent

    <stdin>:14: in report, add just after `Load now`:
      clear(now);

    1 send may leak, and 1 store would stop that.

    """
  with_tool(() => {
    expect run_command("-", input: input) == CommandResult { exit_code: 1, stdout: expected }
  })
}
