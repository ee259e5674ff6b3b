// These tests run the real main on a simulated machine.
import server/scenarios { CommandResult, run_command, write_file }
import ./model { Sample }

const leaky = """
  struct Status \{ u8 floor; u32 load; }
  routine report(u8 floor) \{
    Status s;
    s.floor = floor;
    if (floor /* lobby */ >
        0) \{ s.load = weigh(); }
    send(s);
  }

  """

fn with_tool(scene: fn()) {
  scenarios.run(main, autostart: false, files: [("in", leaky)], scene)
}

test "a leak is reported" with scenarios {
  expected = """
    in:7: in report, `send(s)` may send 7 unset bytes
      bytes 1-3: padding after s.floor
        line 3: unset from `Status s`
        line 7: sent
      bytes 4-7: s.load
        line 3: unset from `Status s`
        line 5: skips `if (floor > 0)`
        line 7: sent

    in:3: in report, add just after `Status s`:
      clear(bytes(s, 1, 7));

    1 send may leak, and 1 store would stop that.

    """
  with_tool(() => {
    expect run_command("in") == CommandResult { exit_code: 1, stdout: expected }
  })
}

test "--fix prints a source that has no leak" with scenarios {
  fixed = leaky.replace("  Status s;\n", "  Status s;\n  clear(bytes(s, 1, 7));\n")
  with_tool(() => {
    expect run_command("--fix in") == CommandResult { stdout: fixed }
    expect run_command("-", input: fixed)
      == CommandResult { stdout: "Every byte that's sent is set.\n" }
    expect run_command("--fix -", input: fixed) == CommandResult { stdout: fixed }
  })
}

// Changes one byte of a valid input, or cuts it off there.
test "damaged input is refused or analyzed, and doesn't crash" (seed: Int, at: u16, byte: Ascii?) {
  sample = Sample.new(seed, each(1, 4))
  var bytes = copy sample.text.bytes
  index = Int(at) % bytes.size
  if byte is some(replacement) { bytes[index] = replacement } else { bytes.truncate(index) }
  text = bytes.utf8() else panic("the sample is ASCII")
  settings = finder.Settings { max_alignment: sample.max_alignment, max_stores: 3 }
  _ = finder.check(Source.new("in", text), settings) catch e {
    expect e.offset <= text.size
    return
  }
}

test "a path follows bytes through copies, computations and arms" with scenarios {
  input = """
    struct Pair \{ u8 tag; u16 value; }
    routine f(Pair given) \{
      u8 frame[6];
      u16 sum;
      if (a()) \{ sum = 1; } else if (b()) \{ sum = 2; }
      if (c()) \{
        clear(frame);
      } else \{
        given.value = sum * 2;
        bytes(frame, 2, 4) = given;
      }
      if (d()) \{ return; }
      if (e()) \{ send(bytes(frame, 1, 5)); }
    }
    """
  expected = """
    <stdin>:13: in f, `send(bytes(frame, 1, 5))` may send 4 unset bytes
      byte 1: frame[1]
        line 3: unset from `u8 frame[6]`
        line 8: takes `else`
        line 13: takes `if (e())`
        line 13: sent
      byte 3: frame[3]
        line 2: unset from `Pair given`, as
          byte 1: padding after given.tag
        line 8: takes `else`
        line 10: copied by `bytes(frame, 2, 4) = given`
        line 13: takes `if (e())`
        line 13: sent
      bytes 4-5: frame[4] to frame[5]
        line 4: unset from `u16 sum`, as
          byte 0: part of sum
        line 5: skips `if (a())` and each `else if`
        line 8: takes `else`
        line 9: used by `given.value = sum * 2`
        line 10: copied by `bytes(frame, 2, 4) = given`
        line 13: takes `if (e())`
        line 13: sent

    """
  with_tool(() => {
    expect run_command("-", input: input).stdout.starts_with(expected)
  })
}

test "each routine's stores follow its own leaks" with scenarios {
  input = "routine f() \{ u8 a; send(a); }\nroutine g() \{}\nroutine h() \{ u8 b; send(b); }"
  with_tool(() => {
    headings = run_command("-", input: input).stdout.lines().filter(line => line.starts_with("<"))
    expect headings == [
      "<stdin>:1: in f, `send(a)` may send 1 unset byte",
      "<stdin>:1: in f, add just after `u8 a`:",
      "<stdin>:3: in h, `send(b)` may send 1 unset byte",
      "<stdin>:3: in h, add just after `u8 b`:",
    ]
  })
}

test "a helper's variable gets one set of stores, which is listed last" with scenarios {
  input = """
    routine tell(u8 n) \{ u8 spare; send(spare); send(n); }
    routine f() \{ u8 a; tell(a); tell(1); }
    routine h() \{ tell(2); }
    """
  with_tool(() => {
    report = run_command("-", input: input).stdout
    expect report.lines().filter(line => line.starts_with("<")) == [
      "<stdin>:1: in tell, `send(spare)` may send 1 unset byte",
      "<stdin>:1: in tell, `send(n)` may send 1 unset byte",
      "<stdin>:1: in tell, `send(spare)` may send 1 unset byte",
      "<stdin>:2: in f, add just after `u8 a`:",
      "<stdin>:1: in tell, `send(spare)` may send 1 unset byte",
      "<stdin>:1: in tell, add just after `u8 spare`:",
    ]
    expect report.ends_with("4 sends may leak, and 2 stores would stop that.\n")
    expect run_command("--fix -", input: input).stdout
      == input.replace("u8 spare;", "u8 spare; clear(spare);").replace("u8 a;", "u8 a; clear(a);")
  })
}

test "--fix clears for the calls that can be reached, and for a routine that has none"
    with scenarios {
  input = """
    struct Trip \{ u8 from_floor; u8 to_floor; u32 milliseconds; };
    union Detail \{ u8 fault_code; Trip trip; };
    struct Status \{ u8 floor; Detail detail; };
    routine retired(Trip &t) \{
      send(t);
    }
    routine add_fault(Detail &d) \{
      d.fault_code = read_fault();
    }
    routine finish(Status s) \{
      add_fault(s.detail);
      send(s);
    }
    routine report(u8 floor, Trip last) \{
      Status status;
      status.floor = floor;
      finish(status);
      return;
      retired(last);
    }

    """
  fixed = input
    .replace("  send(t);", "  clear(bytes(t, 2, 2));\n  send(t);")
    .replace(
      "  Status status;\n",
      "  Status status;\n  clear(bytes(status, 1, 3));\n  clear(bytes(status, 5, 7));\n",
    )
  with_tool(() => {
    expect run_command("--fix -", input: input) == CommandResult { stdout: fixed }
  })
}

test "a call that can't be written out exits with 2" with scenarios {
  recursive = "routine retry(u8 tries) \{\n  send(tries);\n  retry(tries - 1);\n}\n"
  too_small = """
    routine read_load(u32 &grams) \{
      grams = weigh_car();
    }
    routine report() \{
      u16 load;
      read_load(load);
      send(load);
    }

    """
  with_tool(() => {
    expect run_command("-", input: recursive)
      == CommandResult { exit_code: 2, stderr: "<stdin>:3:3: a routine can't call itself\n" }
    expect run_command("-", input: too_small) == CommandResult {
      exit_code: 2,
      stderr: "<stdin>:6:13: this has 2 bytes, and its target has 4\n",
    }
  })
}

test "a target that aligns less has less padding" with scenarios {
  input = "struct S \{ u32 a; u64 b; } routine f(S s) \{ send(s); }"
  with_tool(() => {
    expect run_command("-", input: input).stdout
      .starts_with("<stdin>:1: in f, `send(s)` may send 4")
    expect run_command("- --max-align 4", input: input)
      == CommandResult { stdout: "Every byte that's sent is set.\n" }
  })
}

test "input that can't be used exits with 2" with scenarios {
  with_tool(() => {
    expect run_command("-", input: "routine f() \{\n  send(x);\n}")
      == CommandResult { exit_code: 2, stderr: "<stdin>:2:8: no variable `x` is declared here\n" }
    expect run_command("x")
      == CommandResult { exit_code: 2, stderr: "stalepad: \"x\": no such file or folder\n" }
    write_file("binary", [u8(255)])
    expect run_command("binary")
      == CommandResult { exit_code: 2, stderr: "binary: the file isn't UTF-8\n" }
    expect run_command("in --max-align 3") == CommandResult {
      exit_code: 2,
      stderr: "stalepad: --max-align: must be 1, 2, 4 or 8 (see --help)\n",
    }

    expect run_command("in --max-stores 0").exit_code == 2
  })
}

test "a public routine is checked on its own and through its call, and both get stores"
    with scenarios {
  input = """
    struct Trip \{ u8 from_floor; u8 to_floor; u32 milliseconds; };
    public routine transmit(Trip &out) \{
      send(out);
    }
    routine report(u8 floor) \{
      Trip trip;
      trip.from_floor = floor;
      trip.to_floor = floor + 1;
      trip.milliseconds = read_timer();
      transmit(trip);
    }

    """
  expected = """
    <stdin>:3: in transmit, `send(out)` may send 2 unset bytes
      bytes 2-3: padding after out.to_floor
        line 2: unset from `Trip &out`
        line 3: sent

    <stdin>:3: in transmit, `send(out)` may send 2 unset bytes
      bytes 2-3: padding after out.to_floor
        line 6: unset from `Trip trip`, as
          bytes 2-3: padding after trip.to_floor
        line 10: calls `transmit(trip)`
        line 3: sent

    <stdin>:6: in report, add just after `Trip trip`:
      clear(bytes(trip, 2, 2));

    <stdin>:2: in transmit, add at the top of the routine:
      clear(bytes(out, 2, 2));

    2 sends may leak, and 2 stores would stop that.

    """
  fixed = input
    .replace("  send(out);", "  clear(bytes(out, 2, 2));\n  send(out);")
    .replace("  Trip trip;\n", "  Trip trip;\n  clear(bytes(trip, 2, 2));\n")
  with_tool(() => {
    expect run_command("-", input: input) == CommandResult { exit_code: 1, stdout: expected }
    expect run_command("--fix -", input: input) == CommandResult { stdout: fixed }
  })
}

test "a public routine's own check goes through its calls, and its stores are listed last"
    with scenarios {
  input = """
    struct Trip \{ u8 from_floor; u8 to_floor; u32 milliseconds; };
    struct Frame \{ u8 kind; Trip trip; };
    routine wrap(Trip &body) \{
      Frame frame;
      frame.kind = 2;
      frame.trip = body;
      send(frame);
    }
    public routine log_trip(Trip t) \{
      wrap(t);
    }
    routine report(Trip last) \{
      log_trip(last);
    }

    """
  expected = """
    <stdin>:7: in wrap, `send(frame)` may send 5 unset bytes
      bytes 1-3: padding after frame.kind
        line 10: calls `wrap(t)`
        line 4: unset from `Frame frame`
        line 7: sent
      bytes 6-7: padding after frame.trip.to_floor
        line 9: unset from `Trip t`, as
          bytes 2-3: padding after t.to_floor
        line 10: calls `wrap(t)`
        line 6: copied by `frame.trip = body`
        line 7: sent

    <stdin>:7: in wrap, `send(frame)` may send 5 unset bytes
      bytes 1-3: padding after frame.kind
        line 13: calls `log_trip(last)`
        line 10: calls `wrap(t)`
        line 4: unset from `Frame frame`
        line 7: sent
      bytes 6-7: padding after frame.trip.to_floor
        line 12: unset from `Trip last`, as
          bytes 2-3: padding after last.to_floor
        line 13: calls `log_trip(last)`
        line 10: calls `wrap(t)`
        line 6: copied by `frame.trip = body`
        line 7: sent

    <stdin>:12: in report, add at the top of the routine:
      clear(bytes(last, 2, 2));

    <stdin>:4: in wrap, add just after `Frame frame`:
      clear(bytes(frame, 1, 3));

    <stdin>:9: in log_trip, add at the top of the routine:
      clear(bytes(t, 2, 2));

    2 sends may leak, and 3 stores would stop that.

    """
  with_tool(() => {
    expect run_command("-", input: input) == CommandResult { exit_code: 1, stdout: expected }
  })
}

test "a public routine that's safe on its own still leaks what a caller passes" with scenarios {
  input = """
    public routine show(u16 code) \{
      send(code);
    }
    routine report() \{
      u16 fault;
      show(7);
      show(fault);
    }

    """
  expected = """
    <stdin>:2: in show, `send(code)` may send 2 unset bytes
      bytes 0-1: code
        line 5: unset from `u16 fault`, as
          bytes 0-1: fault
        line 7: calls `show(fault)`
        line 2: sent

    <stdin>:5: in report, add just after `u16 fault`:
      clear(fault);

    1 send may leak, and 1 store would stop that.

    """
  with_tool(() => {
    expect run_command("-", input: input) == CommandResult { exit_code: 1, stdout: expected }
  })
}

test "the mark changes nothing if there's no call, and `public` is still a name" with scenarios {
  input = """
    struct Pair \{ u8 tag; u16 value; };
    public routine show(Pair public) \{
      send(public);
    }
    routine public() \{
      u8 floor;
      send(floor);
    }

    """
  expected = """
    <stdin>:3: in show, `send(public)` may send 1 unset byte
      byte 1: padding after public.tag
        line 2: unset from `Pair public`
        line 3: sent

    <stdin>:2: in show, add at the top of the routine:
      clear(bytes(public, 1, 1));

    <stdin>:7: in public, `send(floor)` may send 1 unset byte
      byte 0: floor
        line 6: unset from `u8 floor`
        line 7: sent

    <stdin>:6: in public, add just after `u8 floor`:
      clear(floor);

    2 sends may leak, and 2 stores would stop that.

    """
  with_tool(() => {
    expect run_command("-", input: input) == CommandResult { exit_code: 1, stdout: expected }
  })
}

test "a mark that can't be honored exits with 2" with scenarios {
  loose = """
    union Detail \{ u8 fault_code; u32 grams; };
    public routine transmit(Detail &d) \{
      send(d);
    }
    routine report() \{
      Detail detail;
      detail.grams = weigh_car();
      transmit(detail);
    }

    """
  on_record = """
    public struct Pair \{ u8 tag; u16 value; };
    routine show(Pair p) \{
      send(p);
    }

    """
  with_tool(() => {
    expect run_command("-", input: loose) == CommandResult {
      exit_code: 2,
      stderr: "<stdin>:2:25: a parameter can't hold a union that some member doesn't fill, since "
        + "clearing its tail might wipe a value. Pass the member instead\n",
    }

    expect run_command("-", input: on_record)
      == CommandResult { exit_code: 2, stderr: "<stdin>:1:1: `public` can only mark a routine\n" }
  })
}

test "a public routine's store may clear what a caller has cleared, but not what it has set"
    with scenarios {
  input = """
    struct Trip \{ u8 from_floor; u8 to_floor; u32 milliseconds; };
    public routine transmit(Trip &out) \{
      send(out);
    }
    routine report() \{
      u64 word = read_trip();
      transmit(word);
    }

    """
  refused = CommandResult {
    exit_code: 2,
    stderr: "<stdin>:7:3: `transmit` can't be public, since clearing bytes 2-3 of `out` for its "
      + "outside callers would wipe a value that this call passes when `report` runs\n",
  }

  cleared = input.replace("read_trip();", "read_trip(); clear(bytes(word, 2, 2));")
  fixed = cleared.replace("  send(out);", "  clear(bytes(out, 2, 2));\n  send(out);")
  with_tool(() => {
    expect run_command("-", input: input) == refused
    expect run_command("--fix -", input: input) == refused
    expect run_command("--fix -", input: cleared) == CommandResult { stdout: fixed }
    expect run_command("-", input: fixed)
      == CommandResult { stdout: "Every byte that's sent is set.\n" }
  })
}

test "a file with no routine is refused, unless it has another mistake" with scenarios {
  command = each("-", "--fix -")
  (input, message) = each(
    ("", "1:1: the file has no routine to check"),
    (
      "// Only records.\nstruct Pair \{ u8 tag; u16 value; };\n",
      "3:1: the file has no routine to check",
    ),
    ("/* routine f() \{} */", "1:21: the file has no routine to check"),
    ("struct Pair \{ u8 tag; u8 tag; };", "1:26: `tag` is already a field"),
  )
  with_tool(() => {
    expect run_command(command, input: input)
      == CommandResult { exit_code: 2, stderr: "<stdin>:{message}\n" }
  })
}

test "a routine that sends nothing passes" with scenarios {
  with_tool(() => {
    expect run_command("-", input: "routine idle() \{\n  u8 spare;\n}\n")
      == CommandResult { stdout: "Every byte that's sent is set.\n" }
  })
}

test "the bytes of a union's member are named within it" with scenarios {
  input = """
    struct A \{ u8 x; u32 y; };
    struct B \{ u16 p; u16 q; u32 z; };
    union U \{ A a; B b; };
    routine f() \{
      U u;
      u.b.p = 1;
      send(u.b);
    }

    """
  expected = """
    <stdin>:7: in f, `send(u.b)` may send 6 unset bytes
      bytes 2-3: u.b.q
      bytes 4-7: u.b.z
        line 5: unset from `U u`
        line 7: sent

    <stdin>:5: in f, add just after `U u`:
      clear(bytes(u, 2, 6));

    1 send may leak, and 1 store would stop that.

    """
  with_tool(() => {
    expect run_command("-", input: input) == CommandResult { exit_code: 1, stdout: expected }
  })
}

test "a member is named at any depth, and inside `bytes`" with scenarios {
  input = """
    struct A \{ u8 x; u32 y; };
    struct B \{ u16 p; u16 q; u32 z; };
    union U \{ A a; B b; };
    struct Box \{ u8 kind; U slots[2]; };
    routine f() \{
      Box box;
      box.slots[1].b.p = 1;
      send(bytes(box.slots[1].b, 0, 4));
      send(box.slots[0].b);
    }

    """
  expected = """
    <stdin>:8: in f, `send(bytes(box.slots[1].b, 0, 4))` may send 2 unset bytes
      bytes 14-15: box.slots[1].b.q
        line 6: unset from `Box box`
        line 8: sent

    <stdin>:9: in f, `send(box.slots[0].b)` may send 8 unset bytes
      bytes 4-11: all of box.slots[0].b
        line 6: unset from `Box box`
        line 9: sent

    <stdin>:6: in f, add just after `Box box`:
      clear(bytes(box, 4, 8));
      clear(bytes(box, 14, 2));

    2 sends may leak, and 2 stores would stop that.

    """
  with_tool(() => {
    expect run_command("-", input: input) == CommandResult { exit_code: 1, stdout: expected }
  })
}

test "the member is still a guess in a whole union, and where the bytes start" with scenarios {
  input = """
    struct A \{ u8 x; u32 y; };
    struct B \{ u16 p; u16 q; u32 z; };
    union U \{ A a; B b; };
    routine show(U &v) \{
      send(v.b.q);
      send(v);
    }
    routine f() \{
      U u;
      u.b.p = 1;
      u.b.z = 2;
      show(u);
    }

    """
  expected = """
    <stdin>:5: in show, `send(v.b.q)` may send 2 unset bytes
      bytes 2-3: v.b.q
        line 9: unset from `U u`, as
          bytes 2-3: padding after u.a.x
        line 12: calls `show(u)`
        line 5: sent

    <stdin>:6: in show, `send(v)` may send 2 unset bytes
      bytes 2-3: padding after v.a.x
        line 9: unset from `U u`, as
          bytes 2-3: padding after u.a.x
        line 12: calls `show(u)`
        line 6: sent

    <stdin>:9: in f, add just after `U u`:
      clear(bytes(u, 2, 2));

    2 sends may leak, and 1 store would stop that.

    """
  with_tool(() => {
    expect run_command("-", input: input) == CommandResult { exit_code: 1, stdout: expected }
  })
}

test "a line of a carriage return and a form feed is blank" with scenarios {
  local = """
    <stdin>:4: in f, `send(x)` may send 1 unset byte
      byte 0: x
        line 2: unset from `u8 x`
        line 4: sent

    <stdin>:2: in f, add just after `u8 x`:
      clear(x);

    1 send may leak, and 1 store would stop that.

    """
  parameter = """
    <stdin>:4: in show, `send(p)` may send 1 unset byte
      byte 1: padding after p.tag
        line 2: unset from `Pair p`
        line 4: sent

    <stdin>:2: in show, add at the top of the routine:
      clear(bytes(p, 1, 1));

    1 send may leak, and 1 store would stop that.

    """
  (input, expected) = each(
    ("routine f() \{\n u8 x;\n\r\u{c}\n send(x);\n}\n", local),
    (
      "struct Pair \{ u8 tag; u16 value; };\nroutine show(Pair p) \{\n\r\u{c}\n  send(p);\n}\n",
      parameter,
    ),
  )
  with_tool(() => {
    expect run_command("-", input: input) == CommandResult { exit_code: 1, stdout: expected }
    expect run_command("-", input: run_command("--fix -", input: input).stdout)
      == CommandResult { stdout: "Every byte that's sent is set.\n" }
  })
}
