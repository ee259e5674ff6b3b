// These tests run the real main on a simulated machine, and cover its options and exit codes.
import server/scenarios { CommandResult, run_command, write_file }

const leaky = """
  struct Status \{ u8 floor; u32 load; }
  routine report(u8 floor) \{
    Status s;
    s.floor = floor;
    if (floor /* lobby */ >
        0) \{ s.load = weigh(); }
    send(s);
  }

  """

// Other modules' tests use this too, to see just what the command prints.
pub fn with_tool(scene: fn()) {
  scenarios.run(main, autostart: false, files: [("in", leaky)], scene)
}

test "a leak is reported" with scenarios {
  expected = """
    in:7: in report, `send(s)` may send 7 unset bytes
      bytes 1-3: padding after s.floor
        line 3: unset from `Status s`
        line 7: sent
      bytes 4-7: s.load
        line 3: unset from `Status s`
        line 5: skips `if (floor > 0)`
        line 7: sent

    in:3: in report, add just after `Status s`:
      clear(bytes(s, 1, 7));

    1 send may leak, and 1 store would stop that.

    """
  with_tool(() => {
    expect run_command("in") == CommandResult { exit_code: 1, stdout: expected }
  })
}

test "--fix prints a source that has no leak" with scenarios {
  fixed = leaky.replace("  Status s;\n", "  Status s;\n  clear(bytes(s, 1, 7));\n")
  with_tool(() => {
    expect run_command("--fix in") == CommandResult { stdout: fixed }
    expect run_command("-", input: fixed)
      == CommandResult { stdout: "Every byte that's sent is set.\n" }
    expect run_command("--fix -", input: fixed) == CommandResult { stdout: fixed }
  })
}

test "a routine that sends nothing passes" with scenarios {
  with_tool(() => {
    expect run_command("-", input: "routine idle() \{\n  u8 spare;\n}\n")
      == CommandResult { stdout: "Every byte that's sent is set.\n" }
  })
}

test "a target that aligns less has less padding" with scenarios {
  input = "struct S \{ u32 a; u64 b; } routine f(S s) \{ send(s); }"
  with_tool(() => {
    expect run_command("-", input: input).stdout
      .starts_with("<stdin>:1: in f, `send(s)` may send 4")
    expect run_command("- --max-align 4", input: input)
      == CommandResult { stdout: "Every byte that's sent is set.\n" }
  })
}

test "input that can't be used exits with 2" with scenarios {
  with_tool(() => {
    expect run_command("-", input: "routine f() \{\n  send(x);\n}")
      == CommandResult { exit_code: 2, stderr: "<stdin>:2:8: no variable `x` is declared here\n" }
    expect run_command("x")
      == CommandResult { exit_code: 2, stderr: "stalepad: \"x\": no such file or folder\n" }
    write_file("binary", [u8(255)])
    expect run_command("binary")
      == CommandResult { exit_code: 2, stderr: "binary: the file isn't UTF-8\n" }
    expect run_command("in --max-align 3") == CommandResult {
      exit_code: 2,
      stderr: "stalepad: --max-align: must be 1, 2, 4 or 8 (see --help)\n",
    }

    expect run_command("in --max-stores 0").exit_code == 2
  })
}

test "a file with no routine is refused, unless it has another mistake" with scenarios {
  command = each("-", "--fix -")
  (input, message) = each(
    ("", "1:1: the file has no routine to check"),
    (
      "// Only records.\nstruct Pair \{ u8 tag; u16 value; };\n",
      "3:1: the file has no routine to check",
    ),
    ("/* routine f() \{} */", "1:21: the file has no routine to check"),
    ("struct Pair \{ u8 tag; u8 tag; };", "1:26: `tag` is already a field"),
  )
  with_tool(() => {
    expect run_command(command, input: input)
      == CommandResult { exit_code: 2, stderr: "<stdin>:{message}\n" }
  })
}

test "a call that can't be written out exits with 2" with scenarios {
  recursive = "routine retry(u8 tries) \{\n  send(tries);\n  retry(tries - 1);\n}\n"
  too_small = """
    routine read_load(u32 &grams) \{
      grams = weigh_car();
    }
    routine report() \{
      u16 load;
      read_load(load);
      send(load);
    }

    """
  with_tool(() => {
    expect run_command("-", input: recursive)
      == CommandResult { exit_code: 2, stderr: "<stdin>:3:3: a routine can't call itself\n" }
    expect run_command("-", input: too_small) == CommandResult {
      exit_code: 2,
      stderr: "<stdin>:6:13: this has 2 bytes, and its target has 4\n",
    }
  })
}

test "a parameter's stores follow --max-align, and aren't merged by --max-stores" with scenarios {
  input = """
    packed struct Header \{ u8 kind; u32 size; };
    struct Sample \{ Header head; u64 time; u8 level; };
    routine log(Sample s) \{
      send(s);
    }

    """
  expected = """
    <stdin>:4: in log, `send(s)` may send 6 unset bytes
      bytes 5-7: padding after s.head
      bytes 17-19: padding after s.level
        line 3: unset from `Sample s`
        line 4: sent

    <stdin>:3: in log, add at the top of the routine:
      clear(bytes(s, 5, 3));
      clear(bytes(s, 17, 3));

    1 send may leak, and 2 stores would stop that.

    """
  with_tool(() => {
    expect run_command("--max-align 4 --max-stores 1 -", input: input)
      == CommandResult { exit_code: 1, stdout: expected }
  })
}

test "the files that README.md says a pass doesn't cover do pass" with scenarios {
  records = "struct Pair \{ u8 tag; u16 value; } union Detail \{ u8 code; u32 grams; }"
  routines = each(
    "routine f() \{ Detail d; d.grams = secret(); d.code = 1; send(d); }",
    "routine f() \{ u32 s; u8 ok = write(s); }",
    "public routine make(Pair &out) \{ Pair p; p.tag = 1; out = p; }",
    "routine f() \{ u32 s; u8 o; if (s == 1) \{ o = 1; } else \{ o = 0; } send(o); }",
    "public routine tell(Pair &p) \{ clear(bytes(p, 1, 1)); send(p); } routine f(u32 n) \{ tell(n); }",
  )
  with_tool(() => {
    expect run_command("-", input: "{records} {routines}")
      == CommandResult { stdout: "Every byte that's sent is set.\n" }
  })
}
