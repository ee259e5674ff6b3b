// These tests run the real main on a simulated machine.
import server/scenarios { CommandResult, run_command, write_file }

const leaky = """
  struct Status \{ u8 floor; u32 load; }
  routine report(u8 floor) \{
    Status s;
    s.floor = floor;
    if (floor /* lobby */ >
        0) \{ s.load = weigh(); }
    send(s);
  }

  """

fn with_tool(scene: fn()) {
  scenarios.run(main, autostart: false, files: [("in", leaky)], scene)
}

test "a leak is reported" with scenarios {
  expected = """
    in:7: in report, send(s) may send 7 unset bytes
      bytes 1-3: padding after s.floor
      bytes 4-7: s.load

    1 send may leak.

    """
  with_tool(() => {
    expect run_command("in") == CommandResult { exit_code: 1, stdout: expected }
  })
}

test "a target that aligns less has less padding" with scenarios {
  input = "struct S \{ u32 a; u64 b; } routine f(S s) \{ send(s); }"
  with_tool(() => {
    expect run_command("-", input: input).stdout.starts_with("<stdin>:1: in f, send(s) may send 4")
    expect run_command("- --max-align 4", input: input)
      == CommandResult { stdout: "Every byte that's sent is set.\n" }
  })
}

test "input that can't be used exits with 2" with scenarios {
  with_tool(() => {
    expect run_command("-", input: "routine f() \{\n  send(x);\n}")
      == CommandResult { exit_code: 2, stderr: "<stdin>:2:8: no variable `x` is declared here\n" }
    expect run_command("x")
      == CommandResult { exit_code: 2, stderr: "stalepad: \"x\": no such file or folder\n" }
    write_file("binary", [u8(255)])
    expect run_command("binary")
      == CommandResult { exit_code: 2, stderr: "binary: the file isn't UTF-8\n" }
    expect run_command("in --max-align 3").exit_code == 2
  })
}
