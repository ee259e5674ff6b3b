// These tests cover what a report lists, and in what order.
import server/scenarios { CommandResult, run_command }
import ./main { with_tool }

test "each routine's stores follow its own leaks" with scenarios {
  input = "routine f() \{ u8 a; send(a); }\nroutine g() \{}\nroutine h() \{ u8 b; send(b); }"
  with_tool(() => {
    headings = run_command("-", input: input).stdout.lines().filter(line => line.starts_with("<"))
    expect headings == [
      "<stdin>:1: in f, `send(a)` may send 1 unset byte",
      "<stdin>:1: in f, add just after `u8 a`:",
      "<stdin>:3: in h, `send(b)` may send 1 unset byte",
      "<stdin>:3: in h, add just after `u8 b`:",
    ]
  })
}

test "a helper's variable gets one set of stores, which is listed last" with scenarios {
  input = """
    routine tell(u8 n) \{ u8 spare; send(spare); send(n); }
    routine f() \{ u8 a; tell(a); tell(1); }
    routine h() \{ tell(2); }
    """
  with_tool(() => {
    report = run_command("-", input: input).stdout
    expect report.lines().filter(line => line.starts_with("<")) == [
      "<stdin>:1: in tell, `send(spare)` may send 1 unset byte",
      "<stdin>:1: in tell, `send(n)` may send 1 unset byte",
      "<stdin>:1: in tell, `send(spare)` may send 1 unset byte",
      "<stdin>:2: in f, add just after `u8 a`:",
      "<stdin>:1: in tell, `send(spare)` may send 1 unset byte",
      "<stdin>:1: in tell, add just after `u8 spare`:",
    ]
    expect report.ends_with("4 sends may leak, and 2 stores would stop that.\n")
    expect run_command("--fix -", input: input).stdout
      == input.replace("u8 spare;", "u8 spare; clear(spare);").replace("u8 a;", "u8 a; clear(a);")
  })
}
