// These tests cover what a report lists, and in what order.
import server/scenarios { CommandResult, run_command }
import ./helpers { check_text }
import ./main { with_tool }

test "each routine's stores follow its own leaks" with scenarios {
  input = "routine f() \{ u8 a; send(a); }\nroutine g() \{}\nroutine h() \{ u8 b; send(b); }"
  with_tool(() => {
    headings = run_command("-", input: input).stdout.lines().filter(line => line.starts_with("<"))
    expect headings == [
      "<stdin>:1: in f, `send(a)` may send 1 unset byte",
      "<stdin>:1: in f, add just after `u8 a`:",
      "<stdin>:3: in h, `send(b)` may send 1 unset byte",
      "<stdin>:3: in h, add just after `u8 b`:",
    ]
  })
}

test "a helper's variable gets one set of stores, which is listed last" with scenarios {
  input = """
    routine tell(u8 n) \{ u8 spare; send(spare); send(n); }
    routine f() \{ u8 a; tell(a); tell(1); }
    routine h() \{ tell(2); }
    """
  with_tool(() => {
    report = run_command("-", input: input).stdout
    expect report.lines().filter(line => line.starts_with("<")) == [
      "<stdin>:1: in tell, `send(spare)` may send 1 unset byte",
      "<stdin>:1: in tell, `send(n)` may send 1 unset byte",
      "<stdin>:1: in tell, `send(spare)` may send 1 unset byte",
      "<stdin>:2: in f, add just after `u8 a`:",
      "<stdin>:1: in tell, `send(spare)` may send 1 unset byte",
      "<stdin>:1: in tell, add just after `u8 spare`:",
    ]
    expect report.ends_with("4 sends may leak, and 2 stores would stop that.\n")
    expect run_command("--fix -", input: input).stdout
      == input.replace("u8 spare;", "u8 spare; clear(spare);").replace("u8 a;", "u8 a; clear(a);")
  })
}

test "a send is reported once for each call by which it leaks" {
  text = """
    routine show(u16 code) \{
      send(code);
      code = 0;
    }
    routine report() \{
      u16 fault;
      show(7);
      show(fault);
      show(fault);
    }
    """
  expect check_text(text).output == """
    <stdin>:2: in show, `send(code)` may send 2 unset bytes
      bytes 0-1: code
        line 6: unset from `u16 fault`, as
          bytes 0-1: fault
        line 8: calls `show(fault)`
        line 2: sent

    <stdin>:2: in show, `send(code)` may send 2 unset bytes
      bytes 0-1: code
        line 6: unset from `u16 fault`, as
          bytes 0-1: fault
        line 9: calls `show(fault)`
        line 2: sent

    <stdin>:6: in report, add just after `u16 fault`:
      clear(fault);

    2 sends may leak, and 1 store would stop that.

    """
}

test "one helper fills a record, and another sends it" {
  text = """
    struct Trip \{ u8 from_floor; u8 to_floor; u32 milliseconds; };
    routine fill(Trip &t, u8 floor) \{
      t.from_floor = floor;
      t.to_floor = floor + 1;
      t.milliseconds = read_timer();
    }
    routine transmit(Trip &out) \{
      send(out);
    }
    routine report(u8 floor) \{
      Trip trip;
      fill(trip, floor);
      transmit(trip);
    }
    """
  expect check_text(text).output == """
    <stdin>:8: in transmit, `send(out)` may send 2 unset bytes
      bytes 2-3: padding after out.to_floor
        line 11: unset from `Trip trip`, as
          bytes 2-3: padding after trip.to_floor
        line 13: calls `transmit(trip)`
        line 8: sent

    <stdin>:11: in report, add just after `Trip trip`:
      clear(bytes(trip, 2, 2));

    1 send may leak, and 1 store would stop that.

    """
}

test "a helper's stores are merged across its callers" {
  text = """
    struct Entry \{ u8 tag; u16 value; u8 flag; u32 time; };
    routine make(Entry &out) \{
      Entry e;
      e.tag = 1;
      e.value = 2;
      e.flag = 3;
      e.time = now();
      out = e;
    }
    routine head() \{
      Entry a;
      make(a);
      send(bytes(a, 0, 4));
    }
    routine tail() \{
      Entry b;
      make(b);
      send(bytes(b, 4, 8));
    }
    """
  expect check_text(text, max_stores: 1).output == """
    <stdin>:13: in head, `send(bytes(a, 0, 4))` may send 1 unset byte
      byte 1: padding after a.tag
        line 12: calls `make(a)`
        line 3: unset from `Entry e`, as
          byte 1: padding after e.tag
        line 8: copied by `out = e`
        line 13: sent

    <stdin>:18: in tail, `send(bytes(b, 4, 8))` may send 3 unset bytes
      bytes 5-7: padding after b.flag
        line 17: calls `make(b)`
        line 3: unset from `Entry e`, as
          bytes 5-7: padding after e.flag
        line 8: copied by `out = e`
        line 18: sent

    <stdin>:3: in make, add just after `Entry e`:
      clear(bytes(e, 1, 7));

    2 sends may leak, and 1 store would stop that.

    """
}
