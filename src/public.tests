// These tests cover the mark `public`. A mark that would wipe a value is in wipes.tests.
import server/scenarios { CommandResult, run_command }
import ./main { with_tool }

test "a public routine is checked on its own and through its call, and both get stores"
    with scenarios {
  input = """
    struct Trip \{ u8 from_floor; u8 to_floor; u32 milliseconds; };
    public routine transmit(Trip &out) \{
      send(out);
    }
    routine report(u8 floor) \{
      Trip trip;
      trip.from_floor = floor;
      trip.to_floor = floor + 1;
      trip.milliseconds = read_timer();
      transmit(trip);
    }

    """
  expected = """
    <stdin>:3: in transmit, `send(out)` may send 2 unset bytes
      bytes 2-3: padding after out.to_floor
        line 2: unset from `Trip &out`
        line 3: sent

    <stdin>:3: in transmit, `send(out)` may send 2 unset bytes
      bytes 2-3: padding after out.to_floor
        line 6: unset from `Trip trip`, as
          bytes 2-3: padding after trip.to_floor
        line 10: calls `transmit(trip)`
        line 3: sent

    <stdin>:6: in report, add just after `Trip trip`:
      clear(bytes(trip, 2, 2));

    <stdin>:2: in transmit, add at the top of the routine:
      clear(bytes(out, 2, 2));

    2 sends may leak, and 2 stores would stop that.

    """
  fixed = input
    .replace("  send(out);", "  clear(bytes(out, 2, 2));\n  send(out);")
    .replace("  Trip trip;\n", "  Trip trip;\n  clear(bytes(trip, 2, 2));\n")
  with_tool(() => {
    expect run_command("-", input: input) == CommandResult { exit_code: 1, stdout: expected }
    expect run_command("--fix -", input: input) == CommandResult { stdout: fixed }
  })
}

test "a public routine's own check goes through its calls, and its stores are listed last"
    with scenarios {
  input = """
    struct Trip \{ u8 from_floor; u8 to_floor; u32 milliseconds; };
    struct Frame \{ u8 kind; Trip trip; };
    routine wrap(Trip &body) \{
      Frame frame;
      frame.kind = 2;
      frame.trip = body;
      send(frame);
    }
    public routine log_trip(Trip t) \{
      wrap(t);
    }
    routine report(Trip last) \{
      log_trip(last);
    }

    """
  expected = """
    <stdin>:7: in wrap, `send(frame)` may send 5 unset bytes
      bytes 1-3: padding after frame.kind
        line 10: calls `wrap(t)`
        line 4: unset from `Frame frame`
        line 7: sent
      bytes 6-7: padding after frame.trip.to_floor
        line 9: unset from `Trip t`, as
          bytes 2-3: padding after t.to_floor
        line 10: calls `wrap(t)`
        line 6: copied by `frame.trip = body`
        line 7: sent

    <stdin>:7: in wrap, `send(frame)` may send 5 unset bytes
      bytes 1-3: padding after frame.kind
        line 13: calls `log_trip(last)`
        line 10: calls `wrap(t)`
        line 4: unset from `Frame frame`
        line 7: sent
      bytes 6-7: padding after frame.trip.to_floor
        line 12: unset from `Trip last`, as
          bytes 2-3: padding after last.to_floor
        line 13: calls `log_trip(last)`
        line 10: calls `wrap(t)`
        line 6: copied by `frame.trip = body`
        line 7: sent

    <stdin>:12: in report, add at the top of the routine:
      clear(bytes(last, 2, 2));

    <stdin>:4: in wrap, add just after `Frame frame`:
      clear(bytes(frame, 1, 3));

    <stdin>:9: in log_trip, add at the top of the routine:
      clear(bytes(t, 2, 2));

    2 sends may leak, and 3 stores would stop that.

    """
  with_tool(() => {
    expect run_command("-", input: input) == CommandResult { exit_code: 1, stdout: expected }
  })
}

test "a public routine that's safe on its own still leaks what a caller passes" with scenarios {
  input = """
    public routine show(u16 code) \{
      send(code);
    }
    routine report() \{
      u16 fault;
      show(7);
      show(fault);
    }

    """
  expected = """
    <stdin>:2: in show, `send(code)` may send 2 unset bytes
      bytes 0-1: code
        line 5: unset from `u16 fault`, as
          bytes 0-1: fault
        line 7: calls `show(fault)`
        line 2: sent

    <stdin>:5: in report, add just after `u16 fault`:
      clear(fault);

    1 send may leak, and 1 store would stop that.

    """
  with_tool(() => {
    expect run_command("-", input: input) == CommandResult { exit_code: 1, stdout: expected }
  })
}

test "the mark changes nothing if there's no call, and `public` is still a name" with scenarios {
  input = """
    struct Pair \{ u8 tag; u16 value; };
    public routine show(Pair public) \{
      send(public);
    }
    routine public() \{
      u8 floor;
      send(floor);
    }

    """
  expected = """
    <stdin>:3: in show, `send(public)` may send 1 unset byte
      byte 1: padding after public.tag
        line 2: unset from `Pair public`
        line 3: sent

    <stdin>:2: in show, add at the top of the routine:
      clear(bytes(public, 1, 1));

    <stdin>:7: in public, `send(floor)` may send 1 unset byte
      byte 0: floor
        line 6: unset from `u8 floor`
        line 7: sent

    <stdin>:6: in public, add just after `u8 floor`:
      clear(floor);

    2 sends may leak, and 2 stores would stop that.

    """
  with_tool(() => {
    expect run_command("-", input: input) == CommandResult { exit_code: 1, stdout: expected }
  })
}

test "a mark that can't be honored exits with 2" with scenarios {
  loose = """
    union Detail \{ u8 fault_code; u32 grams; };
    public routine transmit(Detail &d) \{
      send(d);
    }
    routine report() \{
      Detail detail;
      detail.grams = weigh_car();
      transmit(detail);
    }

    """
  on_record = """
    public struct Pair \{ u8 tag; u16 value; };
    routine show(Pair p) \{
      send(p);
    }

    """
  with_tool(() => {
    expect run_command("-", input: loose) == CommandResult {
      exit_code: 2,
      stderr: "<stdin>:2:25: a parameter can't hold a union that some member doesn't fill, since "
        + "clearing its tail might wipe a value. Pass the member instead\n",
    }

    expect run_command("-", input: on_record)
      == CommandResult { exit_code: 2, stderr: "<stdin>:1:1: `public` can only mark a routine\n" }
  })
}

test "each padded parameter gets its stores, whether it's shared or plain" with scenarios {
  input = """
    struct Pair \{ u8 tag; u16 value; };
    public routine tell(u8 kind, Pair &p, Pair q) \{
      u8 frame[9];
      frame[0] = kind;
      bytes(frame, 1, 4) = p;
      bytes(frame, 5, 4) = q;
      send(frame);
    }
    routine report() \{
      u32 word = read_pair();
      clear(bytes(word, 1, 1));
      tell(1, word, word);
    }

    """
  expected = """
    <stdin>:7: in tell, `send(frame)` may send 2 unset bytes
      byte 2: frame[2]
        line 2: unset from `Pair &p`, as
          byte 1: padding after p.tag
        line 5: copied by `bytes(frame, 1, 4) = p`
        line 7: sent
      byte 6: frame[6]
        line 2: unset from `Pair q`, as
          byte 1: padding after q.tag
        line 6: copied by `bytes(frame, 5, 4) = q`
        line 7: sent

    <stdin>:2: in tell, add at the top of the routine:
      clear(bytes(p, 1, 1));

    <stdin>:2: in tell, add at the top of the routine:
      clear(bytes(q, 1, 1));

    1 send may leak, and 2 stores would stop that.

    """
  with_tool(() => {
    expect run_command("-", input: input) == CommandResult { exit_code: 1, stdout: expected }
  })
}
