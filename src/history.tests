// These tests cover the steps of the paths that are shown.
import server/scenarios { CommandResult, run_command }
import ./main { with_tool }

test "a path follows bytes through copies, computations and arms" with scenarios {
  input = """
    struct Pair \{ u8 tag; u16 value; }
    routine f(Pair given) \{
      u8 frame[6];
      u16 sum;
      if (a()) \{ sum = 1; } else if (b()) \{ sum = 2; }
      if (c()) \{
        clear(frame);
      } else \{
        given.value = sum * 2;
        bytes(frame, 2, 4) = given;
      }
      if (d()) \{ return; }
      if (e()) \{ send(bytes(frame, 1, 5)); }
    }
    """
  expected = """
    <stdin>:13: in f, `send(bytes(frame, 1, 5))` may send 4 unset bytes
      byte 1: frame[1]
        line 3: unset from `u8 frame[6]`
        line 8: takes `else`
        line 13: takes `if (e())`
        line 13: sent
      byte 3: frame[3]
        line 2: unset from `Pair given`, as
          byte 1: padding after given.tag
        line 8: takes `else`
        line 10: copied by `bytes(frame, 2, 4) = given`
        line 13: takes `if (e())`
        line 13: sent
      bytes 4-5: frame[4] to frame[5]
        line 4: unset from `u16 sum`, as
          byte 0: part of sum
        line 5: skips `if (a())` and each `else if`
        line 8: takes `else`
        line 9: used by `given.value = sum * 2`
        line 10: copied by `bytes(frame, 2, 4) = given`
        line 13: takes `if (e())`
        line 13: sent

    """
  with_tool(() => {
    expect run_command("-", input: input).stdout.starts_with(expected)
  })
}
