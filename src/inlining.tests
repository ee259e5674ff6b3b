// These tests cover what a call is written out as.
import ./helpers { check_text }
import ./parse { outcome }

test "a call is written out, with the caller's variables above the helper's" {
  helper = "routine h(u16 n, u8 m) \{ u8 k; send(n); return; }"
  written_out = "0+2 = 4+2; 2+1 = f[4]; declare 2; send 0+2; return"
  expect outcome("{helper} routine f() \{ i16 a; h(a, a); h(a, a); send(a); }")
    == "\ndeclare 3; [{written_out}]; [{written_out}]; send 4+2"
}

test "a call after a `return` leaves its routine to be checked on its own" {
  dead = each(
    "return; h();",
    "return; if (g()) \{ h(); }",
    "if (g()) \{ return; h(); }",
    "if (g()) \{ return; } else \{ return; } h();",
  )
  expect outcome("routine h() \{ u8 a; } routine f() \{ {dead} }").starts_with("declare 0\n")
  expect outcome(
    "routine h() \{ u8 a; } routine f() \{ if (g()) \{ return; u8 b; } else \{ h(); } }"
  ) == "\n(return | [declare 0])"
}

test "a shared parameter is its argument's bytes, through any number of calls" {
  text = """
    routine inner(u8 n, u8 &pair[2]) \{ pair[1] = n; send(pair); }
    routine outer(u32 &word) \{ inner(1, bytes(word, 1, 2)); }
    routine f() \{ u8 frame[9]; outer(bytes(frame, 5, 4)); }
    """
  expect outcome(text) == "\n\ndeclare 3; [[0+1 = f[]; 8+1 = 0+1; send 7+2]]"
}

test "arguments that overlap each see what's written through the other" {
  text = """
    routine relay(u32 &a, u32 &b) \{
      a = 1;
      send(b);
    }
    routine report() \{
      u32 word;
      u8 frame[6];
      relay(word, word);
      relay(bytes(frame, 0, 4), bytes(frame, 2, 4));
    }
    """
  expect check_text(text).output == """
    <stdin>:3: in relay, `send(b)` may send 2 unset bytes
      bytes 2-3: part of b
        line 7: unset from `u8 frame[6]`, as
          bytes 4-5: frame[4] to frame[5]
        line 9: calls `relay(bytes(frame, 0, 4), bytes(frame, 2, 4))`
        line 3: sent

    <stdin>:7: in report, add just after `u8 frame[6]`:
      clear(bytes(frame, 4, 2));

    1 send may leak, and 1 store would stop that.

    """
}
