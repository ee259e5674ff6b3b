// These tests cover what a call is written out as, and where its variables are.
import ./helpers { check_text }
import ./parse { outcome }

test "a call is written out, with the caller's variables above the helper's" {
  helper = "routine h(u16 n, u8 m) \{ u8 k; send(n); return; }"
  written_out = "0+2 = 4+2; 2+1 = f[4]; declare 2; send 0+2; return"
  expect outcome("{helper} routine f() \{ i16 a; h(a, a); h(a, a); send(a); }")
    == "\ndeclare 3; [{written_out}]; [{written_out}]; send 4+2"
}

test "a call after a `return` leaves its routine to be checked on its own" {
  dead = each(
    "return; h();",
    "return; if (g()) \{ h(); }",
    "if (g()) \{ return; h(); }",
    "if (g()) \{ return; } else \{ return; } h();",
  )
  expect outcome("routine h() \{ u8 a; } routine f() \{ {dead} }").starts_with("declare 0\n")
  expect outcome(
    "routine h() \{ u8 a; } routine f() \{ if (g()) \{ return; u8 b; } else \{ h(); } }"
  ) == "\n(return | [declare 0])"
}

test "a shared parameter is its argument's bytes, through any number of calls" {
  text = """
    routine inner(u8 n, u8 &pair[2]) \{ pair[1] = n; send(pair); }
    routine outer(u32 &word) \{ inner(1, bytes(word, 1, 2)); }
    routine f() \{ u8 frame[9]; outer(bytes(frame, 5, 4)); }
    """
  expect outcome(text) == "\n\ndeclare 3; [[0+1 = f[]; 8+1 = 0+1; send 7+2]]"
}

test "arguments that overlap each see what's written through the other" {
  text = """
    routine relay(u32 &a, u32 &b) \{
      a = 1;
      send(b);
    }
    routine report() \{
      u32 word;
      u8 frame[6];
      relay(word, word);
      relay(bytes(frame, 0, 4), bytes(frame, 2, 4));
    }
    """
  expect check_text(text).output == """
    <stdin>:3: in relay, `send(b)` may send 2 unset bytes
      bytes 2-3: part of b
        line 7: unset from `u8 frame[6]`, as
          bytes 4-5: frame[4] to frame[5]
        line 9: calls `relay(bytes(frame, 0, 4), bytes(frame, 2, 4))`
        line 3: sent

    <stdin>:7: in report, add just after `u8 frame[6]`:
      clear(bytes(frame, 4, 2));

    1 send may leak, and 1 store would stop that.

    """
}

test "only the variables of one chain of calls have to fit together" {
  helper = "routine h() \{ u8 a[0x80000000000000]; }\n"
  expect outcome("{helper}routine f() \{ u8 b[0x80000000000000]; h(); h(); }")
    == "\ndeclare 1; [declare 0]; [declare 0]"
  expect outcome("{helper}routine f() \{ u8 b[0x80000000000001]; h(); }")
    == "2:9: the variables of this routine and its calls take more than 2^56 bytes"
}

test "a shared parameter takes no bytes of its own, unless its routine isn't called" {
  helpers = "routine inner(u8 &a[0x80000000000000]) \{ u8 n; send(a); }\n"
    + "routine outer(u8 &a[0x100000000000000]) \{ inner(bytes(a, 0, 0x80000000000000)); }"
  expect outcome(helpers)
    == "2:9: the variables of this routine and its calls take more than 2^56 bytes"

  caller = "routine f() \{ u8 a[0x100000000000000]; outer(a); }"
  expect outcome("{helpers.replace("u8 n;", "")} {caller}") == "\n\ndeclare 2; [[send 0+{1 << 55}]]"
}

test "a public routine's own check has its locals where its calls do" {
  text = """
    struct R \{ u8 a; u16 b; }
    routine inner() \{ u8 spare; }
    public routine h(R &r, u16 n) \{ u8 k = n; inner(); send(r); }
    routine f() \{ u8 frame[9]; h(bytes(frame, 5, 4), 1); }
    """
  common = "declare 3; 3+1 = f[1]; [declare 0]"
  expect outcome(text).lines() == [
    "",
    "declare 1; declare 2; {common}; send 4+4",
    "declare 4; [1+2 = f[]; receive 1 at 9+4; {common}; send 9+4]",
  ]
}

test "a public routine's shared parameters need bytes in its own check, and not in a call" {
  huge = "a[0x100000000000000]"
  expect outcome("public routine h(u8 &{huge}) \{} routine f() \{ u8 {huge}; h(a); }")
    == "declare 0\ndeclare 1; []"

  half = "[0x80000000000000]"
  text = "routine inner() \{ u8 n; }\nroutine h(u8 &a{half}, u8 &b{half}) \{ inner(); }"
    + " routine f() \{ u8 a{half}; h(a, a); }"
  expect outcome(text) == "\n\ndeclare 3; [[declare 0]]"
  expect outcome(text.replace("routine h", "public routine h"))
    == "2:16: the variables of this routine and its calls take more than 2^56 bytes"
}
