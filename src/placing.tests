// These tests cover where variables are in the frame, and what has to fit in it.
import ./parse { outcome }

test "only the variables of one chain of calls have to fit together" {
  helper = "routine h() \{ u8 a[0x80000000000000]; }\n"
  expect outcome("{helper}routine f() \{ u8 b[0x80000000000000]; h(); h(); }")
    == "\ndeclare 1; [declare 0]; [declare 0]"
  expect outcome("{helper}routine f() \{ u8 b[0x80000000000001]; h(); }")
    == "2:9: the variables of this routine and its calls take more than 2^56 bytes"
}

test "a shared parameter takes no bytes of its own, unless its routine isn't called" {
  helpers = "routine inner(u8 &a[0x80000000000000]) \{ u8 n; send(a); }\n"
    + "routine outer(u8 &a[0x100000000000000]) \{ inner(bytes(a, 0, 0x80000000000000)); }"
  expect outcome(helpers)
    == "2:9: the variables of this routine and its calls take more than 2^56 bytes"

  caller = "routine f() \{ u8 a[0x100000000000000]; outer(a); }"
  expect outcome("{helpers.replace("u8 n;", "")} {caller}") == "\n\ndeclare 2; [[send 0+{1 << 55}]]"
}

test "a public routine's own check has its locals where its calls do" {
  text = """
    struct R \{ u8 a; u16 b; }
    routine inner() \{ u8 spare; }
    public routine h(R &r, u16 n) \{ u8 k = n; inner(); send(r); }
    routine f() \{ u8 frame[9]; h(bytes(frame, 5, 4), 1); }
    """
  common = "declare 3; 3+1 = f[1]; [declare 0]"
  expect outcome(text).lines() == [
    "",
    "declare 1; declare 2; {common}; send 4+4",
    "declare 4; [1+2 = f[]; receive 1 at 9+4; {common}; send 9+4]",
  ]
}

test "a public routine's shared parameters need bytes in its own check, and not in a call" {
  huge = "a[0x100000000000000]"
  expect outcome("public routine h(u8 &{huge}) \{} routine f() \{ u8 {huge}; h(a); }")
    == "declare 0\ndeclare 1; []"

  half = "[0x80000000000000]"
  text = "routine inner() \{ u8 n; }\nroutine h(u8 &a{half}, u8 &b{half}) \{ inner(); }"
    + " routine f() \{ u8 a{half}; h(a, a); }"
  expect outcome(text) == "\n\ndeclare 3; [[declare 0]]"
  expect outcome(text.replace("routine h", "public routine h"))
    == "2:16: the variables of this routine and its calls take more than 2^56 bytes"
}

test "a routine's shared parameters come last, unless it has the frame to itself" {
  routine = "routine f(u16 &a, u8 b) \{ u8 c; send(a); send(b); send(c); # }"
  declared = "declare 0; declare 1; declare 2"
  expect outcome(routine.replace("#", "")) == "{declared}; send 0+2; send 2+1; send 3+1"
  expect outcome("routine h() \{} {routine.replace("#", "h();")}")
    == "\n{declared}; send 2+2; send 0+1; send 1+1; []"
}
