const record = "struct R \{ u8 a; u16 b; }"

// Judges `fixed` as the patched form of `original`.
fn flaw(original: Str, fixed: Str) -> Flaw? {
  program = parse.read_program("{record} {original}", 8)
  find_flaw("{record} {fixed}", program, clearing.propose_for_all(program, 3), 8)
}

fn local_flaw(body: Str) -> Flaw? {
  flaw(
    "routine f() \{ if (g()) \{ R r; r.a = 1; r.b = 2; send(r); } }",
    "routine f() \{ if (g()) \{ {body} } }",
  )
}

test "a store that stops the leak is still refused if it could wipe a value" {
  expect local_flaw("R r; clear(bytes(r, 1, 1)); r.a = 1; r.b = 2; send(r);") is none
  expect local_flaw(
    each(
      "R r; r.a = 1; clear(bytes(r, 1, 1)); r.b = 2; send(r);",
      "R r; clear(bytes(r, 0, 2)); r.a = 1; r.b = 2; send(r);",
      "R r; clear(bytes(r, 1, 1)); r.a = 1; r.b = 2; clear(r); send(r);",
      "R r; clear(bytes(r, 1, 1)); r.a = 1; r.b = 2; send(r); clear(r);",
    )
  ) == :misplaced
}

test "nothing else in a routine may change" {
  expect local_flaw(
    each(
      "R r;",
      "R r; r.a = 1; r.b = 2; send(r);",
      "R r; clear(bytes(r, 1, 1)); r.a = 1; r.b = 2;",
      "R r; clear(bytes(r, 1, 1)); r.a = 1; r.b = 2; send(r.a);",
      "R r; clear(bytes(r, 1, 1)); r.a = 1; r.b = 2; send(r); return;",
      "R r; clear(bytes(r, 1, 1)); r.a = 1; r.b = 2; send(r); } else if (h()) \{",
    )
  ) == :misplaced
  expect local_flaw("R r; clear(bytes(r, 4, 1));") == :unreadable
}

test "no routine may be lost or gained" {
  (one, two) = ("routine f() \{}", "routine f() \{} routine g() \{}")
  expect flaw(two, two) is none
  expect flaw(one, two) == :misplaced and flaw(two, one) == :misplaced
  expect flaw(one, "{one} clear(a);") == :unreadable
}

test "a parameter's stores come first, and touch no field" {
  original = "routine f(R x, R y) \{ send(x); send(y); }"
  stores = "clear(bytes(x, 1, 1)); clear(bytes(y, 1, 1));"
  expect flaw(original, original.replace("\{", "\{ {stores}")) is none
  expect flaw(original, original.replace("\{", "\{ clear(x); clear(y);")) == :misplaced
  expect flaw(original, original.replace("send(x);", "send(x); {stores}")) == :misplaced
}

test "a plan that leaves a leak is refused" {
  text = "routine f() \{ u8 a; send(a); }"
  expect find_flaw(text, parse.read_program(text, 8), [], 8) == :still_leaks
}

test "a helper's stores are checked in its calls" {
  original = "routine h() \{ u8 a; send(a); } routine f() \{ h(); }"
  expect flaw(original, original.replace("u8 a;", "u8 a; clear(a);")) is none
  expect flaw(original, original) == :misplaced
  expect flaw(original, original.replace("send(a);", "send(a); clear(a);")) == :misplaced
}

test "a public routine's stores are checked on its own and in its calls" {
  original = "public routine h(R &x, u8 n, R y) \{ send(x); send(y); }"
    + " routine f(R r) \{ clear(r); h(r, 1, r); }"
  stores = "clear(bytes(x, 1, 1)); clear(bytes(y, 1, 1));"
  fixed = original.replace("send(x);", "{stores} send(x);")
  expect flaw(original, fixed) is none
  expect flaw(original, original) == :misplaced
  expect flaw(original, fixed.replace("public ", "")) == :misplaced
  expect flaw(original, original.replace("send(x);", "send(x); {stores}")) == :misplaced
}
