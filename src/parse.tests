import random
import ./model_types { Number }

fn bytes_text(span: Span) -> Text { "{span.start}+{span.size()}" }

fn block_text(block: Block) -> Text {
  var parts = block.statements.map(statement => match statement.action {
    :declare(variable) => "declare {variable}"
    :assign(to, operands) => "{bytes_text(to)} = f{operands.map(place => place.span.start)}"
    :clear(to) => "clear {bytes_text(to)}"
    :clear_declared(place) => "stores of {place.variable} at {bytes_text(place.span)}"
    :transfer(to, from) => "{bytes_text(to)} = {bytes_text(from.span)}"
    :send(place, _) => "send {bytes_text(place.span)}"
    :branch(arms) => "({arms.map(arm => block_text(arm.body)).join(" | ")})"
    :inlined(inner) => "[{block_text(inner)}]"
    :receive(parameter) => "receive {parameter.variable} at {bytes_text(parameter.span)}"
    :call(_, _) => panic("a call wasn't written out")
  })

  if block.returns { parts.push("return") }
  parts.join("; ")
}

// Returns what a file's routines were read as, or else the error.
pub fn outcome(text: Str) -> Text {
  program = read_program(text, 8) catch e { return "{e.line}:{e.column}: {e.message}" }
  program.routines.map(routine => block_text(routine.body)).join("\n")
}

fn body(text: Str) -> Text {
  outcome("struct R \{ u8 a; u32 b; } routine f() \{\n{text} }")
}

test "each kind of statement is read" {
  expect body("R r; r.a = 1; r.b |= r.a; clear(bytes(r, 1, 3)); R s = r; send(s);")
    == "declare 0; 0+1 = f[]; 4+4 = f[4, 0]; clear 1+3; declare 1; 8+8 = 0+8; send 8+8"
  expect outcome("routine f(u8 a, u16 b[2]) \{ send(b); } routine g() \{}")
    == "declare 0; declare 1; send 1+4\n"
}

test "a conversion computes, and other assignments copy" {
  expect body("u32 a; i32 b = a;") == "declare 0; declare 1; 4+4 = 0+4"
  expect body("u32 a; u8 b[4] = a;") == "declare 0; declare 1; 4+4 = 0+4"
  expect body("u32 a; f32 b = a;") == "declare 0; declare 1; 4+4 = f[0]"
  expect body("u32 a; u8 b = a;") == "declare 0; declare 1; 4+1 = f[0]"
}

test "only numbers of one type, or integers of one size, are copied" {
  (from, to) = (each(Number.all), each(Number.all))
  is_copy = from == to or (from.is_integer and to.is_integer and from.size == to.size)
  expect body("{from.name} a; {to.name} b = a;")
    .ends_with(if is_copy { " = 0+{from.size}" } else { " = f[0]" })
}

test "a chain of conditions is one branch" {
  expect body("u8 a; if (a) \{ a = 1; } else if (a > 1) \{ send(a); }")
    == "declare 0; (0+1 = f[] | send 0+1 | )"
  expect body("if (1) \{ u8 a; } else \{ u8 a; send(a); }") == "(declare 0 | declare 1; send 1+1)"
}

test "what can't be reached is left out" {
  expect body("u8 a; return; send(a);") == "declare 0; return"
  expect body("u8 a; if (a) \{ return; } else \{ return; } send(a);")
    == "declare 0; (return | return); return"
  expect body("u8 a; if (a) \{ return; } send(a);") == "declare 0; (return | ); send 0+1"
}

test "a mistake in a routine is located" {
  expect body("if (1) \{ u8 a; } send(a);") == "2:23: no variable `a` is declared here"
  expect body("u8 a; if (1) \{ u8 a; }") == "2:19: `a` is already declared"
  expect body("u8 a = a + 1;") == "2:8: no variable `a` is declared here"
  expect body("u8 R;") == "2:4: `R` is already declared"
  expect body("int a;") == "2:1: no type `int` is declared above"
  expect body("R r; u8 a = r;") == "2:13: this has 8 bytes, and its target has 1"
  expect body("R r = 0;") == "2:7: a number can't be stored in a record or an array"
  expect body("R r; r += 1;") == "2:6: a record or an array can't be used as a number"
  expect body("R r; r.a;") == "2:9: expected `=`"
  expect body("R r; transmit(r);") == "2:6: no routine `transmit` is defined above"
  expect body("while (1) \{}") == "2:1: `while` isn't supported"
  expect body("if (1) return;") == "2:8: expected `\{`"
  expect body("u8 a[0x100000000000000]; u8 b;")
    == "2:29: the routine's variables take more than 2^56 bytes"
  expect body("if (1) \{".repeat(300)) == "2:2048: this is nested too deeply"
  expect outcome("routine f() \{") == "1:14: expected a statement or `}`"
  expect outcome("routine f() \{} routine f() \{}") == "1:24: `f` is already a routine"
  expect outcome("u8 a;") == "1:1: expected `struct`, `union` or `routine`"
}

test "a parameter can only hold a union that every member fills" {
  expect outcome("union U \{ u8 a[4]; u32 b; } routine f(U u) \{}") == "declare 0"
  expect outcome("union U \{ u8 a; u32 b; } struct S \{ U u[2]; } routine f(S s) \{}")
    .starts_with("1:57: a parameter can't hold a union")
  expect outcome("struct P \{ u8 a; u16 b; } union U \{ P p; P q; } routine f(U u) \{}")
    .starts_with("1:59: a parameter can't hold a union")
}

test "a called routine's parameter can hold any union" {
  helper = "union U \{ u8 a; u32 b; }\nroutine h(u8 n, {each("U u", "U &u")}) \{}"
  expect outcome("{helper} routine f(u32 n) \{ h(1, n); }").starts_with("\ndeclare 2; [")
  expect outcome(helper + each("", " routine f(u32 n) \{ return; h(1, n); }"))
    .starts_with("2:17: a parameter can't hold a union")
}

test "a record is refused as a parameter just when the model's has a loose union" (seed: Int) {
  var rng = random.new(seed)
  types = model_types.Types.new(edit rng, 8)
  for record in types.all {
    found = outcome("{types.records.join(" ")} routine f({record.declare("given")}) \{}")
    if record.has_loose_union {
      expect found.contains("a parameter can't hold a union")
    } else {
      expect found == "declare 0"
    }
  }
}

test "a send or a routine isn't taken for a function from outside" {
  only_outside = "and an expression can only call a function from outside"
  expect body("u32 a; if (send(a)) \{}") == "2:12: `send` is a keyword, {only_outside}"
  expect body("u32 a; u8 n = sizeof(a);") == "2:15: `sizeof` is a keyword, {only_outside}"
  expect body("u8 a[2]; u8 n = a(1);") == "2:17: `a` is a variable, {only_outside}"

  callee = "routine out(u32 n) \{ send(n); }"
  caller = "routine f() \{ u32 a; u8 ok = out(a); }"
  expect outcome("{callee}\n{caller}") == "2:30: `out` is a routine, {only_outside}"
  expect outcome("{caller}\n{callee}") == "2:9: `out` is called above, {only_outside}"
}

test "an expression can call just the names that mean nothing else there" {
  program = """
    packed struct Pair \{ u8 tag; }
    union Either \{ Pair pair; }
    routine earlier(u8 other) \{ if (true) \{ return; } else \{ clear(other); send(other); } }
    routine current(u8 given) \{
      if (false) \{ u8 ended; }
      u8 local;
      #
    }
    routine later() \{ /* sizeof weigh */ }
    """

  // A type's name converts a number, and that reads its argument just as such a function does.
  callable: List<Text> = ["weigh", "tag", "pair", "other", "ended", "u8", "Pair", "Either"]
  words = program.split_in(ascii_set(" \n\{}();#/*")).filter(word => not word.is_empty())
  name = words[each(0..words.size)]
  statement = each(
    "local = @;",
    "u16 fresh = @;",
    "local |= 1 + -(@);",
    "local = read(1, @);",
    "if (@) \{}",
    "if (1) \{} else if (@) \{}",
    "return; local = @;",
  ).replace("@", "{name}(given)")

  is_accepted = {
    read_program(program.replace("#", statement), 8).routines.size == 3
  } catch _ {
    false
  }

  expect is_accepted == callable.has(name)
}

test "a comment that C would end somewhere else is refused" {
  expect outcome("// Reports.\rroutine f() \{\r  u8 a;\r  send(a);\r}\r")
    == "1:12: a carriage return can't end a line by itself"

  joins = "C would join this line to the next, and end a comment somewhere else"
  expect body("u8 a; // See C:\\\na = 1;\nsend(a);") == "2:16: {joins}"
  expect body("u8 a; /* *\\\n/ send(a); /* */") == "2:11: {joins}"
}

fn calling(text: Str) -> Text {
  helpers = "routine none() \{} routine two(u8 a, R r) \{}"
  outcome("struct R \{ u8 a; u32 b; } {helpers} routine f(R r) \{\n{text} } routine later() \{}")
}

test "a mistake in a call is located" {
  expect calling("f(r);") == "2:1: a routine can't call itself"
  expect calling("later();") == "2:1: no routine `later` is defined above"
  expect calling("none(1);") == "2:1: `none` takes 0 arguments"
  expect calling(each("two();", "two(1);", "two(1, r, 3);")) == "2:1: `two` takes 2 arguments"
  expect calling("return; two(1);") == "2:9: `two` takes 2 arguments"
  expect calling("two(1, r;") == "2:9: expected `)`"
  expect calling("two(1, r) + 1;") == "2:11: expected `;`"
  expect calling("two(r, r);") == "2:5: this has 8 bytes, and its target has 1"
  expect calling("two(1, 2);") == "2:8: a number can't be stored in a record or an array"
  expect calling("two(none(), r);").starts_with("2:5: `none` is a routine")
}

test "a routine can share its name with a type, but `bytes(` begins a place" {
  expect outcome("struct R \{ u8 a; } routine R() \{} routine f() \{ R r; R(); }")
    == "\ndeclare 0; []"
  expect outcome("routine bytes() \{} routine f(u8 a) \{ bytes(a, 0, 1) = a; }")
    == "\ndeclare 0; 0+1 = 0+1"
}

test "a record named `bytes` makes a statement that begins with that a declaration" {
  start = "struct bytes \{ u8 a; } routine f(u8 n) \{\n"
  expect outcome("{start}bytes(n, 0, 1) = n; }") == "2:6: expected a name"
  expect outcome("{start}n = bytes(n, 0, 1); }") == "declare 0; 0+1 = 0+1"
}

test "a shared parameter needs a place of its size, and only a parameter can be shared" {
  start = "routine h(u16 &a) \{} routine f(u16 n, u8 m, u32 k) \{\n"
  expect outcome("{start}h({each("1", "n + 0", "-n", "g(n)")}); }")
    == "2:3: a parameter with `&` needs a variable, or a part of one"
  expect outcome("{start}h(m); }") == "2:3: this has 1 byte, and its target has 2"
  expect outcome("{start}h(k); }") == "2:3: this has 4 bytes, and its target has 2"
  expect outcome("{start}u16 &b = n; }") == "2:5: expected a name"
  expect outcome("struct S \{ u8 &a; }") == "1:15: expected a name"
}

test "`public` marks a routine, and anywhere else it's a name" {
  expect outcome(
    "public {each("union U \{ u8 a; }", "packed struct", "public routine f() \{}", "")}"
  ) == "1:1: `public` can only mark a routine"
  expect outcome("publicroutine f() \{}") == "1:1: expected `struct`, `union` or `routine`"
  expect body("public u8 a;") == "2:1: no type `public` is declared above"
  expect body("u8 public = 1; public = 2;") == "declare 0; 0+1 = f[]; 0+1 = f[]"
  expect body("u8 a = public();") == "declare 0; 0+1 = f[]"
  expect outcome("struct public \{ u8 public; } public routine public(public p) \{ public q; }")
    == "declare 0; declare 1"
  expect outcome("public routine public() \{} routine f() \{ public(); }") == "\n[]"
}

test "the clears straight after a variable's declaration are one statement" {
  expect body("R r; clear(r.b); clear(r.a); r.a = 1; clear(r.a);")
    == "declare 0; stores of 0 at 0+8; 0+1 = f[]; clear 0+1"
  expect body("R r; R s; clear(r); clear(s); R t = s; clear(t);")
    == "declare 0; declare 1; clear 0+8; stores of 1 at 8+8; declare 2; 16+8 = 8+8; clear 16+8"
  expect body("R r; if (1) \{ clear(r); } clear(r);") == "declare 0; (clear 0+8 | ); clear 0+8"

  text = """
    routine h(u8 &a[4], u8 b) \{ clear(a[3]); clear(b); clear(a[1]); }
    routine f() \{ u8 frame[9]; h(bytes(frame, 5, 4), 1); }
    """
  expect outcome(text) == "\ndeclare 2; [0+1 = f[]; stores of 0 at 6+4; stores of 1 at 0+1]"
  expect read_program(text, 8).variables[0].cleared.runs() == [Span.sized(1, 1), Span.sized(3, 1)]
}
