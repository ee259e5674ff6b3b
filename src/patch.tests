import server/scenarios { CommandResult, run_command }
import ./analysis
import ./layout { Alignment }
import ./main { with_tool }
import ./model { Sample }
import ./parse

fn patched(text: Str, max_stores: clearing.StoreLimit = 3, max_alignment: Alignment = 8) -> Text {
  var patch = Patch.new(text)
  program = parse.read_program(text, max_alignment)
  for proposed in clearing.propose_for_all(program, max_stores) { patch.add(program, proposed) }
  patch.finish()
}

test "a store gets its own line, with the file's indent and line ending" {
  expect patched("routine f() \{\r\n\tu8 a; // é\r\n\r\n\tsend(a);\r\n}")
    == "routine f() \{\r\n\tu8 a; // é\r\n\tclear(a);\r\n\r\n\tsend(a);\r\n}"
}

test "a store comes before whatever shares its declaration's line" {
  expect patched("routine f() \{ u16 a; bytes(a, 0, 1) = bytes(a, 1, 1); send(a); }")
    == "routine f() \{ u16 a; clear(bytes(a, 1, 1)); bytes(a, 0, 1) = bytes(a, 1, 1); send(a); }"
  expect patched("routine f() \{ u8 a; /* one\ntwo */ if (g()) \{ a = 1; }\nsend(a); }")
    == "routine f() \{ u8 a; clear(a); /* one\ntwo */ if (g()) \{ a = 1; }\nsend(a); }"
}

test "the stores for parameters go at the top of the body" {
  record = "struct R \{ u8 a; u16 b; }\n"
  expect patched("{record}routine f(R x, R y) \{\n  send(y); send(x);\n}")
    == "{record}routine f(R x, R y) \{\n  clear(bytes(x, 1, 1));\n  clear(bytes(y, 1, 1));\n  send(y); send(x);\n}"
}

test "a patched routine has no leak, and has only gained stores" (seed: Int, extra: Bool) {
  sample = Sample.new(seed, each(1, 4))
  fixed = patched(sample.text, 1 + Int(extra), sample.max_alignment)
  program = parse.read_program(fixed, sample.max_alignment)
  expect program.routines.all(routine => analysis.find_leaks(program.variables, routine).is_empty())
  expect patched(fixed, 3, sample.max_alignment) == fixed

  // Whatever was added is a store, and follows a declaration, the routine's header or such a store.
  lines = sample.text.lines()
  var next = 0
  for line in fixed.lines() {
    if line == lines[next] {
      next += 1
    } else {
      expect line.starts_with("clear(")
      expect sample.declares_on(next)
    }
  }

  expect next == lines.size
}

test "a line of a carriage return and a form feed is blank" with scenarios {
  local = """
    <stdin>:4: in f, `send(x)` may send 1 unset byte
      byte 0: x
        line 2: unset from `u8 x`
        line 4: sent

    <stdin>:2: in f, add just after `u8 x`:
      clear(x);

    1 send may leak, and 1 store would stop that.

    """
  parameter = """
    <stdin>:4: in show, `send(p)` may send 1 unset byte
      byte 1: padding after p.tag
        line 2: unset from `Pair p`
        line 4: sent

    <stdin>:2: in show, add at the top of the routine:
      clear(bytes(p, 1, 1));

    1 send may leak, and 1 store would stop that.

    """
  (input, expected) = each(
    ("routine f() \{\n u8 x;\n\r\u{c}\n send(x);\n}\n", local),
    (
      "struct Pair \{ u8 tag; u16 value; };\nroutine show(Pair p) \{\n\r\u{c}\n  send(p);\n}\n",
      parameter,
    ),
  )
  with_tool(() => {
    expect run_command("-", input: input) == CommandResult { exit_code: 1, stdout: expected }
    expect run_command("-", input: run_command("--fix -", input: input).stdout)
      == CommandResult { stdout: "Every byte that's sent is set.\n" }
  })
}

test "stores are added before the clears that a file already has" with scenarios {
  input = """
    struct Entry \{ u8 tag; u16 value; u8 flag; u32 time; };
    routine log(Entry given) \{
      clear(bytes(given, 1, 1));
      Entry twin = given;
      clear(bytes(twin, 5, 1));
      u8 frame[4];
      clear(frame[1]);
      clear(bytes(twin, 6, 1));
      send(twin);
      send(frame);
    }

    """
  expected = """
    struct Entry \{ u8 tag; u16 value; u8 flag; u32 time; };
    routine log(Entry given) \{
      clear(bytes(given, 7, 1));
      clear(bytes(given, 1, 1));
      Entry twin = given;
      clear(bytes(twin, 5, 1));
      u8 frame[4];
      clear(bytes(frame, 0, 1));
      clear(bytes(frame, 2, 2));
      clear(frame[1]);
      clear(bytes(twin, 6, 1));
      send(twin);
      send(frame);
    }

    """
  with_tool(() => {
    expect run_command("--fix -", input: input) == CommandResult { stdout: expected }
  })
}
