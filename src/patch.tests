import ./analysis
import ./layout { Alignment }
import ./model { Sample }
import ./parse

fn patched(text: Str, max_stores: clearing.StoreLimit = 3, max_alignment: Alignment = 8) -> Text {
  var patch = Patch.new(text)
  program = parse.read_program(text, max_alignment)
  for proposed in clearing.propose_for_all(program, max_stores) { patch.add(program, proposed) }
  patch.finish()
}

test "a store gets its own line, with the file's indent and line ending" {
  expect patched("routine f() \{\r\n\tu8 a; // é\r\n\r\n\tsend(a);\r\n}")
    == "routine f() \{\r\n\tu8 a; // é\r\n\tclear(a);\r\n\r\n\tsend(a);\r\n}"
}

test "a store comes before whatever shares its declaration's line" {
  expect patched("routine f() \{ u16 a; bytes(a, 0, 1) = bytes(a, 1, 1); send(a); }")
    == "routine f() \{ u16 a; clear(bytes(a, 1, 1)); bytes(a, 0, 1) = bytes(a, 1, 1); send(a); }"
  expect patched("routine f() \{ u8 a; /* one\ntwo */ if (g()) \{ a = 1; }\nsend(a); }")
    == "routine f() \{ u8 a; clear(a); /* one\ntwo */ if (g()) \{ a = 1; }\nsend(a); }"
}

test "the stores for parameters go at the top of the body" {
  record = "struct R \{ u8 a; u16 b; }\n"
  expect patched("{record}routine f(R x, R y) \{\n  send(y); send(x);\n}")
    == "{record}routine f(R x, R y) \{\n  clear(bytes(x, 1, 1));\n  clear(bytes(y, 1, 1));\n  send(y); send(x);\n}"
}

test "a patched routine has no leak, and has only gained stores" (seed: Int, extra: Bool) {
  sample = Sample.new(seed, each(1, 4))
  fixed = patched(sample.text, 1 + Int(extra), sample.max_alignment)
  program = parse.read_program(fixed, sample.max_alignment)
  expect program.routines.all(routine => analysis.find_leaks(program.variables, routine).is_empty())
  expect patched(fixed, 3, sample.max_alignment) == fixed

  // Whatever was added is a store, and follows a declaration, the routine's header or such a store.
  lines = sample.text.lines()
  var next = 0
  for line in fixed.lines() {
    if line == lines[next] {
      next += 1
    } else {
      expect line.starts_with("clear(")
      expect sample.declares_on(next)
    }
  }

  expect next == lines.size
}
