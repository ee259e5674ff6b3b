import scan
import ./model { Byte, Sample }
import ./parse

fn only_routine(text: Str) -> Routine {
  [routine] = parse.read_routines(text, 8) else panic("there's one routine")
  routine
}

// Returns each leaked byte, with the line of its send.
fn leaked_bytes(text: Str) -> List<(Int, Byte)> {
  routine = only_routine(text)
  var found = List<(Int, Byte)>()
  for leak in find_leaks(routine) {
    variable = routine.variables[leak.sent.variable]
    line = scan.position(text, leak.source.start).line
    for run in leak.bytes.runs() {
      for at in run.start..run.end {
        found.push((line, Byte { variable: variable.name, offset: at - variable.span.start }))
      }
    }
  }

  found
}

fn leaked_offsets(body: Str) -> List<Int> {
  types = "struct R \{ u8 a; u16 b; } union U \{ u8 small; u32 large; }"
  leaked_bytes("{types} routine f(R given) \{ {body} }").map(((_, byte)) => byte.offset)
}

test "padding and a union's tail stay unset" {
  expect leaked_offsets("R r; r.a = 1; r.b = 2; send(r);") == [1]
  expect leaked_offsets("send(given);") == [1]
  expect leaked_offsets("U u; u.small = 1; send(u);") == [1, 2, 3]
  expect leaked_offsets("U u; u.large = 1; u.small = 1; send(u);") == []
}

test "a byte has to be set on every path that sends it" {
  expect leaked_offsets("u8 a; if (f()) \{ a = 1; } send(a);") == [0]
  expect leaked_offsets("u8 a; if (f()) \{ a = 1; } else \{ a = 2; } send(a);") == []
  expect leaked_offsets("u8 a; if (f()) \{ a = 1; } else \{ return; } send(a);") == []
}

test "a copy of an unset byte is unset, even where the target was set" {
  expect leaked_offsets("R r; clear(r); r = given; send(r);") == [1]
  expect leaked_offsets("R r; R s = r; clear(r); send(s);") == [0, 1, 2, 3]
  expect leaked_offsets("bytes(given, 1, 3) = bytes(given, 0, 3); send(given);") == [2]
  expect leaked_offsets("u8 a; u16 b = a + 0; send(b);") == [0, 1]
  expect leaked_offsets("u8 a; a |= 1; send(a);") == [0]
}

test "the bytes that are found are those that some path sends unset" (seed: Int) {
  sample = Sample.new(seed)
  var expected = Set<(Int, Byte)>()
  for sent in sample.run() {
    for (byte, cell) in sent.bytes {
      if cell is :unset(_) { expected.add((sent.line, byte)) }
    }
  }

  expect Set.of(leaked_bytes(sample.text)) == expected
}
