import scan
import ./history { StepKind }
import ./layout { Alignment }
import ./model { Byte, Position, Sample }
import ./parse
import ./program { Program }

fn leaks_in(program: Program) -> List<Leak> {
  program.routines.flat_map(routine => find_leaks(program.variables, routine))
}

fn line_of(text: Str, source: Span) -> Int { scan.position(text, source.start).line }

fn bytes_of(variable: Variable, bytes: Mask) -> List<Byte> {
  bytes.runs().flat_map(run => List.filled_by(run.size(), i => Byte {
    variable: variable.name,
    offset: run.start + i - variable.span.start,
  }))
}

// Returns each leaked byte, with the line of its send.
fn leaked_bytes(text: Str, max_alignment: Alignment = 8) -> List<(Position, Byte)> {
  program = parse.read_program(text, max_alignment)
  leaks_in(program).flat_map(leak => {
    bytes = bytes_of(program.variables[leak.sent.variable], leak.bytes)
    bytes.map(byte => ([line_of(text, leak.source)], byte))
  })
}

fn leaked_offsets(body: Str) -> List<Int> {
  types = "struct R \{ u8 a; u16 b; } union U \{ u8 small; u32 large; }"
  leaked_bytes("{types} routine f(R given) \{ {body} }").map(((_, byte)) => byte.offset)
}

test "padding and a union's tail stay unset" {
  expect leaked_offsets("R r; r.a = 1; r.b = 2; send(r);") == [1]
  expect leaked_offsets("send(given);") == [1]
  expect leaked_offsets("U u; u.small = 1; send(u);") == [1, 2, 3]
  expect leaked_offsets("U u; u.large = 1; u.small = 1; send(u);") == []
}

test "a byte has to be set on every path that sends it" {
  expect leaked_offsets("u8 a; if (g()) \{ a = 1; } send(a);") == [0]
  expect leaked_offsets("u8 a; if (g()) \{ a = 1; } else \{ a = 2; } send(a);") == []
  expect leaked_offsets("u8 a; if (g()) \{ a = 1; } else \{ return; } send(a);") == []
}

test "a copy of an unset byte is unset, even where the target was set" {
  expect leaked_offsets("R r; clear(r); r = given; send(r);") == [1]
  expect leaked_offsets("R r; R s = r; clear(r); send(s);") == [0, 1, 2, 3]
  expect leaked_offsets("bytes(given, 1, 3) = bytes(given, 0, 3); send(given);") == [2]
  expect leaked_offsets("u8 a; u16 b = a + 0; send(b);") == [0, 1]
  expect leaked_offsets("u8 a; a |= 1; send(a);") == [0]
}

test "the bytes that are found are those that some path sends unset" (seed: Int) {
  sample = Sample.new(seed)
  expect Set.of(leaked_bytes(sample.text, sample.max_alignment)) == sample.leaks()
}

// The arms that a path lists, as the model numbers them.
fn listed_ways(text: Str, cause: Cause) -> List<Int> {
  cause.steps.filter_map(step => match step.kind {
    :entered(:taken) => some(line_of(text, step.source))
    :entered(_) => some(-line_of(text, step.source))
    else => none
  })
}

test "every run that follows a path sends its bytes unset, and there is such a run" (seed: Int) {
  sample = Sample.new(seed)
  program = parse.read_program(sample.text, sample.max_alignment)
  all_sent = sample.run()
  for leak in leaks_in(program) {
    variable = program.variables[leak.sent.variable]
    explained = leak.causes.flat_map(cause => bytes_of(variable, cause.sent_bytes))
    expect explained.sorted_by(byte => byte.offset) == bytes_of(variable, leak.bytes)

    line = line_of(sample.text, leak.source)
    for cause in leak.causes {
      ways = listed_ways(sample.text, cause)
      origins = bytes_of(program.variables[cause.origin], cause.origin_bytes)
      blamed = bytes_of(variable, cause.sent_bytes)
      runs = all_sent.filter(sent => sent.at == [line] and ways.all(way => sent.ways.has([way])))
      expect not runs.is_empty()
      for sent in runs {
        for (byte, cell) in sent.bytes {
          if blamed.has(byte) {
            expect cell is :unset(from) and from.any(one => origins.has(one))
          }
        }
      }
    }
  }
}

test "a path enters the arms around the declaration that its bytes come from" {
  text = """
    routine f(u8 out) \{
      if (a()) \{
        if (b()) \{ u8 inner; out = inner; }
      }
      send(out);
    }
    """
  expect listed_ways(text, leaks_in(parse.read_program(text, 8))[0].causes[0]) == [2, 3]
}

test "a path finds its one copy among many that don't concern it" {
  (before, after) = (each(0..34), each(0, 1, 2, 6, 7, 14, 15, 30, 31, 70))
  noise = "x = y;\n"
  text = "routine f() \{ u8 a;\nu8 b; u8 x; u8 y; {noise.repeat(before)}b = a;\n{noise.repeat(after)}send(b); }"
  [cause] = leaks_in(parse.read_program(text, 8))[0].causes else panic("one byte has one path")
  expect cause.steps.map(step => (line_of(text, step.source), step.kind))
    == [(1, StepKind.declared), (2 + before, StepKind.copied)]
}
