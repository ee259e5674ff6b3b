import scan
import server/scenarios { CommandResult, run_command }
import ./main { with_tool }
import ./model { Byte, Sample, Store }
import ./parse

fn proposed(body: Str, max_stores: StoreLimit = 3) -> Text {
  types = "struct R \{ u8 a; u16 b; u8 c; u64 d; u8 e; }"
  program = parse.read_program("{types} routine f(R given) \{ {body} }", 8)
  propose_for_all(program, max_stores)
    .flat_map(clearing => {
      clearing.stores.map(store => store_text(program.variables[clearing.variable], store))
    })
    .join(" ")
}

test "the bytes are cleared where they come from" {
  expect proposed("u32 a; u32 b; u32 unused; b = a; send(b);") == "clear(a);"
  expect proposed("u8 a; u8 b; u32 c = a + b; send(bytes(c, 3, 1));") == "clear(a); clear(b);"
  expect proposed("R r = given; send(bytes(r, 0, 4));") == "clear(bytes(given, 1, 1));"
  expect proposed("u8 a; if (g()) \{ send(a); return; } a = 1; send(a);") == "clear(a);"
  expect proposed("u8 a; if (g()) \{ return; } else \{ a = 1; } send(a);") == ""
}

test "neighbors are merged, and then the closest stores" {
  body = "R r; r.a = 1; r.c = 1; r.d = 1; r.e = 1; send(r);"
  expect proposed(body, 3)
    == "clear(bytes(r, 1, 3)); clear(bytes(r, 5, 3)); clear(bytes(r, 17, 7));"
  expect proposed(body, 2) == "clear(bytes(r, 1, 7)); clear(bytes(r, 17, 7));"
  expect proposed(body, 1) == "clear(bytes(r, 1, 23));"
}

test "a parameter's stores aren't merged across its fields" {
  expect proposed("send(given);", 1)
    == "clear(bytes(given, 1, 1)); clear(bytes(given, 5, 3)); clear(bytes(given, 17, 7));"
}

test "a later parameter's nested padding is cleared, and no field of an earlier one" {
  text =
    "struct P \{ u8 a; u16 b; } struct Q \{ P p; } routine f(u32 n, Q q) \{ send(n); send(q); }"
  [clearing] = propose_for_all(parse.read_program(text, 8), 3) else panic("only q has padding")
  expect clearing.variable == 1 and clearing.stores == [Span.sized(5, 1)]
}

test "no other merge clears fewer bytes" (max_stores: StoreLimit, sizes: [u8; 12]) {
  var runs = List<Span>(), end = 0
  for i in 0..6 {
    runs.push(Span.sized(end + 1 + sizes[2 * i], 1 + Int(sizes[2 * i + 1])))
    end = runs[i].end
  }

  // Each bit of `open` says whether a gap stays open.
  var fewest = end
  for open in u32(0)..32 {
    if open.count_ones() >= max_stores { continue }
    var cleared = end - runs[0].start
    for i in 0..5 {
      if (open >> i) & 1 == 1 { cleared -= runs[i + 1].start - runs[i].end }
    }

    fewest = min(fewest, cleared)
  }

  stores = merge(runs, max_stores)
  expect stores.size <= max_stores and stores.sum(store => store.size()) == fewest
}

fn stores_of(sample: Sample, max_stores: StoreLimit) -> List<Store> {
  program = parse.read_program(sample.text, sample.max_alignment)
  propose_for_all(program, max_stores).flat_map(clearing => {
    variable = program.variables[clearing.variable]
    clearing.stores.map(store => Store {
      after_line: scan.position(sample.text, clearing.source.start).line,
      variable: variable.name,
      offset: store.start - variable.span.start,
      size: store.size(),
    })
  })
}

test "with no merging, just the bytes that can leak are cleared" (seed: Int) {
  sample = Sample.new(seed, each(1, 2, 4))
  cleared = stores_of(sample, 1000).flat_map(store => {
    List.filled_by(store.size, i => Byte { variable: store.variable, offset: store.offset + i })
  })

  expect Set.of(cleared) == sample.leaked_origins()
}

test "with the stores, no path sends an unset byte or loses a value" (seed: Int, extra: Bool) {
  sample = Sample.new(seed, each(1, 4))
  before = sample.run()
  after = sample.run(stores_of(sample, 1 + Int(extra)))
  expect after.size == before.size
  for index, sent in after {
    for at, (_, cell) in sent.bytes {
      expect cell is :set(_)
      if before[index].bytes[at].1 is :set(value) { expect cell == :set(value) }
    }
  }
}

test "a byte that each way out of a helper sets isn't cleared" {
  text = """
    routine h(u8 &pair[2]) \{
      if (g()) \{ clear(pair); return; } else \{ pair[0] = 1; return; }
    }
    routine f() \{ u8 a[2]; h(a); send(a); }
    """
  [clearing] = propose_for_all(parse.read_program(text, 8), 3) else panic("only a is a local")
  expect clearing.stores == [Span.sized(1, 1)]
}

test "--fix clears for the calls that can be reached, and for a routine that has none"
    with scenarios {
  input = """
    struct Trip \{ u8 from_floor; u8 to_floor; u32 milliseconds; };
    union Detail \{ u8 fault_code; Trip trip; };
    struct Status \{ u8 floor; Detail detail; };
    routine retired(Trip &t) \{
      send(t);
    }
    routine add_fault(Detail &d) \{
      d.fault_code = read_fault();
    }
    routine finish(Status s) \{
      add_fault(s.detail);
      send(s);
    }
    routine report(u8 floor, Trip last) \{
      Status status;
      status.floor = floor;
      finish(status);
      return;
      retired(last);
    }

    """
  fixed = input
    .replace("  send(t);", "  clear(bytes(t, 2, 2));\n  send(t);")
    .replace(
      "  Status status;\n",
      "  Status status;\n  clear(bytes(status, 1, 3));\n  clear(bytes(status, 5, 7));\n",
    )
  with_tool(() => {
    expect run_command("--fix -", input: input) == CommandResult { stdout: fixed }
  })
}
