import server/scenarios { CommandResult, run_command }
import ./helpers { check_text, fix_text }
import ./layout { Alignment }
import ./main { with_tool }
import ./model { Sample }

const records = "struct Pair \{ u8 tag; u16 value; } struct Trip \{ u8 from; u8 to; u32 time; }"

// Returns why a file is refused, which has to be the same with `--fix` and without.
fn refusal_of(text: Str, max_alignment: Alignment = 8) -> Text? {
  var by_check: Text? = none, by_fix: Text? = none
  _ = check_text(text, max_alignment) catch e { by_check = "{e.line}: {e.message}" }
  _ = fix_text(text, max_alignment) catch e { by_fix = "{e.line}: {e.message}" }
  expect by_check == by_fix
  by_check
}

fn refusal(lines: [Text]) -> Text? { refusal_of("{records} {lines.join("\n")}") }

// Whether the file is refused if a caller with this body passes `word` for a Pair.
fn wipes(body: Str) -> Bool {
  refusal([
    "public routine tell({each("Pair &p", "Pair p")}) \{ send(p); }",
    "routine maybe_clear(u32 &n) \{ if (g()) \{ return; } clear(n); }",
    "routine maybe_set(u32 &n) \{ if (g()) \{ return; } if (g()) \{ n = 1; return; } }",
    "routine f(Pair given, u32 number) \{ u32 word; {body} tell(word); }",
  ]) is not none
}

test "a value where the parameter has padding is refused" {
  expect wipes(
    each(
      "word = 1;",
      "word = 0;",
      "word |= 1;",
      "word = number;",
      "if (g()) \{ word = 1; }",
      "given.tag = 1; bytes(word, 1, 1) = given.tag;",
      "word = 1; maybe_clear(word);",
      "maybe_set(word);",
    )
  )
}

test "unset bytes, cleared ones and values in other bytes are accepted" {
  expect not wipes(
    each(
      "",
      "word = given;",
      "clear(word);",
      "word = 1; clear(bytes(word, 1, 1));",
      "word = 1; u32 junk; word = junk;",
      "clear(number); word = number;",
      "bytes(word, 2, 2) = given.value;",
      "if (g()) \{ word = 1; return; }",
      "tell(word); word = 1; return;",
    )
  )
}

test "a value is only in the way of a byte that has to be cleared" {
  caller = "routine f(u64 word) \{ tell(word); }"
  expect refusal(["public routine tell(Trip &t) \{ send(t.time); }", caller]) is none
  expect refusal(["routine tell(Trip &t) \{ send(t); }", caller]) is none
  expect refusal(["public routine tell(Trip &t) \{ send(bytes(t, 3, 5)); }", caller])
    == "2: `tell` can't be public, since clearing byte 3 of `t` for its outside callers would wipe "
      + "a value that this call passes when `f` runs"
}

test "the first call that would lose a value is named, through any helpers" {
  expect refusal([
    "public routine tell(u8 n, Trip &t) \{ send(t); }",
    "routine relay(u64 &word) \{ tell(1, word); }",
    "routine safe(Trip t) \{ relay(t); tell(1, t); }",
    "public routine outer(u64 word) \{ relay(word); }",
    "routine f() \{ u64 word; outer(word); word = 1; tell(1, word); }",
  ])
    == "2: `tell` can't be public, since clearing bytes 2-3 of `t` for its outside callers would "
      + "wipe a value that this call passes when `outer` runs"
}

test "a file is refused just at the first call in which the model would lose a value" (seed: Int) {
  sample = Sample.new(seed, each(2, 3, 4), may_wipe: true)
  line = refusal_of(sample.text, sample.max_alignment).map(message => copy message.cut(':').0)
  expect line == sample.wiping_calls().first().map(chain => "{chain[chain.size - 1]}")
}

test "a public routine's store may clear what a caller has cleared, but not what it has set"
    with scenarios {
  input = """
    struct Trip \{ u8 from_floor; u8 to_floor; u32 milliseconds; };
    public routine transmit(Trip &out) \{
      send(out);
    }
    routine report() \{
      u64 word = read_trip();
      transmit(word);
    }

    """
  refused = CommandResult {
    exit_code: 2,
    stderr: "<stdin>:7:3: `transmit` can't be public, since clearing bytes 2-3 of `out` for its "
      + "outside callers would wipe a value that this call passes when `report` runs\n",
  }

  cleared = input.replace("read_trip();", "read_trip(); clear(bytes(word, 2, 2));")
  fixed = cleared.replace("  send(out);", "  clear(bytes(out, 2, 2));\n  send(out);")
  with_tool(() => {
    expect run_command("-", input: input) == refused
    expect run_command("--fix -", input: input) == refused
    expect run_command("--fix -", input: cleared) == CommandResult { stdout: fixed }
    expect run_command("-", input: fixed)
      == CommandResult { stdout: "Every byte that's sent is set.\n" }
  })
}

test "a value that an early return leaves in place is refused" with scenarios {
  input = """
    struct Trip \{ u8 from_floor; u8 to_floor; u32 milliseconds; };
    public routine transmit(Trip &out) \{
      send(out);
    }
    routine reset(u64 &word) \{
      if (is_busy()) \{
        return;
      }
      clear(word);
    }
    routine report() \{
      u64 word = read_trip();
      reset(word);
      transmit(word);
    }

    """
  with_tool(() => {
    expect run_command("-", input: input) == CommandResult {
      exit_code: 2,
      stderr: "<stdin>:14:3: `transmit` can't be public, since clearing bytes 2-3 of `out` for "
        + "its outside callers would wipe a value that this call passes when `report` runs\n",
    }
  })
}
