// These tests hold what's printed against the model. They read nothing else that the program made.
import random
import ./helpers { check_text, fix_text, texts_of }
import ./model { Byte, Position, Sample, Store }
import ./model_types { Type, Types, is_within }

fn number(text: Str?) -> Int { text?.to_int() else panic("a number was printed here") }

// Returns the text between `open` and the first `close` after it.
fn inside(text: Str, open: Str, close: Str) -> Str {
  rest = text.cut_text(open).1 else panic("`{open}` isn't in `{text}`")
  rest.cut_text(close).0
}

fn read_store(sample: Sample, after_line: Int, statement: Str) -> Store {
  place = inside(statement, "clear(", ");")
  if not place.starts_with("bytes(") {
    return Store { after_line, variable: place, offset: 0, size: sample.type_of(place).size() }
  }

  words = inside(place, "(", ")").split_text(", ").list()
  Store { after_line, variable: words[0], offset: number(words[1]), size: number(words[2]) }
}

// A routine of the model has its header on one line, so a parameter's stores follow their line too.
fn reported_stores(sample: Sample, report: Str) -> List<Store> {
  var stores = List<Store>(), after_line = 0
  for line in report.lines() {
    if line.starts_with("<stdin>:") { after_line = number(inside(line, ":", ":")) }
    if line.starts_with("  clear(") { stores.push(read_store(sample, after_line, line)) }
  }

  stores
}

// A line that's new may look like the next one of the original, so the two are matched from the
// end.
fn added_stores(sample: Sample, fixed: Str) -> List<Store> {
  var stores = List<Store>(), original = sample.text.lines()
  for line in reverse fixed.lines() {
    if original.last() == line {
      _ = original.pop()
    } else {
      stores.push(read_store(sample, original.size, line))
    }
  }

  expect original.is_empty()
  stores.reversed()
}

test "the printed stores stop each leak and wipe no value" (seed: Int) {
  sample = Sample.new(seed, each(1, 2, 4))
  max_stores = each(1, 3)
  stores = reported_stores(sample, check_text(sample.text, sample.max_alignment, max_stores).output)
  added = added_stores(sample, fix_text(sample.text, sample.max_alignment, max_stores).output)
  expect added.sorted_by(store => sample.is_called(sample.routine_at(store.after_line))) == stores

  for sent in sample.run(stores) { expect sent.bytes.all(((_, cell)) => cell is :set(_)) }
}

// A line of the report such as `bytes 1-3: padding after s.floor`.
data Label { start: Int, end: Int, text: Text }

fn read_label(line: Str) -> Label {
  (first, last) = inside(line.trim(), " ", ":").cut('-')
  Label { start: number(first), end: number(last else first) + 1, text: inside(line, ": ", "\n") }
}

fn Label.path(self) -> Str { @text.cut_last(' ').1 else @text }

fn Label.variable(self) -> Str { @path().cut('.').0.cut('[').0 }

// Fails unless the label's words are true of its bytes. `kind` is its variable's type.
fn check_label(label: Label, kind: Type) {
  (words, variable) = (label.text.words().list(), label.variable())
  part = kind.part(label.path().trim_prefix(variable))
  (start, end) = (part.offset, part.offset + part.size)
  outer = part.selector.cut_last('.').0
  match words[..words.size - 1] {
    [] | ["all", "of"] => expect label.start == start and label.end == end
    ["part", "of"] => expect start <= label.start and label.end <= end and part.number is not none
    [first, "to"] =>
      expect label.start == kind.part(first.trim_prefix(variable)).offset and label.end == end
    ["union", "tail", "after"] =>
      expect label.start == end and label.end == kind.part(outer).offset + kind.part(outer).size
    ["padding", "after"] => {
      expect end <= label.start and kind.is_gap(outer, end, label.end)
    }
    ["padding", "at", "the", "end", "of"] => expect kind.is_gap(part.selector, label.start, end)
    else => panic("`{label.text}` isn't a label")
  }
}

test "bytes that are sent as a union's member are named within it" (seed: Int) {
  var rng = random.new(seed)
  types = Types.new(edit rng, 8)
  for kind in types.all {
    for part in kind.parts {
      member = kind.members_in(part.selector).last() else continue
      (place, offset) = ("v{part.selector}", rng.below(part.size))
      sent = [place, "bytes({place}, {offset}, {1 + rng.below(part.size - offset)})"][rng.below(2)]
      body = "clear(bytes(v, {rng.below(kind.size())}, 1)); send({sent});"
      helper = "routine h({kind.declare(["v", "&v"][rng.below(2)])}) \{ {body} }"
      routines = [
        "routine f() \{ u8 first; {kind.declare("v")}; {body} }",
        "{helper} routine f() \{ u8 raw[{kind.size()}]; h(raw); }",
      ][rng.below(2)]

      text = "{types.records.join("\n")} {routines}"
      report = check_text(text).output
      for line in report.lines().filter(line => line.starts_with("  byte")) {
        label = read_label(line)
        check_label(label, kind)
        expect is_within(label.path(), "v{member.selector}")
        if label.end - label.start == member.size { expect label.path() == "v{member.selector}" }
      }
    }
  }
}

// Some bytes that the report lists, with the path that it shows for them.
data Finding {
  send: Position = [],
  bytes: List<Byte> = [],
  origins: List<Byte> = [],
  ways: List<Position> = [],
}

// Drops the calls that have returned by the time that a path gets to this line.
fn return_to(sample: Sample, line: Int, edit calls: List<Int>) {
  called = "r{sample.routine_at(line)}("
  while calls.last() is some(call) and not sample.text.lines()[call - 1].starts_with(called) {
    _ = calls.pop()
  }

  // A step in a helper comes after its call, unless it's in a public one's own check.
  expect not calls.is_empty() or sample.is_checked_on_its_own(sample.routine_at(line))
}

fn read_findings(sample: Sample, report: Str) -> List<Finding> {
  var findings = List<Finding>(), finding = Finding {}
  var calls = List<Int>(), has_just_called = false
  for line in report.lines() {
    if line.trim().starts_with("byte") {
      label = read_label(line)
      variable = label.variable()
      check_label(label, sample.type_of(variable))
      edit bytes = if line.starts_with("  byte") { finding.bytes } else { finding.origins }
      for offset in label.start..label.end { bytes.push(Byte { variable, offset }) }
    } else if line.starts_with("    line ") {
      at = number(inside(line, "line ", ":"))
      open_calls = calls.size
      return_to(sample, at, edit calls)

      // A call is only listed if the path has a step in it.
      expect not has_just_called or calls.size == open_calls
      has_just_called = line.contains(": calls `")
      if has_just_called { calls.push(at) }
      if line.contains(": takes `") { finding.ways.push(calls + [at]) }
      if line.contains(": skips `") { finding.ways.push(calls + [-at]) }
      if line.ends_with(": sent") {
        finding.send = replace(edit calls, []) + [at]
        findings.push(replace(edit finding, Finding {}))
      }
    }
  }

  findings
}

test "the report names just the bytes that leak, each once and by its right name" (seed: Int) {
  sample = Sample.new(seed, each(1, 2, 4))
  outcome = check_text(sample.text, sample.max_alignment)
  named = read_findings(sample, outcome.output)
    .flat_map(finding => { finding.bytes.map(byte => (finding.send, byte)) })

  expect Set.of(named) == sample.leaks() and named.size == sample.leaks().size
  expect outcome.has_leaks == not named.is_empty()

  // Each chain of calls to a send has one heading, in the order of the calls written out.
  var sends = named.map(((send, _)) => send)
  sends.dedup()
  expect sends.is_sorted()
  headings = outcome.output.lines().filter(line => line.contains("` may send "))
  expect headings.map(heading => copy heading.cut(',').0) == sends.map(send => {
    line = send[send.size - 1]
    "<stdin>:{line}: in r{sample.routine_at(line)}"
  })
}

test "each printed path can be taken, and leaves its bytes unset" (seed: Int) {
  sample = Sample.new(seed, each(1, 2, 4))
  all_sent = sample.run()
  report = check_text(sample.text, sample.max_alignment).output
  for finding in read_findings(sample, report) {
    runs = all_sent.filter(sent => {
      sent.at == finding.send and finding.ways.all(way => sent.ways.has(way))
    })

    expect not runs.is_empty()
    for sent in runs {
      var origins = Set<Byte>()
      for (byte, cell) in sent.bytes {
        if not finding.bytes.has(byte) { continue }

        // The origins are only printed if the bytes have moved.
        printed = if finding.origins.is_empty() { [byte][..] } else { finding.origins[..] }
        expect cell is :unset(from) and from.any(one => printed.has(one))
        if cell is :unset(from) { origins.extend(from) }
      }

      expect finding.origins.all(origin => origins.has(origin))
    }
  }
}

test "whatever blanks are where a store goes, a file that can be read is reported and fixed" {
  routine = each("routine f() \{ Pair p;#send(p); }", "routine f(Pair p) \{#send(p); }")
  for gap in texts_of([" ", "\t", "\n", "\r", "\u{c}", "//\n", "//\r\n", "/*\n*/"], 4) {
    text = "struct Pair \{ u8 tag; u16 value; } {routine.replace("#", gap)}"
    report = check_text(text) catch e {
      expect e.message == "a carriage return can't end a line by itself"
      continue
    }

    expect report.output.ends_with("1 send may leak, and 1 store would stop that.\n")
    fixed = fix_text(text).output
    expect not check_text(fixed).has_leaks
  }
}

// Changes one byte of a valid input, or cuts it off there.
test "damaged input is refused or analyzed, and doesn't crash" (seed: Int, at: u16, byte: Ascii?) {
  sample = Sample.new(seed, each(1, 4))
  var bytes = copy sample.text.bytes
  index = Int(at) % bytes.size
  if byte is some(replacement) { bytes[index] = replacement } else { bytes.truncate(index) }
  text = bytes.utf8() else panic("the sample is ASCII")
  _ = check_text(text, sample.max_alignment) catch e {
    expect e.offset <= text.size
    return
  }
}
