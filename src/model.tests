// A slow, plain model of the spec, which shares no code with the program. It makes up a routine,
// and runs every one of its paths on bytes that each remember where they came from.
import random { Rng }

const records = """
  struct Pair \{ u8 tag; u16 value; }
  union Detail \{ u8 code; u32 load; Pair pair; }
  struct Status \{ u8 floor; u64 trips; Detail detail; Pair pairs[2]; u8 name[3]; }
  struct Frame \{ u16 size; u8 body[70]; }
  """

// These layouts were worked out by hand. Each number is a selector, an offset and a size.
table Type | text: Str | size: Int {
  word     | "u32"     | 4
  pair     | "Pair"    | 4
  status   | "Status"  | 32
  frame    | "Frame"   | 72
}

fn Type.numbers(self) -> List<(Str, Int, Int)> {
  match self {
    :word => [("", 0, 4)]
    :pair => [(".tag", 0, 1), (".value", 2, 2)]
    :status => [
      (".floor", 0, 1),
      (".trips", 8, 8),
      (".detail.code", 16, 1),
      (".detail.load", 16, 4),
      (".detail.pair.value", 18, 2),
      (".pairs[0].tag", 20, 1),
      (".pairs[1].value", 26, 2),
      (".name[2]", 30, 1),
    ]
    :frame => [(".size", 0, 2), (".body[0]", 2, 1), (".body[62]", 64, 1)]
  }
}

// A byte of a variable.
pub data Byte { variable: Text, offset: Int }

// A set byte has a value that stands for how it was made. An unset one has the bytes, never set,
// that it was made from.
pub type Cell = set(u64) | unset(List<Byte>)

data Range { text: Text, variable: Text, offset: Int, size: Int }

type Step =
  | declare(Text, Type)
  | assign(Range, List<Range>)
  | transfer(Range, Range)
  | send(Range)
  | branch(List<Way>)
  | stop

data Line { number: Int, step: Step }

// `line` is where the arm starts. It's negated for the way past an `if` that has no `else`.
data Way { line: Int, body: List<Line> }

pub type Sample { pub readonly text: Text, body: List<Line> }

type Maker { rng: Rng, lines: List<Text>, variables: List<(Text, Type)> = [], branches: Int = 0 }

// The routine's parameter is `Pair given`.
pub fn Sample.new(seed: Int) -> Sample {
  var maker = Maker { rng: random.new(seed), lines: records.lines().map(line => "{line}") }
  _ = maker.write("routine sample(Pair given) \{")
  maker.variables.push(("given", :pair))
  body = maker.block(4 + maker.rng.below(12))
  _ = maker.write("}")
  Sample { text: maker.lines.join("\n"), body }
}

// Returns the line's number.
fn Maker.write(edit self, take line: Text) -> Int {
  @lines.push(line)
  @lines.size
}

fn Maker.block(edit self, size: Int) -> List<Line> {
  visible = @variables.size
  var body = List<Line>()
  for _ in 0..size { body.push(@line()) }
  @variables.truncate(visible)
  body
}

fn Maker.line(edit self) -> Line {
  roll = if @variables.size < 2 { 0 } else { @rng.below(21) }
  if roll < 4 and roll > 0 and @branches < 5 { return @branch() }
  (text, step) = @simple_step(roll)
  Line { number: @write(text), step }
}

fn Maker.simple_step(edit self, roll: Int) -> (Text, Step) {
  match roll {
    0 | 4 => {
      (name, kind) = ("v{@lines.size}", Type.all[@rng.below(4)])
      @variables.push((name, kind))
      ("{kind.text} {name};", :declare(name, kind))
    }
    5..=7 => {
      to = @number()
      ("{to.text} = 7;", :assign(to, []))
    }
    8 | 9 => {
      (to, a, b) = (@number(), @number(), @number())
      ("{to.text} = {a.text} + f({b.text});", :assign(to, [a, b]))
    }
    10 | 11 => {
      to = @range(72)
      ("clear({to.text});", :assign(to, []))
    }
    12..=15 => {
      first = @range(72)
      second = @range(first.size)
      to = part(first.variable, first.offset, second.size)
      ("{to.text} = {second.text};", :transfer(to, second))
    }
    16 if @rng.below(2) == 0 => ("return;", :stop)
    else => {
      sent = @range(72)
      ("send({sent.text});", :send(sent))
    }
  }
}

fn Maker.branch(edit self) -> Line {
  @branches += 1
  number = @write("if (f()) \{")
  var ways: List<Way> = [Way { line: number, body: @block(@rng.below(5)) }]
  if @rng.below(3) == 0 {
    ways.push(Way { line: @write("} else if (g()) \{"), body: @block(@rng.below(5)) })
  }

  if @rng.below(2) == 0 {
    ways.push(Way { line: @write("} else \{"), body: @block(@rng.below(5)) })
  } else {
    ways.push(Way { line: -number, body: [] })
  }

  _ = @write("}")
  Line { number, step: :branch(ways) }
}

fn Maker.number(edit self) -> Range {
  (variable, kind) = @variables[@rng.below(@variables.size)]
  numbers = kind.numbers()
  (selector, offset, size) = numbers[@rng.below(numbers.size)]
  Range { text: "{variable}{selector}", variable, offset, size }
}

fn Maker.range(edit self, max_size: Int) -> Range {
  (variable, kind) = @variables[@rng.below(@variables.size)]
  if kind.size <= max_size and @rng.below(2) == 0 {
    return Range { text: variable, variable, offset: 0, size: kind.size }
  }

  size = 1 + @rng.below(min(max_size, kind.size))
  part(variable, @rng.below(kind.size - size + 1), size)
}

fn part(variable: Str, offset: Int, size: Int) -> Range {
  Range { text: "bytes({variable}, {offset}, {size})", variable, offset, size }
}

// One run of one send. `ways` are the lines of the arms that led to it.
pub data Sent { line: Int, bytes: List<(Byte, Cell)>, ways: List<Int> }

data Run { memory: Map<Text, List<Cell>>, cleared: read Set<Byte>, ways: List<Int> = [] }

// Returns what every path sends, if the `cleared` bytes get a zero as soon as they're declared.
pub fn Sample.run(self, cleared: Set<Byte> = Set()) -> List<Sent> {
  var start = Run { memory: Map(), cleared }, sent = List<Sent>()
  padding = Byte { variable: "given", offset: 1 }
  start.declare("given", [:set(1), :unset([padding]), :set(2), :set(3)])
  _ = run_block(@body, [start], edit sent)
  sent
}

fn Run.declare(edit self, variable: Str, cells: [Cell]) {
  @memory[variable] = List.filled_by(cells.size, offset => {
    if @cleared.has(Byte { variable, offset }) { :set(0) } else { cells[offset] }
  })
}

// Returns the runs that reach the block's end.
fn run_block(body: [Line], take runs: List<Run>, edit sent: List<Sent>) -> List<Run> {
  var live = runs
  for line in body {
    var next = List<Run>()
    for run in take live { next.append(run_line(line, run, edit sent)) }
    live = next
  }

  live
}

fn run_line(line: Line, take before: Run, edit sent: List<Sent>) -> List<Run> {
  var run = before
  match line.step {
    :declare(variable, kind) => run.declare(variable, List.filled_by(kind.size, offset => :unset([
      Byte { variable, offset },
    ])))
    :assign(to, operands) => {
      cell = computed(line.number, operands.flat_map(operand => run.load(operand)))
      run.store(to, List.filled(to.size, cell))
    }
    :transfer(to, from) => run.store(to, run.load(from))
    :send(range) => {
      cells = run.load(range)
      bytes = List.filled_by(
        range.size,
        i => (Byte { variable: range.variable, offset: range.offset + i }, cells[i]),
      )
      sent.push(Sent { line: line.number, bytes, ways: run.ways })
    }
    :branch(ways) => {
      var ends = List<Run>()
      for way in ways {
        entering = Run { ..run, ways: run.ways + [way.line] }
        ends.append(run_block(way.body, [entering], edit sent))
      }

      return ends
    }
    :stop => return []
  }

  [run]
}

fn computed(line: Int, inputs: [Cell]) -> Cell {
  var hash = u64(line), origins = List<Byte>()
  for input in inputs {
    match input {
      :set(value) => hash = hash *% 1_000_003 +% value
      :unset(bytes) => for byte in bytes { _ = origins.push_unique(byte) }
    }
  }

  if origins.is_empty() { :set(hash) } else { :unset(origins) }
}

fn Run.load(self, range: Range) -> List<Cell> {
  cells = @memory.get(range.variable) else panic("a variable is declared before it's used")
  copy cells[range.offset..range.offset + range.size]
}

fn Run.store(edit self, range: Range, stored: [Cell]) {
  edit cells = @memory.get(range.variable) else panic("a variable is declared before it's used")
  for i, cell in stored { cells[range.offset + i] = cell }
}
