// A slow, plain model of the spec, which shares no code with the program. It makes up routines,
// and runs every one of their paths on bytes that each remember where they came from. It makes each
// call as a machine would, and writes none out.
import random { Rng }
import ./layout { Alignment }
import ./model_types { Number, Type, Types }

// A byte of a variable.
pub data Byte { variable: Text, offset: Int }

// A set byte has a value that stands for how it was made, which is 0 just if it was cleared. An
// unset one has the bytes, never set, that it was made from.
pub type Cell = set(u64) | unset(List<Byte>)

// `number` is none unless the range is a whole number.
data Range { text: Text, variable: Text, offset: Int, size: Int, number: Number? = none }

type Step =
  | declare(Text, List<Cell>)
  | assign(Range, List<Range>)
  | clear(Range)
  | transfer(Range, Range)
  | send(Range)
  | branch(List<Way>)
  | stop
  | share(parameter: Text, Range)
  | receive(parameter: Range)
  | call(List<Line>)

data Line { number: Int, steps: List<Step> }

// `line` is where the arm starts. It's negated for the way past an `if` that has no `else`.
data Way { line: Int, body: List<Line> }

data Parameter { name: Text, kind: Type, is_shared: Bool }

// `header` declares the parameters, for when it's checked on its own. `callees` are the routines
// that it can reach a call of, and `branches` includes theirs.
data Routine {
  header: Line,
  is_public: Bool,
  parameters: List<Parameter>,
  body: List<Line>,
  callees: List<Size>,
  branches: Int,
}

pub type Sample {
  pub readonly text: Text,
  pub readonly max_alignment: Alignment,
  declarations: Map<Text, (Int, Type)>,
  routines: List<Routine>,
}

type Maker {
  rng: Rng,
  types: Types,
  lines: List<Text>,
  // Whether the variables are small and of one size, so that most statements meet on some byte.
  is_dense: Bool,
  has_marks: Bool,  // Whether some routines may be public.
  variables: List<(Text, Type)> = [],
  declarations: Map<Text, (Int, Type)> = Map(),  // Each variable has its line and its type.
  branches: Int = 0,
  routines: List<Routine> = [],
  calls: Map<Int, Size> = Map(),  // Each line that has a call has the index of its routine.
}

// Each of the routines may call those above it. The program has to accept the sample, unless it
// `may_wipe`.
pub fn Sample.new(seed: Int, routine_count: Int = 1, may_wipe: Bool = false) -> Sample {
  var rng = random.new(seed)
  max_alignment = [1, 2, 4, 8, 8][rng.below(5)]
  types = Types.new(edit rng, max_alignment)
  is_dense = routine_count > 1 and rng.below(2) == 0
  has_marks = may_wipe or rng.below(2) == 0
  loop {
    var maker = Maker { rng, types, lines: types.records, is_dense, has_marks }
    for index in 0..routine_count { maker.routine(is_last: index == routine_count - 1) }
    sample = Sample {
      text: maker.lines.join("\n"),
      max_alignment,
      declarations: maker.declarations,
      routines: maker.routines,
    }

    // A routine that's checked on its own can't have a loose union in a parameter.
    if not sample.checked().any(routine => have_loose_union(routine.parameters))
        and (may_wipe or sample.wiping_calls().is_empty()) {
      return sample
    }

    rng = maker.rng
  }
}

fn have_loose_union(parameters: [Parameter]) -> Bool {
  parameters.any(parameter => parameter.kind.has_loose_union)
}

// Returns the index of the routine that a line is in.
pub fn Sample.routine_at(self, line: Int) -> Size {
  @routines.find_last_where(routine => routine.header.number <= line) else panic("it's a record's")
}

pub fn Sample.is_called(self, index: Size) -> Bool {
  @routines.any(routine => routine.callees.has(index))
}

pub fn Sample.is_checked_on_its_own(self, index: Size) -> Bool {
  @routines[index].is_public or not @is_called(index)
}

// Returns the routines that are checked on their own.
fn Sample.checked(self) -> List<Routine> {
  @routines.filter(routine => @is_checked_on_its_own(@routine_at(routine.header.number)))
}

// Whether a variable or a parameter is declared on this line.
pub fn Sample.declares_on(self, line: Int) -> Bool { @declarations.any((_, (at, _)) => at == line) }

pub fn Sample.type_of(self, variable: Str) -> Type {
  (@declarations.get(variable) else panic("there's no variable `{variable}`")).1
}

// Returns the line's number.
fn Maker.write(edit self, take line: Text) -> Int {
  @lines.push(line)
  @lines.size
}

fn Maker.pick_type(edit self) -> Type {
  if not @is_dense { return @types.pick(edit @rng) }
  if not @has_marks { return @types.number(:u16) }
  if @rng.below(2) == 0 { @pair() } else { @types.number(:u32) }
}

// This has four bytes, and one of them is padding.
fn Maker.pair(self) -> Type { @types.all[0] }

// Only padding can give a public routine's parameter a store, so it often has some.
fn Maker.pick_parameter_type(edit self, is_public: Bool) -> Type {
  if is_public and @rng.below(2) == 0 { @pair() } else { @pick_type() }
}

fn Maker.routine(edit self, is_last: Bool) {
  @variables.clear()
  @branches = 0
  is_public = @has_marks and @rng.below(2) == 0
  var parameters = List<Parameter>(), steps = List<Step>()
  for index in 0..@rng.below(4) + Int(not is_last) {
    (name, kind) = ("given{index}_{@routines.size}", @pick_parameter_type(is_public))
    if kind.has_loose_union and (is_last or is_public) { continue }
    parameters.push(Parameter { name, kind, is_shared: @rng.below(3) > 0 })
    steps.push(@declare(name, kind, is_parameter: true))
  }

  texts =
    parameters.map(one => one.kind.declare(if one.is_shared { "&{one.name}" } else { one.name }))
  mark = if is_public { "public " } else { "" }
  header = Line { number: @write("{mark}routine r{@routines.size}({texts.join(", ")}) \{"), steps }
  body = if is_last and @is_dense {
    @caller()
  } else {
    @block(if is_last { 4 + @rng.below(12) } else { 2 + @rng.below(6) })
  }

  _ = @write("}")

  var callees = List<Size>()
  _ = @find_callees(body, edit callees)
  @routines.push(Routine { header, is_public, parameters, body, callees, branches: @branches })
}

// Returns a body that sends all that its calls leave behind.
fn Maker.caller(edit self) -> List<Line> {
  var body: List<Line> = [@declaration(), @declaration()]
  for _ in 0..2 {
    if @call() is some(line) { body.push(line) }
  }

  for (name, kind) in copy @variables {
    body.push(Line { number: @write("send({name});"), steps: [:send(parts_of(name, kind)[0])] })
  }

  body
}

// Returns whether some path reaches the end.
fn Maker.find_callees(self, body: [Line], edit callees: List<Size>) -> Bool {
  for line in body {
    if @calls.get(line.number) is some(callee) { callees.push(callee) }
    for step in line.steps {
      if step is :stop { return false }
      :branch(ways) = step else continue
      var goes_on = false
      for way in ways {
        if @find_callees(way.body, edit callees) { goes_on = true }
      }

      if not goes_on { return false }
    }
  }

  true
}

fn Maker.declare(edit self, variable: Str, kind: Type, is_parameter: Bool) -> Step {
  @variables.push((variable, kind))
  @declarations[variable] = (@lines.size + 1, kind)
  first_value = u64(1000 * @variables.size)
  :declare(variable, List.filled_by(kind.size(), offset => {
    if is_parameter and kind.is_filled[offset] {
      :set(first_value + u64(offset))
    } else {
      :unset([Byte { variable, offset }])
    }
  }))
}

fn Maker.block(edit self, size: Int) -> List<Line> {
  visible = @variables.size
  var body = List<Line>()
  for _ in 0..size { body.push(@line()) }
  @variables.truncate(visible)
  body
}

// A dense sample mostly declares, branches, sets and copies.
fn Maker.roll(edit self) -> Int {
  if not @is_dense or @rng.below(4) == 0 { return @rng.below(26) }
  [0, 1, 1, 1, 6, 6, 9, 9][@rng.below(8)]
}

fn Maker.line(edit self) -> Line {
  roll = if @variables.size < 2 { 0 } else { @roll() }
  if roll > 0 and not @routines.is_empty() and @rng.below(3) == 0 and @call() is some(line) {
    return line
  }

  if roll is 0 | 5 { return @declaration() }
  if roll < 5 and @branches < 5 { return @branch() }
  (text, step) = @simple_step(roll)
  Line { number: @write(text), steps: [step] }
}

// Returns none if the routine that's picked has too many paths, or nothing fits a parameter.
fn Maker.call(edit self) -> Line? {
  index = @rng.below(@routines.size)
  callee = @routines[index]
  if @branches + callee.branches > 5 { return none }

  var arguments = List<Text>(), steps = List<Step>(), received = List<Step>()
  for parameter in callee.parameters {
    whole = parts_of(parameter.name, parameter.kind)[0]
    received.push(:receive(whole))
    if parameter.is_shared {
      passed = try @range_of_size(whole.size)
      arguments.push(passed.text)
      steps.push(:share(parameter.name, passed))
    } else {
      (value, step) = try @value_for(whole)
      arguments.push(value)
      steps.append([:declare(parameter.name, List.filled(whole.size, Cell.unset([]))), step])
    }
  }

  @branches += callee.branches
  number = @write("r{index}({arguments.join(", ")});")
  @calls[number] = index
  header = Line { number: callee.header.number, steps: received }
  Line { number, steps: steps + [:call([header] + callee.body)] }
}

fn Maker.range_of_size(edit self, size: Int) -> Range? {
  parts = @variables.flat_map(((name, kind)) => parts_of(name, kind))
  outer = try @rng.choice(parts.filter(part => part.size >= size))
  if outer.size == size { return outer }
  bytes(outer.variable, outer.offset + @rng.below(outer.size - size + 1), size)
}

fn Maker.declaration(edit self) -> Line {
  (name, kind) = ("v{@lines.size}", @pick_type())
  to = parts_of(name, kind)[0]
  initial = if @variables.is_empty() or @rng.below(2) == 0 { none } else { @value_for(to) }
  declared = @declare(name, kind, is_parameter: false)
  match initial {
    some((value, step)) => Line {
      number: @write("{kind.declare(name)} = {value};"),
      steps: [declared, step],
    }
    none => Line { number: @write("{kind.declare(name)};"), steps: [declared] }
  }
}

fn Maker.simple_step(edit self, roll: Int) -> (Text, Step) {
  match roll {
    6..=8 => {
      to = @number()
      ("{to.text} = 7;", :assign(to, []))
    }
    9..=12 => {
      to = if roll == 9 { @part() } else { @number() }
      (value, step) = @value_for(to) else panic("a part can be assigned to itself")
      ("{to.text} = {value};", step)
    }
    13 => {
      (to, a) = (@number(), @number())
      operator = ["|", "&", "^", "+", "-", "*", "/", "%", "<<", ">>"][@rng.below(10)]
      if @rng.below(2) == 0 { return ("{to.text} {operator}= 1;", :assign(to, [to])) }
      ("{to.text} {operator}= {a.text};", :assign(to, [to, a]))
    }
    14 | 15 => {
      to = @range()
      ("clear({to.text});", :clear(to))
    }
    16..=19 => {
      first = @range()
      second = @range(first.size)
      to = bytes(first.variable, first.offset, second.size)
      ("{to.text} = {second.text};", :transfer(to, second))
    }
    20 if @rng.below(2) == 0 => ("return;", :stop)
    else => {
      sent = @range()
      ("send({sent.text});", :send(sent))
    }
  }
}

// Returns the right side of an `=` and what it does, or none if no part is the right size.
fn Maker.value_for(edit self, to: Range) -> (Text, Step)? {
  if to.number is none or @rng.below(3) == 0 {
    parts = @variables.flat_map(((name, kind)) => parts_of(name, kind))
    from = try @rng.choice(parts.filter(part => part.size == to.size))
    return (from.text, stored(to, from))
  }

  (a, b) = (@number(), @number())
  match @rng.below(5) {
    0 => ("f()", :assign(to, []))
    1 => ("~{a.text}", :assign(to, [a]))
    2 => (a.text, stored(to, a))
    else => ("{a.text} + f({b.text})", :assign(to, [a, b]))
  }
}

fn stored(to: Range, from: Range) -> Step {
  (some(a), some(b)) = (to.number, from.number) else return :transfer(to, from)
  is_copy = a == b or (a.is_integer and b.is_integer and a.size == b.size)
  if is_copy { :transfer(to, from) } else { :assign(to, [from]) }
}

fn Maker.branch(edit self) -> Line {
  @branches += 1
  number = @write("if (f()) \{")
  var ways: List<Way> = [Way { line: number, body: @arm() }]
  if @rng.below(3) == 0 {
    ways.push(Way { line: @write("} else if (g()) \{"), body: @arm() })
  }

  if @rng.below(2) == 0 {
    ways.push(Way { line: @write("} else \{"), body: @arm() })
  } else {
    ways.push(Way { line: -number, body: [] })
  }

  _ = @write("}")
  Line { number, steps: [:branch(ways)] }
}

fn Maker.arm(edit self) -> List<Line> {
  var body = @block(@rng.below(if @is_dense { 3 } else { 5 }))
  if @rng.below(if @is_dense { 2 } else { 4 }) == 0 {
    body.push(Line { number: @write("return;"), steps: [:stop] })
  }

  body
}

fn parts_of(variable: Str, kind: Type) -> List<Range> {
  kind.parts.map(part => Range {
    text: "{variable}{part.selector}",
    variable,
    offset: part.offset,
    size: part.size,
    number: part.number,
  })
}

// Returns the parts of some variable, starting with all of it.
fn Maker.parts(edit self) -> List<Range> {
  (variable, kind) = @variables[@rng.below(@variables.size)]
  parts_of(variable, kind)
}

fn Maker.part(edit self) -> Range {
  parts = @parts()
  parts[@rng.below(parts.size)]
}

fn Maker.number(edit self) -> Range {
  numbers = @parts().filter(part => part.number is not none)
  numbers[@rng.below(numbers.size)]
}

fn Maker.range(edit self, max_size: Int = Int.max_value()) -> Range {
  parts = @parts()
  outer = parts[if @rng.below(4) == 0 { @rng.below(parts.size) } else { 0 }]
  if outer.size <= max_size and @rng.below(2) == 0 { return outer }

  size = 1 + @rng.below(min(max_size, outer.size))
  offset = @rng.below(outer.size - size + 1)
  text = "bytes({outer.text}, {offset}, {size})"
  Range { text, variable: outer.variable, offset: outer.offset + offset, size }
}

fn bytes(variable: Str, offset: Int, size: Int) -> Range {
  Range { text: "bytes({variable}, {offset}, {size})", variable, offset, size }
}

// The lines of a chain of calls, and then a line in the last routine that they call.
pub type Position = List<Int>

// One run of one send. `ways` are the arms that led to it.
pub data Sent { at: Position, bytes: List<(Byte, Cell)>, ways: List<Position> }

// What one run of a chain of calls passes for one parameter.
data Passed { calls: Position, bytes: List<(Byte, Cell)> }

data Journal { sent: List<Sent> = [], passed: List<Passed> = [] }

// A statement that's added after a line, and clears some bytes.
pub data Store { after_line: Int, variable: Text, offset: Int, size: Int }

data Run {
  memory: Map<Text, List<Cell>>,
  stores: [Store],
  starts_cleared: Bool,  // Whether a byte that would start unset is cleared instead.
  ways: List<Position> = [],
  calls: List<Int> = [],
  shared: Map<Text, Range> = Map(),  // Each parameter that's marked `&` has its latest argument.
  is_returning: Bool = false,
}

// Returns what every path sends. The test fails if one of the stores wipes a value on any path.
pub fn Sample.run(self, stores: [Store] = []) -> List<Sent> {
  @journal_of(Run { memory: Map(), stores, starts_cleared: false }).sent
}

// Returns what every path passes in its calls. A byte that holds no value is 0.
fn Sample.passed(self) -> List<Passed> {
  @journal_of(Run { memory: Map(), stores: [], starts_cleared: true }).passed
}

fn Sample.journal_of(self, start: Run) -> Journal {
  var journal = Journal {}
  for routine in @checked() {
    _ = run_block([routine.header] + routine.body, [start], edit journal)
  }

  journal
}

// Returns each byte that some path sends unset, with the position of its send.
pub fn Sample.leaks(self) -> Set<(Position, Byte)> {
  var leaks = Set<(Position, Byte)>()
  for sent in @run() {
    for (byte, cell) in sent.bytes {
      if cell is :unset(_) { leaks.add((sent.at, byte)) }
    }
  }

  leaks
}

// Returns the bytes, never set, that some path sends.
pub fn Sample.leaked_origins(self) -> Set<Byte> {
  var leaked = Set<Byte>()
  for sent in @run() {
    for (_, cell) in sent.bytes {
      if cell is :unset(origins) { leaked.extend(origins) }
    }
  }

  leaked
}

// Returns, in order, the chains of calls that pass a value in a byte which a public routine has to
// clear for its outside callers.
pub fn Sample.wiping_calls(self) -> List<Position> {
  if not @routines.any(routine => routine.is_public) { return [] }
  cleared = @leaked_origins()
  @passed()
    .filter(passed => passed.bytes.any(((byte, cell)) => cleared.has(byte) and cell != :set(0)))
    .map(passed => passed.calls)
    .sorted()
}

// In a call, a parameter's store may find its bytes cleared already.
fn Run.clear_after(edit self, line: Line) {
  is_in_argument = line.steps.any(step => step is :receive(_))
  for store in @stores.filter(store => store.after_line == line.number) {
    range = bytes(store.variable, store.offset, store.size)
    expect @load(range).all(cell => cell is :unset(_) or (is_in_argument and cell == :set(0)))
    @store(range, List.filled(store.size, Cell.set(0)))
  }
}

// Returns the runs that reach the block's end, or return on the way.
fn run_block(body: [Line], take runs: List<Run>, edit journal: Journal) -> List<Run> {
  var live = runs
  for line in body {
    for step in line.steps {
      var next = List<Run>()
      for run in take live { next.append(run_step(line.number, step, run, edit journal)) }
      live = next
    }

    for edit run in live {
      if not run.is_returning { run.clear_after(line) }
    }
  }

  live
}

fn run_step(line: Int, step: Step, take before: Run, edit journal: Journal) -> List<Run> {
  var run = before
  if run.is_returning { return [run] }
  match step {
    :declare(variable, cells) => run.memory[variable] =
      cells.map(cell => if run.starts_cleared and cell is :unset(_) { Cell.set(0) } else { cell })
    :assign(to, operands) => {
      cell = computed(line, operands.flat_map(operand => run.load(operand)))
      run.store(to, List.filled(to.size, cell))
    }
    :clear(to) => run.store(to, List.filled(to.size, Cell.set(0)))
    :transfer(to, from) => run.store(to, run.load(from))
    :send(range) =>
      journal.sent.push(Sent { at: run.calls + [line], bytes: run.contents(range), ways: run.ways })
    :receive(range) => journal.passed.push(Passed { calls: run.calls, bytes: run.contents(range) })
    :branch(ways) => {
      var ends = List<Run>()
      for way in ways {
        entering = Run { ..run, ways: run.ways + [run.calls + [way.line]] }
        ends.append(run_block(way.body, [entering], edit journal))
      }

      return ends
    }
    :stop => run.is_returning = true
    :share(parameter, argument) => run.shared[parameter] = run.resolve(argument)
    :call(body) => {
      ends = run_block(body, [Run { ..run, calls: run.calls + [line] }], edit journal)
      return ends.map(end => Run { ..end, calls: run.calls, is_returning: false })
    }
  }

  [run]
}

fn computed(line: Int, inputs: [Cell]) -> Cell {
  var hash = u64(line), origins = List<Byte>()
  for input in inputs {
    match input {
      :set(value) => hash = hash *% 1_000_003 +% value
      :unset(bytes) => for byte in bytes { _ = origins.push_unique(byte) }
    }
  }

  if origins.is_empty() { :set(hash) } else { :unset(origins) }
}

fn Run.resolve(self, range: Range) -> Range {
  argument = @shared.get(range.variable) else return range
  bytes(argument.variable, argument.offset + range.offset, range.size)
}

fn Run.load(self, named: Range) -> List<Cell> {
  range = @resolve(named)
  cells = @memory.get(range.variable) else panic("a variable is declared before it's used")
  copy cells[range.offset..range.offset + range.size]
}

fn Run.contents(self, range: Range) -> List<(Byte, Cell)> {
  cells = @load(range)
  List.filled_by(
    range.size,
    i => (Byte { variable: range.variable, offset: range.offset + i }, cells[i]),
  )
}

fn Run.store(edit self, named: Range, stored: [Cell]) {
  range = @resolve(named)
  edit cells = @memory.get(range.variable) else panic("a variable is declared before it's used")
  for i, cell in stored { cells[range.offset + i] = cell }
}

test "the samples have each kind of statement, and often leak" {
  samples = List.filled_by(100, seed => Sample.new(seed))
  for code in [
    "packed ", "][", "given2", " |= ", " = ~", "else if", "return;", "clear(", "= f();",
  ] {
    expect samples.any(sample => sample.text.contains(code))
  }

  expect Set.of(samples.map(sample => sample.max_alignment)).size == 4
  leaky = samples.count(sample => not sample.leaks().is_empty())
  expect 40 <= leaky <= 90
}

test "samples of several routines often leak in and through their calls" {
  samples = List.filled_by(100, seed => Sample.new(seed, 4))
  expect samples.count(sample => sample.leaks().any(((at, _)) => at.size == 2)) >= 30
  expect samples.count(sample => sample.leaks().any(((at, _)) => at.size > 2)) >= 5
  expect samples.count(sample => sample.run().any(sent => sent.ways.any(way => way.size > 1))) >= 20
  expect samples.any(sample => sample.checked().size > 1)
}

test "samples often have stores in a called public routine, and some of those would wipe a value" {
  samples = List.filled_by(200, seed => Sample.new(seed, 4, may_wipe: true))
  with_stores = samples.filter(sample => sample.leaked_origins().keys().any(byte => {
    (line, _) = sample.declarations.get(byte.variable) else panic("it was declared")
    byte.variable.starts_with("given") and sample.is_called(sample.routine_at(line))
  }))

  wiping = with_stores.count(sample => not sample.wiping_calls().is_empty())
  expect wiping >= 10 and with_stores.size - wiping >= 10
}
