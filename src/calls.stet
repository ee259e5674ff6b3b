// Keeps track of what each routine calls, as the file is read, and refuses a file whose calls would
// be too much to write out.
import ./program { Variable }
import ./span { Span }

const max_nesting = 256
const max_added = Bulk { statements: 1_000_000, calls: 4_000_000 }

// How much code there is. `calls` counts them and their plain arguments, which take time to follow
// even if the routine that's called is empty.
data Bulk { statements: Int = 0, calls: Int = 0 }

fn Bulk.add(edit self, more: Bulk) {
  @statements += more.statements
  @calls += more.calls
}

// What a call needs to know about a routine.
//
// `parameters` and `locals` have the indexes of their variables. `frame` has the bytes that a call
// of it takes for its plain parameters and then its locals, which are above those of every routine
// that it calls. Nothing calls itself, so no two calls that are under way share a byte, and all the
// calls of a routine can use the same ones.
pub type Outline {
  pub readonly parameters: Span,
  pub readonly is_public: Bool,
  pub readonly locals: Span = Span.sized(0, 0),
  pub readonly frame: Span = Span.sized(0, 0),
  pub readonly locals_shift: Int = 0,  // How far a call moves its locals from where they were read.
  pub readonly is_called: Bool = false,
  bulk: Bulk = Bulk {},  // The size of its body, with its calls written out.
  nesting: Int = 0,      // How deeply calls and blocks nest inside its body.
}

pub fn Outline.has_calls(self) -> Bool { @bulk.calls > 0 }

// The last outline is that of the routine that's being read.
pub type Calls { pub readonly outlines: List<Outline> = [], added: Bulk = Bulk {} }

pub table Limit | message: Str {
  frame         | "the variables of this routine and its calls take more than 2^56 bytes"
  nesting       | "calls and blocks are nested more than 256 deep"
  statements    | "writing out the calls would add more than a million statements"
  calls         | "writing out the calls would add more than four million calls and plain arguments"
}

pub fn Calls.new() -> Calls { Calls {} }

pub fn Calls.begin_routine(edit self, parameters: Span, is_public: Bool) {
  @outlines.push(Outline { parameters, is_public })
}

fn Calls.current(self) -> edit Outline { @outlines[@outlines.size - 1] }

// These three record code that can be reached. `nesting` is the number of arms that it's in.
pub fn Calls.add_block(edit self, nesting: Int) {
  @current().nesting = max(@current().nesting, nesting)
}

pub fn Calls.add_statements(edit self, count: Int) { @current().bulk.statements += count }

pub fn Calls.add_call(edit self, index: Size, plain_arguments: Int, nesting: Int) {
  callee = @outlines[index]
  deepest = nesting + 1 + callee.nesting
  if deepest > max_nesting { fail Limit.nesting }

  // Writing out a routine's first call only moves its statements, and each other call copies them.
  // A public routine's own check counts as its first.
  if callee.is_called or callee.is_public { @added.add(callee.bulk) }
  if @added.statements > max_added.statements { fail Limit.statements }
  if @added.calls > max_added.calls { fail Limit.calls }

  @outlines[index].is_called = true
  @add_block(deepest)
  edit caller = @current()
  caller.bulk.add(callee.bulk)
  caller.bulk.calls += 1 + plain_arguments
  caller.frame = Span.sized(max(caller.frame.start, callee.frame.end), 0)
}

// `variables` ends with the routine's. Returns whether there's room for its shared parameters too,
// which need bytes of their own if it's checked on its own.
pub fn Calls.end_routine(edit self, variables: [Variable]) -> Bool {
  edit outline = @current()
  outline.locals = Span { start: outline.parameters.end, end: variables.size }
  own = variables[outline.parameters.start..]
  size = own.last()?.span.end else 0
  shared = own.sum(variable => if variable.is_shared { variable.layout.size } else { 0 })
  outline.locals_shift = outline.frame.start - shared
  outline.frame.end = Size.of(size + outline.locals_shift) else fail Limit.frame
  Size.of(outline.frame.start + size) is not none
}
