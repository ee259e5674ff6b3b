// Keeps track of what each routine calls, as the file is read, and refuses a file whose calls would
// be too much to write out.

const max_nesting = 256
const max_added = Bulk { statements: 1_000_000, calls: 4_000_000 }

// How much code there is. `calls` counts them and their plain arguments, which take time to follow
// even if the routine that's called is empty.
data Bulk { statements: Int = 0, calls: Int = 0 }

fn Bulk.add(edit self, more: Bulk) {
  @statements += more.statements
  @calls += more.calls
}

// What the limits need to know about a routine.
data Outline {
  is_written_out: Bool,  // Whether a call, or a public routine's own check, has it yet.
  is_called: Bool = false,
  bulk: Bulk = Bulk {},  // The size of its body, with its calls written out.
  nesting: Int = 0,      // How deeply calls and blocks nest inside its body.
}

// The last outline is that of the routine that's being read.
pub type Calls { outlines: List<Outline> = [], added: Bulk = Bulk {} }

pub table Limit | message: Str {
  nesting       | "calls and blocks are nested more than 256 deep"
  statements    | "writing out the calls would add more than a million statements"
  calls         | "writing out the calls would add more than four million calls and plain arguments"
}

pub fn Calls.new() -> Calls { Calls {} }

pub fn Calls.is_called(self, routine: Size) -> Bool { @outlines[routine].is_called }

pub fn Calls.has_calls(self, routine: Size) -> Bool { @outlines[routine].bulk.calls > 0 }

pub fn Calls.begin_routine(edit self, is_public: Bool) {
  @outlines.push(Outline { is_written_out: is_public })
}

fn Calls.current(self) -> edit Outline { @outlines[@outlines.size - 1] }

// These three record code that can be reached. `nesting` is the number of arms that it's in.
pub fn Calls.add_block(edit self, nesting: Int) {
  @current().nesting = max(@current().nesting, nesting)
}

pub fn Calls.add_statements(edit self, count: Int) { @current().bulk.statements += count }

pub fn Calls.add_call(edit self, index: Size, plain_arguments: Int, nesting: Int) {
  callee = @outlines[index]
  deepest = nesting + 1 + callee.nesting
  if deepest > max_nesting { fail Limit.nesting }

  // Writing out a routine only moves its statements the first time, and after that copies them.
  if callee.is_written_out { @added.add(callee.bulk) }
  if @added.statements > max_added.statements { fail Limit.statements }
  if @added.calls > max_added.calls { fail Limit.calls }

  @outlines[index].is_written_out = true
  @outlines[index].is_called = true
  @add_block(deepest)
  edit caller = @current()
  caller.bulk.add(callee.bulk)
  caller.bulk.calls += 1 + plain_arguments
}
