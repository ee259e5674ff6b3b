// A file's routines, as the analysis sees them.
//
// Each variable has a span of one frame of bytes, so a statement only names spans. Variables that
// are in use at the same time never share a byte. There are no loops, and calls are written out.
import ./layout { Layout }
import ./mask { FrameByte, Mask }
import ./span { Span }

// The variables are numbered across the whole file, in the order of their declarations.
pub data Program { variables: List<Variable>, routines: List<Routine> }

pub fn Program.calls_public_routine(self) -> Bool {
  @routines.any(routine => routine.is_public and routine.is_called)
}

// `body_start` is the offset in the file that's just past the routine's opening brace. A routine
// that's called has its statements written out in its callers, and an empty body unless it's
// public.
pub data Routine { name: Text, body: Block, body_start: Size, is_public: Bool, is_called: Bool }

// `routine` is the index of the one that declares it, and `span` is in the frame. A parameter that
// `is_shared` is marked `&`, and in a call it has its argument's bytes instead.
//
// `cleared` has the bytes of the `clear`s that come straight after its declaration, or the last
// parameter's, and counts from its start.
pub data Variable {
  name: Text,
  routine: Size,
  layout: Layout,
  span: Span,
  is_parameter: Bool,
  is_shared: Bool,
  cleared: Mask,
} where span.size() == layout.size

// A parameter's fields were set by the caller, but not its padding.
pub spec fn Variable.starts_unset(self, byte: Int) -> Bool {
  @span.has(byte) and not (@is_parameter and layout.is_always_set(@layout.kind, byte - @span.start))
}

// Whether a caller could have put a value in this byte, through any member of any union.
pub spec fn Variable.may_start_set(self, byte: Int) -> Bool {
  @is_parameter and @span.has(byte) and layout.is_ever_set(@layout.kind, byte - @span.start)
}

pub fn Variable.initially_unset(self) -> Mask {
  claim every byte: FrameByte { result.has(byte) == @starts_unset(byte) }
  claim every byte: FrameByte { not (result.has(byte) and @may_start_set(byte)) }

  if @is_parameter { layout.padding(@layout, @span.start) } else { Mask.of(@span) }
}

// Some bytes of the variable with this index. The span is in the frame.
pub data Place { variable: Size, span: Span }

// The variable that a statement names, and where in the frame that starts. That's its own span's
// start, unless it's a shared parameter in a call. `members` is none if it names none.
pub data View { variable: Size, start: Size, members: Frozen<Members>? }

// The index of each union's member that a place names, from the outside in.
pub type Members = List<Size>

// A block has only the statements that can be reached. `returns` is true if no path leaves by its
// end, and `may_return` if some path leaves by a `return`.
pub type Block {
  pub readonly statements: List<Statement> = [],
  pub readonly returns: Bool = false,
  pub readonly may_return: Bool = false,
}
  claim every index, statement in @statements {
    if statement.action.always_returns() { index == @statements.size - 1 and @returns }
  }

  claim @may_return
    or (not @returns and every statement in @statements { not statement.action.may_return() })

pub fn Block.new() -> Block { Block {} }

pub fn Block.add(edit self, source: Span, take action: Action) {
  if @returns { return }
  @returns = action.always_returns()
  @may_return = @may_return or @returns or action.may_return()
  @statements.push(Statement { source, action })
}

pub fn Block.add_return(edit self) {
  @returns = true
  @may_return = true
}

// Whether some path gets past the last statement, even if only to a `return`.
pub fn Block.reaches_end(self) -> Bool {
  not (@statements.last() is some(last) and last.action.always_returns())
}

// `source` is where the statement is in the file.
pub data Statement { source: Span, action: Action }

pub type Action =
  | declare(variable: Size)
  | assign(to: Span, operands: List<Place>)  // Stores a number that's computed from the operands.
  | clear(Span)                              // Stores zeros.
  | transfer(to: Span, from: Place)          // Copies each byte as it is, as memmove does.
  | send(Place, View)
  | branch(List<Arm>)  // Exactly one arm runs. An `if` with no `else` ends with an empty one.
  | call(callee: Size, arguments: List<Argument>)  // A call as it's read.
  // Stores zeros in a variable's `cleared` bytes, however many statements that took. The place is
  // all of the variable.
  | clear_declared(Place)
  // Says which bytes a public routine's parameter has in this call, since its stores run here too.
  | receive(parameter: Place)
  // A call that's written out. A `return` in the block ends just the block.
  | inlined(Block)

pub type Argument = plain(Input) | shared(Place)

// The right side of an `=`, or a plain argument.
pub type Input = copied(Place) | computed(List<Place>)

pub fn Input.stored_in(take self, to: Span) -> Action {
  match take self {
    :copied(from) => :transfer(to, from)
    :computed(operands) => :assign(to, operands)
  }
}

pub fn Action.always_returns(self) -> Bool {
  self is :branch(arms) and arms.all(arm => arm.body.returns)
}

pub fn Action.may_return(self) -> Bool {
  self is :branch(arms) and arms.any(arm => arm.body.may_return)
}

// `header` is the arm's source up to its brace, or the first arm's if it isn't `:taken`.
pub data Arm { choice: Choice, header: Span, body: Block }

// The empty arm is `:skipped` after a lone `if`, and `:all_skipped` after an `else if`.
pub type Choice = taken | skipped | all_skipped
