// What it means for a routine to send an unset byte. The claims about whole routines are in these
// terms. Nothing here runs, or uses a mask: it lists every path, and follows one byte back along
// it.
import ./clearing { Clearing }
import ./mask { FrameByte }
import ./program { Action, Arm, Block, Place, Program, Routine, Statement, Variable }
import ./span { Span, covers }

// The actions that one run has taken so far. None of them is a branch or a call.
pub spec type Path = start | then(Path, Action)

// The variables of a file, and any stores that are added just after their declarations.
pub spec data Frame { variables: List<Variable>, clearings: List<Clearing> = [] }

// One byte of the send at `source`.
pub data SentByte { source: Span, place: Place, byte: FrameByte }

pub spec fn has_leak(variables: List<Variable>, routine: Routine) -> Bool {
  any sent: SentByte { Frame { variables }.leaks(routine.body, sent) }
}

// Whether some path through the routine sends this byte unset.
pub spec fn Frame.leaks(self, body: Block, sent: SentByte) -> Bool {
  @leaks_within(body, body.statements.size, [:start], sent)
}

pub spec fn Frame.is_unset(self, path: Path, byte: Int) -> Bool {
  :then(before, action) = path else return false
  match action {
    :declare(index) if @declares(index, byte) =>
      @variables[index].starts_unset(byte) and not @clears(index, byte)
    :assign(to, operands) if to.start <= byte < to.end => any operand in operands {
      any input in operand.span.start..operand.span.end { @is_unset(before, input) }
    }
    :clear(to) if to.start <= byte < to.end => false
    :clear_declared(place) if @clears_declared(place, byte) => false
    :transfer(to, from) if to.start <= byte < to.end =>
      @is_unset(before, byte - to.start + from.span.start)
    else => @is_unset(before, byte)
  }
}

spec fn Frame.declares(self, index: Size, byte: Int) -> Bool {
  index < @variables.size and @variables[index].span.start <= byte < @variables[index].span.end
}

// Whether the stores that a variable already has clear this byte, if it's at this place.
pub spec fn Frame.clears_declared(self, place: Place, byte: Int) -> Bool {
  @variables.get(place.variable) is some(variable)
    and place.span.start <= byte < place.span.end
    and variable.cleared.has(byte - place.span.start)
}

pub spec fn Frame.clears(self, index: Size, byte: Int) -> Bool {
  any clearing in @clearings { clearing.variable == index and covers(clearing.stores, byte) }
}

pub spec fn Frame.may_be_unset(self, paths: [Path], byte: Int) -> Bool {
  any path in paths { @is_unset(path, byte) }
}

// Returns the paths that get past a block's first `count` statements, if `starts` enter it.
pub spec fn paths_past(block: Block, count: Int, starts: [Path]) -> [Path] {
  if not 0 < count <= block.statements.size { return starts }
  paths_after(block.statements[count - 1].action, paths_past(block, count - 1, starts))
}

pub spec fn paths_after(action: Action, before: [Path]) -> [Path] {
  match action {
    :branch(arms) => paths_by_arms(arms, arms.size, before)
    :inlined(body) => paths_past(body, body.statements.size, before)
      + paths_returning(body, body.statements.size, before)
    else => before.map(path => Path.then(path, action))
  }
}

// Returns the paths that go on after one of the first `count` arms.
pub spec fn paths_by_arms(arms: [Arm], count: Int, before: [Path]) -> [Path] {
  claim if every arm in arms { arm.body.returns } { result.is_empty() }

  if not 0 < count <= arms.size { return [] }
  body = arms[count - 1].body
  earlier = paths_by_arms(arms, count - 1, before)
  if body.returns { earlier } else { earlier + paths_past(body, body.statements.size, before) }
}

// Returns the paths that return from inside one of a block's first `count` statements.
pub spec fn paths_returning(block: Block, count: Int, starts: [Path]) -> [Path] {
  if not 0 < count <= block.statements.size { return [] }
  paths_returning(block, count - 1, starts)
    + paths_returning_in(block.statements[count - 1].action, paths_past(block, count - 1, starts))
}

pub spec fn paths_returning_in(action: Action, before: [Path]) -> [Path] {
  :branch(arms) = action else return []
  paths_returning_by_arms(arms, arms.size, before)
}

// Returns the paths that return from one of the first `count` arms, or from inside it.
pub spec fn paths_returning_by_arms(arms: [Arm], count: Int, before: [Path]) -> [Path] {
  if not 0 < count <= arms.size { return [] }
  body = arms[count - 1].body
  earlier = paths_returning_by_arms(arms, count - 1, before)
    + paths_returning(body, body.statements.size, before)
  if body.returns { earlier + paths_past(body, body.statements.size, before) } else { earlier }
}

// Whether the byte is sent unset by one of a block's first `count` statements.
pub spec fn Frame.leaks_within(
  self,
  block: Block,
  count: Int,
  starts: [Path],
  sent: SentByte,
) -> Bool {
  if not 0 < count <= block.statements.size { return false }
  @leaks_within(block, count - 1, starts, sent)
    or @leaks_at(block.statements[count - 1], paths_past(block, count - 1, starts), sent)
}

pub spec fn Frame.leaks_at(self, statement: Statement, before: [Path], sent: SentByte) -> Bool {
  match statement.action {
    :send(place, _) => sent.source == statement.source
      and sent.place == place
      and place.span.has(sent.byte)
      and @may_be_unset(before, sent.byte)
    :branch(arms) => any arm in arms {
      @leaks_within(arm.body, arm.body.statements.size, before, sent)
    }
    :inlined(body) => @leaks_within(body, body.statements.size, before, sent)
    else => false
  }
}

// Whether some path makes a call in which a store for a public routine's parameter clears a value.
pub spec fn has_wipe(program: Program, clearings: [Clearing]) -> Bool {
  frame = Frame { variables: program.variables, clearings }
  any routine in program.routines {
    frame.wipes_within(routine.body, routine.body.statements.size, [:start])
  }
}

// Whether the byte is part of a number that was assigned or that came from outside, or a copy of
// one.
pub spec fn Frame.holds_value(self, path: Path, byte: Int) -> Bool {
  :then(before, action) = path else return false
  match action {
    :declare(index) if @declares(index, byte) => not @variables[index].starts_unset(byte)
    :assign(to, _) if to.start <= byte < to.end => true
    :clear(to) if to.start <= byte < to.end => false
    :clear_declared(place) if @clears_declared(place, byte) => false
    :transfer(to, from) if to.start <= byte < to.end =>
      @holds_value(before, byte - to.start + from.span.start)
    else => @holds_value(before, byte)
  }
}

pub spec fn Frame.may_hold_value(self, paths: [Path], byte: Int) -> Bool {
  any path in paths { @holds_value(path, byte) }
}

// Whether a value is wiped by one of a block's first `count` statements.
pub spec fn Frame.wipes_within(self, block: Block, count: Int, starts: [Path]) -> Bool {
  if not 0 < count <= block.statements.size { return false }
  @wipes_within(block, count - 1, starts)
    or @wipes_at(block.statements[count - 1].action, paths_past(block, count - 1, starts))
}

pub spec fn Frame.wipes_at(self, action: Action, before: [Path]) -> Bool {
  match action {
    :receive(parameter) => any byte: FrameByte {
      @clears_in_call(parameter, byte) and @may_hold_value(before, byte)
    }
    :branch(arms) => any arm in arms { @wipes_within(arm.body, arm.body.statements.size, before) }
    :inlined(body) => @wipes_within(body, body.statements.size, before)
    else => false
  }
}

// Whether a parameter's stores clear this byte, in a call that has the parameter at this place.
pub spec fn Frame.clears_in_call(self, parameter: Place, byte: Int) -> Bool {
  @variables.get(parameter.variable) is some(variable)
    and parameter.span.has(byte)
    and @clears(parameter.variable, byte - parameter.span.start + variable.span.start)
}

// What a forward pass asks of each path. Following its unset bytes finds leaks, and following its
// values finds wipes.
pub spec type Question = unset_bytes(Frame) | values(Frame)
pub type Finding = leak(SentByte) | wipe

// Whether the byte is one of those that are asked about, on some path.
pub spec fn Question.marks(self, paths: [Path], byte: Int) -> Bool {
  match self {
    :unset_bytes(frame) => frame.may_be_unset(paths, byte)
    :values(frame) => frame.may_hold_value(paths, byte)
  }
}

pub spec fn Question.finds_within(
  self,
  block: Block,
  count: Int,
  starts: [Path],
  finding: Finding,
) -> Bool {
  match self {
    :unset_bytes(frame) => finding is :leak(sent) and frame.leaks_within(block, count, starts, sent)
    :values(frame) => finding is :wipe and frame.wipes_within(block, count, starts)
  }
}

pub spec fn Question.finds_at(
  self,
  statement: Statement,
  before: [Path],
  finding: Finding,
) -> Bool {
  match self {
    :unset_bytes(frame) => finding is :leak(sent) and frame.leaks_at(statement, before, sent)
    :values(frame) => finding is :wipe and frame.wipes_at(statement.action, before)
  }
}

// These say what one action does to all of the paths that reach it, so that a mask can stand for
// them.
pub proof fn Frame.after_declare(self, before: [Path], index: Size) {
  require index < @variables.size

  variable = @variables[index]
  claim every byte: FrameByte {
    @may_be_unset(paths_after(:declare(index), before), byte)
      == if variable.span.has(byte) {
        not before.is_empty() and variable.starts_unset(byte) and not @clears(index, byte)
      } else {
        @may_be_unset(before, byte)
      }
  }
}

pub proof fn Frame.after_assign(self, before: [Path], to: Span, operands: List<Place>) {
  claim every byte: FrameByte {
    @may_be_unset(paths_after(:assign(to, operands), before), byte)
      == if to.has(byte) {
        any operand in operands {
          any input in operand.span.start..operand.span.end { @may_be_unset(before, input) }
        }
      } else {
        @may_be_unset(before, byte)
      }
  }
}

pub proof fn Frame.after_transfer(self, before: [Path], to: Span, from: Place) {
  claim every byte: FrameByte {
    @may_be_unset(paths_after(:transfer(to, from), before), byte)
      == @may_be_unset(before, if to.has(byte) { byte - to.start + from.span.start } else { byte })
  }
}

pub proof fn Frame.values_after(self, before: [Path], action: Action) {
  require action is not :branch(_) | :inlined(_)
  claim every byte: FrameByte {
    @may_hold_value(paths_after(action, before), byte) == match action {
      :declare(index) if @declares(index, byte) =>
        not before.is_empty() and not @variables[index].starts_unset(byte)
      :assign(to, _) if to.has(byte) => not before.is_empty()
      :clear(to) if to.has(byte) => false
      :clear_declared(place) if @clears_declared(place, byte) => false
      :transfer(to, from) if to.has(byte) =>
        @may_hold_value(before, byte - to.start + from.span.start)
      else => @may_hold_value(before, byte)
    }
  }
}
