// Proposes the stores that clear every unset byte that could be sent.
//
// A store goes just after its variable's declaration, where the routine hasn't set anything that it
// could wipe. Clearing at the send wouldn't do, since a doubtful byte may hold a value on another
// path. So one backward pass carries a mask of the bytes that some later send needs, through every
// copy, to the declarations that they come from.
import ./flow { Flow }
import ./mask { FrameByte, Mask }
import ./paths {
  Frame, Path, SentByte, paths_after, paths_by_arms, paths_past, paths_returning,
  paths_returning_by_arms, paths_returning_in,
}
import ./program { Arm, Block, Place, Program, Statement, Variable }
import ./span { Span, covers }

pub type StoreLimit = Int where it >= 1

// The stores for one variable, which is declared at `source`. They're in order, and their spans are
// in the frame.
pub data Clearing { variable: Size, source: Span, stores: List<Span> }

// The bytes that sends need from a variable, which is declared at `source`.
data Want { source: Span, bytes: Mask }

// `wants` has an item for each variable. More may be wanted later, so the claims about a planner
// are about every frame that meets those so far.
type Planner { variables: [Variable], wants: List<Want?> }

// The bytes that are needed after a `return`. The flow that it's passed with has all of them too,
// apart from those that are `missing` or that it has touched. So a `return` only has to add those.
// Code that can't return has no use for an exit, so there it may be out of date.
data Exit { bytes: Mask, missing: Mask }

fn Exit.new(take bytes: Mask) -> Exit { Exit { bytes, missing: Mask.empty() } }

spec fn Exit.goes_with(self, needed: Flow) -> Bool {
  every byte: FrameByte {
    if @bytes.has(byte) {
      needed.bytes.has(byte) or needed.touched.has(byte) or @missing.has(byte)
    }
  }
}

// Returns the exit that goes with a fork of this flow. It only looks at the bytes that were
// touched.
fn Exit.for_fork(self, needed: Flow) -> Exit {
  proved require @goes_with(needed)
  claim identical(result.bytes, @bytes) and result.goes_with(needed.fork())

  dropped = @bytes.intersection(needed.touched).difference(needed.bytes)
  Exit { bytes: @bytes, missing: @missing.difference(needed.touched).union(dropped) }
}

// Adds the bytes of a flow that has come back from this exit.
fn Exit.add_returned(self, edit needed: Flow, returned: Flow) {
  proved require @goes_with(needed) and returned.follows(Flow.new(@bytes))
  claim needed.follows(old needed)
  claim every byte: FrameByte {
    needed.bytes.has(byte) == ((old needed).bytes.has(byte) or returned.bytes.has(byte))
  }

  missing = @for_fork(needed).missing
  needed.add(returned.bytes.intersection(returned.touched.union(missing)))
}

// Whether each byte that's cleared is its own variable's, and can't hold a value when it's
// declared.
pub spec fn Clearing.wipes_nothing(self, variables: [Variable]) -> Bool {
  variables.get(@variable) is some(variable) and every byte: FrameByte {
    if covers(@stores, byte) {
      variable.starts_unset(byte) and not variable.may_start_set(byte)
    }
  }
}

pub spec fn plan_wipes_nothing(clearings: [Clearing], variables: [Variable]) -> Bool {
  every clearing in clearings { clearing.wipes_nothing(variables) }
}

pub spec fn are_planned(planned: [Mask], variables: [Variable], clearings: [Clearing]) -> Bool {
  planned.size == variables.size and every index, bytes in planned {
    every offset: FrameByte {
      bytes.has(offset) == any clearing in clearings {
        clearing.variable == index and covers(clearing.stores, variables[index].span.start + offset)
      }
    }
  }
}

// Returns the bytes of each variable's proposed stores, which count from its start.
pub fn planned_bytes(variables: [Variable], clearings: [Clearing]) -> List<Mask> {
  claim are_planned(result, variables, clearings)

  var planned = List.filled(variables.size, Mask.empty())
  for done, clearing in clearings {
    invariant are_planned(planned, variables, clearings[..done])

    stores = Mask.pattern_of(clearing.stores, variables[clearing.variable].span.start)
    planned[clearing.variable] = planned[clearing.variable].union(stores)
  }

  planned
}

// Returns the clearings for the routines with these indexes, in the order of their declarations.
pub fn propose(program: Program, routines: [Size], max_stores: StoreLimit) -> List<Clearing> {
  // With these stores, no path sends an unset byte.
  claim every index in routines {
    every sent: SentByte {
      not Frame { variables: program.variables, clearings: result }.leaks(
        program.routines[index].body,
        sent,
      )
    }
  }

  claim plan_wipes_nothing(result, program.variables)

  var planner = Planner {
    variables: program.variables,
    wants: List.filled(program.variables.size, none),
  }

  for done, index in routines {
    invariant every frame: Frame {
      if planner.is_met_by(frame) {
        every i in 0..done {
          every sent: SentByte { not frame.leaks(program.routines[routines[i]].body, sent) }
        }
      }
    }

    var needed = Flow.new()
    planner.run_backward(
      program.routines[index].body,
      edit needed,
      Exit.new(Mask.empty()),
      proof_only([:start]),
    )
  }

  planner.clearings(max_stores)
}

pub fn propose_for_all(program: Program, max_stores: StoreLimit) -> List<Clearing> {
  claim every routine in program.routines {
    every sent: SentByte {
      not Frame { variables: program.variables, clearings: result }.leaks(routine.body, sent)
    }
  }

  claim plan_wipes_nothing(result, program.variables)

  propose(program, List.filled_by(program.routines.size, index => index), max_stores)
}

// Whether the frame's stores clear each of the wanted bytes that starts unset.
spec fn Planner.is_met_by(self, frame: Frame) -> Bool {
  identical(frame.variables, @variables) and every index, variable in @variables {
    every byte: FrameByte {
      if @is_wanted(index, byte) and variable.starts_unset(byte) { frame.clears(index, byte) }
    }
  }
}

spec fn Planner.is_wanted(self, index: Size, byte: Int) -> Bool {
  index < @wants.size and @wants[index] is some(want) and want.bytes.has(byte)
}

fn Planner.clearings(self, max_stores: StoreLimit) -> List<Clearing> {
  claim plan_wipes_nothing(result, @variables)
  claim every frame: Frame {
    if identical(frame.variables, @variables) and identical(frame.clearings, result) {
      @is_met_by(frame)
    }
  }

  var clearings = List<Clearing>()
  for index, variable in @variables {
    invariant every i in 0..index {
      every byte: FrameByte {
        if @is_wanted(i, byte) and @variables[i].starts_unset(byte) {
          any clearing in clearings { clearing.variable == i and covers(clearing.stores, byte) }
        }
      }
    }

    want = @wants[index] else continue
    stores = stores_for(variable, want.bytes, max_stores)
    if not stores.is_empty() {
      clearings.push(Clearing { variable: index, source: want.source, stores })
    }
  }

  clearings
}

// Whether all of the paths leave all of the bytes set.
spec fn are_set(frame: Frame, paths: [Path], bytes: Mask) -> Bool {
  every byte: FrameByte { not (bytes.has(byte) and frame.may_be_unset(paths, byte)) }
}

spec fn Planner.extends(self, earlier: Planner) -> Bool {
  identical(@variables, earlier.variables) and every index: Size {
    every byte: FrameByte {
      if earlier.is_wanted(index, byte) { @is_wanted(index, byte) }
    }
  }
}

// `starts` are the paths that enter the block. If they set the bytes that are then `needed`, the
// block sends no unset byte, and sets those that were needed after it or at its `exit`.
fn Planner.run_backward(
  edit self,
  block: Block,
  edit needed: Flow,
  exit: Exit,
  starts: ProofOnly<List<Path>>,
) {
  spec size = block.statements.size
  proved require if block.may_return { exit.goes_with(needed.fork()) }
  claim @extends(old self) and needed.follows(old needed)
  claim every frame: Frame {
    if @is_met_by(frame) and are_set(frame, starts, needed.bytes) {
      are_set(frame, paths_past(block, size, starts), (old needed).bytes)
        and are_set(frame, paths_returning(block, size, starts), exit.bytes)
        and every sent: SentByte { not frame.leaks_within(block, size, starts, sent) }
    }
  }

  // `recent` is forked afresh for each statement that may return, so bringing the exit up to date
  // only costs as much as the statements since the last one.
  var latest_exit = exit, recent = needed.fork()
  for left, statement in reverse block.statements {
    invariant identical(latest_exit.bytes, exit.bytes)
    invariant if block.may_return { latest_exit.goes_with(recent) }
    invariant every frame: Frame {
      if @is_met_by(frame) and are_set(frame, paths_past(block, left, starts), recent.bytes) {
        are_set(frame, paths_past(block, size, starts), (old needed).bytes)
          and (if are_set(frame, paths_returning(block, left, starts), exit.bytes) {
            are_set(frame, paths_returning(block, size, starts), exit.bytes)
          })
          and every sent: SentByte {
            if frame.leaks_within(block, size, starts, sent) {
              frame.leaks_within(block, left, starts, sent)
            }
          }
      }
    }

    if statement.action.may_return() and not exit.bytes.is_empty() {
      latest_exit = latest_exit.for_fork(recent)
      needed.resume(recent)
      recent = needed.fork()
    }

    @undo(statement, edit recent, latest_exit, proof_only(paths_past(block, left, starts)))
  }

  needed.resume(recent)
}

fn Planner.undo(
  edit self,
  statement: Statement,
  edit needed: Flow,
  exit: Exit,
  starts: ProofOnly<List<Path>>,
) {
  proved require if statement.action.may_return() { exit.goes_with(needed.fork()) }
  claim @extends(old self) and needed.follows(old needed)
  claim every frame: Frame {
    if @is_met_by(frame) and are_set(frame, starts, needed.bytes) {
      are_set(frame, paths_after(statement.action, starts), (old needed).bytes)
        and are_set(frame, paths_returning_in(statement.action, starts), exit.bytes)
        and every sent: SentByte { not frame.leaks_at(statement, starts, sent) }
    }
  }

  match statement.action {
    :declare(index) => @declare(statement.source, index, edit needed)
    :assign(to, operands) => undo_assign(edit needed, to, operands)
    :clear(to) => undo_assign(edit needed, to, [])
    :clear_declared(place) =>
      _ = needed.remove_matching(place.span, @variables[place.variable].cleared)
    :transfer(to, from) => undo_transfer(edit needed, to, from.span)
    :send(sent, _) => needed.add(Mask.of(sent.span))
    :branch(arms) => @branch(arms, edit needed, exit, starts)
    :inlined(body) => @call(body, edit needed, starts)
    :receive(_) => {}
    :call(_, _) => panic("calls are written out before stores are planned")
  }
}

fn Planner.call(edit self, body: Block, edit needed: Flow, starts: ProofOnly<List<Path>>) {
  spec size = body.statements.size
  claim @extends(old self) and needed.follows(old needed)
  claim every frame: Frame {
    if @is_met_by(frame) and are_set(frame, starts, needed.bytes) {
      are_set(frame, paths_past(body, size, starts), (old needed).bytes)
        and are_set(frame, paths_returning(body, size, starts), (old needed).bytes)
        and every sent: SentByte { not frame.leaks_within(body, size, starts, sent) }
    }
  }

  var inside = needed.fork()
  @run_backward(body, edit inside, Exit.new(needed.bytes), starts)
  needed.resume(inside)
}

fn Planner.declare(edit self, source: Span, index: Size, edit needed: Flow) {
  spec declared = (old @variables)[index]
  claim @extends(old self) and needed.follows(old needed) and index < @variables.size
  claim every byte: FrameByte {
    needed.bytes.has(byte) == ((old needed).bytes.has(byte) and not declared.span.has(byte))
  }

  claim every byte: FrameByte {
    if (old needed).bytes.has(byte) and declared.span.has(byte) { @is_wanted(index, byte) }
  }

  variable = @variables[index]
  wanted = needed.bytes.within(variable.span)
  if wanted.is_empty() { return }
  needed.remove(variable.span)
  bytes = if @wants[index] is some(earlier) { earlier.bytes.union(wanted) } else { wanted }
  @wants[index] = Want { source, bytes }
}

fn Planner.branch(
  edit self,
  arms: [Arm],
  edit needed: Flow,
  exit: Exit,
  starts: ProofOnly<List<Path>>,
) {
  proved require if any arm in arms { arm.body.may_return } { exit.goes_with(needed.fork()) }
  claim @extends(old self) and needed.follows(old needed)
  claim every frame: Frame {
    if @is_met_by(frame) and are_set(frame, starts, needed.bytes) {
      are_set(frame, paths_by_arms(arms, arms.size, starts), (old needed).bytes)
        and are_set(frame, paths_returning_by_arms(arms, arms.size, starts), exit.bytes)
        and every arm in arms {
          every sent: SentByte {
            not frame.leaks_within(arm.body, arm.body.statements.size, starts, sent)
          }
        }
    }
  }

  var flows = List<Flow>(), returning = List<Flow>()
  for done, arm in arms {
    invariant returning.is_empty() or exit.goes_with(needed.fork())
    invariant every frame: Frame {
      if @is_met_by(frame)
          and (every flow in returning { are_set(frame, starts, flow.bytes) })
          and (every flow in flows { are_set(frame, starts, flow.bytes) }) {
        are_set(frame, paths_by_arms(arms, done, starts), needed.bytes)
          and are_set(frame, paths_returning_by_arms(arms, done, starts), exit.bytes)
          and every i in 0..done {
            every sent: SentByte {
              not frame.leaks_within(arms[i].body, arms[i].body.statements.size, starts, sent)
            }
          }
      }
    }

    if arm.body.returns {
      var inside = Flow.new(exit.bytes)
      @run_backward(arm.body, edit inside, Exit.new(exit.bytes), starts)
      returning.push(inside)
    } else {
      var inside = needed.fork()
      @run_backward(arm.body, edit inside, exit, starts)
      flows.push(inside)
    }
  }

  if not flows.is_empty() { needed.join(flows) }
  if returning.is_empty() { return }
  returned = Flow.new(exit.bytes).joined(returning)
  if flows.is_empty() { needed.remove_all(returned.touched) }
  exit.add_returned(edit needed, returned)
}

fn undo_assign(edit needed: Flow, to: Span, operands: [Place]) {
  // If any byte of a number is needed, then so is each byte that it's computed from.
  claim every byte: FrameByte {
    needed.bytes.has(byte)
      == (((old needed).bytes.has(byte) and not to.has(byte))
        or ((old needed).bytes.has_any(to) and any operand in operands { operand.span.has(byte) }))
  }

  claim needed.follows(old needed)

  if needed.bytes.within(to).is_empty() { return }
  needed.remove(to)
  for operand in operands { needed.add(Mask.of(operand.span)) }
}

fn undo_transfer(edit needed: Flow, to: Span, from: Span) {
  claim every byte: FrameByte {
    needed.bytes.has(byte)
      == (((old needed).bytes.has(byte) and not to.has(byte))
        or (from.has(byte) and (old needed).bytes.has(byte - from.start + to.start)))
  }

  claim needed.follows(old needed)

  sources = needed.bytes.moved(to, from)
  needed.remove(to)
  needed.add(sources)
}

// A parameter's stores can't be merged across its fields, which already hold the caller's values.
fn stores_for(variable: Variable, wanted: Mask, max_stores: StoreLimit) -> List<Span> {
  // Every wanted byte that starts unset is cleared.
  claim every byte: FrameByte {
    if wanted.has(byte) and variable.starts_unset(byte) { covers(result, byte) }
  }

  // No byte is cleared that could start with a value, or that's another variable's.
  claim every byte: FrameByte {
    if covers(result, byte) {
      variable.starts_unset(byte) and not variable.may_start_set(byte)
    }
  }

  runs = wanted.intersection(variable.initially_unset()).runs()
  prove every run in runs { covers(runs, run.start) and covers(runs, run.end - 1) }
  if variable.is_parameter { runs } else { merge(runs, max_stores) }
}

// Covers ordered runs with at most `max_stores` spans, and as few other bytes as that allows. So
// the gaps that stay open are the widest ones.
fn merge(runs: [Span], max_stores: StoreLimit) -> List<Span> {
  claim every byte: FrameByte {
    if covers(runs, byte) { covers(result, byte) }
  }

  claim every store in result {
    (any run in runs { run.start == store.start }) and (any run in runs { run.end == store.end })
  }

  is_open = widest_gaps(runs, max_stores - 1)
  var stores = List<Span>()
  for index, run in runs {
    if stores.is_empty() or is_open[index] {
      stores.push(run)
    } else {
      stores[stores.size - 1] = stores[stores.size - 1].hull(run)
    }
  }

  stores
}

// Says, for each run, whether the gap before it is one of the `count` widest.
fn widest_gaps(runs: [Span], count: Int) -> List<Bool> {
  var indexes = List<Size>()
  for index in 1..runs.size { indexes.push(index) }
  indexes.sort_by_int(index => runs[index - 1].end - runs[index].start)

  var is_widest = List.filled(runs.size, false)
  for index in indexes[..min(count, indexes.size)] { is_widest[index] = true }
  is_widest
}

// Returns the statement that makes a store.
pub fn store_text(variable: Variable, store: Span) -> Text {
  if store == variable.span { return "clear({variable.name});" }
  "clear(bytes({variable.name}, {store.start - variable.span.start}, {store.size()}));"
}
