// Finds a call in which a public routine's store would wipe a value.
//
// A parameter's stores are planned for its padding, but they run in each of the file's calls too,
// and an argument may hold a value there. One forward pass carries a mask of the bytes that may
// hold one. The zeros of a `clear` don't count, since clearing them again changes nothing.
import ./clearing { Clearing }
import ./flow { Flow }
import ./mask { FrameByte, Mask }
import ./paths {
  Frame, Path, paths_after, paths_by_arms, paths_past, paths_returning, paths_returning_by_arms,
  paths_returning_in,
}
import ./program { Arm, Block, Place, Program, Statement, Variable }
import ./span { Span, covers }

// When the routine `checked` runs, the call at `source` may pass values in these `bytes` of the
// parameter, which count from its start.
pub data Wipe { checked: Size, source: Span, parameter: Size, bytes: Mask }

// `cleared` has the bytes of each variable's stores, which count from its start.
type Search {
  variables: [Variable],
  clearings: [Clearing],
  cleared: List<Mask>,
  checked: Size = 0,
  found: Wipe? = none,
}
  claim has_stores(@cleared, @variables, @clearings)

spec fn has_stores(cleared: [Mask], variables: [Variable], clearings: [Clearing]) -> Bool {
  cleared.size == variables.size and every index, bytes in cleared {
    every offset: FrameByte {
      bytes.has(offset) == any clearing in clearings {
        clearing.variable == index and covers(clearing.stores, variables[index].span.start + offset)
      }
    }
  }
}

spec fn Search.frame(self) -> Frame { Frame { variables: @variables, clearings: @clearings } }

// Whether all that's changed is that a wipe has been found, just if there's one more.
spec fn Search.continues(self, earlier: Search, has_wipe: Bool) -> Bool {
  identical(@variables, earlier.variables)
    and identical(@clearings, earlier.clearings)
    and (@found is not none) == (earlier.found is not none or has_wipe)
}

// Whether some path gets here, and the mask has just the bytes in which one of them has a value.
spec fn sums_up(frame: Frame, paths: [Path], values: Mask) -> Bool {
  not paths.is_empty()
    and every byte: FrameByte { values.has(byte) == frame.may_hold_value(paths, byte) }
}

// Whether there's an exit just if one of the paths takes it, and it sums them up.
spec fn is_exit_of(frame: Frame, paths: [Path], exit: Flow?) -> Bool {
  match exit {
    some(flow) => sums_up(frame, paths, flow.bytes)
    none => paths.is_empty()
  }
}

// Whether the flows together have just the bytes in which one of the paths has a value.
spec fn are_flows_of(frame: Frame, paths: [Path], flows: [Flow]) -> Bool {
  flows.is_empty() == paths.is_empty() and every byte: FrameByte {
    frame.may_hold_value(paths, byte) == any flow in flows { flow.bytes.has(byte) }
  }
}

// Returns the first one.
pub fn find(program: Program, clearings: [Clearing]) -> Wipe? {
  // One is found if some path would lose a value, and only then.
  claim (result is not none) == paths.has_wipe(program, clearings)

  spec frame = Frame { variables: program.variables, clearings }
  var search = Search {
    variables: program.variables,
    clearings,
    cleared: cleared_bytes(program.variables, clearings),
  }

  for index, routine in program.routines {
    invariant identical(search.variables, program.variables)
      and identical(search.clearings, clearings)
    invariant (search.found is not none) == any i in 0..index {
      frame.wipes_within(program.routines[i].body, program.routines[i].body.statements.size, [
        :start,
      ])
    }

    search.checked = index
    var values = Flow.new()
    _ = search.run(routine.body, edit values, proof_only([:start]))
  }

  take search.found
}

fn cleared_bytes(variables: [Variable], clearings: [Clearing]) -> List<Mask> {
  claim has_stores(result, variables, clearings)

  var cleared = List.filled(variables.size, Mask.empty())
  for done, clearing in clearings {
    invariant has_stores(cleared, variables, clearings[..done])

    stores = Mask.pattern_of(clearing.stores, variables[clearing.variable].span.start)
    cleared[clearing.variable] = cleared[clearing.variable].union(stores)
  }

  cleared
}

// `starts` are the paths that enter the block. This returns the flow of those that return from
// inside its branches, if any do.
fn Search.run(edit self, block: Block, edit values: Flow, starts: ProofOnly<List<Path>>) -> Flow? {
  spec frame = (old self).frame()
  spec size = block.statements.size
  proved require sums_up(frame, starts, values.bytes)
  claim @continues(old self, frame.wipes_within(block, size, starts)) and values.follows(old values)
  claim if block.reaches_end() {
    sums_up(frame, paths_past(block, size, starts), values.bytes)
  } else {
    paths_past(block, size, starts).is_empty()
  }

  claim if result is some(exit) { exit.follows(old values) }
  claim is_exit_of(frame, paths_returning(block, size, starts), result)

  // Outside `gap`, the exit already has each value. So another early return only costs as much as
  // the statements since the last one.
  var exit: Flow? = none, gap = Mask.empty()
  for done, statement in block.statements {
    invariant @continues(old self, frame.wipes_within(block, done, starts))
    invariant (done == size and not block.reaches_end())
      or sums_up(frame, paths_past(block, done, starts), values.bytes)
    invariant is_exit_of(frame, paths_returning(block, done, starts), exit)
    invariant values.follows(old values)
    invariant if exit is some(flow) { flow.follows(old values) }
    invariant if exit is some(flow) {
      every byte: FrameByte {
        if values.bytes.has(byte) { gap.has(byte) or flow.bytes.has(byte) }
      }
    }

    spec before = paths_past(block, done, starts)
    spec entering = values
    if edit exit is some(returned) {
      var inside = values.fork()
      if @step(statement, edit inside, proof_only(before)) is some(another) {
        spec earlier = returned
        returned.add(another.bytes.intersection(gap.union(another.touched)))
        proof returned.follows_through(earlier, old values)
        gap = another.touched
      }

      gap = gap.union(inside.touched)
      values.resume(inside)
    } else if @step(statement, edit values, proof_only(before)) is some(first) {
      gap = first.touched.union(values.touched)
      proof first.follows_through(entering, old values)
      exit = first
    }
  }

  exit
}

fn Search.step(
  edit self,
  statement: Statement,
  edit values: Flow,
  starts: ProofOnly<List<Path>>,
) -> Flow? {
  spec frame = (old self).frame()
  proved require sums_up(frame, starts, values.bytes)
  claim @continues(old self, frame.wipes_at(statement.action, starts))
    and values.follows(old values)
  claim statement.action.always_returns()
    or sums_up(frame, paths_after(statement.action, starts), values.bytes)
  claim if result is some(exit) { exit.follows(old values) }
  claim is_exit_of(frame, paths_returning_in(statement.action, starts), result)

  match statement.action {
    :declare(index) => {
      variable = @variables[index]
      values.remove(variable.span)
      values.add(Mask.of(variable.span).difference(variable.initially_unset()))
    }
    :assign(to, _) => values.add(Mask.of(to))
    :clear(to) => values.remove(to)
    :clear_declared(place) =>
      _ = values.remove_matching(place.span, @variables[place.variable].cleared)
    :transfer(to, from) => {
      copied = values.bytes.moved(from.span, to)
      values.remove(to)
      values.add(copied)
    }
    :send(_, _) => {}
    :branch(arms) => return @branch(arms, edit values, starts)
    :receive(parameter) => @receive(statement.source, parameter, values)
    :inlined(body) => {
      @call(body, edit values, starts)
      return none
    }
    :call(_, _) => panic("calls are written out before stores are planned")
  }

  proof frame.values_after(starts, statement.action)
  none
}

fn Search.receive(edit self, source: Span, parameter: Place, values: Flow) {
  claim @continues(old self, any byte: FrameByte {
    (old self).frame().clears_in_call(parameter, byte) and values.bytes.has(byte)
  })

  if @found is not none { return }
  wiped = values.bytes.matching(parameter.span, @cleared[parameter.variable])
  if wiped.is_empty() { return }
  bytes = wiped.moved(parameter.span, Span.sized(0, parameter.span.size()))
  @found = Wipe { checked: @checked, source, parameter: parameter.variable, bytes }
}

fn Search.call(edit self, body: Block, edit values: Flow, starts: ProofOnly<List<Path>>) {
  spec frame = (old self).frame()
  spec size = body.statements.size
  proved require sums_up(frame, starts, values.bytes)
  claim @continues(old self, frame.wipes_within(body, size, starts)) and values.follows(old values)
  claim sums_up(
    frame,
    paths_past(body, size, starts) + paths_returning(body, size, starts),
    values.bytes,
  )

  var inside = values.fork(), exits = List<Flow>()
  if @run(body, edit inside, starts) is some(exit) { exits.push(exit) }
  if body.reaches_end() { exits.push(inside) }
  values.join(exits)
}

fn Search.branch(
  edit self,
  arms: [Arm],
  edit values: Flow,
  starts: ProofOnly<List<Path>>,
) -> Flow? {
  spec frame = (old self).frame()
  proved require sums_up(frame, starts, values.bytes)
  claim values.follows(old values) and @continues(old self, any arm in arms {
    frame.wipes_within(arm.body, arm.body.statements.size, starts)
  })

  claim (every arm in arms { arm.body.returns })
    or sums_up(frame, paths_by_arms(arms, arms.size, starts), values.bytes)
  claim if result is some(exit) { exit.follows(old values) }
  claim is_exit_of(frame, paths_returning_by_arms(arms, arms.size, starts), result)

  var flows = List<Flow>(), exits = List<Flow>()
  for done, arm in arms {
    invariant are_flows_of(frame, paths_by_arms(arms, done, starts), flows)
    invariant flows.is_empty() == every i in 0..done { arms[i].body.returns }
    invariant are_flows_of(frame, paths_returning_by_arms(arms, done, starts), exits)

    var inside = values.fork()
    if @run(arm.body, edit inside, starts) is some(exit) { exits.push(exit) }
    if not arm.body.returns {
      flows.push(inside)
    } else if arm.body.reaches_end() {
      exits.push(inside)
    }
  }

  exit = if exits.is_empty() { none } else { some(values.joined(exits)) }
  if not flows.is_empty() { values.join(flows) }
  exit
}

pub fn Wipe.message(self, program: Program) -> Text {
  parameter = program.variables[@parameter]
  (callee, checked) = (program.routines[parameter.routine], program.routines[@checked])
  run = @bytes.runs()[0]
  bytes = if run.size() == 1 { "byte {run.start}" } else { "bytes {run.start}-{run.end - 1}" }
  "`{callee.name}` can't be public, since clearing {bytes} of `{parameter.name}` for its outside "
    + "callers would wipe a value that this call passes when `{checked.name}` runs"
}
