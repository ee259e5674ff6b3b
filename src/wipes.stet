// Finds a call in which a public routine's store would wipe a value.
//
// A parameter's stores are planned for its padding, but they run in each of the file's calls too,
// and an argument may hold a value there. One forward pass carries a mask of the bytes that may
// hold one. The zeros of a `clear` don't count, since clearing them again changes nothing.
import ./clearing { Clearing }
import ./flow { Flow }
import ./mask { Mask }
import ./program { Arm, Block, Place, Program, Statement, Variable }
import ./span { Span }

// When the routine `checked` runs, the call at `source` may pass values in these `bytes` of the
// parameter, which count from its start.
pub data Wipe { checked: Size, source: Span, parameter: Size, bytes: Mask }

// `cleared` has the bytes of each variable's stores.
type Search { variables: [Variable], cleared: List<Mask>, checked: Size = 0, found: Wipe? = none }

// Returns the first one.
pub fn find(program: Program, clearings: [Clearing]) -> Wipe? {
  var search = Search {
    variables: program.variables,
    cleared: cleared_bytes(program.variables.size, clearings),
  }

  for index, routine in program.routines {
    search.checked = index
    var values = Flow.new()
    _ = search.run(routine.body, edit values)
  }

  take search.found
}

fn cleared_bytes(count: Size, clearings: [Clearing]) -> List<Mask> {
  var cleared = List.filled(count, Mask.empty())
  for clearing in clearings {
    edit bytes = cleared[clearing.variable]
    for store in clearing.stores { bytes = bytes.union(Mask.of(store)) }
  }

  cleared
}

// Returns the flow of the paths that return from inside the block's branches, if any do.
fn Search.run(edit self, block: Block, edit values: Flow) -> Flow? {
  // Outside `gap`, the exit already has each value. So another early return only costs as much as
  // the statements since the last one.
  var exit: Flow? = none, gap = Mask.empty()
  for statement in block.statements {
    if edit exit is some(returned) {
      var inside = values.fork()
      if @step(statement, edit inside) is some(another) {
        returned.add(another.bytes.intersection(gap.union(another.touched)))
        gap = another.touched
      }

      gap = gap.union(inside.touched)
      values.resume(inside)
    } else if @step(statement, edit values) is some(first) {
      gap = first.touched.union(values.touched)
      exit = first
    }
  }

  exit
}

fn Search.step(edit self, statement: Statement, edit values: Flow) -> Flow? {
  match statement.action {
    :declare(index) => {
      variable = @variables[index]
      values.remove(variable.span)
      values.add(Mask.of(variable.span).difference(variable.initially_unset()))
    }
    :assign(to, _) => values.add(Mask.of(to))
    :clear(to) => values.remove(to)
    :transfer(to, from) => {
      copied = values.bytes.moved(from.span, to)
      values.remove(to)
      values.add(copied)
    }
    :send(_, _) => {}
    :branch(arms) => return @branch(arms, edit values)
    :receive(parameter) => @receive(statement.source, parameter, values)
    :inlined(body, _) => @call(body, edit values)
    :call(_, _) => panic("calls are written out before stores are planned")
  }

  none
}

fn Search.receive(edit self, source: Span, parameter: Place, values: Flow) {
  own = @variables[parameter.variable].span
  wiped = @cleared[parameter.variable].moved(own, parameter.span).intersection(values.bytes)
  if wiped.is_empty() or @found is not none { return }
  bytes = wiped.moved(parameter.span, Span.sized(0, own.size()))
  @found = Wipe { checked: @checked, source, parameter: parameter.variable, bytes }
}

fn Search.call(edit self, body: Block, edit values: Flow) {
  var inside = values.fork(), exits = List<Flow>()
  if @run(body, edit inside) is some(exit) { exits.push(exit) }
  if body.reaches_end() { exits.push(inside) }
  values.join(exits)
}

fn Search.branch(edit self, arms: [Arm], edit values: Flow) -> Flow? {
  var flows = List<Flow>(), exits = List<Flow>()
  for arm in arms {
    var inside = values.fork()
    if @run(arm.body, edit inside) is some(exit) { exits.push(exit) }
    if not arm.body.returns {
      flows.push(inside)
    } else if arm.body.reaches_end() {
      exits.push(inside)
    }
  }

  exit = if exits.is_empty() { none } else { some(values.joined(exits)) }
  if not flows.is_empty() { values.join(flows) }
  exit
}

pub fn Wipe.message(self, program: Program) -> Text {
  parameter = program.variables[@parameter]
  (callee, checked) = (program.routines[parameter.routine], program.routines[@checked])
  run = @bytes.runs()[0]
  bytes = if run.size() == 1 { "byte {run.start}" } else { "bytes {run.start}-{run.end - 1}" }
  "`{callee.name}` can't be public, since clearing {bytes} of `{parameter.name}` for its outside "
    + "callers would wipe a value that this call passes when `{checked.name}` runs"
}
