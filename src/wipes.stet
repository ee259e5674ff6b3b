// Finds a call in which a public routine's store would wipe a value.
//
// A parameter's stores are planned for its padding, but they run in each of the file's calls too,
// and an argument may hold a value there. One forward pass carries a mask of the bytes that may
// hold one. The zeros of a `clear` don't count, since clearing them again changes nothing.
import ./clearing { Clearing }
import ./flow { Flow }
import ./forward { Findings, NoObserver, Pass }
import ./mask { FrameByte, Mask }
import ./names
import ./paths { Finding, Frame, Path, Question }
import ./program { Place, Program, Statement, Variable }
import ./span { Span }

// When the routine `checked` runs, the call at `source` may pass values in these `bytes` of the
// parameter, which count from its start.
pub data Wipe { checked: Size, source: Span, parameter: Size, bytes: Mask }

// `planned` has the bytes of each variable's proposed stores, which count from its start.
type Search {
  variables: [Variable],
  clearings: [Clearing],
  planned: List<Mask>,
  checked: Size = 0,
  found: Wipe? = none,
}
  claim clearing.are_planned(@planned, @variables, @clearings)

spec fn Search.frame(self) -> Frame { Frame { variables: @variables, clearings: @clearings } }

// Whether all that's changed is that a wipe has been found, just if there's one more.
spec fn Search.continues(self, earlier: Search, has_wipe: Bool) -> Bool {
  identical(@variables, earlier.variables)
    and identical(@clearings, earlier.clearings)
    and (@found is not none) == (earlier.found is not none or has_wipe)
}

// Returns the first one.
pub fn find(program: Program, clearings: [Clearing]) -> Wipe? {
  // One is found if some path would lose a value, and only then.
  claim (result is not none) == paths.has_wipe(program, clearings)

  spec frame = Frame { variables: program.variables, clearings }
  var search = Search {
    variables: program.variables,
    clearings,
    planned: clearing.planned_bytes(program.variables, clearings),
  }

  for index, routine in program.routines {
    invariant identical(search.variables, program.variables)
      and identical(search.clearings, clearings)
    invariant (search.found is not none) == any i in 0..index {
      frame.wipes_within(program.routines[i].body, program.routines[i].body.statements.size, [
        :start,
      ])
    }

    search.checked = index
    search = forward.walk(routine.body, search, NoObserver {})
    prove search.has_found(:wipe) == (search.found is not none)
  }

  take search.found
}

Search is Findings {
  spec fn question(self) -> Question { :values(@frame()) }

  spec fn has_found(self, finding: Finding) -> Bool { finding is :wipe and @found is not none }
}

Search is Pass {
  Observer = NoObserver

  fn apply(
    edit self,
    statement: Statement,
    edit values: Flow,
    edit _observer: NoObserver,
    starts: ProofOnly<List<Path>>,
  ) {
    match statement.action {
      :declare(index) => {
        variable = @variables[index]
        values.remove(variable.span)
        values.add(Mask.of(variable.span).difference(variable.initially_unset()))
      }
      :assign(to, _) => values.add(Mask.of(to))
      :clear(to) => values.remove(to)
      :clear_declared(place) =>
        _ = values.remove_matching(place.span, @variables[place.variable].cleared)
      :transfer(to, from) => {
        copied = values.bytes.moved(from.span, to)
        values.remove(to)
        values.add(copied)
      }
      :send(_, _) => {}
      :receive(parameter) => @receive(statement.source, parameter, values)
      :branch(_) | :inlined(_) => panic("the walk follows these")
      :call(_, _) => panic("calls are written out before stores are planned")
    }

    proof @frame().values_after(starts, statement.action)
  }
}

fn Search.receive(edit self, source: Span, parameter: Place, values: Flow) {
  claim @continues(old self, any byte: FrameByte {
    (old self).frame().clears_in_call(parameter, byte) and values.bytes.has(byte)
  })

  if @found is not none { return }
  wiped = values.bytes.matching(parameter.span, @planned[parameter.variable])
  if wiped.is_empty() { return }
  bytes = wiped.moved(parameter.span, Span.sized(0, parameter.span.size()))
  @found = Wipe { checked: @checked, source, parameter: parameter.variable, bytes }
}

pub fn Wipe.message(self, program: Program) -> Text {
  parameter = program.variables[@parameter]
  (callee, checked) = (program.routines[parameter.routine], program.routines[@checked])
  bytes = names.byte_range(@bytes.runs()[0])
  "`{callee.name}` can't be public, since clearing {bytes} of `{parameter.name}` for its outside "
    + "callers would wipe a value that this call passes when `{checked.name}` runs"
}
