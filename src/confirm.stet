// Checks the source that has the stores added, by reading it afresh. The proofs are about spans,
// and this ties them to the text of each store and to its place in the file.
import ./analysis
import ./clearing { Clearing }
import ./layout { Alignment }
import ./parse { Parser }
import ./program { Action, Block, Place, Program, Variable }
import ./span { Span }

pub table Flaw | message: Str {
  unreadable   | "the proposed stores can't be read"
  misplaced    | "the stores that were written aren't those that were planned"
  still_leaks  | "the proposed stores leave a leak"
}

pub fn find_flaw(
  fixed: Str,
  program: Program,
  clearings: [Clearing],
  max_alignment: Alignment,
) -> Flaw? {
  stores = Map.of(clearings, clearing => (clearing.variable, clearing.stores))
  plan = Plan { variables: program.variables, stores }

  // Reading one routine at a time saves holding two copies of the whole file.
  var parser = Parser.new(fixed, max_alignment) catch _ { return :unreadable }
  for index, original in program.routines {
    next = parser.next_routine() catch _ { return :unreadable }
    var patched = next else return :misplaced
    patched.is_called = original.is_called
    parser.write_out(index, edit patched)
    if not plan.is_followed(original.body, patched.body) { return :misplaced }
    if not analysis.find_leaks(parser.scope.variables, patched).is_empty() { return :still_leaks }
  }

  extra = parser.next_routine() catch _ { return :unreadable }
  if extra is none { none } else { :misplaced }
}

type Plan { variables: [Variable], stores: Map<Size, List<Span>> }

// Whether the block is the same but for these stores, and nothing runs between a variable's
// declaration and its stores that could set it.
fn Plan.is_followed(self, original: Block, patched: Block) -> Bool {
  var rest = patched.statements[..], owed = List<Span>()
  for index, statement in original.statements {
    if rest.is_empty() or not @is_same(statement.action, rest[0].action) { return false }
    rest = rest[1..]
    if @introduced(statement.action) is some(place)
        and @stores.get(place.variable) is some(stores) {
      shift = place.span.start - @variables[place.variable].span.start
      for store in stores { owed.push(store.moved_by(shift)) }
    }

    // The stores for all of the parameters follow the last of them.
    if original.statements.get(index + 1) is some(next)
        and @introduced(next.action) is some(place)
        and @variables[place.variable].is_parameter {
      continue
    }

    for store in owed {
      if rest.is_empty() or rest[0].action != :clear(store) { return false }
      rest = rest[1..]
    }

    owed.clear()
  }

  rest.is_empty() and patched.returns == original.returns
}

// Returns the variable whose stores follow this action, and where it is there.
fn Plan.introduced(self, action: Action) -> Place? {
  match action {
    :declare(variable) => Place { variable, span: @variables[variable].span }
    :receive(parameter) => parameter
    else => none
  }
}

fn Plan.is_same(self, original: Action, patched: Action) -> Bool {
  if (original, patched) is (:inlined(body), :inlined(patched_body)) {
    return @is_followed(body, patched_body)
  }

  (:branch(arms), :branch(patched_arms)) = (original, patched) else return original == patched
  if arms.size != patched_arms.size { return false }
  for index, arm in arms {
    if not @is_followed(arm.body, patched_arms[index].body) { return false }
  }

  true
}
