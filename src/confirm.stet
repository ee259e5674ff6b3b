// Checks the source that has the stores added, by reading it afresh. The proofs are about spans,
// and this ties them to the text of each store and to its place in the file.
import ./analysis
import ./clearing { Clearing }
import ./inlining { Helpers }
import ./layout { Alignment }
import ./parse { Parser }
import ./program { Action, Block, Program, Statement }

pub table Flaw | message: Str {
  unreadable   | "the proposed stores can't be read"
  misplaced    | "the stores that were written aren't those that were planned"
  still_leaks  | "the proposed stores leave a leak"
}

pub fn find_flaw(
  fixed: Str,
  program: Program,
  clearings: [Clearing],
  max_alignment: Alignment,
) -> Flaw? {
  // A store is only among its variable's `cleared` bytes if nothing before it could set them.
  var expected = clearing.planned_bytes(program.variables, clearings)
  for index, edit bytes in expected { bytes = bytes.union(program.variables[index].cleared) }

  // Reading one routine at a time saves holding two copies of the whole file. Its callers haven't
  // been read by then, so the original says whether it has any.
  var parser = Parser.new(fixed, max_alignment) catch _ { return :unreadable }
  var helpers = Helpers.new()
  for original in program.routines {
    first_variable = parser.placer.variables.size
    next = parser.next_routine() catch _ { return :unreadable }
    definition = next else return :misplaced
    patched = inlining.write_out(definition, original.is_called, edit helpers, edit parser.placer)
    if not is_same_block(original.body, patched.body) { return :misplaced }
    for variable in first_variable..parser.placer.variables.size {
      if expected.get(variable) != parser.placer.variables[variable].cleared { return :misplaced }
    }

    if not analysis.find_leaks(parser.placer.variables, patched).is_empty() { return :still_leaks }
  }

  extra = parser.next_routine() catch _ { return :unreadable }
  if extra is none { none } else { :misplaced }
}

// Whether the blocks are the same but for their variables' stores.
fn is_same_block(original: Block, patched: Block) -> Bool {
  var rest = past_stores(patched.statements)
  for statement in original.statements {
    if statement.action is :clear_declared(_) { continue }
    if rest.is_empty() or not is_same(statement.action, rest[0].action) { return false }
    rest = past_stores(rest[1..])
  }

  rest.is_empty() and patched.returns == original.returns
}

fn past_stores(statements: [Statement]) -> [Statement] {
  start = statements.find_where(statement => statement.action is not :clear_declared(_))
  statements[(start else statements.size)..]
}

fn is_same(original: Action, patched: Action) -> Bool {
  if (original, patched) is (:inlined(body), :inlined(patched_body)) {
    return is_same_block(body, patched_body)
  }

  (:branch(arms), :branch(patched_arms)) = (original, patched) else return original == patched
  if arms.size != patched_arms.size { return false }
  for index, arm in arms {
    if not is_same_block(arm.body, patched_arms[index].body) { return false }
  }

  true
}
