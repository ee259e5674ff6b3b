// Finds the bytes that some path sends without setting.
//
// One forward pass carries a mask of the bytes that may be unset. Each byte's fate depends on other
// bytes only through "or", so joining masks loses nothing: a byte is in the mask exactly when some
// path leaves it unset. Conditions aren't evaluated, so every path counts.
import ./flow { Flow }
import ./mask { Mask }
import ./program { Arm, Block, Place, Routine, Variable }
import ./span { Span }

// A send, at `source`, and the bytes of it that may be unset.
pub data Leak { source: Span, sent: Place, bytes: Mask }

type Analysis { variables: [Variable], leaks: List<Leak> = [] }

// Returns the leaks in the order of their sends.
pub fn find_leaks(routine: Routine) -> List<Leak> {
  var analysis = Analysis { variables: routine.variables }, unset = Flow.new()
  analysis.run(routine.body, edit unset)
  take analysis.leaks
}

fn Analysis.run(edit self, block: Block, edit unset: Flow) {
  for statement in block.statements {
    match statement.action {
      :declare(index) => unset.add(@variables[index].initially_unset())
      :assign(to, operands) => assign(edit unset, to, operands)
      :transfer(to, from) => transfer(edit unset, to, from.span)
      :send(sent) => {
        bytes = unset.bytes.within(sent.span)
        if not bytes.is_empty() { @leaks.push(Leak { source: statement.source, sent, bytes }) }
      }
      :branch(arms) => @branch(arms, edit unset)
    }
  }
}

fn Analysis.branch(edit self, arms: [Arm], edit unset: Flow) {
  var ends = List<Flow>()
  for arm in arms {
    var inside = unset.fork()
    @run(arm.body, edit inside)
    if not arm.body.returns { ends.push(inside) }
  }

  if not ends.is_empty() { unset.join(ends) }
}

// One unset byte in an operand spoils the whole result.
fn assign(edit unset: Flow, to: Span, operands: [Place]) {
  if operands.all(operand => unset.bytes.within(operand.span).is_empty()) {
    unset.remove(to)
  } else {
    unset.add(Mask.of(to))
  }
}

fn transfer(edit unset: Flow, to: Span, from: Span) {
  copied = unset.bytes.moved(from, to)
  unset.remove(to)
  unset.add(copied)
}
