// Finds the bytes that some path sends without setting.
//
// One forward pass carries a mask of the bytes that may be unset. Conditions aren't evaluated, so
// every path counts.
import ./flow { Flow }
import ./forward { Findings, Pass }
import ./history { Cause, OneByte }
import ./mask { FrameByte, Mask }
import ./paths { Finding, Frame, Path, Question, SentByte }
import ./program { Place, Routine, Statement, Variable, View }
import ./span { Span }
import ./trail { Trail }

// A send, at `source`, and the bytes of it that may be unset.
pub type Leak {
  pub readonly source: Span,
  pub readonly sent: Place,
  pub readonly view: View,
  pub readonly bytes: Mask,
  pub readonly causes: List<Cause>,
}
  claim any byte: FrameByte { @bytes.has(byte) }
  // The report lists the bytes of the causes, which are those and no others.
  claim every byte: FrameByte { history.explains(@causes, byte) == @bytes.has(byte) }

type Analysis { variables: [Variable], leaks: List<Leak> = [] }

pub spec fn reports(leaks: [Leak], sent: SentByte) -> Bool {
  any leak in leaks {
    leak.source == sent.source and leak.sent == sent.place and leak.bytes.has(sent.byte)
  }
}

// Returns the leaks in the order of their sends.
pub fn find_leaks(variables: List<Variable>, routine: Routine) -> List<Leak> {
  // A byte of a send is found if some path sends it unset, and only then.
  claim every sent: SentByte {
    reports(result, sent) == Frame { variables }.leaks(routine.body, sent)
  }

  claim result.is_empty() == not paths.has_leak(variables, routine)

  var analysis = forward.walk(routine.body, Analysis { variables }, Trail.new())
  prove every sent: SentByte {
    analysis.has_found(:leak(sent)) == reports(analysis.leaks, sent)
  }

  prove if analysis.leaks.first() is some(leak) {
    every byte: FrameByte {
      if leak.bytes.has(byte) {
        reports(analysis.leaks, SentByte { source: leak.source, place: leak.sent, byte })
      }
    }
  }

  take analysis.leaks
}

Analysis is Findings {
  spec fn question(self) -> Question { :unset_bytes(Frame { variables: @variables }) }

  spec fn has_found(self, finding: Finding) -> Bool {
    finding is :leak(sent) and reports(@leaks, sent)
  }
}

Analysis is Pass {
  Observer = Trail

  fn apply(
    edit self,
    statement: Statement,
    edit unset: Flow,
    edit trail: Trail,
    starts: ProofOnly<List<Path>>,
  ) {
    spec frame = Frame { variables: @variables }
    source = statement.source
    match statement.action {
      :declare(index) => {
        if declare(edit unset, @variables[index]) {
          trail.record(source, :declared(Place { variable: index, span: @variables[index].span }))
        }

        proof frame.after_declare(starts, index)
      }
      :assign(to, operands) => {
        if assign(edit unset, to, operands) is some(unset_byte) {
          trail.record(source, :computed(to, unset_byte))
        }

        proof frame.after_assign(starts, to, operands)
      }
      :clear(to) => unset.remove(to)
      :clear_declared(place) => {
        // A path can't depend on the clearing of a byte that was set already.
        changed = unset.remove_matching(place.span, @variables[place.variable].cleared)
        trail.note_written(source, changed)
      }
      :transfer(to, from) => {
        if transfer(edit unset, to, from.span) { trail.record(source, :copied(to, from)) }
        proof frame.after_transfer(starts, to, from)
      }
      :send(sent, view) => @send(source, sent, view, unset, trail)
      :receive(_) => {}
      :branch(_) | :inlined(_) => panic("the walk follows these")
      :call(_, _) => panic("calls are written out before the analysis")
    }
  }
}

fn Analysis.send(edit self, source: Span, sent: Place, view: View, unset: Flow, trail: Trail) {
  claim identical(@variables, old @variables)
  claim every one: SentByte {
    reports(@leaks, one)
      == (reports(old @leaks, one)
        or (one.source == source
          and one.place == sent
          and sent.span.has(one.byte)
          and unset.bytes.has(one.byte)))
  }

  bytes = unset.bytes.within(sent.span)
  if bytes.is_empty() { return }
  @leaks.push(Leak { source, sent, view, bytes, causes: trail.explain(sent, bytes) })
}

// Returns whether any of the variable's bytes starts unset.
fn declare(edit unset: Flow, variable: Variable) -> Bool {
  claim every byte: FrameByte {
    unset.bytes.has(byte)
      == if variable.span.has(byte) {
        variable.starts_unset(byte)
      } else {
        (old unset).bytes.has(byte)
      }
  }

  claim unset.follows(old unset)

  bytes = variable.initially_unset()
  if variable.is_parameter { unset.remove(variable.span) }
  unset.add(bytes)
  not bytes.is_empty()
}

// One unset byte in an operand spoils the whole result. Returns such a byte, if there is one.
fn assign(edit unset: Flow, to: Span, operands: [Place]) -> OneByte? {
  claim every byte: FrameByte {
    unset.bytes.has(byte)
      == if to.has(byte) {
        any operand in operands { (old unset).bytes.has_any(operand.span) }
      } else {
        (old unset).bytes.has(byte)
      }
  }

  claim unset.follows(old unset)

  for operand in operands {
    bytes = unset.bytes.within(operand.span)
    if bytes.is_empty() { continue }
    unset.add(Mask.of(to))
    return Place { variable: operand.variable, span: Span.sized(bytes.runs()[0].start, 1) }
  }

  unset.remove(to)
  none
}

// Returns whether any unset byte was copied.
fn transfer(edit unset: Flow, to: Span, from: Span) -> Bool {
  // Each copied byte is unset exactly if its source was, even where the two spans overlap.
  claim every byte: FrameByte {
    unset.bytes.has(byte)
      == (old unset).bytes.has(if to.has(byte) { byte - to.start + from.start } else { byte })
  }

  claim unset.follows(old unset)

  copied = unset.bytes.moved(from, to)
  unset.remove(to)
  unset.add(copied)
  not copied.is_empty()
}
