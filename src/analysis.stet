// Finds the bytes that some path sends without setting.
//
// One forward pass carries a mask of the bytes that may be unset. Each byte's fate depends on other
// bytes only through "or", so joining masks loses nothing: a byte is in the mask exactly when some
// path leaves it unset. Conditions aren't evaluated, so every path counts.
import ./flow { Flow }
import ./history { ArmEnd, Cause, Event, EventId, EventKind, History }
import ./mask { FrameByte, Mask }
import ./program { Arm, Block, Place, Routine, Variable }
import ./span { Span }

// A send, at `source`, and the bytes of it that may be unset. Each of them is in one of the causes.
pub data Leak { source: Span, sent: Place, bytes: Mask, causes: List<Cause> }

type Analysis {
  variables: [Variable],
  history: History = History.new(),
  last_event: EventId? = none,
  arm_event: EventId? = none,
  leaks: List<Leak> = [],
}

// Returns the leaks in the order of their sends.
pub fn find_leaks(routine: Routine) -> List<Leak> {
  var analysis = Analysis { variables: routine.variables }, unset = Flow.new()
  analysis.run(routine.body, edit unset)
  take analysis.leaks
}

fn Analysis.run(edit self, block: Block, edit unset: Flow) {
  claim unset.follows(old unset)

  for statement in block.statements {
    source = statement.source
    match statement.action {
      :declare(index) => {
        bytes = @variables[index].initially_unset()
        unset.add(bytes)
        if not bytes.is_empty() {
          @record(source, :declared(Place { variable: index, span: @variables[index].span }))
        }
      }
      :assign(to, operands) => if assign(edit unset, to, operands) is some(unset_byte) {
        @record(source, :computed(to, unset_byte))
      }
      :transfer(to, from) => if transfer(edit unset, to, from.span) {
        @record(source, :copied(to, from))
      }
      :send(sent) => @send(source, sent, unset)
      :branch(arms) => @branch(source, arms, edit unset)
    }
  }
}

fn Analysis.record(edit self, source: Span, take kind: EventKind) {
  @last_event = @history.add(Event { previous: @last_event, arm: @arm_event, source, kind })
}

fn Analysis.send(edit self, source: Span, sent: Place, unset: Flow) {
  bytes = unset.bytes.within(sent.span)
  if bytes.is_empty() { return }
  @leaks.push(Leak { source, sent, bytes, causes: @history.explain(@last_event, sent, bytes) })
}

fn Analysis.branch(edit self, source: Span, arms: [Arm], edit unset: Flow) {
  claim unset.follows(old unset)

  (before, outer_arm) = (@last_event, @arm_event)
  var flows = List<Flow>(), ends = List<ArmEnd>(), written = Mask.empty()
  for arm in arms {
    invariant every flow in flows { flow.follows(unset.fork()) }

    var inside = unset.fork()
    @record(arm.header, :entered(arm.choice))
    @arm_event = @last_event
    @run(arm.body, edit inside)
    @arm_event = outer_arm
    last = replace(edit @last_event, before) else panic("entering the arm was recorded")
    if arm.body.returns { continue }

    ends.push(ArmEnd { last, unset: inside.bytes })
    written = written.union(inside.touched)
    flows.push(inside)
  }

  if flows.is_empty() { return }
  unset.join(flows)
  if unset.bytes.overlaps(written) { @record(source, :joined(written, ends)) }
}

// One unset byte in an operand spoils the whole result. Returns such a byte, if there is one.
fn assign(edit unset: Flow, to: Span, operands: [Place]) -> Place? {
  claim every byte: FrameByte {
    unset.bytes.has(byte)
      == if to.has(byte) {
        any operand in operands { (old unset).bytes.has_any(operand.span) }
      } else {
        (old unset).bytes.has(byte)
      }
  }

  claim unset.follows(old unset)

  for operand in operands {
    bytes = unset.bytes.within(operand.span)
    if bytes.is_empty() { continue }
    unset.add(Mask.of(to))
    return Place { variable: operand.variable, span: Span.sized(bytes.runs()[0].start, 1) }
  }

  unset.remove(to)
  none
}

// Returns whether any unset byte was copied.
fn transfer(edit unset: Flow, to: Span, from: Span) -> Bool {
  // Each copied byte is unset exactly if its source was, even where the two spans overlap.
  claim every byte: FrameByte {
    unset.bytes.has(byte)
      == (old unset).bytes.has(if to.has(byte) { byte - to.start + from.start } else { byte })
  }

  claim unset.follows(old unset)

  copied = unset.bytes.moved(from, to)
  unset.remove(to)
  unset.add(copied)
  not copied.is_empty()
}
