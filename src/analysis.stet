// Finds the bytes that some path sends without setting.
//
// One forward pass carries a mask of the bytes that may be unset. Each byte's fate depends on other
// bytes only through "or", so joining masks loses nothing: a byte is in the mask exactly when some
// path leaves it unset. Conditions aren't evaluated, so every path counts.
import ./flow { Flow }
import ./history { Cause, OneByte }
import ./mask { FrameByte, Mask }
import ./paths {
  Frame, Path, SentByte, paths_after, paths_by_arms, paths_past, paths_returning,
  paths_returning_by_arms, paths_returning_in,
}
import ./program { Arm, Block, Place, Routine, Statement, Variable, View }
import ./span { Span }
import ./trail { Trail }

// A send, at `source`, and the bytes of it that may be unset.
pub type Leak {
  pub readonly source: Span,
  pub readonly sent: Place,
  pub readonly view: View,
  pub readonly bytes: Mask,
  pub readonly causes: List<Cause>,
}
  claim any byte: FrameByte { @bytes.has(byte) }
  // The report lists the bytes of the causes, which are those and no others.
  claim every byte: FrameByte { history.explains(@causes, byte) == @bytes.has(byte) }

type Analysis {
  variables: [Variable],
  trail: Trail = Trail.new(),
  is_in_call: Bool = false,
  leaks: List<Leak> = [],
}

pub spec fn reports(leaks: [Leak], sent: SentByte) -> Bool {
  any leak in leaks {
    leak.source == sent.source and leak.sent == sent.place and leak.bytes.has(sent.byte)
  }
}

// Returns the leaks in the order of their sends.
pub fn find_leaks(variables: List<Variable>, routine: Routine) -> List<Leak> {
  // A byte of a send is found if some path sends it unset, and only then.
  claim every sent: SentByte {
    reports(result, sent) == Frame { variables }.leaks(routine.body, sent)
  }

  claim result.is_empty() == not paths.has_leak(variables, routine)

  var analysis = Analysis { variables }, unset = Flow.new()
  _ = analysis.run(routine.body, edit unset, proof_only([:start]))
  prove if analysis.leaks.first() is some(leak) {
    every byte: FrameByte {
      if leak.bytes.has(byte) {
        reports(analysis.leaks, SentByte { source: leak.source, place: leak.sent, byte })
      }
    }
  }

  take analysis.leaks
}

// Whether some path gets here, and the mask has just the bytes that one of them leaves unset.
spec fn sums_up(frame: Frame, paths: [Path], unset: Mask) -> Bool {
  not paths.is_empty()
    and every byte: FrameByte { unset.has(byte) == frame.may_be_unset(paths, byte) }
}

// Whether there's an exit just if one of the paths takes it, and it sums them up.
spec fn is_exit_of(frame: Frame, paths: [Path], exit: Flow?) -> Bool {
  match exit {
    some(flow) => sums_up(frame, paths, flow.bytes)
    none => paths.is_empty()
  }
}

// Whether the flows together have just the bytes that one of the paths leaves unset.
spec fn are_flows_of(frame: Frame, paths: [Path], flows: [Flow]) -> Bool {
  flows.is_empty() == paths.is_empty() and every byte: FrameByte {
    frame.may_be_unset(paths, byte) == any flow in flows { flow.bytes.has(byte) }
  }
}

spec fn Analysis.is_in_same_place(self, earlier: Analysis) -> Bool {
  identical(@variables, earlier.variables) and @is_in_call == earlier.is_in_call
}

// `starts` are the paths that enter the block. In a call, this returns the flow of those that
// return from inside its branches, if any do.
fn Analysis.run(edit self, block: Block, edit unset: Flow, starts: ProofOnly<List<Path>>) -> Flow? {
  spec frame = Frame { variables: old @variables }
  spec size = block.statements.size
  proved require sums_up(frame, starts, unset.bytes)
  claim @is_in_same_place(old self) and unset.follows(old unset)
  claim if block.reaches_end() {
    sums_up(frame, paths_past(block, size, starts), unset.bytes)
  } else {
    paths_past(block, size, starts).is_empty()
  }

  claim if result is some(exit) { exit.follows(old unset) }
  claim not @is_in_call or is_exit_of(frame, paths_returning(block, size, starts), result)
  claim every sent: SentByte {
    reports(@leaks, sent)
      == (reports(old @leaks, sent) or frame.leaks_within(block, size, starts, sent))
  }

  // Outside `gap`, the exit already has each byte that's unset. So another early return only costs
  // as much as the statements since the last one.
  var exit: Flow? = none, gap = Mask.empty()
  for done, statement in block.statements {
    invariant (done == size and not block.reaches_end())
      or sums_up(frame, paths_past(block, done, starts), unset.bytes)
    invariant not @is_in_call or is_exit_of(frame, paths_returning(block, done, starts), exit)
    invariant unset.follows(old unset)
    invariant if exit is some(flow) { flow.follows(old unset) }
    invariant if exit is some(flow) {
      every byte: FrameByte {
        if unset.bytes.has(byte) { gap.has(byte) or flow.bytes.has(byte) }
      }
    }

    spec before = paths_past(block, done, starts)
    spec entering = unset
    if edit exit is some(returned) {
      var inside = unset.fork()
      if @step(statement, edit inside, proof_only(before)) is some(another) {
        spec earlier = returned
        returned.add(another.bytes.intersection(gap.union(another.touched)))
        proof returned.follows_through(earlier, old unset)
        gap = another.touched
      }

      gap = gap.union(inside.touched)
      unset.resume(inside)
    } else if @step(statement, edit unset, proof_only(before)) is some(first) {
      gap = first.touched.union(unset.touched)
      proof first.follows_through(entering, old unset)
      exit = first
    }
  }

  exit
}

fn Analysis.step(
  edit self,
  statement: Statement,
  edit unset: Flow,
  starts: ProofOnly<List<Path>>,
) -> Flow? {
  spec frame = Frame { variables: old @variables }
  proved require sums_up(frame, starts, unset.bytes)
  claim @is_in_same_place(old self) and unset.follows(old unset)
  claim statement.action.always_returns()
    or sums_up(frame, paths_after(statement.action, starts), unset.bytes)
  claim if result is some(exit) { exit.follows(old unset) }
  claim not @is_in_call or is_exit_of(frame, paths_returning_in(statement.action, starts), result)
  claim every sent: SentByte {
    reports(@leaks, sent) == (reports(old @leaks, sent) or frame.leaks_at(statement, starts, sent))
  }

  source = statement.source
  match statement.action {
    :declare(index) => {
      if declare(edit unset, @variables[index]) {
        @trail.record(source, :declared(Place { variable: index, span: @variables[index].span }))
      }

      proof frame.after_declare(starts, index)
    }
    :assign(to, operands) => {
      if assign(edit unset, to, operands) is some(unset_byte) {
        @trail.record(source, :computed(to, unset_byte))
      }

      proof frame.after_assign(starts, to, operands)
    }
    :clear(to) => unset.remove(to)
    :clear_declared(place) => {
      // A path can't depend on the clearing of a byte that was set already.
      changed = unset.remove_matching(place.span, @variables[place.variable].cleared)
      @trail.note_written(source, changed)
    }
    :transfer(to, from) => {
      if transfer(edit unset, to, from.span) { @trail.record(source, :copied(to, from)) }
      proof frame.after_transfer(starts, to, from)
    }
    :send(sent, view) => @send(source, sent, view, unset)
    :branch(arms) => return @branch(source, arms, edit unset, starts)
    :inlined(body) => @call(source, body, edit unset, starts)
    :receive(_) => {}
    :call(_, _) => panic("calls are written out before the analysis")
  }

  none
}

// A call is like a branch that has an arm for each way out of it.
fn Analysis.call(
  edit self,
  source: Span,
  body: Block,
  edit unset: Flow,
  starts: ProofOnly<List<Path>>,
) {
  spec frame = Frame { variables: old @variables }
  spec size = body.statements.size
  proved require sums_up(frame, starts, unset.bytes)
  claim @is_in_same_place(old self) and unset.follows(old unset)
  claim sums_up(
    frame,
    paths_past(body, size, starts) + paths_returning(body, size, starts),
    unset.bytes,
  )
  claim every sent: SentByte {
    reports(@leaks, sent)
      == (reports(old @leaks, sent) or frame.leaks_within(body, size, starts, sent))
  }

  @trail.begin_call(source, body)
  was_in_call = replace(edit @is_in_call, true)
  var inside = unset.fork()
  exit = @run(body, edit inside, starts)
  @is_in_call = was_in_call
  match exit {
    none => unset.resume(inside)
    some(early) if body.reaches_end() => unset.join([early, inside])
    some(early) => unset.resume(early)
  }

  @trail.end_call(source, body, inside, edit unset)
}

fn Analysis.send(edit self, source: Span, sent: Place, view: View, unset: Flow) {
  claim @is_in_same_place(old self)
  claim every one: SentByte {
    reports(@leaks, one)
      == (reports(old @leaks, one)
        or (one.source == source
          and one.place == sent
          and sent.span.has(one.byte)
          and unset.bytes.has(one.byte)))
  }

  bytes = unset.bytes.within(sent.span)
  if bytes.is_empty() { return }
  @leaks.push(Leak { source, sent, view, bytes, causes: @trail.explain(sent, bytes) })
}

fn Analysis.branch(
  edit self,
  source: Span,
  arms: [Arm],
  edit unset: Flow,
  starts: ProofOnly<List<Path>>,
) -> Flow? {
  spec frame = Frame { variables: old @variables }
  proved require sums_up(frame, starts, unset.bytes)
  claim @is_in_same_place(old self) and unset.follows(old unset)
  claim (every arm in arms { arm.body.returns })
    or sums_up(frame, paths_by_arms(arms, arms.size, starts), unset.bytes)
  claim if result is some(exit) { exit.follows(old unset) }
  claim not @is_in_call
    or is_exit_of(frame, paths_returning_by_arms(arms, arms.size, starts), result)
  claim every sent: SentByte {
    reports(@leaks, sent)
      == (reports(old @leaks, sent) or any arm in arms {
        frame.leaks_within(arm.body, arm.body.statements.size, starts, sent)
      })
  }

  @trail.begin_branch(source, arms, unset)
  var flows = List<Flow>(), exits = List<Flow>()
  for done, arm in arms {
    invariant are_flows_of(frame, paths_by_arms(arms, done, starts), flows)
    invariant flows.is_empty() == every i in 0..done { arms[i].body.returns }
    invariant not @is_in_call
      or are_flows_of(frame, paths_returning_by_arms(arms, done, starts), exits)

    var inside = unset.fork()
    @trail.begin_arm(arm)
    if @run(arm.body, edit inside, starts) is some(exit) { exits.push(exit) }
    @trail.end_arm(arm, inside)
    if not arm.body.returns {
      flows.push(inside)
    } else if @is_in_call and arm.body.reaches_end() {
      exits.push(inside)
    }
  }

  exit = if exits.is_empty() { none } else { some(unset.joined(exits)) }
  if not flows.is_empty() { unset.join(flows) }
  @trail.end_branch(source, unset)
  exit
}

// Returns whether any of the variable's bytes starts unset.
fn declare(edit unset: Flow, variable: Variable) -> Bool {
  claim every byte: FrameByte {
    unset.bytes.has(byte)
      == if variable.span.has(byte) {
        variable.starts_unset(byte)
      } else {
        (old unset).bytes.has(byte)
      }
  }

  claim unset.follows(old unset)

  bytes = variable.initially_unset()
  if variable.is_parameter { unset.remove(variable.span) }
  unset.add(bytes)
  not bytes.is_empty()
}

// One unset byte in an operand spoils the whole result. Returns such a byte, if there is one.
fn assign(edit unset: Flow, to: Span, operands: [Place]) -> OneByte? {
  claim every byte: FrameByte {
    unset.bytes.has(byte)
      == if to.has(byte) {
        any operand in operands { (old unset).bytes.has_any(operand.span) }
      } else {
        (old unset).bytes.has(byte)
      }
  }

  claim unset.follows(old unset)

  for operand in operands {
    bytes = unset.bytes.within(operand.span)
    if bytes.is_empty() { continue }
    unset.add(Mask.of(to))
    return Place { variable: operand.variable, span: Span.sized(bytes.runs()[0].start, 1) }
  }

  unset.remove(to)
  none
}

// Returns whether any unset byte was copied.
fn transfer(edit unset: Flow, to: Span, from: Span) -> Bool {
  // Each copied byte is unset exactly if its source was, even where the two spans overlap.
  claim every byte: FrameByte {
    unset.bytes.has(byte)
      == (old unset).bytes.has(if to.has(byte) { byte - to.start + from.start } else { byte })
  }

  claim unset.follows(old unset)

  copied = unset.bytes.moved(from, to)
  unset.remove(to)
  unset.add(copied)
  not copied.is_empty()
}
