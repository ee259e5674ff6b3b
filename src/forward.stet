// Carries a mask forward along all the paths of a routine, through its branches, calls and early
// returns. The search for leaks and the search for wipes both go this way, and each only has to say
// what the other statements do.
//
// Each byte's fate depends on other bytes only through "or", so joining masks loses nothing: a byte
// is in the mask exactly when some path puts it there.
import ./flow { Flow }
import ./mask { FrameByte, Mask }
import ./paths {
  Finding, Path, Question, paths_after, paths_by_arms, paths_past, paths_returning,
  paths_returning_by_arms, paths_returning_in,
}
import ./program { Arm, Block, Statement }
import ./span { Span }

// What claims say about a pass.
pub trait Findings {
  spec question(self) -> Question
  spec has_found(self, finding: Finding) -> Bool
}

pub trait Pass: Findings {
  type Observer: Observer

  // Does what a statement does that's neither a branch nor a call. `starts` are the paths that
  // reach it.
  apply(
    edit self,
    statement: Statement,
    edit flow: Flow,
    edit observer: Self.Observer,
    starts: ProofOnly<List<Path>>,
  )
    proved require statement.action is not :branch(_) | :inlined(_)
    proved require sums_up(@question(), starts, flow.bytes)
    claim identical(@question(), (old self).question()) and flow.follows(old flow)
    claim sums_up(@question(), paths_after(statement.action, starts), flow.bytes)
    claim every finding: Finding {
      @has_found(finding)
        == ((old self).has_found(finding) or @question().finds_at(statement, starts, finding))
    }
}

// An observer is told where the walk goes. It can't change which bytes the mask has, or what's
// found.
pub trait Observer {
  begin_branch(edit self, _source: Span, _arms: [Arm], _flow: Flow) {}
  begin_arm(edit self, _arm: Arm) {}
  end_arm(edit self, _arm: Arm, _inside: Flow) {}
  end_branch(edit self, _source: Span, _flow: Flow) {}
  begin_call(edit self, _source: Span, _body: Block) {}

  // `inside` is the flow at the end of the body, and `flow` is the caller's after the call.
  end_call(edit self, _source: Span, _body: Block, _inside: Flow, edit flow: Flow) {
    claim identical(flow.bytes, old flow.bytes) and flow.follows(old flow)
  }
}

pub data NoObserver {}
NoObserver is Observer {}

// Outside a call, nothing comes after a `return`, so no flow is kept for it.
type Walk<P: Pass> { pass: P, observer: P.Observer, is_in_call: Bool = false }

// Runs the pass over the body of a routine, and returns it.
pub fn walk<P: Pass>(body: Block, take pass: P, take observer: P.Observer) -> P {
  spec question = (old pass).question()
  claim identical(result.question(), question)
  claim every finding: Finding {
    result.has_found(finding)
      == ((old pass).has_found(finding)
        or question.finds_within(body, body.statements.size, [:start], finding))
  }

  var walker = Walk { pass, observer }, flow = Flow.new()
  _ = walker.run(body, edit flow, proof_only([:start]))
  take walker.pass
}

// Whether some path gets here, and the mask has just the bytes that the question marks on them.
pub spec fn sums_up(question: Question, paths: [Path], bytes: Mask) -> Bool {
  not paths.is_empty() and every byte: FrameByte { bytes.has(byte) == question.marks(paths, byte) }
}

// Whether there's an exit just if one of the paths takes it, and it sums them up.
spec fn is_exit_of(question: Question, paths: [Path], exit: Flow?) -> Bool {
  match exit {
    some(flow) => sums_up(question, paths, flow.bytes)
    none => paths.is_empty()
  }
}

// Whether the flows together have just the bytes that the question marks on the paths.
spec fn are_flows_of(question: Question, paths: [Path], flows: [Flow]) -> Bool {
  flows.is_empty() == paths.is_empty() and every byte: FrameByte {
    question.marks(paths, byte) == any flow in flows { flow.bytes.has(byte) }
  }
}

spec fn Walk.is_in_same_place(self, earlier: Walk<P>) -> Bool {
  identical(@pass.question(), earlier.pass.question()) and @is_in_call == earlier.is_in_call
}

// `starts` are the paths that enter the block. In a call, this returns the flow of those that
// return from inside its branches, if any do.
fn Walk.run(edit self, block: Block, edit flow: Flow, starts: ProofOnly<List<Path>>) -> Flow? {
  spec question = (old @pass).question()
  spec size = block.statements.size
  proved require sums_up(question, starts, flow.bytes)
  claim @is_in_same_place(old self) and flow.follows(old flow)
  claim if block.reaches_end() {
    sums_up(question, paths_past(block, size, starts), flow.bytes)
  } else {
    paths_past(block, size, starts).is_empty()
  }

  claim if result is some(exit) { exit.follows(old flow) }
  claim not @is_in_call or is_exit_of(question, paths_returning(block, size, starts), result)
  claim every finding: Finding {
    @pass.has_found(finding)
      == ((old @pass).has_found(finding) or question.finds_within(block, size, starts, finding))
  }

  // Outside `gap`, the exit already has each byte of the flow. So another early return only costs
  // as much as the statements since the last one.
  var exit: Flow? = none, gap = Mask.empty()
  for done, statement in block.statements {
    invariant (done == size and not block.reaches_end())
      or sums_up(question, paths_past(block, done, starts), flow.bytes)
    invariant not @is_in_call or is_exit_of(question, paths_returning(block, done, starts), exit)
    invariant flow.follows(old flow)
    invariant if exit is some(returned) { returned.follows(old flow) }
    invariant if exit is some(returned) {
      every byte: FrameByte {
        if flow.bytes.has(byte) { gap.has(byte) or returned.bytes.has(byte) }
      }
    }

    spec before = paths_past(block, done, starts)
    spec entering = flow
    if edit exit is some(returned) {
      var inside = flow.fork()
      if @step(statement, edit inside, proof_only(before)) is some(another) {
        spec earlier = returned
        returned.add(another.bytes.intersection(gap.union(another.touched)))
        proof returned.follows_through(earlier, old flow)
        gap = another.touched
      }

      gap = gap.union(inside.touched)
      flow.resume(inside)
    } else if @step(statement, edit flow, proof_only(before)) is some(first) {
      gap = first.touched.union(flow.touched)
      proof first.follows_through(entering, old flow)
      exit = first
    }
  }

  exit
}

fn Walk.step(
  edit self,
  statement: Statement,
  edit flow: Flow,
  starts: ProofOnly<List<Path>>,
) -> Flow? {
  spec question = (old @pass).question()
  proved require sums_up(question, starts, flow.bytes)
  claim @is_in_same_place(old self) and flow.follows(old flow)
  claim statement.action.always_returns()
    or sums_up(question, paths_after(statement.action, starts), flow.bytes)
  claim if result is some(exit) { exit.follows(old flow) }
  claim not @is_in_call
    or is_exit_of(question, paths_returning_in(statement.action, starts), result)
  claim every finding: Finding {
    @pass.has_found(finding)
      == ((old @pass).has_found(finding) or question.finds_at(statement, starts, finding))
  }

  match statement.action {
    :branch(arms) => return @branch(statement.source, arms, edit flow, starts)
    :inlined(body) => @call(statement.source, body, edit flow, starts)
    else => @pass.apply(statement, edit flow, edit @observer, starts)
  }

  none
}

// A call is like a branch that has an arm for each way out of it.
fn Walk.call(edit self, source: Span, body: Block, edit flow: Flow, starts: ProofOnly<List<Path>>) {
  spec question = (old @pass).question()
  spec size = body.statements.size
  proved require sums_up(question, starts, flow.bytes)
  claim @is_in_same_place(old self) and flow.follows(old flow)
  claim sums_up(
    question,
    paths_past(body, size, starts) + paths_returning(body, size, starts),
    flow.bytes,
  )
  claim every finding: Finding {
    @pass.has_found(finding)
      == ((old @pass).has_found(finding) or question.finds_within(body, size, starts, finding))
  }

  @observer.begin_call(source, body)
  was_in_call = replace(edit @is_in_call, true)
  var inside = flow.fork()
  exit = @run(body, edit inside, starts)
  @is_in_call = was_in_call
  match (exit, body.reaches_end()) {
    (none, true) => flow.resume(inside)
    (some(early), true) => flow.join([early, inside])
    (some(early), false) => flow.resume(early)
    (none, false) => panic("a branch has an arm, so some path leaves the call")
  }

  @observer.end_call(source, body, inside, edit flow)
}

fn Walk.branch(
  edit self,
  source: Span,
  arms: [Arm],
  edit flow: Flow,
  starts: ProofOnly<List<Path>>,
) -> Flow? {
  spec question = (old @pass).question()
  proved require sums_up(question, starts, flow.bytes)
  claim @is_in_same_place(old self) and flow.follows(old flow)
  claim (every arm in arms { arm.body.returns })
    or sums_up(question, paths_by_arms(arms, arms.size, starts), flow.bytes)
  claim if result is some(exit) { exit.follows(old flow) }
  claim not @is_in_call
    or is_exit_of(question, paths_returning_by_arms(arms, arms.size, starts), result)
  claim every finding: Finding {
    @pass.has_found(finding)
      == ((old @pass).has_found(finding) or any arm in arms {
        question.finds_within(arm.body, arm.body.statements.size, starts, finding)
      })
  }

  @observer.begin_branch(source, arms, flow)
  var flows = List<Flow>(), exits = List<Flow>()
  for done, arm in arms {
    invariant are_flows_of(question, paths_by_arms(arms, done, starts), flows)
    invariant flows.is_empty() == every i in 0..done { arms[i].body.returns }
    invariant not @is_in_call
      or are_flows_of(question, paths_returning_by_arms(arms, done, starts), exits)

    var inside = flow.fork()
    @observer.begin_arm(arm)
    if @run(arm.body, edit inside, starts) is some(exit) { exits.push(exit) }
    @observer.end_arm(arm, inside)
    if not arm.body.returns {
      flows.push(inside)
    } else if @is_in_call and arm.body.reaches_end() {
      exits.push(inside)
    }
  }

  exit = if exits.is_empty() { none } else { some(flow.joined(exits)) }
  if not flows.is_empty() { flow.join(flows) }
  @observer.end_branch(source, flow)
  exit
}
