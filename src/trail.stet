// Records the history of a routine as it's analyzed, and so decides which choices its paths show.
//
// A path shows which way a branch went if the branch writes the path's bytes, or if the path has a
// step inside it. An early return from a helper is shown for one of two more reasons:
// - The path goes on in the helper, which it can only do by skipping the return. See `end_branch`.
// - The return decides whether the path's bytes get written. A call ends like a branch that has an
//   arm for each way out, and a path takes the first that leaves its bytes unset. But if nothing
//   from some branch on writes them, it comes out just before that branch, and shows no more of the
//   call. See `end_call`.
//
// The routine that's being checked doesn't show the returns that it skips.
import ./flow { Flow }
import ./forward { Observer }
import ./history { Call, CallId, Cause, Event, EventId, EventKind, History, Way }
import ./mask { FrameByte, Mask }
import ./program { Arm, Block, Place }
import ./span { Span }

pub type Trail {
  history: History = History.new(),
  here: Point = Point {},
  branches: List<OpenBranch> = [],  // Those that are under way, from the outside in.
  calls: List<OpenCall> = [],       // The same.
}

// The `previous` and the `arm` of an event that happens at some point.
data Point { last: EventId? = none, arm: EventId? = none }

// The fields that have defaults are about the arms so far that don't return.
data OpenBranch {
  before: Point,
  may_leave_call: Bool,
  ways: List<Way> = [],
  written: Mask = Mask.empty(),
  first_arm: EventId? = none,  // The `arm` at the end of the first of them.
}

// A statement's key is where it starts in the file.
data OpenCall {
  id: CallId,
  before: Point,
  may_return: Bool,
  endings: List<Ending> = [],
  written: Map<Size, Mask> = Map(),  // What its calls and stores write, if it may return.
}

// Where a path through a call that returns early may come out.
type Ending = returned(Way) | before_branch(key: Size, Way)

pub fn Trail.new() -> Trail { Trail {} }

pub fn Trail.record(edit self, source: Span, take kind: EventKind) {
  event = Event { previous: @here.last, arm: @here.arm, call: @calls.last()?.id, source, kind }
  @here.last = @history.add(event)
}

// Says what a call or a variable's stores wrote, since their statements don't.
pub fn Trail.note_written(edit self, source: Span, bytes: Mask) {
  if edit @calls.last() is some(call) and call.may_return { call.written[source.start] = bytes }
}

// Divides the unset `bytes` of a send that comes next among paths.
pub fn Trail.explain(self, sent: Place, bytes: Mask) -> List<Cause> {
  proved require every byte: FrameByte {
    if bytes.has(byte) { sent.span.has(byte) }
  }

  claim every byte: FrameByte { history.explains(result, byte) == bytes.has(byte) }

  @history.explain(@here.last, @calls.last()?.id, sent, bytes)
}

pub Trail is Observer {
  fn begin_branch(edit self, source: Span, arms: [Arm], unset: Flow) {
    may_leave_call = not @calls.is_empty() and arms.any(arm => arm.body.may_return)
    if may_leave_call and @here.last is some(last) {
      @add_ending(:before_branch(source.start, Way { last, unset: unset.bytes }))
    }

    @branches.push(OpenBranch { before: @here, may_leave_call })
  }

  fn begin_arm(edit self, arm: Arm) {
    @record(arm.header, :entered(arm.choice))
    @here.arm = @here.last
  }

  fn end_arm(edit self, arm: Arm, inside: Flow) {
    edit branch = @branches.last() else panic("an arm is in a branch")
    end = replace(edit @here, branch.before)
    way = Way { last: end.last else panic("entering the arm was recorded"), unset: inside.bytes }
    if not arm.body.returns {
      branch.ways.push(way)
      branch.written = branch.written.union(inside.touched)
      branch.first_arm = branch.first_arm else end.arm
    } else if arm.body.reaches_end() {
      @add_ending(:returned(way))
    }
  }

  fn end_branch(edit self, source: Span, unset: Flow) {
    OpenBranch { may_leave_call, ways, written, first_arm, .. } =
      @branches.pop() else panic("the branch has begun")
    if ways.is_empty() { return }
    if may_leave_call {
      // Whatever the helper does next depends on this choice, so every path shows it.
      @record(source, :joined(Mask.full(), ways))
      @here.arm = first_arm
    } else if unset.bytes.overlaps(written) {
      @record(source, :joined(written, ways))
    }
  }

  fn begin_call(edit self, source: Span, body: Block) {
    id = @history.add_call(Call { source, outer: @calls.last()?.id })
    @calls.push(OpenCall { id, before: @here, may_return: body.may_return })
  }

  fn end_call(edit self, source: Span, body: Block, inside: Flow, edit unset: Flow) {
    OpenCall { before, endings, written: noted, .. } = @calls.pop() else panic("the call has begun")
    @here.arm = before.arm

    // With no early return, the call's events just stay on the path.
    if endings.is_empty() {
      @note_written(source, inside.touched)
      return
    }

    var written_later = Map<Size, Mask>()
    written = find_writes(body, Mask.empty(), noted, edit written_later)
    var ways = List<Way>()
    for ending in take endings { ways.push(ending.way(written_later)) }
    if body.reaches_end() and @here.last is some(last) {
      ways.push(Way { last, unset: inside.bytes })
    }

    // An exit needn't have touched a byte that only a later return sets, but a branch around the
    // call has to know of it, so that paths show the way past.
    unset.touch(written)
    @note_written(source, written)

    @here = before
    if unset.bytes.overlaps(written) { @record(source, :joined(written, ways)) }
  }
}

fn Trail.add_ending(edit self, take ending: Ending) {
  if edit @calls.last() is some(call) { call.endings.push(ending) }
}

fn Ending.way(take self, written_later: Map<Size, Mask>) -> Way {
  match take self {
    :returned(way) => way
    :before_branch(key, way) => Way {
      ..way,
      closed_to: written_later.get(key) else panic("the branch may return"),
    }
  }
}

// Returns the bytes that a block of a helper may write. `after` has those that may be written after
// it, and `noted` has what its calls and stores wrote. For each branch that may return,
// `written_later` gets the bytes that may be written from there until the call ends.
fn find_writes(
  block: Block,
  after: Mask,
  noted: Map<Size, Mask>,
  edit written_later: Map<Size, Mask>,
) -> Mask {
  var written = Mask.empty(), later = if block.returns { Mask.empty() } else { after }
  for statement in reverse block.statements {
    var here = Mask.empty()
    match statement.action {
      :assign(to, _) | :clear(to) | :transfer(to, _) => here = Mask.of(to)
      :inlined(_) | :clear_declared(_) =>
        here = noted.get(statement.source.start) else panic("each statement has run")
      :branch(arms) => for arm in arms {
        here = here.union(find_writes(arm.body, later, noted, edit written_later))
      }
      :declare(_) | :receive(_) | :send(_, _) => continue
      :call(_, _) => panic("a helper's own calls are written out first")
    }

    written = written.union(here)
    later = later.union(here)
    if statement.action.may_return() { written_later[statement.source.start] = later }
  }

  written
}
