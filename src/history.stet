// What the analysis saw happen to unset bytes, so that it can say how they reached a send.
//
// Each event links to the one before it on its path. Statements that only set bytes leave no event,
// since an unset byte can't have come through one. trail.stet decides which events there are.
import ./mask { FrameByte, Mask }
import ./program { Choice, Place }
import ./span { Span }

pub type EventId = index of History.entries
pub type CallId = index of History.calls
pub type History { entries: List<Entry> = [], calls: List<Call> = [] }

// One call that was written out. `outer` is the call that it's made in.
pub data Call { source: Span, outer: CallId? }

data Entry { event: Event, leap: Leap }

// A shortcut back over `length` events, starting with its own, which only concern `bytes`. The
// lengths are those of a skew-binary list, so a trace passes n events of no interest in log n
// leaps.
data Leap { to: EventId?, length: Int, bytes: Mask }

// `arm` is the event that entered the last arm which a path needs in order to get here. That's the
// innermost one around this event, or one that passed an early return in a helper.
pub data Event { previous: EventId?, arm: EventId?, call: CallId?, source: Span, kind: EventKind }

pub type EventKind =
  | declared(Place)
  | copied(to: Span, from: Place)
  | computed(to: Span, unset_byte: OneByte)
  | entered(Choice)
  // `previous` is the last event before the branch or call.
  | joined(written: Mask, ways: List<Way>)

pub type OneByte = Place where it.span.size() == 1

// A way back from a join to the event `last`. It's open to the bytes that are `unset` just after
// that event, apart from those that it's `closed_to`.
pub data Way { last: EventId, unset: Mask, closed_to: Mask = Mask.empty() }

// Some bytes of a send, and a path that leaves all of them unset. They come from `origin_bytes`
// of the variable `origin`. A branch that isn't among the steps may go any way that reaches the
// send.
pub data Cause { sent_bytes: Mask, origin: Size, origin_bytes: Mask, steps: List<Step> }

// `call` is the innermost one that the step is in.
pub data Step { source: Span, call: CallId?, kind: StepKind }
pub type StepKind = declared | copied | computed | entered(Choice) | called

fn Event.step(self, kind: StepKind) -> Step { Step { source: @source, call: @call, kind } }

// Unset bytes that are being followed back from a send. They're all in `place`.
type Trace { next: EventId?, place: Place, bytes: Mask, fate: Fate, steps: List<Step> }
  claim every byte: FrameByte {
    if @bytes.has(byte) { @place.span.has(byte) }
  }

// Either the trace's place is sent byte for byte, starting at this offset, or these sent bytes are
// computed from it.
type Fate = sent_at(Size) | spoils(Mask)

// Whether this trace has to account for a byte of the send.
spec fn Trace.owes(self, sent: FrameByte) -> Bool {
  match @fate {
    :sent_at(start) =>
      start <= sent < start + @place.span.size() and @bytes.has(sent - start + @place.span.start)
    :spoils(bytes) => bytes.has(sent) and @bytes.has_any(@place.span)
  }
}

spec fn is_owed(traces: [Trace], sent: FrameByte) -> Bool {
  any trace in traces { trace.owes(sent) }
}

pub spec fn explains(causes: [Cause], sent: FrameByte) -> Bool {
  any cause in causes { cause.sent_bytes.has(sent) }
}

pub fn History.new() -> History { History {} }

pub fn History.add(edit self, take event: Event) -> EventId {
  leap = @leap_from(event)
  @entries.push(Entry { event, leap })
  EventId.at(@entries, @entries.size - 1)
}

pub fn History.add_call(edit self, call: Call) -> CallId {
  @calls.push(call)
  CallId.at(@calls, @calls.size - 1)
}

fn History.leap_from(self, event: Event) -> Leap {
  single = Leap { to: event.previous, length: 1, bytes: event.kind.concerns() }
  first = @entries[event.previous else return single].leap
  second = @entries[first.to else return single].leap
  if first.length != second.length { return single }
  Leap {
    to: second.to,
    length: 1 + 2 * first.length,
    bytes: single.bytes.union(first.bytes).union(second.bytes),
  }
}

// A trace that has none of these bytes is unchanged by the event.
fn EventKind.concerns(self) -> Mask {
  match self {
    :declared(place) => Mask.of(place.span)
    :copied(to, _) | :computed(to, _) => Mask.of(to)
    :entered(_) => Mask.full()
    :joined(written, _) => written
  }
}

// Divides the unset `bytes` of a send among paths. `last` is the last event before the send, and
// `call` is the innermost one that it's in.
pub fn History.explain(
  self,
  last: EventId?,
  call: CallId?,
  sent: Place,
  bytes: Mask,
) -> List<Cause> {
  proved require every byte: FrameByte {
    if bytes.has(byte) { sent.span.has(byte) }
  }

  claim every byte: FrameByte { explains(result, byte) == bytes.has(byte) }

  first = Trace { next: last, place: sent, bytes, fate: :sent_at(sent.span.start), steps: [] }
  var pending: List<Trace> = [first], causes = List<Cause>()
  while pending.pop() is some(trace) {
    invariant every byte: FrameByte {
      (explains(causes, byte) or is_owed(pending, byte)) == bytes.has(byte)
    }

    var cause = @follow(trace, edit pending) else continue
    cause.steps = @with_calls(take cause.steps, call)
    causes.push(cause)
  }

  causes.sort_by_int(cause => cause.sent_bytes.runs()[0].start)
  causes
}

// Lists each call before the first step that's in it, or else before the send that's in it.
fn History.with_calls(self, take steps: List<Step>, send_call: CallId?) -> List<Step> {
  if @calls.is_empty() { return steps }

  var path = List<Step>(), last_listed: CallId? = none
  for step in steps {
    // An argument is passed by a statement that has its call's source, and that isn't a step.
    if step.call is some(id) and @calls[id].source == step.source { continue }
    @list_calls(step.call, edit last_listed, edit path)
    path.push(step)
  }

  @list_calls(send_call, edit last_listed, edit path)
  path
}

// Calls are numbered as they begin, so one that's still under way is listed unless it's newer than
// `last_listed`.
fn History.list_calls(self, innermost: CallId?, edit last_listed: CallId?, edit path: List<Step>) {
  id = innermost else return
  if last_listed is some(listed) and id <= listed { return }

  Call { source, outer } = @calls[id]
  @list_calls(outer, edit last_listed, edit path)
  path.push(Step { source, call: outer, kind: :called })
  last_listed = id
}

// Follows bytes back to their declaration. Those that go another way are left in `pending`.
fn History.follow(self, take start: Trace, edit pending: List<Trace>) -> Cause? {
  claim every byte: FrameByte {
    ((result is some(cause) and cause.sent_bytes.has(byte)) or is_owed(pending, byte))
      == (start.owes(byte) or is_owed(old pending, byte))
  }

  var trace = start
  while not trace.bytes.is_empty() {
    invariant every byte: FrameByte {
      (trace.owes(byte) or is_owed(pending, byte))
        == ((old start).owes(byte) or is_owed(old pending, byte))
    }

    Entry { event, leap } = @entries[trace.next else panic("an unset byte was declared")]
    if not trace.bytes.overlaps(leap.bytes) {
      trace.next = leap.to
      continue
    }

    trace.next = event.previous
    match event.kind {
      :declared(place) => if place.variable == trace.place.variable { return @finish(trace, event) }
      :entered(choice) => trace.steps.push(event.step(:entered(choice)))
      :copied(to, from) => if trace.split_off(to) is some(part) {
        pending.push(part.before_copy(event.step(:copied), to, from))
      }
      :computed(to, unset_byte) => if trace.split_off(to) is some(part) {
        pending.push(part.before_computation(event.step(:computed), unset_byte))
      }
      :joined(written, ways) => trace.split_among(written, ways, edit pending)
    }
  }

  none
}

// The path also has to enter each arm that it needs in order to reach the declaration.
fn History.finish(self, take trace: Trace, declaration: Event) -> Cause {
  proved require trace.bytes.has_any(trace.place.span)
  claim every byte: FrameByte { result.sent_bytes.has(byte) == trace.owes(byte) }

  sent_bytes = trace.sent_bytes()
  var steps = take trace.steps, arm = declaration.arm
  steps.push(declaration.step(:declared))
  while arm is some(id) {
    event = @entries[id].event
    :entered(choice) = event.kind else panic("an arm begins by being entered")
    steps.push(event.step(:entered(choice)))
    arm = event.arm
  }

  steps.reverse()
  Cause { sent_bytes, origin: trace.place.variable, origin_bytes: trace.bytes, steps }
}

// Takes out the bytes that are in `span`, if there are any, as a trace of their own.
fn Trace.split_off(edit self, span: Span) -> Trace? {
  claim every byte: FrameByte {
    (@owes(byte) or (result is some(part) and part.owes(byte))) == (old self).owes(byte)
  }

  claim if result is some(part) {
    part.bytes.has_any(part.place.span) and every byte: FrameByte {
      if part.bytes.has(byte) { span.has(byte) }
    }
  }

  if not @place.span.overlaps(span) { return none }
  bytes = @bytes.within(span)
  if bytes.is_empty() { return none }
  @take_part(bytes)
}

// Sends each byte that a branch or a call writes back by the first way that's open to it.
fn Trace.split_among(edit self, written: Mask, ways: [Way], edit pending: List<Trace>) {
  claim every byte: FrameByte {
    (@owes(byte) or is_owed(pending, byte)) == ((old self).owes(byte) or is_owed(old pending, byte))
  }

  var undecided = @bytes.intersection(written)
  for way in ways {
    invariant every byte: FrameByte {
      if undecided.has(byte) { @bytes.has(byte) }
    }

    if undecided.is_empty() { return }
    bytes = undecided.intersection(way.unset).difference(way.closed_to)
    if bytes.is_empty() { continue }
    undecided = undecided.difference(bytes)
    var part = @take_part(bytes)
    part.next = way.last
    pending.push(part)
  }
}

fn Trace.take_part(edit self, take bytes: Mask) -> Trace {
  proved require every byte: FrameByte {
    if bytes.has(byte) { @bytes.has(byte) }
  }

  claim every byte: FrameByte { (@owes(byte) or result.owes(byte)) == (old self).owes(byte) }
  claim every byte: FrameByte {
    @bytes.has(byte) == ((old @bytes).has(byte) and not bytes.has(byte))
  }

  claim identical(result.bytes, bytes) and result.place == @place and @place == old @place

  @bytes = @bytes.difference(bytes)

  // When nothing is left, moving the steps keeps a long path from being copied at each of them.
  steps = if @bytes.is_empty() { replace(edit @steps, []) } else { copy @steps }
  Trace { next: @next, place: @place, bytes, fate: @fate, steps }
}

fn Trace.before_copy(take self, step: Step, to: Span, from: Place) -> Trace {
  proved require every byte: FrameByte {
    if @bytes.has(byte) { to.has(byte) }
  }

  claim every byte: FrameByte { result.owes(byte) == @owes(byte) }

  after = Span { start: max(@place.span.start, to.start), end: min(@place.span.end, to.end) }
  before = Span.sized(from.span.start + (after.start - to.start), after.size())
  if @fate is :sent_at(start) { @fate = :sent_at(start + (after.start - @place.span.start)) }
  @place = Place { variable: from.variable, span: before }
  @bytes = @bytes.moved(after, before)
  @steps.push(step)
  self
}

fn Trace.before_computation(take self, step: Step, unset_byte: OneByte) -> Trace {
  proved require @bytes.has_any(@place.span)
  claim every byte: FrameByte { result.owes(byte) == @owes(byte) }

  @fate = :spoils(@sent_bytes())
  @place = unset_byte
  @bytes = Mask.of(unset_byte.span)
  @steps.push(step)
  self
}

fn Trace.sent_bytes(self) -> Mask {
  proved require @bytes.has_any(@place.span)
  claim every byte: FrameByte { result.has(byte) == @owes(byte) }

  match @fate {
    :sent_at(start) => @bytes.moved(@place.span, Span.sized(start, @place.span.size()))
    :spoils(bytes) => bytes
  }
}
