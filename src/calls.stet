// Keeps track of what each routine calls, as the file is read.
import ./span { Span }

// What a call needs to know about a routine.
//
// `parameters` has the indexes of their variables. `frame` has the bytes of all of its variables,
// which are above those of every routine that it calls. Nothing calls itself, so no two calls that
// are under way share a byte, and all the calls of a routine can use the same ones.
pub data Outline {
  parameters: Span,
  frame: Span = Span.sized(0, 0),
  has_calls: Bool = false,
  is_called: Bool = false,
}

// The last outline is that of the routine that's being read.
pub type Calls { pub readonly outlines: List<Outline> = [] }

pub table Limit | message: Str {
  frame         | "the variables of this routine and its calls take more than 2^56 bytes"
}

pub fn Calls.new() -> Calls { Calls {} }

pub fn Calls.begin_routine(edit self, parameters: Span) { @outlines.push(Outline { parameters }) }

// Records a call that can be reached.
pub fn Calls.add_call(edit self, callee: Size) {
  @outlines[callee].is_called = true
  callee_end = @outlines[callee].frame.end

  edit caller = @outlines[@outlines.size - 1]
  caller.has_calls = true
  caller.frame = Span.sized(max(caller.frame.start, callee_end), 0)
}

// Returns the start of the routine's frame, whose variables take `size` bytes.
pub fn Calls.end_routine(edit self, size: Size) -> Size {
  edit frame = @outlines[@outlines.size - 1].frame
  frame.end = Size.of(frame.start + size) else fail Limit.frame
  frame.start
}
