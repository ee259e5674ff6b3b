// Decides where in the frame each variable is. Nothing else does.
//
// A routine's variables are above those of every routine that it calls. Nothing calls itself, so no
// two calls that are under way share a byte, and all the calls of a routine can use the same ones.
// Its plain parameters come first, and then its locals. Its shared parameters come last, since only
// its own check needs bytes for them.
import ./layout { Layout }
import ./mask { Mask }
import ./program { Variable }
import ./span { Span }

// A variable that has no place in the frame yet. As a routine is read, its variables follow one
// another from 0, and its statements name their bytes by `as_read`. The other fields are as in a
// Variable.
pub data Declared {
  name: Text,
  layout: Layout,
  as_read: Span,
  is_parameter: Bool,
  is_shared: Bool = false,
  cleared: Mask = Mask.empty(),
}

// Where one routine's variables are.
pub data Placement {
  parameters: Span,   // The indexes of its parameters.
  locals_shift: Int,  // How far its locals are from where they were read.
  call_end: Size,     // Where the bytes end that a call of it takes.
}

pub type Placer {
  pub readonly variables: List<Variable> = [],
  pub readonly placements: List<Placement> = [],  // There's one for each routine so far.
  next_start: Size = 0,                           // Past all that the routine being read calls.
}

// Whether the frame has room for all of a routine's variables, or for all but its shared
// parameters.
pub type Fit = fits | fits_in_calls | too_large

pub fn Placer.new() -> Placer { Placer {} }

// Says that the routine being read calls this one.
pub fn Placer.add_call(edit self, callee: Size) {
  @next_start = max(@next_start, @placements[callee].call_end)
}

// Places the variables of the routine that was just read, and empties the list, unless they're too
// large.
pub fn Placer.add_routine(edit self, edit declared: List<Declared>) -> Fit {
  var next = replace(edit @next_start, 0)
  shared = declared.sum(one => if one.is_shared { one.layout.size } else { 0 })
  size = declared.last()?.as_read.end else 0
  call_end = Size.of(next + size - shared) else return :too_large
  fit: Fit = if Size.of(call_end + shared) is none { :fits_in_calls } else { :fits }
  parameters = Span.sized(@variables.size, declared.count(one => one.is_parameter))
  placement = Placement { parameters, locals_shift: next - shared, call_end }

  // If the routine can't be checked on its own, nothing uses its shared parameters' spans.
  var next_shared = if fit is :fits { call_end } else { 0 }
  for edit one in declared {
    @variables.push(Variable {
      name: replace(edit one.name, ""),
      routine: @placements.size,
      layout: one.layout,
      span: allot(edit if one.is_shared { next_shared } else { next }, one.layout.size),
      is_parameter: one.is_parameter,
      is_shared: one.is_shared,
      cleared: one.cleared,
    })
  }

  declared.clear()
  @placements.push(placement)
  fit
}

// A routine that neither calls nor is called has the frame to itself. This puts its variables in
// the order that they were read in, so that its statements needn't be rewritten.
pub fn Placer.use_order_as_read(edit self, routine: Size) {
  first = @placements[routine].parameters.start
  end = @placements.get(routine + 1)?.parameters.start else @variables.size
  var next: Size = 0
  for edit variable in @variables[first..end] {
    variable.span = allot(edit next, variable.span.size())
  }

  @placements[routine].locals_shift = 0
}

// Returns all the variables.
pub fn Placer.finish(take self) -> List<Variable> { take @variables }

fn allot(edit next: Size, size: Size) -> Span {
  span = Span.sized(next, size)
  next = span.end
  span
}
