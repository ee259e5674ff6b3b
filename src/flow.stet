// A mask that's carried along the paths of a routine, forward or backward.
import ./mask { Mask }
import ./span { Span }

// `bytes` is the same as it was at the last fork, except in `touched`. That lets a join cost only
// as much as its arms did, however large the frame is.
pub type Flow { pub readonly bytes: Mask, pub readonly touched: Mask }

pub fn Flow.new() -> Flow { Flow { bytes: Mask.empty(), touched: Mask.empty() } }

// Returns the flow that enters one arm of a branch.
pub fn Flow.fork(self) -> Flow { Flow { bytes: @bytes, touched: Mask.empty() } }

pub fn Flow.add(edit self, added: Mask) {
  @bytes = @bytes.union(added)
  @touched = @touched.union(added)
}

pub fn Flow.remove(edit self, span: Span) {
  removed = Mask.of(span)
  @bytes = @bytes.difference(removed)
  @touched = @touched.union(removed)
}

// Keeps each byte that any of the arms has. They all have to be forks of this flow.
pub fn Flow.join(edit self, arms: [Flow]) {
  require not arms.is_empty()

  var touched_by_all = arms[0].touched, from_arms = Mask.empty(), touched = Mask.empty()
  for arm in arms {
    touched_by_all = touched_by_all.intersection(arm.touched)
    from_arms = from_arms.union(arm.bytes.intersection(arm.touched))
    touched = touched.union(arm.touched)
  }

  @bytes = @bytes.difference(touched_by_all).union(from_arms)
  @touched = @touched.union(touched)
}
