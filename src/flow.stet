// A mask that's carried along the paths of a routine, forward or backward.
import ./mask { FrameByte, Mask }
import ./span { Span }

// `bytes` is the same as it was at the last fork, except in `touched`. That lets a join cost only
// as much as its arms did, however large the frame is.
pub type Flow { pub readonly bytes: Mask, pub readonly touched: Mask }

// Whether this flow has touched all that an earlier one had, and every byte that has changed since.
pub spec fn Flow.follows(self, earlier: Flow) -> Bool {
  every byte: FrameByte {
    @touched.has(byte)
      or (not earlier.touched.has(byte) and @bytes.has(byte) == earlier.bytes.has(byte))
  }
}

pub proof fn Flow.follows_through(self, middle: Flow, first: Flow) {
  require @follows(middle), middle.follows(first)
  claim @follows(first)
}

pub fn Flow.new(take bytes: Mask = Mask.empty()) -> Flow { Flow { bytes, touched: Mask.empty() } }

// Returns the flow that enters one arm of a branch.
pub fn Flow.fork(self) -> Flow { Flow { bytes: @bytes, touched: Mask.empty() } }

// Goes on from where a fork of this flow has got to.
pub fn Flow.resume(edit self, take fork: Flow) {
  proved require fork.follows(@fork())
  claim identical(@bytes, fork.bytes) and @follows(old self)

  @touched = @touched.union(fork.touched)
  @bytes = fork.bytes
}

pub fn Flow.touch(edit self, more: Mask) {
  claim identical(@bytes, old @bytes) and @follows(old self)

  @touched = @touched.union(more)
}

pub fn Flow.add(edit self, added: Mask) {
  claim every byte: FrameByte {
    @bytes.has(byte) == ((old @bytes).has(byte) or added.has(byte))
  }

  claim @follows(old self)

  @bytes = @bytes.union(added)
  @touched = @touched.union(added)
}

pub fn Flow.remove(edit self, span: Span) {
  claim every byte: FrameByte {
    @bytes.has(byte) == ((old @bytes).has(byte) and not span.has(byte))
  }

  claim @follows(old self)

  @remove_all(Mask.of(span))
}

// Removes the bytes of a pattern that counts from the span's start, and returns those that it had.
pub fn Flow.remove_matching(edit self, span: Span, pattern: Mask) -> Mask {
  claim every byte: FrameByte {
    @bytes.has(byte)
      == ((old @bytes).has(byte) and not (span.has(byte) and pattern.has(byte - span.start)))
  }

  claim @follows(old self)

  removed = @bytes.matching(span, pattern)
  @remove_all(removed)
  removed
}

pub fn Flow.remove_all(edit self, removed: Mask) {
  claim every byte: FrameByte {
    @bytes.has(byte) == ((old @bytes).has(byte) and not removed.has(byte))
  }

  claim @follows(old self)

  @bytes = @bytes.difference(removed)
  @touched = @touched.union(removed)
}

// Keeps each byte that any of the arms has. They all have to be forks of this flow.
pub fn Flow.join(edit self, arms: [Flow]) {
  require not arms.is_empty()
  proved require every arm in arms { arm.follows(@fork()) }
  claim every byte: FrameByte {
    @bytes.has(byte) == any arm in arms { arm.bytes.has(byte) }
  }

  claim @follows(old self)

  var touched_by_all = arms[0].touched, from_arms = Mask.empty(), touched = Mask.empty()
  for at, arm in arms {
    invariant every byte: FrameByte {
      touched.has(byte) == any i in 0..at { arms[i].touched.has(byte) }
    }

    invariant every byte: FrameByte {
      touched_by_all.has(byte)
        == (arms[0].touched.has(byte) and every i in 0..at { arms[i].touched.has(byte) })
    }

    invariant every byte: FrameByte {
      from_arms.has(byte)
        == any i in 0..at { arms[i].bytes.has(byte) and arms[i].touched.has(byte) }
    }

    touched_by_all = touched_by_all.intersection(arm.touched)
    from_arms = from_arms.union(arm.bytes.intersection(arm.touched))
    touched = touched.union(arm.touched)
  }

  @bytes = @bytes.difference(touched_by_all).union(from_arms)
  @touched = @touched.union(touched)
}

// Returns what `join` would make of this flow.
pub fn Flow.joined(self, arms: [Flow]) -> Flow {
  require not arms.is_empty()
  proved require every arm in arms { arm.follows(@fork()) }
  claim every byte: FrameByte {
    result.bytes.has(byte) == any arm in arms { arm.bytes.has(byte) }
  }

  claim result.follows(self)

  var flow = copy self
  flow.join(arms)
  flow
}
