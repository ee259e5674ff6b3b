// Sets of byte offsets, with one bit for each byte.
//
// The bits are packed into 64-bit words at the leaves of a tree. A stretch of equal words is one
// leaf, so a mask of a huge buffer is small. A mask never changes: a new one shares all that it can
// with those that it's made from, so it's cheap to keep one for every branch of a routine.
import ./span { Span, covers }

const all_ones: u64 = 0xffff_ffff_ffff_ffff

// There are enough words for every offset that a Size can hold.
const word_count = 1 << 50

pub type FrameByte = Int where 0 <= it < 64 * word_count
type WordIndex = Int where 0 <= it <= word_count

// A node stands for the words from some `low` up to some `high`, which its callers keep track of.
type Node = same(u64) | split(Frozen<Halves>)
data Halves { left: Node, right: Node }

pub type Mask { root: Node }
  claim is_tidy(@root, 0, word_count)

type Operation = union | intersection | difference

// What a mask means. Each operation's claim is in terms of this.
pub spec fn Mask.has(self, byte: Int) -> Bool {
  has_bit(word_of(@root, 0, word_count, byte / 64), byte % 64)
}

pub spec fn Mask.has_any(self, span: Span) -> Bool {
  any byte in span.start..span.end { @has(byte) }
}

pub fn Mask.empty() -> Mask {
  claim every byte: FrameByte { not result.has(byte) }

  Mask { root: :same(0) }
}

pub fn Mask.full() -> Mask { Mask { root: :same(all_ones) } }

pub fn Mask.of(span: Span) -> Mask {
  claim every byte: FrameByte { result.has(byte) == span.has(byte) }

  Mask { root: span_node(span, 0, word_count) }
}

// Returns the spans' bytes, counted from `origin`.
pub fn Mask.pattern_of(spans: [Span], origin: Size) -> Mask {
  claim every offset: FrameByte { result.has(offset) == covers(spans, origin + offset) }

  var pattern = Mask.empty()
  for span in spans { pattern = pattern.union(Mask.of(span.counted_from(origin))) }
  pattern
}

pub fn Mask.is_empty(self) -> Bool {
  claim result == every byte: FrameByte { not @has(byte) }

  proof if @root is not :same(0) { first_byte_is_in(@root, 0, word_count) }
  @root is :same(0)
}

// These three don't look inside a part of one mask where the other is empty or full.
pub fn Mask.union(self, other: Mask) -> Mask {
  claim every byte: FrameByte { result.has(byte) == (@has(byte) or other.has(byte)) }

  Mask { root: combine(:union, @root, other.root) }
}

pub fn Mask.intersection(self, other: Mask) -> Mask {
  claim every byte: FrameByte { result.has(byte) == (@has(byte) and other.has(byte)) }

  Mask { root: combine(:intersection, @root, other.root) }
}

pub fn Mask.difference(self, other: Mask) -> Mask {
  claim every byte: FrameByte { result.has(byte) == (@has(byte) and not other.has(byte)) }

  Mask { root: combine(:difference, @root, other.root) }
}

pub fn Mask.within(self, span: Span) -> Mask {
  claim every byte: FrameByte { result.has(byte) == (@has(byte) and span.has(byte)) }

  @intersection(Mask.of(span))
}

pub fn Mask.overlaps(self, other: Mask) -> Bool {
  claim if not result {
    every byte: FrameByte { not (@has(byte) and other.has(byte)) }
  }

  share_a_bit(@root, other.root)
}

// Returns the part of the mask that's in `from`, moved so that it's in `to`.
pub fn Mask.moved(self, from: Span, to: Span) -> Mask {
  require from.size() == to.size()
  claim every byte: FrameByte {
    result.has(byte) == (to.has(byte) and @has(byte - to.start + from.start))
  }

  Mask { root: shifted_node(@root, Shift.new(from, to), to, 0, word_count) }
}

// Returns the bytes in `span` that the pattern has too, if it counts from the span's start. This
// doesn't look inside a part of either where the other is empty.
pub fn Mask.matching(self, span: Span, pattern: Mask) -> Mask {
  claim every byte: FrameByte {
    result.has(byte) == (@has(byte) and span.has(byte) and pattern.has(byte - span.start))
  }

  shift = Shift.new(Span.sized(0, span.size()), span)
  Mask { root: matching_node(@root, pattern.root, shift, span, 0, word_count) }
}

// Returns the longest spans that the mask fills, in order.
pub fn Mask.runs(self) -> List<Span> {
  claim every byte: FrameByte { covers(result, byte) == @has(byte) }
  claim none_is_empty(result)

  var runs = List<Span>()
  add_runs(edit runs, @root, 0, word_count)
  runs
}

// Where a node's words are divided. The tree leans, so that the low offsets that most routines use
// are near its root, and a mask needn't know how many bytes its routine has.
fn middle(low: WordIndex, high: WordIndex) -> WordIndex { min((low + high) / 2, 4 * low + 1) }

// No word is divided, and equal leaves are merged. `is_empty` relies on that.
spec fn is_tidy(node: Node, low: WordIndex, high: WordIndex) -> Bool {
  :split(halves) = node else return true
  mid = middle(low, high)
  high - low > 1
    and not (halves.left is :same(a) and halves.right is :same(b) and a == b)
    and is_tidy(halves.left, low, mid)
    and is_tidy(halves.right, mid, high)
}

spec fn first_byte(node: Node, low: WordIndex, high: WordIndex) -> Int {
  mid = middle(low, high)
  match node {
    :same(word) => 64 * low + word.trailing_zeros()
    :split(halves) if halves.left is :same(0) => first_byte(halves.right, mid, high)
    :split(halves) => first_byte(halves.left, low, mid)
  }
}

proof fn first_byte_is_in(node: Node, low: WordIndex, high: WordIndex) {
  require low < high, is_tidy(node, low, high), node is not :same(0)

  byte = first_byte(node, low, high)
  claim 64 * low <= byte < 64 * high and has_bit(word_of(node, low, high, byte / 64), byte % 64)

  if node is :split(halves) {
    mid = middle(low, high)
    if halves.left is :same(0) {
      first_byte_is_in(halves.right, mid, high)
    } else {
      first_byte_is_in(halves.left, low, mid)
    }
  }
}

fn join(take left: Node, take right: Node) -> Node {
  if left is :same(a) and right is :same(b) and a == b { return left }
  :split(Frozen.of(Halves { left, right }))
}

spec fn word_of(node: Node, low: WordIndex, high: WordIndex, index: Int) -> u64 {
  mid = middle(low, high)
  match node {
    :same(word) => word
    :split(halves) if index < mid => word_of(halves.left, low, mid, index)
    :split(halves) => word_of(halves.right, mid, high, index)
  }
}

fn word_at(node: Node, low: WordIndex, high: WordIndex, index: Int) -> u64 {
  claim result == word_of(node, low, high, index)

  match node {
    :same(word) => word
    :split(halves) => {
      mid = middle(low, high)
      if index < mid {
        word_at(halves.left, low, mid, index)
      } else {
        word_at(halves.right, mid, high, index)
      }
    }
  }
}

// Returns a word whose lowest `count` bits are set. The count may be out of a word's range.
fn low_bits(count: Int) -> u64 {
  if count <= 0 { 0 } else if count >= 64 { all_ones } else { (u64(1) << count) - 1 }
}

fn span_word(span: Span, index: WordIndex) -> u64 {
  low_bits(span.end - 64 * index) & ~low_bits(span.start - 64 * index)
}

fn span_node(span: Span, low: WordIndex, high: WordIndex) -> Node {
  claim every index in low..high { word_of(result, low, high, index) == span_word(span, index) }
  claim is_tidy(result, low, high)

  if span.end <= 64 * low or 64 * high <= span.start { return :same(0) }
  if span.start <= 64 * low and 64 * high <= span.end { return :same(all_ones) }
  if high - low <= 1 { return :same(span_word(span, low)) }

  mid = middle(low, high)
  join(span_node(span, low, mid), span_node(span, mid, high))
}

fn Operation.apply(self, a: u64, b: u64) -> u64 {
  match self {
    :union => a | b
    :intersection => a & b
    :difference => a & ~b
  }
}

fn combine(operation: Operation, a: Node, b: Node) -> Node {
  claim every low: WordIndex {
    every high: WordIndex {
      every index: Int {
        word_of(result, low, high, index)
          == operation.apply(word_of(a, low, high, index), word_of(b, low, high, index))
      }
    }
  }

  claim every low: WordIndex {
    every high: WordIndex {
      if is_tidy(a, low, high) and is_tidy(b, low, high) { is_tidy(result, low, high) }
    }
  }

  prove every word: u64 { word & ~all_ones == 0 and word & ~u64(0) == word } by bits
  match (operation, a, b) {
    (_, :same(x), :same(y)) => :same(operation.apply(x, y))
    (:union, :same(0), _) | (:intersection, _, :same(0)) => b
    (:union | :difference, _, :same(0)) | (:intersection | :difference, :same(0), _) => a
    (:union, _, :same(word)) | (:intersection, :same(word), _) if word == all_ones => b
    (:union, :same(word), _) | (:intersection, _, :same(word)) if word == all_ones => a
    (:difference, _, :same(word)) if word == all_ones => :same(0)
    (_, :same(_), :split(y)) => join(combine(operation, a, y.left), combine(operation, a, y.right))
    (_, :split(x), :same(_)) => join(combine(operation, x.left, b), combine(operation, x.right, b))
    (_, :split(x), :split(y)) =>
      join(combine(operation, x.left, y.left), combine(operation, x.right, y.right))
  }
}

fn share_a_bit(a: Node, b: Node) -> Bool {
  claim if not result {
    every low: WordIndex {
      every high: WordIndex {
        every index: Int {
          word_of(a, low, high, index) & word_of(b, low, high, index) == 0
        }
      }
    }
  }

  match (a, b) {
    (:same(x), :same(y)) => x & y != 0
    (:same(x), :split(halves)) =>
      x != 0 and (share_a_bit(a, halves.left) or share_a_bit(a, halves.right))
    (:split(halves), :same(y)) =>
      y != 0 and (share_a_bit(halves.left, b) or share_a_bit(halves.right, b))
    (:split(x), :split(y)) => share_a_bit(x.left, y.left) or share_a_bit(x.right, y.right)
  }
}

// How far above each bit of the result its source is.
data Shift { words: Int, bits: Int } where -word_count <= words <= word_count, 0 <= bits < 64

fn Shift.new(from: Span, to: Span) -> Shift {
  distance = from.start - to.start
  Shift { words: distance.floor_div(64), bits: distance.floor_mod(64) }
}

// Returns the 64 bits that start `bits` into a pair of words.
fn funnel(lower: u64, upper: u64, bits: Int) -> u64 {
  require 0 <= bits < 64

  if bits == 0 { lower } else { (lower >> bits) | (upper <<% (64 - bits)) }
}

// Whether the words from `first` to `last`, inclusive, all equal `word`.
fn is_all(node: Node, low: WordIndex, high: WordIndex, first: Int, last: Int, word: u64) -> Bool {
  claim if result {
    every index in first..=last { word_of(node, low, high, index) == word }
  }

  match node {
    :same(found) => found == word
    :split(halves) => {
      mid = middle(low, high)
      (mid <= first or is_all(halves.left, low, mid, first, last, word))
        and (last < mid or is_all(halves.right, mid, high, first, last, word))
    }
  }
}

spec fn shifted_word(source: Node, shift: Shift, index: Int) -> u64 {
  first = index + shift.words
  funnel(
    word_of(source, 0, word_count, first),
    word_of(source, 0, word_count, first + 1),
    shift.bits,
  )
}

fn shifted_node(source: Node, shift: Shift, to: Span, low: WordIndex, high: WordIndex) -> Node {
  claim every index in low..high {
    word_of(result, low, high, index) == shifted_word(source, shift, index) & span_word(to, index)
  }

  claim is_tidy(result, low, high)

  if to.end <= 64 * low or 64 * high <= to.start { return :same(0) }

  first = low + shift.words
  if high - low <= 1 {
    lower = word_at(source, 0, word_count, first)
    upper = word_at(source, 0, word_count, first + 1)
    return :same(funnel(lower, upper, shift.bits) & span_word(to, low))
  }

  if to.start <= 64 * low and 64 * high <= to.end {
    word = word_at(source, 0, word_count, first)
    if is_all(source, 0, word_count, first, high + shift.words, word) {
      return :same(funnel(word, word, shift.bits))
    }
  }

  mid = middle(low, high)
  join(shifted_node(source, shift, to, low, mid), shifted_node(source, shift, to, mid, high))
}

fn matching_node(
  node: Node,
  source: Node,
  shift: Shift,
  to: Span,
  low: WordIndex,
  high: WordIndex,
) -> Node {
  proved require is_tidy(node, low, high)
  claim every index in low..high {
    word_of(result, low, high, index)
      == word_of(node, low, high, index)
        & (shifted_word(source, shift, index) & span_word(to, index))
  }

  claim is_tidy(result, low, high)

  if node is :same(0) or to.end <= 64 * low or 64 * high <= to.start { return :same(0) }

  :split(halves) =
    node else return combine(:intersection, node, shifted_node(source, shift, to, low, high))
  is_inside = to.start <= 64 * low and 64 * high <= to.end
  if is_inside and is_all(source, 0, word_count, low + shift.words, high + shift.words, 0) {
    return :same(0)
  }

  mid = middle(low, high)
  join(
    matching_node(halves.left, source, shift, to, low, mid),
    matching_node(halves.right, source, shift, to, mid, high),
  )
}

spec fn none_is_empty(runs: [Span]) -> Bool {
  every run in runs { run.size() > 0 }
}

fn add_runs(edit runs: List<Span>, node: Node, low: WordIndex, high: WordIndex) {
  require low < high
  claim if none_is_empty(old runs) { none_is_empty(runs) }
  claim every byte: FrameByte {
    covers(runs, byte)
      == (covers(old runs, byte)
        or (low <= byte / 64 < high and has_bit(word_of(node, low, high, byte / 64), byte % 64)))
  }

  match node {
    :same(0) => {}
    :same(word) if word == all_ones => add_run(edit runs, Span { start: 64 * low, end: 64 * high })
    :same(word) => for index in low..high { add_word_runs(edit runs, word, 64 * index) }
    :split(halves) => {
      mid = middle(low, high)
      add_runs(edit runs, halves.left, low, mid)
      add_runs(edit runs, halves.right, mid, high)
    }
  }
}

fn add_word_runs(edit runs: List<Span>, word: u64, base: Size) {
  claim if none_is_empty(old runs) { none_is_empty(runs) }
  claim every byte: FrameByte {
    covers(runs, byte) == (covers(old runs, byte) or has_bit(word, byte - base))
  }

  var rest = word
  while rest != 0 {
    invariant every byte: FrameByte {
      (covers(runs, byte) or has_bit(rest, byte - base))
        == (covers(old runs, byte) or has_bit(word, byte - base))
    }

    start = rest.trailing_zeros()
    end = (~(rest | low_bits(start))).trailing_zeros()
    add_run(edit runs, Span { start: base + start, end: base + end })
    rest &= ~low_bits(end)
  }
}

fn add_run(edit runs: List<Span>, run: Span) {
  require run.size() > 0
  claim if none_is_empty(old runs) { none_is_empty(runs) }
  claim every byte: FrameByte {
    covers(runs, byte) == (covers(old runs, byte) or run.has(byte))
  }

  if runs.last() is some(last) and last.end == run.start {
    runs[runs.size - 1] = Span { start: last.start, end: run.end }
  } else {
    runs.push(run)
  }
}
