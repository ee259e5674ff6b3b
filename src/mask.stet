// Sets of byte offsets, with one bit for each byte.
//
// The bits are packed into 64-bit words at the leaves of a tree. A stretch of equal words is one
// leaf, so a mask of a huge buffer is small. A mask never changes: a new one shares all that it can
// with those that it's made from, so it's cheap to keep one for every branch of a routine.
import ./span { Span }

const all_ones: u64 = 0xffff_ffff_ffff_ffff

// There are enough words for every offset that a Size can hold.
const word_count = 1 << 50

type WordIndex = Int where 0 <= it <= word_count

// A node stands for the words from some `low` up to some `high`, which its callers keep track of.
type Node = same(u64) | split(Frozen<Halves>)
data Halves { left: Node, right: Node }

pub type Mask { root: Node }

type Operation = union | intersection | difference

pub fn Mask.empty() -> Mask { Mask { root: :same(0) } }

pub fn Mask.full() -> Mask { Mask { root: :same(all_ones) } }

pub fn Mask.of(span: Span) -> Mask { Mask { root: span_node(span, 0, word_count) } }

pub fn Mask.is_empty(self) -> Bool { @root is :same(0) }

// These three don't look inside a part of one mask where the other is empty or full.
pub fn Mask.union(self, other: Mask) -> Mask { Mask { root: combine(:union, @root, other.root) } }

pub fn Mask.intersection(self, other: Mask) -> Mask {
  Mask { root: combine(:intersection, @root, other.root) }
}

pub fn Mask.difference(self, other: Mask) -> Mask {
  Mask { root: combine(:difference, @root, other.root) }
}

pub fn Mask.within(self, span: Span) -> Mask { @intersection(Mask.of(span)) }

pub fn Mask.overlaps(self, other: Mask) -> Bool { share_a_bit(@root, other.root) }

// Returns the part of the mask that's in `from`, moved so that it's in `to`.
pub fn Mask.moved(self, from: Span, to: Span) -> Mask {
  require from.size() == to.size()

  distance = from.start - to.start
  shift = Shift { words: distance.floor_div(64), bits: distance.floor_mod(64) }
  Mask { root: shifted_node(@root, shift, to, 0, word_count) }
}

// Returns the longest spans that the mask fills, in order.
pub fn Mask.runs(self) -> List<Span> {
  var runs = List<Span>()
  add_runs(edit runs, @root, 0, word_count)
  runs
}

// Where a node's words are divided. The tree leans, so that the low offsets that most routines use
// are near its root, and a mask needn't know how many bytes its routine has.
fn middle(low: WordIndex, high: WordIndex) -> WordIndex { min((low + high) / 2, 4 * low + 1) }

// Equal leaves are merged, so each set has just one tree. `is_empty` relies on that.
fn join(take left: Node, take right: Node) -> Node {
  if left is :same(a) and right is :same(b) and a == b { return left }
  :split(Frozen.of(Halves { left, right }))
}

fn word_at(node: Node, low: WordIndex, high: WordIndex, index: Int) -> u64 {
  match node {
    :same(word) => word
    :split(halves) => {
      mid = middle(low, high)
      if index < mid {
        word_at(halves.left, low, mid, index)
      } else {
        word_at(halves.right, mid, high, index)
      }
    }
  }
}

// Returns a word whose lowest `count` bits are set. The count may be out of a word's range.
fn low_bits(count: Int) -> u64 {
  if count <= 0 { 0 } else if count >= 64 { all_ones } else { (u64(1) << count) - 1 }
}

fn span_word(span: Span, index: WordIndex) -> u64 {
  low_bits(span.end - 64 * index) & ~low_bits(span.start - 64 * index)
}

fn span_node(span: Span, low: WordIndex, high: WordIndex) -> Node {
  if span.end <= 64 * low or 64 * high <= span.start { return :same(0) }
  if span.start <= 64 * low and 64 * high <= span.end { return :same(all_ones) }
  if high - low <= 1 { return :same(span_word(span, low)) }

  mid = middle(low, high)
  join(span_node(span, low, mid), span_node(span, mid, high))
}

fn Operation.apply(self, a: u64, b: u64) -> u64 {
  match self {
    :union => a | b
    :intersection => a & b
    :difference => a & ~b
  }
}

fn combine(operation: Operation, a: Node, b: Node) -> Node {
  match (a, b) {
    (:same(x), :same(y)) => :same(operation.apply(x, y))
    (:same(x), :split(halves)) => {
      (on_zeros, on_ones) = (operation.apply(x, 0), operation.apply(x, all_ones))
      if on_zeros == on_ones { return :same(on_zeros) }
      if on_zeros == 0 and on_ones == all_ones { return b }
      join(combine(operation, a, halves.left), combine(operation, a, halves.right))
    }
    (:split(halves), :same(y)) => {
      (on_zeros, on_ones) = (operation.apply(0, y), operation.apply(all_ones, y))
      if on_zeros == on_ones { return :same(on_zeros) }
      if on_zeros == 0 and on_ones == all_ones { return a }
      join(combine(operation, halves.left, b), combine(operation, halves.right, b))
    }
    (:split(x), :split(y)) =>
      join(combine(operation, x.left, y.left), combine(operation, x.right, y.right))
  }
}

fn share_a_bit(a: Node, b: Node) -> Bool {
  match (a, b) {
    (:same(x), :same(y)) => x & y != 0
    (:same(x), :split(halves)) =>
      x != 0 and (share_a_bit(a, halves.left) or share_a_bit(a, halves.right))
    (:split(halves), :same(y)) =>
      y != 0 and (share_a_bit(halves.left, b) or share_a_bit(halves.right, b))
    (:split(x), :split(y)) => share_a_bit(x.left, y.left) or share_a_bit(x.right, y.right)
  }
}

// How far above each bit of the result its source is.
data Shift { words: Int, bits: Int } where -word_count <= words <= word_count, 0 <= bits < 64

// Returns the 64 bits that start `bits` into a pair of words.
fn funnel(lower: u64, upper: u64, bits: Int) -> u64 {
  require 0 <= bits < 64

  if bits == 0 { lower } else { (lower >> bits) | (upper <<% (64 - bits)) }
}

// Whether the words from `first` to `last`, inclusive, all equal `word`.
fn is_all(node: Node, low: WordIndex, high: WordIndex, first: Int, last: Int, word: u64) -> Bool {
  match node {
    :same(found) => found == word
    :split(halves) => {
      mid = middle(low, high)
      (mid <= first or is_all(halves.left, low, mid, first, last, word))
        and (last < mid or is_all(halves.right, mid, high, first, last, word))
    }
  }
}

fn shifted_node(source: Node, shift: Shift, to: Span, low: WordIndex, high: WordIndex) -> Node {
  if to.end <= 64 * low or 64 * high <= to.start { return :same(0) }

  first = low + shift.words
  if high - low <= 1 {
    lower = word_at(source, 0, word_count, first)
    upper = word_at(source, 0, word_count, first + 1)
    return :same(funnel(lower, upper, shift.bits) & span_word(to, low))
  }

  if to.start <= 64 * low and 64 * high <= to.end {
    word = word_at(source, 0, word_count, first)
    if is_all(source, 0, word_count, first, high + shift.words, word) {
      return :same(funnel(word, word, shift.bits))
    }
  }

  mid = middle(low, high)
  join(shifted_node(source, shift, to, low, mid), shifted_node(source, shift, to, mid, high))
}

fn add_runs(edit runs: List<Span>, node: Node, low: WordIndex, high: WordIndex) {
  match node {
    :same(0) => {}
    :same(word) if word == all_ones => add_run(edit runs, Span { start: 64 * low, end: 64 * high })
    :same(word) => for index in low..high { add_word_runs(edit runs, word, 64 * index) }
    :split(halves) => {
      mid = middle(low, high)
      add_runs(edit runs, halves.left, low, mid)
      add_runs(edit runs, halves.right, mid, high)
    }
  }
}

fn add_word_runs(edit runs: List<Span>, word: u64, base: Size) {
  var rest = word
  while rest != 0 {
    start = rest.trailing_zeros()
    end = (~(rest | low_bits(start))).trailing_zeros()
    add_run(edit runs, Span { start: base + start, end: base + end })
    rest &= ~low_bits(end)
  }
}

fn add_run(edit runs: List<Span>, run: Span) {
  if runs.last() is some(last) and last.end == run.start {
    runs[runs.size - 1] = Span { start: last.start, end: run.end }
  } else {
    runs.push(run)
  }
}
