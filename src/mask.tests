const model_size = 1500

type Offset = Int where 0 <= it <= 750

type Step =
  | add(Offset, Offset)
  | remove(Offset, Offset)
  | add_stripes(Offset, u8)
  | paste(Offset, Offset, Offset)

fn plain_runs(bytes: [Bool]) -> List<Span> {
  var runs = List<Span>(), start = 0
  for at, is_in in bytes {
    if not is_in { start = at + 1 }
    if is_in and bytes.get(at + 1) != true { runs.push(Span { start, end: at + 1 }) }
  }

  runs
}

test "a mask agrees with a list of Bools" (steps: List<Step>) {
  var mask = Mask.empty(), model = List.filled(model_size, false)
  for step in steps {
    match step {
      :add(start, size) => {
        mask = mask.union(Mask.of(Span.sized(start, size)))
        model[start..start + size].fill(true)
      }
      :remove(start, size) => {
        mask = mask.difference(Mask.of(Span.sized(start, size)))
        model[start..start + size].fill(false)
      }
      // Stripes make stretches of equal words that are neither empty nor full.
      :add_stripes(start, period) => for at in start..start + 500 by 2 + Int(period) % 16 {
        mask = mask.union(Mask.of(Span.sized(at, 1)))
        model[at] = true
      }
      :paste(from, to, size) => {
        target = Span.sized(to, size)
        mask = mask.difference(Mask.of(target)).union(mask.moved(Span.sized(from, size), target))
        source = copy model[from..from + size]
        model[to..to + size].copy_from(source)
      }
    }

    expect mask.runs() == plain_runs(model)
    expect mask.is_empty() == not model.has(true)
    expect mask.overlaps(Mask.of(Span.sized(600, 200))) == model[600..800].has(true)
    expect mask.within(Span.sized(0, 700)).runs() == plain_runs(model[..700])
    for start in [0, 64, 333] {
      matches = List.filled_by(start + 900, at => at >= start and model[at] and model[at - start])
      expect mask.matching(Span.sized(start, 900), mask).runs() == plain_runs(matches)
    }
  }
}

test "a huge span is as cheap as a small one" {
  whole = Span { start: 3, end: 1 << 55 }
  holed = Mask.of(whole).difference(Mask.of(Span.sized(1 << 40, 1)))
  expect holed.moved(whole, Span.sized(10, whole.size())).runs()
    == [Span { start: 10, end: (1 << 40) + 7 }, Span { start: (1 << 40) + 8, end: (1 << 55) + 7 }]
}

test "the last offset fits" {
  last = Span { start: (1 << 56) - 1, end: 1 << 56 }
  expect Mask.of(Span.sized(0, 1)).moved(Span.sized(0, 1), last).runs() == [last]
}

test "a stretch of equal words is combined with a part that's divided" {
  var stripes = Mask.empty()
  for at in 0..640 by 2 { stripes = stripes.union(Mask.of(Span.sized(at, 1))) }
  short = Mask.of(Span.sized(200, 3))
  expect short.difference(stripes).runs() == [Span.sized(201, 1)]
  expect short.intersection(stripes).runs() == [Span.sized(200, 1), Span.sized(202, 1)]
  expect short.difference(stripes).intersection(stripes).is_empty()
}
