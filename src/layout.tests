fn members(scalars: [Scalar], max_alignment: Alignment = 8) -> List<Member> {
  List.filled_by(scalars.size, i => Member {
    name: "f{i}",
    layout: of_scalar(scalars[i], max_alignment),
  })
}

fn offsets(layout: Layout) -> List<Int> {
  match layout.kind {
    :struct(fields) | :union(fields) => fields.list.map(field => Int(field.span.start))
    :scalar(_) | :array(_) => []
  }
}

test "a struct's fields are aligned, and so is its end" {
  record = of_struct(members([:u8, :u64, :u16]), false)
  expect offsets(record) == [0, 8, 16] and record.size == 24 and record.alignment == 8
  expect padding(record, 0).runs() == [Span { start: 1, end: 8 }, Span { start: 18, end: 24 }]
}

test "a small target aligns less" {
  record = of_struct(members([:u8, :u64, :u16], 4), false)
  expect offsets(record) == [0, 4, 12] and record.size == 16
}

test "a packed struct has no padding of its own, but keeps that of its fields" {
  packed = of_struct(members([:u8, :u32]), true)
  expect offsets(packed) == [0, 1] and packed.size == 5 and packed.slack == :nothing

  inner = Member { name: "inner", layout: of_struct(members([:u8, :u16]), false) }
  outer = of_struct(members([:u8]) + [inner], true)
  expect padding(outer, 0).runs() == [Span { start: 2, end: 3 }]
}

test "a union holds its largest member, and is rounded up" {
  text = Member { name: "text", layout: of_array(of_scalar(:char, 8), 5) }
  uneven = of_union(members([:u32]) + [text], false)
  expect offsets(uneven) == [0, 0] and uneven.size == 8 and uneven.slack == :depends_on_member
  expect of_union(members([:u32]) + [text], true).size == 5
  expect of_union(members([:u32, :f32]), false).slack == :nothing
}

test "each item of an array has its padding" {
  count = each(1..40)
  array = of_array(of_struct(members([:u8, :u16, :u16]), false), count)
  expect padding(array, 5).runs() == List.filled_by(count, i => Span.sized(6 + 6 * i, 1))
}

test "a nested record's padding moves with the value that holds it" {
  inner = Member { name: "inner", layout: of_struct(members([:u8, :u16]), false) }
  outer = of_struct(members([:u8]) + [inner], false)
  expect padding(outer, 100).runs() == [Span.sized(101, 1), Span.sized(103, 1)]
}

test "a padded member doesn't fill a union, even if it's as large" {
  pair = Member { name: "pair", layout: of_struct(members([:u8, :u16]), false) }
  expect of_union([pair], false).slack == :depends_on_member
  expect of_union(members([:u32]) + [pair], false).slack == :depends_on_member
}

test "a type that's too large or too deep is refused" {
  huge = Member { name: "huge", layout: of_array(of_scalar(:u8, 8), 1 << 56) }
  expect of_array(huge.layout, 1 << 56) fails :too_large
  expect of_struct(members([:u8]) + [huge], false) fails :too_large

  var nested = of_scalar(:u8, 8)
  for _ in 0..max_nesting { nested = of_array(nested, 1) }
  expect of_array(nested, 1) fails :too_deep
}
