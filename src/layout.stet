// The size and alignment of each type, and where each field is, by the usual rules of C.
import ./mask { Mask }
import ./span { Span }

// Code that walks a type is recursive, so this keeps it within the stack.
pub const max_nesting = 256

pub type Alignment = Int where it == 1 or it == 2 or it == 4 or it == 8, "must be 1, 2, 4 or 8"

pub table Scalar | size: Alignment | is_integer: Bool {
  bool           | 1               | false
  char           | 1               | true
  u8             | 1               | true
  i8             | 1               | true
  u16            | 2               | true
  i16            | 2               | true
  u32            | 4               | true
  i32            | 4               | true
  u64            | 8               | true
  i64            | 8               | true
  f32            | 4               | false
  f64            | 8               | false
}

pub type Layout = Frozen<Shape>

pub data Shape { size: Size, alignment: Alignment, nesting: Int, slack: Slack, kind: Kind }

pub type Kind = scalar(Scalar) | array(Layout) | struct(Fields) | union(Fields)

// Which bytes may be unset in a value whose fields have all been assigned. A later case includes
// the earlier ones.
pub type Slack = nothing | padding | depends_on_member

pub data Member { name: Text, layout: Layout }
pub data Field { name: Text, layout: Layout, span: Span }
pub data Fields { list: List<Field>, index_of: Map<Text, Size> }

pub table LayoutError | message: Str {
  too_large           | "this takes more than 2^56 bytes"
  too_deep            | "types are nested too deeply"
}

// `max_alignment` is the strictest alignment that the target asks of anything.
pub fn of_scalar(scalar: Scalar, max_alignment: Alignment) -> Layout {
  alignment = min(scalar.size, max_alignment)
  Frozen.of(Shape {
    size: scalar.size,
    alignment,
    nesting: 0,
    slack: :nothing,
    kind: :scalar(scalar),
  })
}

pub fn of_array(item: Layout, count: Size) -> Layout {
  size = Size.of(i128(item.size) * count) else fail LayoutError.too_large
  nesting = nesting_around([item])
  Frozen.of(Shape {
    size,
    alignment: item.alignment,
    nesting,
    slack: item.slack,
    kind: :array(item),
  })
}

pub fn of_bytes(size: Size) -> Layout {
  Frozen.of(Shape {
    size,
    alignment: 1,
    nesting: 1,
    slack: :nothing,
    kind: :array(of_scalar(:u8, 1)),
  })
}

pub fn of_struct(members: [Member], is_packed: Bool) -> Layout {
  list = place_in_order(members, is_packed)
  alignment = record_alignment(members, is_packed)
  size = align_up(list.last()?.span.end else 0, alignment)
  slack: Slack = if members.any(member => member.layout.slack is :depends_on_member) {
    :depends_on_member
  } else if members.any(member => member.layout.slack is :padding) {
    :padding
  } else if members.sum(member => member.layout.size) < size {
    :padding
  } else {
    :nothing
  }

  nesting = nesting_around(members.map(member => member.layout))
  Frozen.of(Shape { size, alignment, nesting, slack, kind: :struct(indexed(list)) })
}

pub fn of_union(members: [Member], is_packed: Bool) -> Layout {
  list = members.map(member => member.at(0))
  alignment = record_alignment(members, is_packed)
  size = align_up(members.map(member => member.layout.size).max() else 0, alignment)
  is_filled = members.all(member => member.layout.size == size and member.layout.slack is :nothing)
  slack: Slack = if is_filled { :nothing } else { :depends_on_member }
  nesting = nesting_around(members.map(member => member.layout))
  Frozen.of(Shape { size, alignment, nesting, slack, kind: :union(indexed(list)) })
}

fn Member.at(self, offset: Size) -> Field {
  end = Size.of(offset + @layout.size) else fail LayoutError.too_large
  Field { name: @name, layout: @layout, span: Span { start: offset, end } }
}

fn Member.alignment(self, is_packed: Bool) -> Alignment {
  if is_packed { 1 } else { @layout.alignment }
}

fn place_in_order(members: [Member], is_packed: Bool) -> List<Field> {
  // Each field is at the first aligned offset after the one before, and has its type's size.
  claim if succeeds {
    result.size == members.size and every i in 0..members.size {
      is_first_aligned(
        result[i].span.start,
        if i == 0 { 0 } else { result[i - 1].span.end },
        if is_packed { 1 } else { members[i].layout.alignment },
      ) and result[i].span.size() == members[i].layout.size
    }
  }

  var fields = List<Field>(), end: Size = 0
  for member in members {
    field = member.at(align_up(end, member.alignment(is_packed)))
    end = field.span.end
    fields.push(field)
  }

  fields
}

spec fn is_first_aligned(offset: Int, from: Int, alignment: Alignment) -> Bool {
  offset % alignment == 0 and from <= offset < from + alignment
}

fn record_alignment(members: [Member], is_packed: Bool) -> Alignment {
  members.map(member => member.alignment(is_packed)).max() else 1
}

fn align_up(offset: Size, alignment: Alignment) -> Size { offset.round_up(alignment) }

fn nesting_around(parts: [Layout]) -> Int {
  deepest = parts.map(part => part.nesting).max() else 0
  if deepest >= max_nesting { fail LayoutError.too_deep }
  deepest + 1
}

fn indexed(take list: List<Field>) -> Fields {
  var index_of = Map<Text, Size>()
  for index, field in list { index_of[field.name] = index }
  Fields { list, index_of }
}

pub fn Fields.named(self, name: Str) -> read Field? { @list[try @index_of.get(name)] }

// Returns the bytes that belong to no field, in a value that starts at `start`.
pub fn padding(layout: Layout, start: Size) -> Mask {
  require layout.slack is not :depends_on_member

  if layout.slack is :nothing { return Mask.empty() }
  match layout.kind {
    :scalar(_) | :union(_) => Mask.empty()
    :struct(fields) => {
      var bytes = Mask.of(Span.sized(start, layout.size))
      for field in fields.list {
        at = start + field.span.start
        bytes = bytes.difference(Mask.of(Span.sized(at, field.layout.size)))
        bytes = bytes.union(padding(field.layout, at))
      }

      bytes
    }
    :array(item) => {
      // Each pass doubles the items that are done.
      var bytes = padding(item, start), done = item.size
      while done < layout.size {
        size = min(done, layout.size - done)
        bytes = bytes.union(bytes.moved(Span.sized(start, size), Span.sized(start + done, size)))
        done += size
      }

      bytes
    }
  }
}
