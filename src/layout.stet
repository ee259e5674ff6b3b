// The size and alignment of each type, and where each field is, by the usual rules of C.
import ./mask { FrameByte, Mask }
import ./span { Span }

// Code that walks a type is recursive, so this keeps it within the stack.
pub const max_nesting = 256

pub type Alignment = Int where it == 1 or it == 2 or it == 4 or it == 8, "must be 1, 2, 4 or 8"

pub table Scalar | size: Alignment | is_integer: Bool {
  bool           | 1               | false
  char           | 1               | true
  u8             | 1               | true
  i8             | 1               | true
  u16            | 2               | true
  i16            | 2               | true
  u32            | 4               | true
  i32            | 4               | true
  u64            | 8               | true
  i64            | 8               | true
  f32            | 4               | false
  f64            | 8               | false
}

pub type Layout = Frozen<Shape>

pub type Shape {
  pub readonly size: Size,
  pub readonly alignment: Alignment,
  nesting: Int,
  pub readonly slack: Slack,
  pub readonly kind: Kind,
}
  claim @size > 0
  claim if @slack is :nothing { is_filled(@kind, @size) }
  claim if @slack is not :depends_on_member { is_unambiguous(@kind, @size) }
  claim match @kind {
    :scalar(_) => true
    :array(item) => @size % item.size == 0
    :struct(fields) => are_apart(fields.list, @size)
    :union(_) => @slack is not :padding
  }

pub type Kind = scalar(Scalar) | array(Layout) | struct(Fields) | union(Fields)

// Which bytes may be unset in a value whose fields have all been assigned. A later case includes
// the earlier ones.
pub type Slack = nothing | padding | depends_on_member

pub data Member { name: Text, layout: Layout }
pub data Field { name: Text, layout: Layout, span: Span }
pub data Fields { list: List<Field>, index_of: Map<Text, Size> }

// Whether a byte is set in a value whose fields have all been assigned, whichever members were
// used.
pub spec fn is_always_set(kind: Kind, offset: Int) -> Bool {
  match kind {
    :scalar(_) => true
    :array(item) => is_always_set(item.kind, offset % item.size)
    :struct(fields) => any field in fields.list {
      field.span.has(offset) and is_always_set(field.layout.kind, offset - field.span.start)
    }
    :union(members) => every member in members.list {
      offset < member.layout.size and is_always_set(member.layout.kind, offset)
    }
  }
}

// Whether a byte is part of a number in some field or member, so that it could hold a value.
pub spec fn is_ever_set(kind: Kind, offset: Int) -> Bool {
  match kind {
    :scalar(_) => true
    :array(item) => is_ever_set(item.kind, offset % item.size)
    :struct(fields) => any field in fields.list {
      field.span.has(offset) and is_ever_set(field.layout.kind, offset - field.span.start)
    }
    :union(members) => any member in members.list {
      offset < member.layout.size and is_ever_set(member.layout.kind, offset)
    }
  }
}

spec fn is_filled(kind: Kind, size: Int) -> Bool {
  every offset in 0..size { is_always_set(kind, offset) }
}

spec fn is_unambiguous(kind: Kind, size: Int) -> Bool {
  every offset in 0..size { is_always_set(kind, offset) == is_ever_set(kind, offset) }
}

// Whether the fields are in order, each with room for its type, and all within `size` bytes.
spec fn are_apart(fields: [Field], size: Int) -> Bool {
  every j, field in fields {
    field.span.size() == field.layout.size
      and field.span.end <= size
      and every i in 0..j { fields[i].span.end <= field.span.start }
  }
}

pub table LayoutError | message: Str {
  too_large           | "this takes more than 2^56 bytes"
  too_deep            | "types are nested too deeply"
}

// `max_alignment` is the strictest alignment that the target asks of anything.
pub fn of_scalar(scalar: Scalar, max_alignment: Alignment) -> Layout {
  claim result.size == scalar.size and result.alignment == min(scalar.size, max_alignment)

  alignment = min(scalar.size, max_alignment)
  Frozen.of(Shape {
    size: scalar.size,
    alignment,
    nesting: 0,
    slack: :nothing,
    kind: :scalar(scalar),
  })
}

pub fn of_array(item: Layout, count: Size) -> Layout {
  require count > 0
  claim if succeeds {
    result.size == count * item.size and result.alignment == item.alignment
  }

  claim if succeeds { result.kind is :array(inner) and identical(inner, item) }

  size = Size.of(i128(item.size) * count) else fail LayoutError.too_large
  nesting = nesting_around([item])
  Frozen.of(Shape {
    size,
    alignment: item.alignment,
    nesting,
    slack: item.slack,
    kind: :array(item),
  })
}

pub fn of_bytes(size: Size) -> Layout {
  require size > 0

  Frozen.of(Shape {
    size,
    alignment: 1,
    nesting: 1,
    slack: :nothing,
    kind: :array(of_scalar(:u8, 1)),
  })
}

pub fn of_struct(members: [Member], is_packed: Bool) -> Layout {
  require not members.is_empty()

  // The fields are in order, and the end is padded so that the next struct would be aligned.
  claim if succeeds {
    result.kind is :struct(fields)
      and are_in_order(fields.list, members, is_packed)
      and is_first_aligned(result.size, fields.list[members.size - 1].span.end, result.alignment)
  }

  claim if succeeds { is_strictest(result.alignment, members, is_packed) }

  list = place_in_order(members, is_packed)
  alignment = record_alignment(members, is_packed)
  size = align_up(list.last()?.span.end else 0, alignment)

  // Fields that are apart, and whose sizes add up to the struct's, leave no gap.
  prove are_apart(list, size)
  prove list.map(field => field.layout.size) == members.map(member => member.layout.size)
  prove every offset in 0..size {
    members.sum(member => member.layout.size) < size or any field in list { field.span.has(offset) }
  } by {
    a_gap_leaves_room(list, size, offset)
  }

  slack: Slack = if members.any(member => member.layout.slack is :depends_on_member) {
    :depends_on_member
  } else if members.any(member => member.layout.slack is :padding) {
    :padding
  } else if members.sum(member => member.layout.size) < size {
    :padding
  } else {
    :nothing
  }

  nesting = nesting_around(members.map(member => member.layout))
  prove if slack is :nothing {
    every field in list { is_filled(field.layout.kind, field.layout.size) }
  }

  prove if slack is :nothing {
    every offset in 0..size {
      any field in list {
        field.span.has(offset) and is_always_set(field.layout.kind, offset - field.span.start)
      }
    }
  }

  Frozen.of(Shape { size, alignment, nesting, slack, kind: :struct(indexed(list)) })
}

pub fn of_union(members: [Member], is_packed: Bool) -> Layout {
  require not members.is_empty()

  // Each member is at the start, and the largest is padded so that the next union would be aligned.
  claim if succeeds {
    result.kind is :union(fields)
      and fields.list.size == members.size
      and every i, field in fields.list { field.is_for(members[i]) and field.span.start == 0 }
  }

  claim if succeeds {
    (every member in members { member.layout.size <= result.size }) and any member in members {
      is_first_aligned(result.size, member.layout.size, result.alignment)
    }
  }

  claim if succeeds { is_strictest(result.alignment, members, is_packed) }

  list = members.map(member => member.at(0))
  alignment = record_alignment(members, is_packed)
  size = align_up(members.map(member => member.layout.size).max() else 0, alignment)
  all_fill = members.all(member => member.layout.size == size and member.layout.slack is :nothing)
  slack: Slack = if all_fill { :nothing } else { :depends_on_member }
  nesting = nesting_around(members.map(member => member.layout))
  Frozen.of(Shape { size, alignment, nesting, slack, kind: :union(indexed(list)) })
}

fn Member.at(self, offset: Size) -> Field {
  end = Size.of(offset + @layout.size) else fail LayoutError.too_large
  Field { name: @name, layout: @layout, span: Span { start: offset, end } }
}

fn Member.alignment(self, is_packed: Bool) -> Alignment {
  if is_packed { 1 } else { @layout.alignment }
}

fn place_in_order(members: [Member], is_packed: Bool) -> List<Field> {
  claim if succeeds { are_in_order(result, members, is_packed) }
  claim if succeeds { are_apart(result, result.last()?.span.end else 0) }

  var fields = List<Field>(), end: Size = 0
  for member in members {
    field = member.at(align_up(end, member.alignment(is_packed)))
    end = field.span.end
    fields.push(field)
  }

  fields
}

proof fn a_gap_leaves_room(fields: [Field], size: Int, offset: Int) {
  require size >= 0, are_apart(fields, size)
  claim fields.sum(field => field.layout.size) <= size
  claim if 0 <= offset < size and not any field in fields { field.span.has(offset) } {
    fields.sum(field => field.layout.size) < size
  }

  if fields.last() is some(last) {
    a_gap_leaves_room(fields[..fields.size - 1], last.span.start, offset)
  }
}

spec fn Field.is_for(self, member: Member) -> Bool {
  @name == member.name and identical(@layout, member.layout) and @span.size() == member.layout.size
}

// Whether each field is at the first aligned offset after the one before.
spec fn are_in_order(fields: [Field], members: [Member], is_packed: Bool) -> Bool {
  fields.size == members.size and every i, field in fields {
    field.is_for(members[i])
      and is_first_aligned(
        field.span.start,
        if i == 0 { 0 } else { fields[i - 1].span.end },
        if is_packed { 1 } else { members[i].layout.alignment },
      )
  }
}

spec fn is_strictest(alignment: Int, members: [Member], is_packed: Bool) -> Bool {
  if is_packed { return alignment == 1 }
  (every member in members { member.layout.alignment <= alignment })
    and any member in members { member.layout.alignment == alignment }
}

spec fn is_first_aligned(offset: Int, from: Int, alignment: Alignment) -> Bool {
  offset % alignment == 0 and from <= offset < from + alignment
}

fn record_alignment(members: [Member], is_packed: Bool) -> Alignment {
  members.map(member => member.alignment(is_packed)).max() else 1
}

fn align_up(offset: Size, alignment: Alignment) -> Size { offset.round_up(alignment) }

fn nesting_around(parts: [Layout]) -> Int {
  deepest = parts.map(part => part.nesting).max() else 0
  if deepest >= max_nesting { fail LayoutError.too_deep }
  deepest + 1
}

fn indexed(take list: List<Field>) -> Fields {
  claim identical(result.list, list)

  var index_of = Map<Text, Size>()
  for index, field in list { index_of[field.name] = index }
  Fields { list, index_of }
}

// Returns the bytes that belong to no field, in a value that starts at `start`.
pub fn padding(layout: Layout, start: Size) -> Mask {
  require layout.slack is not :depends_on_member
  claim every byte: FrameByte {
    result.has(byte)
      == (start <= byte < start + layout.size and not is_always_set(layout.kind, byte - start))
  }

  if layout.slack is :nothing { return Mask.empty() }
  match layout.kind {
    :scalar(_) | :union(_) => Mask.empty()
    :struct(fields) => {
      var bytes = Mask.of(Span.sized(start, layout.size))
      for index, field in fields.list {
        invariant every byte: FrameByte {
          bytes.has(byte)
            == (start <= byte < start + layout.size and not any i in 0..index {
              fields.list[i].span.has(byte - start)
                and is_always_set(
                  fields.list[i].layout.kind,
                  byte - start - fields.list[i].span.start,
                )
            })
        }

        at = start + field.span.start
        bytes = bytes.difference(Mask.of(Span.sized(at, field.layout.size)))
        bytes = bytes.union(padding(field.layout, at))
      }

      bytes
    }
    :array(item) => {
      // Each pass doubles the items that are done.
      var bytes = padding(item, start), done = item.size
      while done < layout.size {
        // Whole items are done, so the next ones repeat them.
        invariant 0 < item.size <= done <= layout.size and done % item.size == 0
        invariant every byte: FrameByte {
          bytes.has(byte)
            == (start <= byte < start + done and not is_always_set(layout.kind, byte - start))
        }

        size = min(done, layout.size - done)
        bytes = bytes.union(bytes.moved(Span.sized(start, size), Span.sized(start + done, size)))
        proof doubling_keeps_whole_items(done, item.size)
        done += size
      }

      bytes
    }
  }
}

proof fn doubling_keeps_whole_items(done: Int, item_size: Int) {
  require item_size > 0, done >= 0, done % item_size == 0
  claim (done + done) % item_size == 0
}
