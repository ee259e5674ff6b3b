// Says what some bytes of a variable are: a field, padding or a union's tail.
import ./layout { Field, Layout }
import ./mask { FrameByte, Mask }
import ./program { Variable }
import ./span { Span, covers }

// The span counts from the start of the variable.
pub data Label { span: Span, text: Text }

// A name for the first `size` bytes of those that were asked about.
data Prefix { size: Size, text: Text }

spec fn is_labeled(labels: [Label], offset: Int) -> Bool {
  any label in labels { label.span.start <= offset < label.span.end }
}

// Returns words such as "byte 2" or "bytes 2-3".
pub fn byte_range(span: Span) -> Text {
  if span.size() == 1 { "byte {span.start}" } else { "bytes {span.start}-{span.end - 1}" }
}

// Names each of the bytes once, in order. They have to be in the variable, which begins at `start`
// in the frame, and in the unions' `members` that the source names.
pub fn labels(variable: Variable, start: Size, bytes: Mask, members: [Size] = []) -> List<Label> {
  claim every byte: FrameByte { is_labeled(result, byte - start) == bytes.has(byte) }

  var found = List<Label>()
  runs = bytes.runs()
  for done, run in runs {
    var rest = run.counted_from(start)
    while rest.size() > 0 {
      invariant every byte: FrameByte {
        is_labeled(found, byte - start)
          == (covers(runs[..done], byte) or run.start <= byte < rest.start + start)
      }

      Prefix { size, text } = name_in_members(members, variable.layout, variable.name, rest)
      found.push(Label { span: Span.sized(rest.start, size), text })
      rest = Span { start: rest.start + size, end: rest.end }
    }
  }

  found
}

// Goes down to the last of the members, and names the bytes from there.
fn name_in_members(members: [Size], shape: Layout, path: Str, span: Span) -> Prefix {
  if members.is_empty() { return name_prefix(shape, path, span) }

  if shape.kind is :array(item) {
    index = span.start / item.size
    return name_in_members(members, item, "{path}[{index}]", span.counted_from(index * item.size))
  }

  (:struct(fields) | :union(fields)) = shape.kind else panic("a number has no members")
  (index, rest) = if shape.kind is :union(_) {
    (members[0], members[1..])
  } else {
    (field_at_or_before(fields.list, span.start), members)
  }

  field = fields.list[index]
  name_in_members(rest, field.layout, "{path}.{field.name}", span.counted_from(field.span.start))
}

// `path` is what the source calls the value, and `span` is a part of it that isn't empty.
fn name_prefix(shape: Layout, path: Str, span: Span) -> Prefix {
  is_whole = span.size() == shape.size
  match shape.kind {
    :scalar(_) => Prefix { size: span.size(), text: if is_whole { path } else { "part of {path}" } }
    _ if is_whole => Prefix { size: span.size(), text: "all of {path}" }
    :array(item) => name_in_array(item, path, span)
    :struct(fields) => name_in_struct(fields.list, shape.size, path, span)
    :union(fields) => name_in_union(fields.list, shape.size, path, span)
  }
}

fn name_in_array(item: Layout, path: Str, span: Span) -> Prefix {
  index = span.start / item.size
  count = span.size() / item.size
  if span.start % item.size == 0 and count > 1 {
    return Prefix {
      size: count * item.size,
      text: "{path}[{index}] to {path}[{index + count - 1}]",
    }
  }

  name_prefix(item, "{path}[{index}]", part_in(span, Span.sized(index * item.size, item.size)))
}

fn name_in_struct(fields: [Field], size: Size, path: Str, span: Span) -> Prefix {
  index = field_at_or_before(fields, span.start)
  field = fields[index]
  if field.span.has(span.start) { return name_in_field(field, path, span) }

  next_start = fields.get(index + 1)?.span.start else size
  Prefix { size: min(span.end, next_start) - span.start, text: "padding after {path}.{field.name}" }
}

// A union's byte has a name in each member. Where the source names none, this picks the likeliest
// reason for it to be unset.
fn name_in_union(members: [Field], size: Size, path: Str, span: Span) -> Prefix {
  if span.end == size
      and members.first_where(member => member.span.end == span.start) is some(short) {
    return Prefix { size: span.size(), text: "union tail after {path}.{short.name}" }
  }

  holder = members.first_where(member => is_padding(member.layout, span.start))
    else members.first_where(member => member.span.has(span.start))
  match holder {
    some(member) => name_in_field(member, path, span)
    none => Prefix { size: span.size(), text: "padding at the end of {path}" }
  }
}

fn name_in_field(field: Field, path: Str, span: Span) -> Prefix {
  name_prefix(field.layout, "{path}.{field.name}", part_in(span, field.span))
}

// Whether the offset is in a struct's padding, and not inside a union.
fn is_padding(shape: Layout, offset: Size) -> Bool {
  if offset >= shape.size { return false }
  match shape.kind {
    :scalar(_) | :union(_) => false
    :array(item) => is_padding(item, offset % item.size)
    :struct(fields) => {
      field = fields.list[field_at_or_before(fields.list, offset)]
      not field.span.has(offset) or is_padding(field.layout, offset - field.span.start)
    }
  }
}

fn field_at_or_before(fields: [Field], offset: Size) -> Size {
  fields.partition_point(field => field.span.start <= offset) - 1
}

// Cuts `span` off at the end of `outer`, where it starts, and counts it from the start of `outer`.
fn part_in(span: Span, outer: Span) -> Span {
  Span { start: span.start, end: min(span.end, outer.end) }.counted_from(outer.start)
}
