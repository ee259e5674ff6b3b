// The model's types. It makes them up and lays them out by itself, a byte at a time.
import random { Rng }

// This keeps the model quick, and still lets a variable cross the words of a mask.
const max_size = 100

pub table Number | size: Int | is_integer: Bool {
  bool           | 1         | false
  char           | 1         | true
  u8             | 1         | true
  i8             | 1         | true
  u16            | 2         | true
  i16            | 2         | true
  u32            | 4         | true
  i32            | 4         | true
  u64            | 8         | true
  i64            | 8         | true
  f32            | 4         | false
  f64            | 8         | false
}

// A value, or a field or an item of it at any depth. `number` is none for a record or an array.
pub data Part { selector: Text, offset: Int, size: Int, number: Number?, is_union: Bool = false }

pub data Type {
  name: Text,
  dimensions: Text = "",  // What follows a variable's name, such as `[2][3]`.
  alignment: Int,
  parts: List<Part>,      // The whole value comes first.
  is_filled: List<Bool>,  // Whether each byte is set once every field is, whichever member is used.
  has_loose_union: Bool,  // Whether it holds a union that some member doesn't fill.
}

pub fn Type.size(self) -> Int { @is_filled.size }

pub fn Type.declare(self, variable: Str) -> Text { "{@name} {variable}{@dimensions}" }

pub fn Type.part(self, selector: Str) -> Part {
  @parts.first_where(part => part.selector == selector) else panic("there's no part `{selector}`")
}

// Returns the unions' members that a selector names, from the outside in.
pub fn Type.members_in(self, selector: Str) -> List<Part> {
  @parts.filter(part => {
    (outer, some(field)) = part.selector.cut_last('.') else return false
    is_within(selector, part.selector) and not field.has('[') and @part(outer).is_union
  })
}

// Whether the first names the second, or a field or an item of it at any depth.
pub fn is_within(inner: Str, outer: Str) -> Bool {
  inner.strip_prefix(outer) is some(rest) and rest.get(0) is none | some('.' | '[')
}

// Whether these bytes are in the record with this selector, and in none of its fields.
pub fn Type.is_gap(self, selector: Str, start: Int, end: Int) -> Bool {
  record = @part(selector)
  fields = @parts.filter(part => part.selector.starts_with("{selector}."))
  record.offset <= start
    and end <= record.offset + record.size
    and fields.all(field => field.offset + field.size <= start or end <= field.offset)
}

fn Type.parts_at(self, selector: Str, offset: Int) -> List<Part> {
  @parts.map(part => Part {
    ..part,
    selector: selector + part.selector,
    offset: offset + part.offset,
  })
}

fn whole(size: Int, number: Number? = none) -> Part {
  Part { selector: "", offset: 0, size, number }
}

fn Type.repeated(self, count: Int) -> Type {
  var parts: List<Part> = [whole(count * @size())], is_filled = List<Bool>()
  for index in 0..count {
    parts.append(@parts_at("[{index}]", is_filled.size))
    is_filled.extend(@is_filled)
  }

  Type { ..self, dimensions: "[{count}]{@dimensions}", parts, is_filled }
}

type Form = struct | union

// `records` are the declarations, one for each line.
pub data Types { max_alignment: Int, records: List<Text> = [], all: List<Type> = [] }

// There are four fixed records, and four that are made up.
pub fn Types.new(edit rng: Rng, max_alignment: Int) -> Types {
  var types = Types { max_alignment }
  (byte, short) = (types.number(:u8), types.number(:u16))
  pair = types.add("Pair", :struct, [("tag", byte), ("value", short)])
  detail =
    types.add("Detail", :union, [("code", byte), ("load", types.number(:u32)), ("pair", pair)])
  _ = types.add("Status", :struct, [
    ("floor", byte),
    ("trips", types.number(:u64)),
    ("detail", detail),
    ("pairs", pair.repeated(2)),
    ("name", byte.repeated(3)),
  ])
  _ = types.add("Frame", :struct, [("size", short), ("body", byte.repeated(70))])

  for index in 0..4 {
    var fields = List<(Text, Type)>()
    for field in 0..rng.between(1, 4) { fields.push(("f{field}", types.pick(edit rng, 20))) }
    form: Form = if rng.below(3) == 0 { :union } else { :struct }
    _ = types.add("R{index}", form, fields, is_packed: rng.below(5) == 0)
  }

  types
}

// Returns a number, a record or an array of either.
pub fn Types.pick(self, edit rng: Rng, most_bytes: Int = max_size) -> Type {
  record = rng.choice(@all.filter(kind => kind.size() <= most_bytes))
  number = @number(Number.all[rng.below(Number.all.size)])
  var picked = if rng.below(2) == 0 { record else number } else { number }
  for _ in 0..2 {
    count = rng.between(1, 3)
    if rng.below(4) == 0 and count * picked.size() <= most_bytes { picked = picked.repeated(count) }
  }

  picked
}

pub fn Types.number(self, number: Number) -> Type {
  Type {
    name: number.name,
    alignment: min(number.size, @max_alignment),
    parts: [whole(number.size, number)],
    is_filled: List.filled(number.size, true),
    has_loose_union: false,
  }
}

fn Types.add(
  edit self,
  name: Str,
  form: Form,
  fields: [(Text, Type)],
  is_packed: Bool = false,
) -> Type {
  var is_filled = List<Bool>(), parts = List<Part>(), alignment = 1
  for (field, kind) in fields {
    field_alignment = if is_packed { 1 } else { kind.alignment }
    alignment = max(alignment, field_alignment)
    match form {
      :struct => {
        while is_filled.size % field_alignment != 0 { is_filled.push(false) }
        parts.append(kind.parts_at(".{field}", is_filled.size))
        is_filled.extend(kind.is_filled)
      }
      :union => {
        parts.append(kind.parts_at(".{field}", 0))
        is_filled = List.filled_by(max(is_filled.size, kind.size()), offset => {
          fields.all(((_, member)) => member.is_filled.get(offset) == true)
        })
      }
    }
  }

  while is_filled.size % alignment != 0 { is_filled.push(false) }
  has_loose_union =
    (form is :union and is_filled.has(false)) or fields.any(((_, kind)) => kind.has_loose_union)
  record = Type {
    name,
    alignment,
    parts: [Part { ..whole(is_filled.size), is_union: form is :union }] + parts,
    is_filled,
    has_loose_union,
  }

  members = fields.map(((field, kind)) => "{kind.declare(field)};").join(" ")
  @records.push("{if is_packed { "packed " } else { "" }}{form.name} {name} \{ {members} }")
  @all.push(record)
  record
}

test "the fixed records have the layouts that were worked out by hand" {
  var rng = random.new(0)
  types = Types.new(edit rng, 8)
  [pair, detail, status, frame, ..] = types.all else panic("four records are fixed")
  expect [pair, detail, status, frame].map(kind => kind.size()) == [4, 4, 32, 72]
  expect pair.is_filled == [true, false, true, true] and not pair.has_loose_union
  expect detail.has_loose_union and status.has_loose_union

  (selector, offset, size) = each(
    (".floor", 0, 1),
    (".trips", 8, 8),
    (".detail.code", 16, 1),
    (".detail.load", 16, 4),
    (".detail.pair.value", 18, 2),
    (".pairs[0].tag", 20, 1),
    (".pairs[1].value", 26, 2),
    (".name[2]", 30, 1),
  )
  expect status.parts.any(
    part => part.selector == selector and part.offset == offset and part.size == size
  )
}
