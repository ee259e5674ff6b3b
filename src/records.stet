// Reads declarations of records, and keeps the types that are known so far.
import ./layout { Alignment, Layout, Member, Scalar }
import ./tokens { Name, Tokens }

pub type Types { by_name: Map<Text, Layout> }

// A field, a parameter or a variable, such as `u8 name[12]`.
pub data Declaration { name: Name, layout: Layout }

pub fn Types.new(max_alignment: Alignment) -> Types {
  var by_name = Map<Text, Layout>()
  for scalar in Scalar.all {
    by_name[scalar.name] = layout.of_scalar(scalar, max_alignment)
  }

  Types { by_name }
}

pub fn Types.named(self, name: Str) -> read Layout? { @by_name.get(name) }

// Reads a struct or a union, if one comes next, and returns whether it did.
pub fn Types.read_record(edit self, edit input: Tokens) -> Bool {
  is_packed = input.eat_keyword("packed")
  is_union = input.eat_keyword("union")
  if not is_union and not input.eat_keyword("struct") {
    if is_packed { fail input.expected("`struct` or `union`") }
    return false
  }

  name = read_new_name(edit input)
  if @by_name.has(name.text) {
    fail input.error_at(name.at, "`{name.text}` is already a type")
  }

  members = @read_members(edit input)
  _ = input.eat(";")

  @by_name[name.text] = {
    if is_union {
      layout.of_union(members, is_packed)
    } else {
      layout.of_struct(members, is_packed)
    }
  } catch e {
    fail input.error_at(name.at, e.message)
  }

  true
}

fn Types.read_members(self, edit input: Tokens) -> List<Member> {
  var members = List<Member>(), names = Set<Text>()
  input.need("\{")
  while members.is_empty() or not input.eat("}") {
    type_name = input.name("a field's type")
    Declaration { name, layout: shape } = @read_declaration(edit input, type_name)
    if not names.add(name.text) {
      fail input.error_at(name.at, "`{name.text}` is already a field")
    }

    if input.peek() == ':' { fail input.error_at(name.at, "bit-fields aren't supported") }
    input.need(";")
    members.push(Member { name: name.text, layout: shape })
  }

  members
}

// Reads what follows the name of a type.
pub fn Types.read_declaration(self, edit input: Tokens, type_name: Name) -> Declaration {
  from input

  var shape: Layout = @named(type_name.text)
    else fail input.error_at(type_name.at, "no type `{type_name.text}` is declared above")
  name = read_new_name(edit input)

  var counts = List<Size>()
  while input.eat("[") {
    at = input.start()
    count = input.count()
    if count == 0 { fail input.error_at(at, "an array can't be empty") }
    input.need("]")
    counts.push(count)
  }

  for count in reverse counts {
    shape = layout.of_array(shape, count) catch e { fail input.error_at(name.at, e.message) }
  }

  Declaration { name, layout: shape }
}

pub fn read_new_name(edit input: Tokens) -> Name {
  name = input.name("a name")
  if name.is_keyword() { fail input.error_at(name.at, "`{name.text}` is a keyword") }
  name
}
