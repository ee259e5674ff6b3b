// Reads places and expressions. Nothing is evaluated: all that matters is which bytes are read.
import ./layout { Layout }
import ./placing { Declared }
import ./program { Members, Place }
import ./span { Span }
import ./tokens { Name, Tokens }

pub data Scope {
  variables: List<Declared> = [],     // The routine's variables so far.
  first_index: Size = 0,              // The index of its first one among all of the file's.
  visible: Map<Text, Size> = Map(),   // The indexes of those that can be named here.
  routines: Map<Text, Size> = Map(),  // The indexes of the file's routines so far.
  called: Set<Text> = Set(),          // The functions from outside that they call.
}

// The analysis doesn't follow a call in an expression, so whatever else was called could send a
// byte unseen.
const only_outside = "and an expression can only call a function from outside"

pub data TypedPlace { place: Place, layout: Layout, members: Members = [] }

// An expression is either a place by itself, or a number that's computed from some places.
pub type Value = stored(TypedPlace) | computed(List<Place>)

// An operator comes before any that it begins with.
const arithmetic: List<Text> = ["<<", ">>", "+", "-", "*", "/", "%", "&", "|", "^"]
const operators: List<Text> = ["&&", "||", "==", "!=", "<=", ">="] + arithmetic + ["<", ">"]
const prefixes: List<Text> = ["!", "+", "-", "~"]

// Reads an operator such as `|=`, if one comes next, and returns whether it did.
pub fn eat_update(edit input: Tokens) -> Bool {
  for operator in arithmetic {
    if input.eat("{operator}=") { return true }
  }

  false
}

// Reads an expression that has to be a number, and returns the places that it reads.
pub fn Scope.read_number(edit self, edit input: Tokens) -> List<Place> {
  at = input.start()
  value = @read_value(edit input)
  value.operands(input, at)
}

pub fn Scope.read_value(edit self, edit input: Tokens) -> Value {
  max_depth 256

  at = input.start()
  first = @read_term(edit input)
  if not eat_operator(edit input) { return first }

  var operands = first.operands(input, at)
  loop {
    term_at = input.start()
    term = @read_term(edit input)
    operands.append(term.operands(input, term_at))
    if not eat_operator(edit input) { return :computed(operands) }
  }
}

// Fails, with an error at `at`, if the value isn't a number.
pub fn Value.operands(self, input: Tokens, at: Size) -> List<Place> {
  match self {
    :computed(places) => places
    :stored(stored) if stored.layout.kind is :scalar(_) => [stored.place]
    :stored(_) => fail input.error_at(at, "a record or an array can't be used as a number")
  }
}

fn eat_operator(edit input: Tokens) -> Bool {
  if input.peek() is some(';' | ')' | ',') { return false }
  eat_one_of(edit input, operators)
}

fn eat_one_of(edit input: Tokens, choices: [Text]) -> Bool {
  first = input.peek() else return false
  if not choices.any(choice => choice[0] == first) { return false }

  // C never reads one of these as two signs.
  at = input.start()
  for step in ["++", "--"] {
    if input.eat(step) { fail input.error_at(at, "`{step}` isn't supported") }
  }

  for choice in choices {
    if input.eat(choice) { return true }
  }

  false
}

fn Scope.read_term(edit self, edit input: Tokens) -> Value {
  var has_prefix = false
  while eat_one_of(edit input, prefixes) { has_prefix = true }

  at = input.start()
  value = @read_primary(edit input)
  if has_prefix { :computed(value.operands(input, at)) } else { value }
}

fn Scope.read_primary(edit self, edit input: Tokens) -> Value {
  if input.eat_literal() { return :computed([]) }
  if input.eat("(") {
    inner = @read_value(edit input)
    input.need(")")
    return inner
  }

  name = input.name("a value")
  if name.text == "true" or name.text == "false" { return :computed([]) }
  if name.text == "bytes" or not input.eat("(") { return :stored(@read_place(edit input, name)) }

  :computed(@read_call(edit input, name))
}

// Reads the rest of a call of a function from outside, such as one that reads a sensor, and returns
// the places that its arguments read.
fn Scope.read_call(edit self, edit input: Tokens, name: Name) -> List<Place> {
  if @meaning(name) is some(meaning) {
    fail input.error_at(name.at, "`{name.text}` is {meaning}, {only_outside}")
  }

  @called.add(name.text)
  var arguments = List<Place>()
  if input.eat(")") { return arguments }
  loop {
    arguments.append(@read_number(edit input))
    if not input.eat(",") { break }
  }

  input.need(")")
  arguments
}

fn Scope.meaning(self, name: Name) -> Text? {
  if name.is_keyword() { return "a keyword" }
  if @visible.has(name.text) { return "a variable" }
  if @routines.has(name.text) { return "a routine" }
  none
}

// Reads the rest of a place such as `log.entries[2].code` or `bytes(frame, 4, 12)`.
pub fn Scope.read_place(self, edit input: Tokens, name: Name) -> TypedPlace {
  if name.text != "bytes" or not input.eat("(") { return @read_selectors(edit input, name) }

  whole_name = input.name("a variable")
  whole = @read_selectors(edit input, whole_name)
  input.need(",")
  offset = input.count()
  input.need(",")
  size = input.count()
  input.need(")")
  if size == 0 {
    fail input.error_at(name.at, "a range of bytes can't be empty")
  }

  if offset + size > whole.layout.size {
    fail input.error_at(name.at, "these bytes go past the end, at {whole.layout.size}")
  }

  whole.part(offset, layout.of_bytes(size))
}

fn Scope.read_selectors(self, edit input: Tokens, name: Name) -> TypedPlace {
  index = @visible.get(name.text)
    else fail input.error_at(name.at, "no variable `{name.text}` is declared here")
  var found = @whole(index)
  loop {
    at = input.start()
    if input.eat(".") {
      field_name = input.name("a field").text
      (:struct(fields) | :union(fields)) =
        found.layout.kind else fail input.error_at(at, "only a struct or a union has fields")
      position = fields.index_of.get(field_name)
        else fail input.error_at(at, "there's no field `{field_name}`")
      field = fields.list[position]
      (offset, shape) = (field.span.start, copy field.layout)
      if found.layout.kind is :union(_) { found.members.push(position) }
      found = found.part(offset, shape)
    } else if input.eat("[") {
      :array(item) = found.layout.kind else fail input.error_at(at, "only an array has items")
      position = input.count()
      count = found.layout.size / item.size
      if position >= count { fail input.error_at(at, "the last item is [{count - 1}]") }
      input.need("]")
      (offset, shape) = (position * item.size, copy item)
      found = found.part(offset, shape)
    } else {
      return found
    }
  }
}

pub fn Scope.begin_routine(edit self, input: Tokens, name: Name, first_index: Size) {
  @first_index = first_index
  @visible = Map()
  if @routines.has(name.text) {
    fail input.error_at(name.at, "`{name.text}` is already a routine")
  }

  if @called.has(name.text) {
    fail input.error_at(name.at, "`{name.text}` is called above, {only_outside}")
  }

  index = @routines.size
  @routines[name.text] = index
}

// Returns the variable's index. It isn't visible yet.
pub fn Scope.add(edit self, take variable: Declared) -> Size {
  @variables.push(variable)
  @first_index + @variables.size - 1
}

pub fn Scope.variable(self, index: Size) -> edit Declared { @variables[index - @first_index] }

pub fn Scope.show(edit self, index: Size) { @visible[@variable(index).name] = index }

pub fn Scope.hide(edit self, index: Size) { _ = @visible.swap_remove(@variable(index).name) }

pub fn Scope.whole(self, index: Size) -> TypedPlace {
  variable = @variable(index)
  TypedPlace { place: Place { variable: index, span: variable.as_read }, layout: variable.layout }
}

fn TypedPlace.part(take self, offset: Size, take shape: Layout) -> TypedPlace {
  @place.span = Span.sized(@place.span.start + offset, shape.size)
  @layout = shape
  self
}
