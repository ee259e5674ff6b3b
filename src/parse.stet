// Reads a source file: declarations of records, and the routines that use them.
import scan { ParseError }
import ./calls { Calls }
import ./expressions { Scope, TypedPlace }
import ./inlining { Definition, Helpers }
import ./layout { Alignment, Layout }
import ./mask { Mask }
import ./placing { Declared, Placer }
import ./program { Action, Argument, Arm, Block, Choice, Input, Place, Program, Routine, View }
import ./records { Declaration, Types }
import ./span { Span }
import ./statements { Lead, StatementKind }
import ./tokens { Name, Tokens }

pub type Parser {
  input: Tokens,
  types: Types,
  scope: Scope = Scope {},
  calls: Calls = Calls.new(),
  pub placer: Placer = Placer.new(),
  obstacles: List<Obstacle> = [],
}

// Something that's a mistake if its routine is checked on its own.
data Obstacle { routine: Size, at: Size, message: Text }

const loose_union: Text = "a parameter can't hold a union that some member doesn't fill, since "
  + "clearing its tail might wipe a value. Pass the member instead"

const too_large: Text = "the variables of this routine and its calls take more than 2^56 bytes"

// Fails with a `scan.ParseError` at the first mistake.
pub fn read_program(text: Str, max_alignment: Alignment) -> Program {
  claim if succeeds { not result.routines.is_empty() }

  var parser = Parser.new(text, max_alignment), definitions = List<Definition>()
  while parser.next_routine() is some(definition) { definitions.push(definition) }
  if definitions.is_empty() {
    fail parser.input.error_at(text.size, "the file has no routine to check")
  }

  parser.check_obstacles(definitions)
  var helpers = Helpers.new(), routines = List<Routine>()
  routines.reserve(definitions.size)
  for index, definition in take definitions {
    is_called = parser.calls.is_called(index)
    routines.push(inlining.write_out(definition, is_called, edit helpers, edit parser.placer))
  }

  Program { variables: parser.placer.finish(), routines }
}

fn Parser.refuse_own_check(edit self, at: Size, message: Str) {
  @obstacles.push(Obstacle { routine: @scope.routines.size - 1, at, message })
}

fn Parser.check_obstacles(self, definitions: [Definition]) {
  for obstacle in @obstacles {
    if definitions[obstacle.routine].is_public or not @calls.is_called(obstacle.routine) {
      fail @input.error_at(obstacle.at, obstacle.message)
    }
  }
}

pub fn Parser.new(text: Str, max_alignment: Alignment) -> Parser {
  Parser { input: Tokens.new(text), types: Types.new(max_alignment) }
}

// Reads a routine and the records before it. Returns none at the end of the file.
pub fn Parser.next_routine(edit self) -> Definition? {
  loop {
    if @input.peek() is none { return none }
    if not @types.read_record(edit @input) { break }
  }

  start = @input.start()
  is_public = @input.eat_keyword("public")
  if not @input.eat_keyword("routine") {
    if is_public {
      fail @input.error_at(start, "`public` can only mark a routine")
    }

    fail @input.expected("`struct`, `union` or `routine`")
  }

  name = records.read_new_name(edit @input)
  @scope.begin_routine(@input, name, first_index: @placer.variables.size)
  @read_routine(name, is_public) catch TooDeep(_) {
    at = @input.start()
    fail @input.error_at(at, "this is nested too deeply")
  }
}

fn Parser.read_routine(edit self, name: Name, is_public: Bool) -> Definition {
  parameters = @read_parameters()
  @calls.begin_routine(is_public)
  body_start = @input.start() + 1
  body = @read_block(0, parameters, :parameters(is_public))
  match @placer.add_routine(edit @scope.variables) {
    :fits => {}
    :fits_in_calls => @refuse_own_check(name.at, too_large)
    :too_large => fail @input.error_at(name.at, too_large)
  }

  index = @scope.routines.size - 1
  has_calls = @calls.has_calls(index)
  Definition { index, name: name.text, is_public, body, body_start, has_calls }
}

// Returns a block that declares them.
fn Parser.read_parameters(edit self) -> Block {
  var block = Block.new()
  @input.need("(")
  if @input.eat(")") { return block }
  loop {
    type_name = @input.name("a parameter's type")
    is_shared = @input.eat("&")
    declaration = @types.read_declaration(edit @input, type_name)
    if declaration.layout.slack is :depends_on_member {
      @refuse_own_check(type_name.at, loose_union)
    }

    index = @declare(declaration, is_parameter: true, is_shared)
    @scope.show(index)
    block.add(@input.span_since(type_name.at), :declare(index))
    if not @input.eat(",") { break }
  }

  @input.need(")")
  block
}

// Returns the new variable's index. It isn't visible yet.
fn Parser.declare(
  edit self,
  declaration: Declaration,
  is_parameter: Bool,
  is_shared: Bool = false,
) -> Size {
  Declaration { name, layout: shape } = declaration
  if @scope.visible.has(name.text) or @types.named(name.text) is not none {
    fail @input.error_at(name.at, "`{name.text}` is already declared")
  }

  start = @scope.variables.last()?.as_read.end else 0
  end = Size.of(start + shape.size)
    else fail @input.error_at(name.at, "the routine's variables take more than 2^56 bytes")
  as_read = Span { start, end }
  @scope.add(Declared { name: name.text, layout: shape, as_read, is_parameter, is_shared })
}

// Reads the statements between a pair of braces, and adds them to `start`. `nesting` is the number
// of arms that they're in, or none if they come after a `return`.
fn Parser.read_block(
  edit self,
  nesting: Int?,
  take start: Block = Block.new(),
  first_lead: Lead = :other,
) -> Block {
  max_depth 256

  var block = start, lead = first_lead, declared = List<Size>()
  if nesting is some(arms) { @calls.add_block(arms) }
  @input.need("\{")
  while not @input.eat("}") {
    here = if block.returns { none } else { nesting }
    kind = @read_statement(edit block, here, lead)
    if here is not none { @calls.add_statements(kind.count(lead)) }
    if kind is :declaration(variable, _) { declared.push(variable) }
    lead = lead.past(kind)
  }

  for index in declared { @scope.hide(index) }
  block
}

fn Parser.read_statement(edit self, edit block: Block, nesting: Int?, lead: Lead) -> StatementKind {
  first = @input.name("a statement or `}`")
  if first.text == "return" {
    @input.need(";")
    block.add_return()
    :exit
  } else if first.text == "if" {
    arms = @read_arms(first.at, nesting.map(outer => outer + 1))
    conditions = arms.size - 1
    block.add(arms[0].header, :branch(arms))
    :branch(conditions)
  } else if first.text == "clear" {
    @read_clear(edit block, first, lead)
    :clear
  } else if @callee(first) is some(callee) {
    call = @read_call(first, callee, nesting)
    block.add(@end_statement(first), call)
    :call
  } else if @types.named(first.text) is not none {
    @read_variable(edit block, first)
  } else {
    action = @read_action(first)
    block.add(@end_statement(first), action)
    :simple
  }
}

// Reads the semicolon, and returns where the whole statement is.
fn Parser.end_statement(edit self, first: Name) -> Span {
  @input.need(";")
  @input.span_since(first.at)
}

// Reads a whole chain of `else if`, after its first `if`, so that a long one isn't a deep one.
fn Parser.read_arms(edit self, start: Size, nesting: Int?) -> List<Arm> {
  var arms = List<Arm>(), header_start = start
  loop {
    @input.need("(")
    _ = @scope.read_number(edit @input)
    @input.need(")")
    header = @input.span_since(header_start)
    arms.push(Arm { choice: :taken, header, body: @read_block(nesting) })

    header_start = @input.start()
    if not @input.eat_keyword("else") {
      choice: Choice = if arms.size == 1 { :skipped } else { :all_skipped }
      arms.push(Arm { choice, header: arms[0].header, body: Block.new() })
      return arms
    }

    else_header = @input.span_since(header_start)
    if not @input.eat_keyword("if") {
      arms.push(Arm { choice: :taken, header: else_header, body: @read_block(nesting) })
      return arms
    }
  }
}

// Reads a declaration and its initial value, if it has one.
fn Parser.read_variable(edit self, edit block: Block, type_name: Name) -> StatementKind {
  declaration = @types.read_declaration(edit @input, type_name)
  index = @declare(declaration, is_parameter: false)
  initializer = if @input.eat("=") { some(@read_assigned(@scope.whole(index))) } else { none }
  source = @end_statement(type_name)

  // A variable can't be used in its own initial value, since no store could come before that.
  @scope.show(index)

  block.add(source, :declare(index))
  action = initializer else return :declaration(index, has_value: false)
  block.add(source, action)
  :declaration(index, has_value: true)
}

// A variable may have thousands of stores, so they become one statement, which is cheap to write
// out in each call.
fn Parser.read_clear(edit self, edit block: Block, keyword: Name, lead: Lead) {
  place = @read_place_in_parentheses().place
  source = @end_statement(keyword)
  if not lead.takes_stores_of(place.variable) {
    block.add(source, :clear(place.span))
    return
  }

  edit variable = @scope.variable(place.variable)
  if variable.cleared.is_empty() {
    block.add(source, :clear_declared(Place { ..place, span: variable.as_read }))
  }

  store = place.span.counted_from(variable.as_read.start)
  variable.cleared = variable.cleared.union(Mask.of(store))
}

fn Parser.read_action(edit self, first: Name) -> Action {
  if first.text == "send" {
    TypedPlace { place: sent, members, .. } = @read_place_in_parentheses()
    return :send(sent, View {
      variable: sent.variable,
      start: @scope.variable(sent.variable).as_read.start,
      members: if members.is_empty() { none } else { Frozen.of(members) },
    })
  }

  if first.text is "while" | "for" | "do" | "switch" | "goto"
      and not @scope.visible.has(first.text) {
    fail @input.error_at(first.at, "`{first.text}` isn't supported")
  }

  if not @scope.visible.has(first.text) and @input.peek() is some('a'..='z' | 'A'..='Z' | '_') {
    fail @input.error_at(first.at, "no type `{first.text}` is declared above")
  }

  if first.text != "bytes" and @input.peek() == '(' {
    fail @input.error_at(first.at, "no routine `{first.text}` is defined above")
  }

  target = @scope.read_place(edit @input, first)
  if @input.eat("=") { return @read_assigned(target) }
  if not expressions.eat_update(edit @input) { fail @input.expected("`=`") }

  var operands = expressions.Value.stored(target).operands(@input, first.at)
  operands.append(@scope.read_number(edit @input))
  :assign(target.place.span, operands)
}

// Returns the routine that's called, if a statement that begins with this name is a call.
fn Parser.callee(edit self, first: Name) -> Size? {
  if first.text is "bytes" | "send" or @input.peek() != '(' { return none }
  try @scope.routines.get(first.text)
}

fn Parser.read_call(edit self, name: Name, callee: Size, nesting: Int?) -> Action {
  if callee == @scope.routines.size - 1 {
    fail @input.error_at(name.at, "a routine can't call itself")
  }

  parameters = @placer.placements[callee].parameters
  var arguments = List<Argument>()
  @input.need("(")
  for parameter in parameters.start..parameters.end {
    if @input.peek() == ')' { fail @miscounted(name, parameters.size()) }
    if not arguments.is_empty() { @input.need(",") }
    arguments.push(@read_argument(parameter))
  }

  if not @input.eat(")") {
    is_extra = arguments.is_empty() or @input.peek() == ','
    fail if is_extra { @miscounted(name, parameters.size()) } else { @input.expected("`)`") }
  }

  if nesting is some(arms) {
    @calls.add_call(callee, arguments.count(argument => argument is :plain(_)), arms) catch limit {
      fail @input.error_at(name.at, limit.message)
    }

    @placer.add_call(callee)
  }

  :call(callee, arguments)
}

// Reads the argument for the parameter with this index.
fn Parser.read_argument(edit self, parameter: Size) -> Argument {
  shape = @placer.variables[parameter].layout
  if not @placer.variables[parameter].is_shared { return :plain(@read_input(shape)) }

  at = @input.start()
  :stored(passed) = @scope.read_value(edit @input)
    else fail @input.error_at(at, "a parameter with `&` needs a variable, or a part of one")
  @need_same_size(at, passed.layout, shape)
  :shared(passed.place)
}

fn Parser.need_same_size(self, at: Size, source: Layout, target: Layout) {
  if source.size != target.size {
    size = source.size.with_noun("byte", "bytes")
    fail @input.error_at(at, "this has {size}, and its target has {target.size}")
  }
}

fn Parser.miscounted(self, callee: Name, count: Size) -> ParseError {
  @input.error_at(callee.at, "`{callee.text}` takes {count.with_noun("argument", "arguments")}")
}

fn Parser.read_place_in_parentheses(edit self) -> TypedPlace {
  @input.need("(")
  name = @input.name("a variable")
  place = @scope.read_place(edit @input, name)
  @input.need(")")
  place
}

// Reads the right side of an `=`.
fn Parser.read_assigned(edit self, target: TypedPlace) -> Action {
  @read_input(target.layout).stored_in(target.place.span)
}

fn Parser.read_input(edit self, target: Layout) -> Input {
  at = @input.start()
  value = @scope.read_value(edit @input)
  if value is :stored(source) and not is_conversion(source.layout, target) {
    @need_same_size(at, source.layout, target)
    return :copied(source.place)
  }

  if target.kind is not :scalar(_) {
    fail @input.error_at(at, "a number can't be stored in a record or an array")
  }

  :computed(value.operands(@input, at))
}

// Whether assigning one to the other computes a new number, and doesn't just copy bytes.
fn is_conversion(from: Layout, to: Layout) -> Bool {
  :scalar(source) = from.kind else return false
  :scalar(target) = to.kind else return false
  source != target and not (source.is_integer and target.is_integer and source.size == target.size)
}
