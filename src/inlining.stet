// Writes out calls, so that the analysis sees a helper's statements wherever they run.
import ./calls { Outline }
import ./program { Action, Argument, Arm, Block, Input, Place, Statement, Variable, View }
import ./span { Span }

// `bodies` has those of the called routines, as they were read.
pub data Inliner { variables: [Variable], outlines: [Outline], bodies: read Map<Size, Block> }

// Where one run of a routine keeps its bytes. Its spans count from 0 as it's read. Those in one of
// the `parameters` stand for the same bytes of its place, and the rest move by `shift`.
data Site { shift: Int, parameters: List<Binding> = [] }
data Binding { as_read: Span, place: Place }

// Returns the body of a routine that isn't called.
pub fn Inliner.write_out(self, routine: Size, body: Block) -> Block {
  @add_all(Block.new(), body.statements, body.returns, Site {
    shift: @outlines[routine].frame.start,
  })
}

// Returns the body for a called routine's own check. Its locals are where its calls have them, so
// one set of stores serves them all.
pub fn Inliner.write_out_public(self, routine: Size) -> Block {
  outline = @outlines[routine]
  var site = Site { shift: outline.locals_shift }
  for variable in outline.parameters.start..outline.parameters.end {
    site.bind(Place { variable, span: @variables[variable].span })
  }

  body = @body(routine)
  @add_all(Block.new(), body.statements, body.returns, site)
}

fn Inliner.body(self, routine: Size) -> read Block {
  @bodies.get(routine) else panic("a called routine is kept before it's written out")
}

fn Inliner.add_all(
  self,
  take start: Block,
  statements: [Statement],
  returns: Bool,
  site: Site,
) -> Block {
  var block = start
  for statement in statements { block.add(statement.source, @action(statement, site)) }
  if returns { block.add_return() }
  block
}

fn Inliner.action(self, statement: Statement, site: Site) -> Action {
  match statement.action {
    :declare(variable) => :declare(variable)
    :assign(to, operands) => :assign(site.span(to), site.places(operands))
    :clear(to) => :clear(site.span(to))
    :clear_declared(place) => :clear_declared(Place { ..place, span: site.span(place.span) })
    :transfer(to, from) => :transfer(site.span(to), site.place(from))
    :send(sent, view) => {
      place = site.place(sent)
      :send(place, View { ..view, start: place.span.start - (sent.span.start - view.start) })
    }
    :branch(arms) => :branch(arms.map(arm => Arm {
      choice: arm.choice,
      header: arm.header,
      body: @add_all(Block.new(), arm.body.statements, arm.body.returns, site),
    }))
    :call(callee, arguments) => :inlined(@call(statement.source, callee, arguments, site))
    :inlined(_) | :receive(_) => panic("a body is kept as it was read")
  }
}

// A plain parameter is assigned in place of being declared, so a call proposes no store for it.
fn Inliner.call(self, source: Span, callee: Size, arguments: [Argument], caller: Site) -> Block {
  outline = @outlines[callee]
  parameters = @variables[outline.parameters.start..outline.parameters.end]
  var passing = Block.new(), site = Site { shift: outline.locals_shift }, free = outline.frame.start
  for index, argument in arguments {
    match argument {
      :shared(place) => site.bind(caller.place(place))
      :plain(input) => {
        span = Span.sized(free, parameters[index].layout.size)
        free = span.end
        passing.add(source, caller.input(input).stored_in(span))
        site.bind(Place { variable: outline.parameters.start + index, span })
      }
    }
  }

  // Only a parameter that has padding can get a store.
  for index, parameter in parameters {
    if outline.is_public and parameter.layout.slack is :padding {
      span = site.parameters[index].place.span
      passing.add(source, :receive(Place { variable: outline.parameters.start + index, span }))
    }
  }

  body = @body(callee)
  @add_all(passing, body.statements[parameters.size..], body.returns, site)
}

// Says where the next parameter is.
fn Site.bind(edit self, place: Place) {
  start = @parameters.last()?.as_read.end else 0
  @parameters.push(Binding { as_read: Span.sized(start, place.span.size()), place })
}

// Returns the bytes that a span stands for, if it's in a parameter.
fn Site.in_parameter(self, span: Span) -> Place? {
  index = @parameters.partition_point(parameter => parameter.as_read.end <= span.start)
  Binding { as_read, place } = try @parameters.get(index)
  Place { ..place, span: span.moved_by(place.span.start - as_read.start) }
}

fn Site.span(self, span: Span) -> Span { @in_parameter(span)?.span else span.moved_by(@shift) }

fn Site.place(self, place: Place) -> Place {
  @in_parameter(place.span) else Place { ..place, span: place.span.moved_by(@shift) }
}

fn Site.places(self, places: [Place]) -> List<Place> { places.map(place => @place(place)) }

fn Site.input(self, input: Input) -> Input {
  match input {
    :copied(from) => :copied(@place(from))
    :computed(operands) => :computed(@places(operands))
  }
}
