// Writes out calls, so that the analysis sees a helper's statements wherever they run.
import ./calls { Outline }
import ./program { Action, Argument, Arm, Block, Input, Place, Statement, Variable, View }
import ./span { Span }
import ./writes

// `bodies` has those of the called routines, as they were read.
pub data Inliner { variables: [Variable], outlines: [Outline], bodies: read Map<Size, Block> }

// Where one run of a routine keeps its bytes. As it's read, its spans count from `frame_start`.
// `shared` has the argument of each of its `parameters` that's shared with a caller.
data Site { frame_start: Size, parameters: [Variable] = [], shared: List<Place?> = [] }

// Returns the body of a routine that's checked on its own.
pub fn Inliner.write_out(self, routine: Size, body: Block) -> Block {
  @add_all(Block.new(), body.statements, body.returns, Site {
    frame_start: @outlines[routine].frame.start,
  })
}

fn Inliner.add_all(
  self,
  take start: Block,
  statements: [Statement],
  returns: Bool,
  site: Site,
) -> Block {
  var block = start
  for statement in statements { block.add(statement.source, @action(statement, site)) }
  if returns { block.add_return() }
  block
}

fn Inliner.action(self, statement: Statement, site: Site) -> Action {
  match statement.action {
    :declare(variable) => :declare(variable)
    :assign(to, operands) => :assign(site.span(to), site.places(operands))
    :transfer(to, from) => :transfer(site.span(to), site.place(from))
    :send(sent, view) => {
      place = site.place(sent)
      :send(place, View { ..view, start: place.span.start - (sent.span.start - view.start) })
    }
    :branch(arms) => :branch(arms.map(arm => Arm {
      choice: arm.choice,
      header: arm.header,
      body: @add_all(Block.new(), arm.body.statements, arm.body.returns, site),
    }))
    :call(callee, arguments) => {
      body = @call(statement.source, callee, arguments, site)
      :inlined(body, writes.written_by(body))
    }
    :inlined(_, _) => panic("a body is kept as it was read")
  }
}

// A plain parameter is assigned in place of being declared, so no store is proposed for it.
fn Inliner.call(self, source: Span, callee: Size, arguments: [Argument], caller: Site) -> Block {
  outline = @outlines[callee]
  parameters = @variables[outline.parameters.start..outline.parameters.end]
  var passing = Block.new(), shared = List<Place?>()
  for index, argument in arguments {
    match argument {
      :shared(place) => shared.push(caller.place(place))
      :plain(input) => {
        passing.add(source, caller.input(input).stored_in(parameters[index].span))
        shared.push(none)
      }
    }
  }

  body = @bodies.get(callee) else panic("a routine is kept before its callers are written out")
  site = Site { frame_start: outline.frame.start, parameters, shared }
  @add_all(passing, body.statements[parameters.size..], body.returns, site)
}

// Returns the caller's bytes that a span stands for, if it's in a shared parameter.
fn Site.in_caller(self, span: Span) -> Place? {
  start = @frame_start + span.start
  index = @parameters.partition_point(parameter => parameter.span.end <= start)
  if index == @parameters.size { return none }

  argument = try @shared[index]
  offset = start - @parameters[index].span.start
  Place { ..argument, span: Span.sized(argument.span.start + offset, span.size()) }
}

fn Site.span(self, span: Span) -> Span {
  @in_caller(span)?.span else Span.sized(@frame_start + span.start, span.size())
}

fn Site.place(self, place: Place) -> Place {
  @in_caller(place.span) else Place { ..place, span: @span(place.span) }
}

fn Site.places(self, places: [Place]) -> List<Place> { places.map(place => @place(place)) }

fn Site.input(self, input: Input) -> Input {
  match input {
    :copied(from) => :copied(@place(from))
    :computed(operands) => :computed(@places(operands))
  }
}
