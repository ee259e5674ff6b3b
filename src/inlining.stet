// Writes out calls, so that the analysis sees a helper's statements wherever they run.
import ./calls { Outline }
import ./program { Action, Arm, Block, Input, Place, Statement, Variable }
import ./span { Span }

// `bodies` has those of the called routines, as they were read.
pub data Inliner { variables: [Variable], outlines: [Outline], bodies: read Map<Size, Block> }

// Where one run of a routine keeps its bytes. As it's read, its spans count from `frame_start`.
data Site { frame_start: Size }

// Returns the body of a routine that's checked on its own.
pub fn Inliner.write_out(self, routine: Size, body: Block) -> Block {
  @add_all(Block.new(), body.statements, body.returns, Site {
    frame_start: @outlines[routine].frame.start,
  })
}

fn Inliner.add_all(
  self,
  take start: Block,
  statements: [Statement],
  returns: Bool,
  site: Site,
) -> Block {
  var block = start
  for statement in statements { block.add(statement.source, @action(statement, site)) }
  if returns { block.add_return() }
  block
}

fn Inliner.action(self, statement: Statement, site: Site) -> Action {
  match statement.action {
    :declare(variable) => :declare(variable)
    :assign(to, operands) => :assign(site.span(to), site.places(operands))
    :transfer(to, from) => :transfer(site.span(to), site.place(from))
    :send(sent) => :send(site.place(sent))
    :branch(arms) => :branch(arms.map(arm => Arm {
      choice: arm.choice,
      header: arm.header,
      body: @add_all(Block.new(), arm.body.statements, arm.body.returns, site),
    }))
    :call(callee, arguments) => :inlined(@call(statement.source, callee, arguments, site))
    :inlined(_) => panic("a body is kept as it was read")
  }
}

// The parameters are assigned in place of being declared, so no store is proposed for them.
fn Inliner.call(self, source: Span, callee: Size, arguments: [Input], caller: Site) -> Block {
  outline = @outlines[callee]
  parameters = @variables[outline.parameters.start..outline.parameters.end]
  var passing = Block.new()
  for index, argument in arguments {
    passing.add(source, caller.input(argument).stored_in(parameters[index].span))
  }

  body = @bodies.get(callee) else panic("a routine is kept before its callers are written out")
  site = Site { frame_start: outline.frame.start }
  @add_all(passing, body.statements[parameters.size..], body.returns, site)
}

fn Site.span(self, span: Span) -> Span { Span.sized(@frame_start + span.start, span.size()) }

fn Site.place(self, place: Place) -> Place { Place { ..place, span: @span(place.span) } }

fn Site.places(self, places: [Place]) -> List<Place> { places.map(place => @place(place)) }

fn Site.input(self, input: Input) -> Input {
  match input {
    :copied(from) => :copied(@place(from))
    :computed(operands) => :computed(@places(operands))
  }
}
