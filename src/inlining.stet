// Writes out calls, so that the analysis sees a helper's statements wherever they run.
import ./placing { Placer }
import ./program { Action, Argument, Arm, Block, Input, Place, Routine, Statement, View }
import ./span { Span }

// The routine with this `index`, as it was read. Its body begins by declaring its parameters, and
// its spans are those that its variables had `as_read`.
pub data Definition {
  index: Size,
  name: Text,
  is_public: Bool,
  body: Block,
  body_start: Size,
  has_calls: Bool,
}

// The routines so far that are called, by their indexes.
pub type Helpers { by_index: Map<Size, Helper> = Map() }
data Helper { body: Block, is_public: Bool }

data Inliner { placer: read Placer, helpers: read Helpers }

// Where one run of a routine keeps its bytes. Its spans count from 0 as it's read. Those in one of
// the `parameters` stand for the same bytes of its place, and the rest move by `shift`.
data Site { shift: Int, parameters: List<Binding> = [] }
data Binding { as_read: Span, place: Place }

pub fn Helpers.new() -> Helpers { Helpers {} }

// Writes out a routine's calls if it's checked on its own, and keeps it for its callers if it
// `is_called`. Each routine above it has to have been passed to this already.
pub fn write_out(
  take definition: Definition,
  is_called: Bool,
  edit helpers: Helpers,
  edit placer: Placer,
) -> Routine {
  Definition { index, name, is_public, body, body_start, has_calls } = take definition
  if not is_called and not has_calls {
    placer.use_order_as_read(index)
    return Routine { name, body, body_start, is_public, is_called }
  }

  own_check = if is_public or not is_called {
    Inliner { placer, helpers }.own_check(index, body)
  } else {
    Block.new()
  }

  if is_called { helpers.by_index[index] = Helper { body, is_public } }
  Routine { name, body: own_check, body_start, is_public, is_called }
}

fn Inliner.own_check(self, routine: Size, body: Block) -> Block {
  placement = @placer.placements[routine]
  var site = Site { shift: placement.locals_shift }
  for parameter in placement.parameters.start..placement.parameters.end {
    site.bind(@place_of(parameter))
  }

  @add_all(Block.new(), body.statements, body.returns, site)
}

fn Inliner.place_of(self, variable: Size) -> Place {
  Place { variable, span: @placer.variables[variable].span }
}

fn Inliner.add_all(
  self,
  take start: Block,
  statements: [Statement],
  returns: Bool,
  site: Site,
) -> Block {
  var block = start
  for statement in statements { block.add(statement.source, @action(statement, site)) }
  if returns { block.add_return() }
  block
}

fn Inliner.action(self, statement: Statement, site: Site) -> Action {
  match statement.action {
    :declare(variable) => :declare(variable)
    :assign(to, operands) => :assign(site.span(to), site.places(operands))
    :clear(to) => :clear(site.span(to))
    :clear_declared(place) => :clear_declared(Place { ..place, span: site.span(place.span) })
    :transfer(to, from) => :transfer(site.span(to), site.place(from))
    :send(sent, view) => {
      place = site.place(sent)
      :send(place, View { ..view, start: place.span.start - (sent.span.start - view.start) })
    }
    :branch(arms) => :branch(arms.map(arm => Arm {
      choice: arm.choice,
      header: arm.header,
      body: @add_all(Block.new(), arm.body.statements, arm.body.returns, site),
    }))
    :call(callee, arguments) => :inlined(@call(statement.source, callee, arguments, site))
    :inlined(_) | :receive(_) => panic("a body is kept as it was read")
  }
}

// A plain parameter is assigned in place of being declared, so a call proposes no store for it.
fn Inliner.call(self, source: Span, callee: Size, arguments: [Argument], caller: Site) -> Block {
  Helper { body, is_public } =
    @helpers.by_index.get(callee) else panic("a called routine is above its callers")
  placement = @placer.placements[callee]
  first = placement.parameters.start
  var passing = Block.new(), site = Site { shift: placement.locals_shift }
  for index, argument in arguments {
    match argument {
      :shared(place) => site.bind(caller.place(place))
      :plain(input) => {
        parameter = @place_of(first + index)
        passing.add(source, caller.input(input).stored_in(parameter.span))
        site.bind(parameter)
      }
    }
  }

  // Only a parameter that has padding can get a store.
  for index, binding in site.parameters {
    if is_public and @placer.variables[first + index].layout.slack is :padding {
      passing.add(source, :receive(Place { variable: first + index, span: binding.place.span }))
    }
  }

  @add_all(passing, body.statements[arguments.size..], body.returns, site)
}

// Says where the next parameter is.
fn Site.bind(edit self, place: Place) {
  start = @parameters.last()?.as_read.end else 0
  @parameters.push(Binding { as_read: Span.sized(start, place.span.size()), place })
}

// Returns the bytes that a span stands for, if it's in a parameter.
fn Site.in_parameter(self, span: Span) -> Place? {
  index = @parameters.partition_point(parameter => parameter.as_read.end <= span.start)
  Binding { as_read, place } = try @parameters.get(index)
  Place { ..place, span: span.moved_by(place.span.start - as_read.start) }
}

fn Site.span(self, span: Span) -> Span { @in_parameter(span)?.span else span.moved_by(@shift) }

fn Site.place(self, place: Place) -> Place {
  @in_parameter(place.span) else Place { ..place, span: place.span.moved_by(@shift) }
}

fn Site.places(self, places: [Place]) -> List<Place> { places.map(place => @place(place)) }

fn Site.input(self, input: Input) -> Input {
  match input {
    :copied(from) => :copied(@place(from))
    :computed(operands) => :computed(@places(operands))
  }
}
