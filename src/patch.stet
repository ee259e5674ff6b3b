// Adds the proposed stores to the source, and changes nothing else in it.
import ./clearing { Clearing }
import ./program { Program }

const blanks = ascii_set(" \t")
const whitespace = ascii_set(" \t\r\n")

// `output` has the original up to `copied`, with the stores that were added so far.
pub type Patch { original: Str, copied: Size = 0, output: Text = "" }

pub fn Patch.new(original: Str) -> Patch { Patch { original } }

// The clearings have to be added in the order of the source.
pub fn Patch.add(edit self, program: Program, proposed: Clearing) {
  proved require proposed.wipes_nothing(program.variables)

  variable = program.variables[proposed.variable]
  routine = program.routines[variable.routine]
  after = if variable.is_parameter { routine.body_start } else { proposed.source.end }
  (at, separator) = insertion_point(@original, after)
  @output.add(@original[@copied..at])
  @copied = at
  for store in proposed.stores {
    @output.add("{separator}{clearing.store_text(variable, store)}")
  }
}

pub fn Patch.finish(take self) -> Text { @output + @original[@copied..] }

// Returns where to put a statement that has to be the first after `offset`, and what to put before
// it. It gets a line of its own, indented like the next, unless more code follows on this one.
fn insertion_point(text: Str, offset: Size) -> (Size, Text) {
  rest = text[text.skip(offset, blanks)..]
  if not ["\n", "\r\n", "//"].any(start => rest.starts_with(start)) { return (offset, " ") }

  line_feed = offset + text[offset..].find_or_end('\n')
  line_end = if text[line_feed - 1] == '\r' { line_feed - 1 } else { line_feed }
  gap = text[line_feed..text.skip(line_feed, whitespace)]
  next_line = gap.cut_last('\n').1 else panic("the routine's closing brace is on a later line")
  indent = next_line[..next_line.skip(0, blanks)]
  (line_end, "{text[line_end..=line_feed]}{indent}")
}
