// Writes the findings for a person to read.
import ./analysis { Leak }
import ./clearing { Clearing }
import ./history { Cause }
import ./names { Label }
import ./program { Program, Variable }
import ./source { Source }
import ./span { Span }

// Each routine has its own section of the text, but the stores of called routines come last.
pub type Report {
  source: read Source,
  program: read Program,
  sections: List<Text>,
  last_stores: Text = "",
  sends: Int = 0,
  stores: Int = 0,
}

pub fn Report.new(source: Source, program: Program) -> Report {
  Report { source, program, sections: List.filled(program.routines.size, "") }
}

// `checked` is the index of the routine that the leak was found in.
pub fn Report.add_leak(edit self, checked: Size, leak: Leak) {
  variable = @program.variables[leak.view.variable]
  line = @source.line_at(leak.source.start)
  count = leak.bytes.runs().sum(run => run.size()).with_noun("unset byte", "unset bytes")
  @sends += 1
  var text = @heading(leak.source, variable)
  text.add("`{@source.quote(leak.source)}` may send {count}\n")
  members = leak.view.members?.value else []
  for cause in leak.causes {
    add_labels(edit text, "  ", names.labels(variable, leak.view.start, cause.sent_bytes, members))
    @add_path(edit text, leak, cause)
    text.add("    line {line}: sent\n")
  }

  text.add("\n")
  append(edit @sections[checked], text)
}

// Begins a paragraph about a statement that uses the variable.
fn Report.heading(self, statement: Span, variable: Variable) -> Text {
  routine = @program.routines[variable.routine]
  "{@source.name}:{@source.line_at(statement.start)}: in {routine.name}, "
}

// A text can be very long, so this only copies one if it has to.
fn append(edit text: Text, take more: Text) {
  if text.is_empty() { text = more } else { text.add(more) }
}

fn Report.add_path(self, edit text: Text, leak: Leak, cause: Cause) {
  has_moved =
    cause.origin != leak.view.variable or cause.steps.any(step => step.kind is :copied | :computed)
  for step in cause.steps {
    code = @source.quote(step.source)
    text.add("    line {@source.line_at(step.source.start)}: ")
    match step.kind {
      :declared if has_moved => {
        text.add("unset from `{code}`, as\n")
        origin = @program.variables[cause.origin]
        add_labels(edit text, "      ", names.labels(origin, origin.span.start, cause.origin_bytes))
      }
      :declared => text.add("unset from `{code}`\n")
      :copied => text.add("copied by `{code}`\n")
      :computed => text.add("used by `{code}`\n")
      :called => text.add("calls `{code}`\n")
      :entered(:taken) => text.add("takes `{code}`\n")
      :entered(:skipped) => text.add("skips `{code}`\n")
      :entered(:all_skipped) => text.add("skips `{code}` and each `else if`\n")
    }
  }
}

fn add_labels(edit text: Text, indent: Str, labels: [Label]) {
  for label in labels {
    text.add("{indent}{names.byte_range(label.span)}: {label.text}\n")
  }
}

// The clearings have to be added in the order of the source.
pub fn Report.add_clearing(edit self, proposed: Clearing) {
  proved require proposed.wipes_nothing(@program.variables)

  variable = @program.variables[proposed.variable]
  @stores += proposed.stores.size
  var text = @heading(proposed.source, variable)
  if variable.is_parameter {
    text.add("add at the top of the routine:\n")
  } else {
    text.add("add just after `{@source.quote(proposed.source)}`:\n")
  }

  for store in proposed.stores { text.add("  {clearing.store_text(variable, store)}\n") }
  text.add("\n")
  if @program.routines[variable.routine].is_called {
    append(edit @last_stores, text)
  } else {
    append(edit @sections[variable.routine], text)
  }
}

pub fn Report.finish(take self) -> Text {
  if @sends == 0 { return "Every byte that's sent is set.\n" }
  var text = ""
  for edit section in @sections { append(edit text, replace(edit section, "")) }
  append(edit text, replace(edit @last_stores, ""))

  sends = @sends.with_noun("send", "sends")
  text + "{sends} may leak, and {@stores.with_noun("store", "stores")} would stop that.\n"
}
