// Writes the findings for a person to read.
import ./analysis { Leak }
import ./clearing { Clearing }
import ./history { Cause }
import ./mask { Mask }
import ./names
import ./program { Routine, Variable }
import ./source { Source }

pub type Report { source: read Source, text: Text = "", sends: Int = 0, stores: Int = 0 }

pub fn Report.new(source: Source) -> Report { Report { source } }

pub fn Report.add_leak(edit self, routine: Routine, leak: Leak) {
  line = @source.line_at(leak.source.start)
  count = leak.bytes.runs().sum(run => run.size()).with_noun("unset byte", "unset bytes")
  @sends += 1
  @text.add("{@source.name}:{line}: in {routine.name}, ")
  @text.add("`{@source.quote(leak.source)}` may send {count}\n")
  for cause in leak.causes {
    @add_labels("  ", routine.variables[leak.sent.variable], cause.sent_bytes)
    @add_path(routine, cause)
    @text.add("    line {line}: sent\n")
  }

  @text.add("\n")
}

fn Report.add_path(edit self, routine: Routine, cause: Cause) {
  has_moved = cause.steps.any(step => step.kind is :copied | :computed)
  for step in cause.steps {
    code = @source.quote(step.source)
    @text.add("    line {@source.line_at(step.source.start)}: ")
    match step.kind {
      :declared if has_moved => {
        @text.add("unset from `{code}`, as\n")
        @add_labels("      ", routine.variables[cause.origin], cause.origin_bytes)
      }
      :declared => @text.add("unset from `{code}`\n")
      :copied => @text.add("copied by `{code}`\n")
      :computed => @text.add("used by `{code}`\n")
      :entered(:taken) => @text.add("takes `{code}`\n")
      :entered(:skipped) => @text.add("skips `{code}`\n")
      :entered(:all_skipped) => @text.add("skips `{code}` and each `else if`\n")
    }
  }
}

fn Report.add_labels(edit self, indent: Str, variable: Variable, bytes: Mask) {
  for label in names.labels(variable, bytes) {
    if label.span.size() == 1 {
      @text.add("{indent}byte {label.span.start}: {label.text}\n")
    } else {
      @text.add("{indent}bytes {label.span.start}-{label.span.end - 1}: {label.text}\n")
    }
  }
}

pub fn Report.add_clearing(edit self, routine: Routine, proposed: Clearing) {
  proved require proposed.wipes_nothing(routine.variables)

  variable = routine.variables[proposed.variable]
  line = @source.line_at(proposed.source.start)
  @stores += proposed.stores.size
  @text.add("{@source.name}:{line}: in {routine.name}, ")
  if variable.is_parameter {
    @text.add("add at the top of the routine:\n")
  } else {
    @text.add("add just after `{@source.quote(proposed.source)}`:\n")
  }

  for store in proposed.stores { @text.add("  {clearing.store_text(variable, store)}\n") }
  @text.add("\n")
}

pub fn Report.finish(take self) -> Text {
  if @sends == 0 { return "Every byte that's sent is set.\n" }
  sends = @sends.with_noun("send", "sends")
  @text + "{sends} may leak, and {@stores.with_noun("store", "stores")} would stop that.\n"
}
