// Writes the findings for a person to read.
import ./analysis { Leak }
import ./names { Label }
import ./program { Routine }
import ./source { Source }

pub type Report { source: read Source, text: Text = "", sends: Int = 0 }

pub fn Report.new(source: Source) -> Report { Report { source } }

pub fn Report.add_leak(edit self, routine: Routine, leak: Leak) {
  labels = names.labels(routine.variables[leak.sent.variable], leak.bytes)
  count = labels.sum(label => label.span.size())
  @sends += 1
  @text.add("{@source.name}:{@source.line_at(leak.source.start)}: in {routine.name}, ")
  @text.add(
    "{@source.quote(leak.source)} may send {count.with_noun("unset byte", "unset bytes")}\n"
  )
  for label in labels { @text.add("  {label_text(label)}\n") }
  @text.add("\n")
}

pub fn Report.finish(take self) -> Text {
  if @sends == 0 { return "Every byte that's sent is set.\n" }
  @text + "{@sends.with_noun("send", "sends")} may leak.\n"
}

fn label_text(label: Label) -> Text {
  if label.span.size() == 1 { return "byte {label.span.start}: {label.text}" }
  "bytes {label.span.start}-{label.span.end - 1}: {label.text}"
}
