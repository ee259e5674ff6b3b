// The whole job, from a source text to what's printed. Both ways of doing it fail with a
// `scan.ParseError` if the source has a mistake.
import ./analysis
import ./clearing { StoreLimit }
import ./layout { Alignment }
import ./parse
import ./patch { Patch }
import ./report { Report }
import ./source { Source }

pub data Settings { max_alignment: Alignment, max_stores: StoreLimit }

pub data Outcome { output: Text, has_leaks: Bool }

// Reports the leaks, and the stores that would stop them.
pub fn check(source: Source, settings: Settings) -> Outcome {
  var findings = Report.new(source), fixes = Patch.new(source.text), has_leaks = false
  for routine in parse.read_routines(source.text, settings.max_alignment) {
    leaks = analysis.find_leaks(routine)
    if leaks.is_empty() { continue }

    has_leaks = true
    for leak in leaks { findings.add_leak(routine, leak) }
    for proposed in clearing.propose(routine, settings.max_stores) {
      findings.add_clearing(routine, proposed)
      fixes.add(routine, proposed)
    }
  }

  if has_leaks { confirm_no_leaks(fixes.finish(), settings.max_alignment) }
  Outcome { output: findings.finish(), has_leaks }
}

// Returns the source with those stores added.
pub fn fix(source: Source, settings: Settings) -> Outcome {
  var fixes = Patch.new(source.text)
  for routine in parse.read_routines(source.text, settings.max_alignment) {
    for proposed in clearing.propose(routine, settings.max_stores) { fixes.add(routine, proposed) }
  }

  output = fixes.finish()
  confirm_no_leaks(output, settings.max_alignment)
  Outcome { output, has_leaks: false }
}

// No stores are proposed until the text that has them has been read and analyzed afresh.
fn confirm_no_leaks(fixed: Str, max_alignment: Alignment) {
  routines = parse.read_routines(fixed, max_alignment) catch e {
    panic("the proposed stores can't be read: {e}")
  }

  for routine in routines {
    if not analysis.find_leaks(routine).is_empty() { panic("the proposed stores leave a leak") }
  }
}
