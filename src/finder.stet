// The whole job, from a source text to what's printed. Both ways of doing it fail with a
// `scan.ParseError` if the source has a mistake.
import ./analysis
import ./clearing { Clearing, StoreLimit }
import ./confirm
import ./layout { Alignment }
import ./parse
import ./patch { Patch }
import ./paths
import ./program { Routine }
import ./report { Report }
import ./source { Source }

pub data Settings { max_alignment: Alignment, max_stores: StoreLimit }

pub data Outcome { output: Text, has_leaks: Bool }

// Reports the leaks, and the stores that would stop them.
pub fn check(source: Source, settings: Settings) -> Outcome {
  // Any file that can be read gets a verdict, which is right for all of its routines.
  claim if parse.read_routines(source.text, settings.max_alignment) returns routines {
    succeeds and result.has_leaks == any routine in routines { paths.has_leak(routine) }
  }

  // No store is proposed until the text that has it has been checked.
  claim if succeeds and result.has_leaks { with_stores returned _ }

  routines = parse.read_routines(source.text, settings.max_alignment)
  var findings = Report.new(source), plans = List<List<Clearing>>(), has_leaks = false
  for routine in routines {
    leaks = analysis.find_leaks(routine)
    if leaks.is_empty() {
      plans.push([])
      continue
    }

    has_leaks = true
    for leak in leaks { findings.add_leak(routine, leak) }
    plan = clearing.propose(routine, settings.max_stores)
    for proposed in plan { findings.add_clearing(routine, proposed) }
    plans.push(plan)
  }

  if has_leaks {
    _ = with_stores(source.text, routines, plans, settings.max_alignment)
  }

  Outcome { output: findings.finish(), has_leaks }
}

// Returns the source with those stores added.
pub fn fix(source: Source, settings: Settings) -> Outcome {
  claim if parse.read_routines(source.text, settings.max_alignment) returns _ {
    succeeds and not result.has_leaks
  }

  claim if succeeds {
    any with_stores(_, _, _, _) returned checked { result.output == checked }
  }

  routines = parse.read_routines(source.text, settings.max_alignment)
  plans = routines.map(routine => clearing.propose(routine, settings.max_stores))
  output = with_stores(source.text, routines, plans, settings.max_alignment)
  Outcome { output, has_leaks: false }
}

fn with_stores(
  text: Str,
  routines: [Routine],
  plans: [List<Clearing>],
  max_alignment: Alignment,
) -> Text {
  proved require every index, routine in routines {
    plans.get(index) is some(plan) and clearing.wipe_nothing(plan, routine.variables)
  }

  // This holds because it's checked on every call.
  claim confirm.find_flaw(result, routines, plans, max_alignment) is none

  var patch = Patch.new(text)
  for index, routine in routines {
    for proposed in plans[index] { patch.add(routine, proposed) }
  }

  fixed = patch.finish()
  if confirm.find_flaw(fixed, routines, plans, max_alignment) is some(flaw) {
    panic("{flaw.message}")
  }

  fixed
}
