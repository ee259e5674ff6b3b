// The whole job, from a source text to what's printed. Both ways of doing it fail with a
// `scan.ParseError` if the source has a mistake, or a `public` mark that can't be honored.
import scan
import ./analysis
import ./clearing { Clearing, StoreLimit }
import ./confirm
import ./layout { Alignment }
import ./parse
import ./patch { Patch }
import ./paths
import ./program { Program }
import ./report { Report }
import ./source { Source }
import ./wipes

pub data Settings { max_alignment: Alignment, max_stores: StoreLimit }

pub data Outcome { output: Text, has_leaks: Bool }

// Reports the leaks, and the stores that would stop them.
pub fn check(source: Source, settings: Settings) -> Outcome {
  // Any file that can be read gets a verdict, which is right for all of its routines, unless its
  // stores would wipe a value in a call of a public routine.
  claim if parse.read_program(source.text, settings.max_alignment) returns program {
    if succeeds {
      result.has_leaks
          == any routine in program.routines { paths.has_leak(program.variables, routine) }
        and every clearing.propose(_, _, _) returned plan { not cannot_honor_marks(program, plan) }
    } else {
      any clearing.propose(_, _, _) returned plan { cannot_honor_marks(program, plan) }
    }
  }

  // There's no verdict unless something was checked.
  claim if succeeds {
    any parse.read_program(_, _) returned program { not program.routines.is_empty() }
  }

  // No store is proposed until the text that has it has been checked.
  claim if succeeds and result.has_leaks { with_stores returned _ }

  program = parse.read_program(source.text, settings.max_alignment)
  var findings = Report.new(source, program), leaking = List<Size>()
  for index, routine in program.routines {
    leaks = analysis.find_leaks(program.variables, routine)
    if not leaks.is_empty() { leaking.push(index) }
    for leak in leaks { findings.add_leak(index, leak) }
  }

  has_leaks = not leaking.is_empty()
  if has_leaks {
    plan = clearing.propose(program, leaking, settings.max_stores)
    for proposed in plan { findings.add_clearing(proposed) }
    _ = with_stores(source.text, program, plan, settings.max_alignment)
  }

  Outcome { output: findings.finish(), has_leaks }
}

// Returns the source with those stores added.
pub fn fix(source: Source, settings: Settings) -> Outcome {
  claim if parse.read_program(source.text, settings.max_alignment) returns program {
    fails == cannot_honor_marks(program, clearing.propose_for_all(program, settings.max_stores))
      and if succeeds { not result.has_leaks }
  }

  claim if succeeds {
    any parse.read_program(_, _) returned program { not program.routines.is_empty() }
  }

  claim if succeeds {
    any with_stores(_, _, _, _) returned checked { result.output == checked }
  }

  program = parse.read_program(source.text, settings.max_alignment)
  plan = clearing.propose_for_all(program, settings.max_stores)
  output = with_stores(source.text, program, plan, settings.max_alignment)
  Outcome { output, has_leaks: false }
}

spec fn cannot_honor_marks(program: Program, plan: [Clearing]) -> Bool {
  (any routine in program.routines { routine.is_public and routine.is_called })
    and paths.has_wipe(program, plan)
}

fn with_stores(text: Str, program: Program, plan: [Clearing], max_alignment: Alignment) -> Text {
  proved require clearing.plan_wipes_nothing(plan, program.variables)

  claim fails == cannot_honor_marks(program, plan)

  // This holds because it's checked on every call.
  claim if succeeds {
    confirm.find_flaw(result, program, plan, max_alignment) is none
  }

  if program.calls_public_routine() and wipes.find(program, plan) is some(wipe) {
    fail scan.new(text).error_at(wipe.source.start, wipe.message(program))
  }

  var patch = Patch.new(text)
  for proposed in plan { patch.add(program, proposed) }

  fixed = patch.finish()
  if confirm.find_flaw(fixed, program, plan, max_alignment) is some(flaw) {
    panic("{flaw.message}")
  }

  fixed
}
