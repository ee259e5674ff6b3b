// stalepad FILE
//
// Exits with 0 if every byte that's sent is set, 1 if some may not be, 2 if the options or the file
// can't be used, and 3 if the output was lost.
import cli
import io
import printf
import system
import ./analysis
import ./clearing { StoreLimit }
import ./layout { Alignment }
import ./parse
import ./report { Report }
import ./source { Source }

// Finds bytes that are sent without ever being set, and proposes stores to clear them.
data Options {
  file: cli.FileOrDash,        // the records and routines to check, or - for standard input
  max_align: Alignment = 8,    // the most that the target aligns a field to: 1, 2, 4 or 8
  max_stores: StoreLimit = 3,  // merge each local variable's stores into at most N
}

Options is cli.Cli {
  file as "FILE", max_align as "--max-align N", max_stores as "--max-stores N"
}

data Outcome { output: Text, exit_code: u8 }

fn check(source: Source, options: Options) -> Outcome {
  var findings = Report.new(source), exit_code: u8 = 0
  for routine in parse.read_routines(source.text, options.max_align) {
    for leak in analysis.find_leaks(routine) {
      findings.add_leak(routine, leak)
      exit_code = 1
    }

    for proposed in clearing.propose(routine, options.max_stores) {
      findings.add_clearing(routine, proposed)
    }
  }

  Outcome { output: findings.finish(), exit_code }
}

fn refuse(message: Str) -> u8 { io.report(2, "{system.unquoted_line(message)}") }

fn main() -> u8 {
  options = cli.read<Options>("stalepad") catch e { return cli.report(e) }
  name = if options.file.file() is none {
    "<stdin>"
  } else {
    printf.replace_control_chars(options.file.text())
  }

  bytes = io.reader_or_stdin(options.file.path()).read_all() catch e {
    return io.report(2, "stalepad: {e}")
  }

  text = bytes.utf8() else return refuse("{name}: the file isn't UTF-8")
  outcome = check(Source.new(name, text), options) catch e {
    return refuse("{name}:{e.line}:{e.column}: {e.message}")
  }

  io.with_stdout(add => add(outcome.output)) catch e {
    return io.report(3, "stalepad: the output is incomplete: {e}")
  }

  outcome.exit_code
}
