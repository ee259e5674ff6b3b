// stalepad [--fix] FILE
//
// Exits with 0 if every byte that's sent is set, 1 if some may not be, 2 if the options or the file
// can't be used, and 3 if the output was lost.
import cli
import io
import printf
import system
import ./clearing { StoreLimit }
import ./finder
import ./layout { Alignment }
import ./source { Source }

// Finds bytes that are sent without ever being set, and proposes stores to clear them.
data Options {
  file: cli.FileOrDash,        // the records and routines to check, or - for standard input
  fix: Bool,                   // print the source with the stores added, in place of the report
  max_align: Alignment = 8,    // the most that the target aligns a field to: 1, 2, 4 or 8
  max_stores: StoreLimit = 3,  // merge each local variable's stores into at most N
}

Options is cli.Cli {
  file as "FILE", max_align as "--max-align N", max_stores as "--max-stores N"
}

fn refuse(message: Str) -> u8 { io.report(2, "{system.unquoted_line(message)}") }

fn main() -> u8 {
  // The exit code is the verdict, unless the output was lost.
  claim every finder.check(_, _) returned outcome {
    result == 3 or result == if outcome.has_leaks { 1 } else { 0 }
  }

  claim if result == 3 { io.with_stdout called and io.with_stdout never returned _ }

  options = cli.read<Options>("stalepad") catch e { return cli.report(e) }
  name = if options.file.file() is none {
    "<stdin>"
  } else {
    printf.replace_control_chars(options.file.text())
  }

  bytes = io.reader_or_stdin(options.file.path()).read_all() catch e {
    return io.report(2, "stalepad: {e}")
  }

  text = bytes.utf8() else return refuse("{name}: the file isn't UTF-8")
  source = Source.new(name, text)
  settings = finder.Settings { max_alignment: options.max_align, max_stores: options.max_stores }
  outcome = {
    if options.fix { finder.fix(source, settings) } else { finder.check(source, settings) }
  } catch e {
    return refuse("{name}:{e.line}:{e.column}: {e.message}")
  }

  io.with_stdout(add => add(outcome.output)) catch e {
    return io.report(3, "stalepad: the output is incomplete: {e}")
  }

  if outcome.has_leaks { 1 } else { 0 }
}
