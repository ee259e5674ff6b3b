import server/scenarios { CommandResult, run_command }
import ./main { with_tool }
import ./parse { Parser }

// Reads a file without writing out its calls, and returns its error if it has one.
fn refusal(lines: [Text]) -> Text? {
  text = lines.join("\n")
  {
    var parser = Parser.new(text, 8)
    while parser.next_routine() is not none {}
  } catch e {
    return "{e.line}: {e.message}"
  }

  none
}

// Routine r0 has this body, and each of the others has one in which # is the routine before it.
fn chain(first: Str, count: Int, other: Str) -> List<Text> {
  List.filled_by(count + 1, index => {
    body = if index == 0 { copy first } else { other.replace("#", "r{index - 1}") }
    "routine r{index}(u8 &n) \{ {body} }"
  })
}

test "calls and blocks can nest 256 deep, and no deeper" {
  too_deep = "calls and blocks are nested more than 256 deep"
  expect refusal(chain("", 256, "#(n);")) is none
  expect refusal(chain("", 257, "#(n);")) == "258: {too_deep}"
  expect refusal(chain("if (n) \{}", 256, "#(n);")) == "257: {too_deep}"
  expect refusal(chain("", 128, "if (n) \{} else if (n) \{ #(n); }")) is none
  expect refusal(chain("", 129, "if (n) \{} else if (n) \{ #(n); }")) == "130: {too_deep}"
  expect refusal(chain("return; if (n) \{}", 256, "#(n);")) is none
  expect refusal(chain("", 300, "return; #(n);")) is none
}

const too_many = "writing out the calls would add more than a million statements"

test "calls can add a million statements to the file, and no more" {
  thousand = each("n = 1;", "clear(n);", "send(n);").repeat(996)
    + "u8 a = n; if (n) \{ a = 1; } else if (a) \{} else \{} return; n = 1;"
  expect refusal(chain(thousand, 1, "#(n);".repeat(1001))) is none
  expect refusal(chain(thousand, 1, "#(n);".repeat(1002))) == "2: {too_many}"

  // The limit is on the whole file.
  expect refusal(chain(thousand, 1001, "r0(n);")) is none
  expect refusal(chain(thousand, 1002, "r0(n);")) == "1003: {too_many}"
}

test "the stores after a declaration aren't counted" {
  calls = "#(n);".repeat(1001)
  expect refusal(chain("u16 a; clear(a); clear(a);" + "n = 1;".repeat(999), 1, calls)) is none
  expect refusal(chain("u16 a = 1; clear(a); clear(n);" + "n = 1;".repeat(999), 1, calls)) is none
  expect refusal(chain("u16 a; n = 1; clear(a);" + "n = 1;".repeat(998), 1, calls))
    == "2: {too_many}"
}

test "calls that double at each level are refused early, even if they do nothing" {
  expect refusal(chain("n = 1;", 19, "#(n); #(n);")) is none
  expect refusal(chain("n = 1;", 200, "#(n); #(n);")) == "21: {too_many}"
  expect refusal(chain("", 200, "#(n); #(n);"))
    == "22: writing out the calls would add more than four million calls and plain arguments"
}

// Marks the first routine.
fn marked(lines: [Text]) -> List<Text> { ["public {lines[0]}"] + lines[1..] }

test "a public routine's own check counts as one more call" {
  thousand = "n = 1;".repeat(1000)
  expect refusal(marked(chain(thousand, 1, "#(n);".repeat(1000)))) is none
  expect refusal(marked(chain(thousand, 1, "#(n);".repeat(1001)))) == "2: {too_many}"
  expect refusal(marked(chain("", 256, "#(n);"))) is none

  // Writing out r19 adds over half a million statements, so there's no room to copy it.
  doubling = chain("n = 1;", 19, "#(n); #(n);")
  expect refusal(doubling + ["public routine top(u8 n) \{ r19(n); }"]) is none
  expect refusal(doubling + ["routine top(u8 n) \{ r19(n); }", "routine f() \{ top(1); }"]) is none
  expect refusal(doubling + ["public routine top(u8 n) \{ r19(n); }", "routine f() \{ top(1); }"])
    == "22: {too_many}"
}

test "the stores for a public routine's parameters aren't counted" {
  (stores, calls) = ("clear(n); clear(n);", "#(n);".repeat(1000))
  expect refusal(marked(chain(stores + "n = 1;".repeat(1000), 1, calls))) is none
  expect refusal(marked(chain("n = 1;".repeat(1000) + stores, 1, calls))) == "2: {too_many}"

  // Any other called routine's parameters get none, so a `clear` there is counted.
  expect refusal(chain(stores + "n = 1;".repeat(1000), 1, calls)) == "2: {too_many}"
}

test "the call that goes over a limit is named, and the command exits with 2" with scenarios {
  input = chain("clear(n);", 20, "#(n); #(n);").join("\n") + "\n"
  with_tool(() => {
    expect run_command("-", input: input)
      == CommandResult { exit_code: 2, stderr: "<stdin>:21:30: {too_many}\n" }
  })
}
