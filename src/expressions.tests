import scan
import ./records { Types }

// Returns the bytes that an expression reads, or else the error. The one variable is `R r`.
fn outcome(text: Str) -> Text {
  var types = Types.new(8)
  var records =
    Tokens.new("struct P \{ u8 a; u16 b; } struct R \{ u32 n; P grid[2][3]; u8 bytes; }")
  while types.read_record(edit records) {}
  shape = types.named("R") else panic("R was just read")
  variable = Declared {
    name: "r",
    layout: shape,
    as_read: Span.sized(100, 32),
    is_parameter: false,
  }

  var scope = Scope { variables: [variable], visible: Map.of_pairs([("r", 0)]) }

  var input = Tokens.new(text)
  value = scope.read_value(edit input) catch scan.ParseError(e) { return "{e.column}: {e.message}" }
  expect input.peek() is none
  match value {
    :stored(stored) => "stored {stored.place.span.start}+{stored.place.span.size()}"
    :computed(places) => "computed {places.map(place => place.span.start)}"
  }
}

test "a place is resolved to its bytes" {
  expect outcome("r") == "stored 100+32"
  expect outcome("r.grid[1]") == "stored 116+12"
  expect outcome("(r.grid[1][2].b)") == "stored 126+2"
  expect outcome("r.bytes") == "stored 128+1"
  expect outcome("bytes(r.grid, 20, 4)") == "stored 124+4"
}

test "a computed number has its operands" {
  expect outcome(each("1", "0xff", "0b10", "2.5", "true", "-1", "read_load()")) == "computed []"
  expect outcome("-r.n") == "computed [100]"
  expect outcome("r.n << 2 <= scale(r.bytes, 3) && !(r.grid[0][0].b != 1)")
    == "computed [100, 128, 106]"
}

test "a mistake in an expression is located" {
  expect outcome("q") == "1: no variable `q` is declared here"
  expect outcome("r.m") == "2: there's no field `m`"
  expect outcome("r.n.a") == "4: only a struct or a union has fields"
  expect outcome("r[0]") == "2: only an array has items"
  expect outcome("r.grid[2]") == "7: the last item is [1]"
  expect outcome("r.grid[r.n]") == "8: expected a whole number, of at most 2^56"
  expect outcome("bytes(r, 30, 3)") == "1: these bytes go past the end, at 32"
  expect outcome("bytes(r, 0, 0)") == "1: a range of bytes can't be empty"
  expect outcome("1 + r") == "5: a record or an array can't be used as a number"
  expect outcome("crc(r)") == "5: a record or an array can't be used as a number"
  expect outcome("1 +") == "4: expected a value"
  expect outcome("12ab") == "1: `12ab` isn't a number"
  expect outcome("(".repeat(300)) fails TooDeep {}
}

test "`--` isn't two minus signs" {
  expect outcome("--r.n") == "1: `--` isn't supported"
  expect outcome("r.n-- - 1") == "4: `--` isn't supported"
  expect outcome("- -r.n - -1") == "computed [100]"
}

const binary_in_c: List<Text> = [
  "*", "/", "%", "+", "-", "<<", ">>", "<", ">", "<=", ">=", "==", "!=", "&", "^", "|", "&&", "||",
]

const prefixes_in_c: List<Text> = ["+", "-", "!", "~"]

const others_in_c: List<Text> = [
  "++", "--", "->", "=", "*=", "/=", "%=", "+=", "-=", "<<=", ">>=", "&=", "^=", "|=", "//", "/*",
]

// C always takes the longest token that it can.
fn split_as_c(signs: Str) -> List<Text> {
  known = (binary_in_c + prefixes_in_c + others_in_c).filter(token => signs.starts_with(token))
  first = known.max_by(token => token.size) else return []
  [first] + split_as_c(signs[first.size..])
}

test "signs are accepted just if C reads them as operators that only compute" {
  signs: List<Text> = ["", "+", "-", "*", "/", "%", "&", "|", "^", "<", ">", "=", "!", "~"]
  first = signs[each(1..signs.size)]
  for rest in signs.flat_map(second => signs.map(third => second + third)) {
    run = first + rest
    parts = split_as_c(run)
    ends_well = parts[1..].all(part => prefixes_in_c.has(part))
    expect (run, outcome("({run}r.n)") == "computed [100]")
      == (run, prefixes_in_c.has(parts[0]) and ends_well)
    expect (run, outcome("(1{run}r.n)") == "computed [100]")
      == (run, binary_in_c.has(parts[0]) and ends_well)
  }
}
