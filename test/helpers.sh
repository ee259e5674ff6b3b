# What the shell scripts share. Each starts in an empty folder, with the built program in $PROGRAM.

# Runs the program, saves what it prints in the files out and err, and checks its exit code.
expect_exit() {
  expected_code=$1
  shift
  code=0
  "$PROGRAM" "$@" > out 2> err || code=$?
  if [ "$code" != "$expected_code" ]; then
    echo "$*: expected exit code $expected_code, but got $code: $(cat err)"
    exit 1
  fi
}

# Checks a leaky file's summary, and that the file has no leak once it's fixed.
expect_summary() {
  expect_exit 1 "$1"
  [ "$(tail -n 1 out)" = "$2 would stop that." ] || { echo "$1: $(tail -n 1 out)"; exit 1; }
  expect_exit 0 --fix "$1"
  mv out fixed.pad
  expect_exit 0 - < fixed.pad
}

# Prints a line some number of times, with each # replaced by the line's index.
repeat() {
  awk -v count="$1" -v line="$2" 'BEGIN {
    parts = split(line, part, "#")
    for (i = 0; i < count; i++) {
      for (p = 1; p < parts; p++) printf "%s%d", part[p], i
      print part[parts]
    }
  }'
}

pair='struct Pair { u8 tag; u16 value; }'
