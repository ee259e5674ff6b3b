#!/bin/sh
# Runs the built program, $PROGRAM, on small and large inputs. It starts in an empty folder.
set -eu

# Runs the program, saves what it prints in the files out and err, and checks its exit code.
expect_exit() {
  expected_code=$1
  shift
  code=0
  "$PROGRAM" "$@" > out 2> err || code=$?
  if [ "$code" != "$expected_code" ]; then
    echo "$*: expected exit code $expected_code, but got $code: $(cat err)"
    exit 1
  fi
}

# Checks a leaky file's summary, and that the file has no leak once it's fixed.
expect_summary() {
  expect_exit 1 "$1"
  [ "$(tail -n 1 out)" = "$2 would stop that." ] || { echo "$1: $(tail -n 1 out)"; exit 1; }
  expect_exit 0 --fix "$1"
  mv out fixed.pad
  expect_exit 0 - < fixed.pad
}

# Prints a line some number of times, with each # replaced by the line's index.
repeat() {
  awk -v count="$1" -v line="$2" 'BEGIN {
    parts = split(line, part, "#")
    for (i = 0; i < count; i++) {
      for (p = 1; p < parts; p++) printf "%s%d", part[p], i
      print part[parts]
    }
  }'
}

pair='struct Pair { u8 tag; u16 value; }'

echo "$pair routine f(Pair p) { send(p); }" > small.pad
expect_summary small.pad "1 send may leak, and 1 store"
expect_exit 2 missing.pad
expect_exit 0 --help

if [ -w /dev/full ]; then
  code=0
  "$PROGRAM" small.pad > /dev/full 2> err || code=$?
  [ "$code" = 3 ] || { echo "lost output gave exit code $code"; exit 1; }
fi

{
  echo "$pair"
  repeat 100000 'routine r#() { Pair p; p.tag = 1; if (g()) { p.value = 2; } send(p); }'
} > routines.pad
expect_summary routines.pad "100,000 sends may leak, and 100,000 stores"

# This has 2^20,000 paths, and each send's bytes go back to the top.
{
  echo "$pair routine f(Pair given) {"
  repeat 20000 'Pair p#; if (g()) { p# = given; } else { clear(p#); } send(p#);'
  echo "}"
} > branches.pad
expect_summary branches.pad "20,000 sends may leak, and 1 store"

{
  echo "$pair routine f() { Pair p[20000]; if (g()) {}"
  repeat 20000 'else if (g()) { p[#].tag = 1; send(p[#]); }'
  echo "}"
} > chain.pad
expect_summary chain.pad "20,000 sends may leak, and 3 stores"

# The variables are as large as they may be.
cat > huge.pad <<'END'
routine f() {
  u8 a[0x80000000000000];
  u8 b[0x80000000000000];
  a[5] = 1;
  bytes(b, 1, 0x7fffffffffffff) = bytes(a, 0, 0x7fffffffffffff);
  send(b);
}
END
expect_summary huge.pad "1 send may leak, and 3 stores"

# Types, blocks and parentheses are all nested as deeply as they may be.
{
  echo "struct T0 { u8 a; u16 b; }"
  awk 'BEGIN { for (i = 1; i < 256; i++) print "struct T" i " { T" i - 1 " inner; }" }'
  echo "routine f(T255 deep, u8 n) {"
  repeat 255 'if (g()) {'
  echo "n = $(repeat 255 '(') n $(repeat 255 ')'); send(deep);"
  repeat 256 '}'
} > deep.pad
expect_summary deep.pad "1 send may leak, and 1 store"

# Prints routines r1 to rN, with each # in their body replaced by the name of the one before.
chain() {
  awk -v count="$1" -v body="$2" 'BEGIN {
    for (i = 1; i <= count; i++) {
      line = body
      gsub("#", "r" (i - 1), line)
      print "routine r" i "(Pair &p) { " line " }"
    }
  }'
}

# The calls are nested as deeply as they may be.
{
  echo "$pair routine r0(Pair &p) { send(p); }"
  chain 255 'if (g()) { return; } #(p);'
  echo "routine f() { Pair p; r255(p); }"
} > nested.pad
expect_summary nested.pad "1 send may leak, and 1 store"

# The calls add as many statements as they may, and the store mustn't count as more.
large() {
  echo "$pair routine fill(Pair &p) { Pair spare; p = spare;"
  repeat 998 'p.tag = #;'
  echo "} routine f() { Pair p;"
  repeat "$1" 'fill(p); send(p);'
  echo "}"
}
large 1001 > large.pad
expect_summary large.pad "1,001 sends may leak, and 1 store"
large 1002 > large.pad
expect_exit 2 large.pad

# Each level doubles the chains of calls.
doubling() {
  echo "$pair routine r0(Pair &p) { send(p); }"
  chain "$1" '#(p); #(p);'
  echo "routine f(Pair p) { r$1(p); }"
}
doubling 16 > doubling.pad
expect_summary doubling.pad "65,536 sends may leak, and 1 store"
doubling 100 > doubling.pad
expect_exit 2 doubling.pad

# The send's path has to skip each of the early returns.
{
  echo "struct Row { u8 a; u32 b; u8 c; } routine fill(Row &rows[50000], u8 &n) { n = 1;"
  repeat 50000 'if (g()) { return; } rows[#].a = 1; rows[#].b = 2;'
  echo "n = rows[0].c; } routine f() { Row rows[50000]; u8 n; fill(rows, n); send(n); }"
} > returns.pad
expect_summary returns.pad "1 send may leak, and 1 store"

# A public routine's own check counts as a call, and its parameter's store mustn't count as more.
large_public() {
  echo "$pair public routine tell(Pair &p) { send(p);"
  repeat 999 'p.tag = #;'
  echo "} routine f() { Pair p;"
  repeat "$1" 'tell(p);'
  echo "}"
}
large_public 1000 > public.pad
expect_summary public.pad "1,001 sends may leak, and 2 stores"
large_public 1001 > public.pad
expect_exit 2 public.pad

# A value that's set before the last of many early returns is in the way of a store.
returns_public() {
  echo "$pair public routine tell(Pair &p) { send(p); }"
  echo "struct Row { u8 a; u32 b; u8 c; } routine fill(Row &rows[50000]) {"
  repeat 50000 'if (g()) { return; } rows[#].a = 1; rows[#].b = 2;'
  echo "} routine f() { Row rows[50000]; clear(rows); fill(rows); tell(bytes(rows[49999], $1, 4)); }"
}
returns_public 0 > public.pad
expect_summary public.pad "1 send may leak, and 1 store"
returns_public 4 > public.pad
expect_exit 2 public.pad
grep -q "would wipe a value" err

# Runs a check, and stops each program in it that takes 10 s of the processor's time.
quickly() { (ulimit -t 10 && "$@"); }

# Prints a helper that has one first line, and then a line for each row.
long_helper() {
  echo "struct Row { u8 a; u32 b; char name[61]; }; routine fill(Row &rows[$1]) { $2"
  repeat "$1" "$3"
  echo "} routine f() { Row rows[$1]; fill(rows); send(rows); }"
}
long_helper 50000 '' 'if (g()) { rows[#].b = 1; } else { rows[#].b = 2; }' > long_branches.pad
quickly expect_summary long_branches.pad "1 send may leak, and 3 stores"
long_helper 20000 'if (busy()) { return; }' 'rows[#].a = 1; rows[#].b = 2; clear(rows[#].name);' \
  > long_return.pad
quickly expect_summary long_return.pad "1 send may leak, and 1 store"

# Prints a public routine that needs 32,768 stores, any helpers, and a caller that repeats a line.
many_stores() {
  echo "struct Entry { u8 tag; u16 value; u8 flag; u32 time; };"
  echo "struct Log { u32 count; Entry entries[16384]; };"
  echo "public routine dump(Log &log) { send(log); } $3"
  echo "routine report() { Log log; clear(log); $(repeat "$1" "$2") }"
}
many_stores 2000 'dump(log);' '' > stores.pad
quickly expect_summary stores.pad "1 send may leak, and 32,768 stores"
many_stores 20 'outer(log);' "routine inner(Log &log) { $(repeat 20 'dump(log);') }
  routine outer(Log &log) { $(repeat 20 'inner(log);') }" > nested_stores.pad
quickly expect_summary nested_stores.pad "1 send may leak, and 32,768 stores"
