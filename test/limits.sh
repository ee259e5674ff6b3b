#!/bin/sh
# Runs the built program on large files, and on files that are at its limits or just over them.
set -eu
. "$(dirname "$0")/helpers.sh"

{
  echo "$pair"
  repeat 100000 'routine r#() { Pair p; p.tag = 1; if (g()) { p.value = 2; } send(p); }'
} > routines.pad
expect_summary routines.pad "100,000 sends may leak, and 100,000 stores"

# This has 2^20,000 paths, and each send's bytes go back to the top.
{
  echo "$pair routine f(Pair given) {"
  repeat 20000 'Pair p#; if (g()) { p# = given; } else { clear(p#); } send(p#);'
  echo "}"
} > branches.pad
expect_summary branches.pad "20,000 sends may leak, and 1 store"

{
  echo "$pair routine f() { Pair p[20000]; if (g()) {}"
  repeat 20000 'else if (g()) { p[#].tag = 1; send(p[#]); }'
  echo "}"
} > chain.pad
expect_summary chain.pad "20,000 sends may leak, and 3 stores"

# The variables are as large as they may be.
cat > huge.pad <<'END'
routine f() {
  u8 a[0x80000000000000];
  u8 b[0x80000000000000];
  a[5] = 1;
  bytes(b, 1, 0x7fffffffffffff) = bytes(a, 0, 0x7fffffffffffff);
  send(b);
}
END
expect_summary huge.pad "1 send may leak, and 3 stores"

# Types, blocks and parentheses are all nested as deeply as they may be.
{
  echo "struct T0 { u8 a; u16 b; }"
  awk 'BEGIN { for (i = 1; i < 256; i++) print "struct T" i " { T" i - 1 " inner; }" }'
  echo "routine f(T255 deep, u8 n) {"
  repeat 255 'if (g()) {'
  echo "n = $(repeat 255 '(') n $(repeat 255 ')'); send(deep);"
  repeat 256 '}'
} > deep.pad
expect_summary deep.pad "1 send may leak, and 1 store"

# Prints routines r1 to rN, with each # in their body replaced by the name of the one before.
chain() {
  awk -v count="$1" -v body="$2" 'BEGIN {
    for (i = 1; i <= count; i++) {
      line = body
      gsub("#", "r" (i - 1), line)
      print "routine r" i "(Pair &p) { " line " }"
    }
  }'
}

# The calls are nested as deeply as they may be.
{
  echo "$pair routine r0(Pair &p) { send(p); }"
  chain 255 'if (g()) { return; } #(p);'
  echo "routine f() { Pair p; r255(p); }"
} > nested.pad
expect_summary nested.pad "1 send may leak, and 1 store"

# The calls add as many statements as they may, and the store mustn't count as more.
large() {
  echo "$pair routine fill(Pair &p) { Pair spare; p = spare;"
  repeat 998 'p.tag = #;'
  echo "} routine f() { Pair p;"
  repeat "$1" 'fill(p); send(p);'
  echo "}"
}
large 1001 > large.pad
expect_summary large.pad "1,001 sends may leak, and 1 store"
large 1002 > large.pad
expect_exit 2 large.pad

# Each level doubles the chains of calls.
doubling() {
  echo "$pair routine r0(Pair &p) { send(p); }"
  chain "$1" '#(p); #(p);'
  echo "routine f(Pair p) { r$1(p); }"
}
doubling 16 > doubling.pad
expect_summary doubling.pad "65,536 sends may leak, and 1 store"
doubling 100 > doubling.pad
expect_exit 2 doubling.pad

# The send's path has to skip each of the early returns.
{
  echo "struct Row { u8 a; u32 b; u8 c; } routine fill(Row &rows[50000], u8 &n) { n = 1;"
  repeat 50000 'if (g()) { return; } rows[#].a = 1; rows[#].b = 2;'
  echo "n = rows[0].c; } routine f() { Row rows[50000]; u8 n; fill(rows, n); send(n); }"
} > returns.pad
expect_summary returns.pad "1 send may leak, and 1 store"

# A public routine's own check counts as a call, and its parameter's store mustn't count as more.
large_public() {
  echo "$pair public routine tell(Pair &p) { send(p);"
  repeat 999 'p.tag = #;'
  echo "} routine f() { Pair p;"
  repeat "$1" 'tell(p);'
  echo "}"
}
large_public 1000 > public.pad
expect_summary public.pad "1,001 sends may leak, and 2 stores"
large_public 1001 > public.pad
expect_exit 2 public.pad

# A value that's set before the last of many early returns is in the way of a store.
returns_public() {
  echo "$pair public routine tell(Pair &p) { send(p); }"
  echo "struct Row { u8 a; u32 b; u8 c; } routine fill(Row &rows[50000]) {"
  repeat 50000 'if (g()) { return; } rows[#].a = 1; rows[#].b = 2;'
  echo "} routine f() { Row rows[50000]; clear(rows); fill(rows); tell(bytes(rows[49999], $1, 4)); }"
}
returns_public 0 > public.pad
expect_summary public.pad "1 send may leak, and 1 store"
returns_public 4 > public.pad
expect_exit 2 public.pad
grep -q "would wipe a value" err
