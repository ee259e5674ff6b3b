#!/bin/sh
# Checks that files which once took minutes take seconds. call_costs.py times their whole kinds.
set -eu
. "$(dirname "$0")/helpers.sh"

# Runs a check, and stops each program in it that takes 10 s of the processor's time.
quickly() { (ulimit -t 10 && "$@"); }

# Prints a helper that has one first line, and then a line for each row.
long_helper() {
  echo "struct Row { u8 a; u32 b; char name[61]; }; routine fill(Row &rows[$1]) { $2"
  repeat "$1" "$3"
  echo "} routine f() { Row rows[$1]; fill(rows); send(rows); }"
}
long_helper 50000 '' 'if (g()) { rows[#].b = 1; } else { rows[#].b = 2; }' > long_branches.pad
quickly expect_summary long_branches.pad "1 send may leak, and 3 stores"
long_helper 20000 'if (busy()) { return; }' 'rows[#].a = 1; rows[#].b = 2; clear(rows[#].name);' \
  > long_return.pad
quickly expect_summary long_return.pad "1 send may leak, and 1 store"

# Prints a public routine that needs 32,768 stores, any helpers, and a caller that repeats a line.
many_stores() {
  echo "struct Entry { u8 tag; u16 value; u8 flag; u32 time; };"
  echo "struct Log { u32 count; Entry entries[16384]; };"
  echo "public routine dump(Log &log) { send(log); } $3"
  echo "routine report() { Log log; clear(log); $(repeat "$1" "$2") }"
}
many_stores 2000 'dump(log);' '' > stores.pad
quickly expect_summary stores.pad "1 send may leak, and 32,768 stores"
many_stores 20 'outer(log);' "routine inner(Log &log) { $(repeat 20 'dump(log);') }
  routine outer(Log &log) { $(repeat 20 'inner(log);') }" > nested_stores.pad
quickly expect_summary nested_stores.pad "1 send may leak, and 32,768 stores"
