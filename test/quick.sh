#!/bin/sh
# Checks the built program's exit codes, with real files and streams.
set -eu
. "$(dirname "$0")/helpers.sh"

echo "$pair routine f(Pair p) { send(p); }" > small.pad
expect_summary small.pad "1 send may leak, and 1 store"
expect_exit 2 missing.pad
expect_exit 0 --help

if [ -w /dev/full ]; then
  code=0
  "$PROGRAM" small.pad > /dev/full 2> err || code=$?
  [ "$code" = 3 ] || { echo "lost output gave exit code $code"; exit 1; }
fi
