#!/usr/bin/env python3
"""Checks that calls cost about as much as their statements would, by timing the built program,
$PROGRAM, on pairs of files."""
import itertools
import os
import resource
import subprocess
import sys

# This is far above what a call should add, and far below what a cost that's multiplied would.
MAX_RATIO = 6


def run(text, *options):
    """Returns the processor's time, and what was printed."""
    before = resource.getrusage(resource.RUSAGE_CHILDREN)
    done = subprocess.run(
        [os.environ["PROGRAM"], *options, "-"], input=text, capture_output=True, text=True)
    assert done.returncode in (0, 1), done.stderr
    after = resource.getrusage(resource.RUSAGE_CHILDREN)
    return after.ru_utime + after.ru_stime - before.ru_utime - before.ru_stime, done.stdout


def is_much_slower(text, plain):
    # A busy machine can spoil one measurement, so a slow one is taken again.
    return all(run(text)[0] > MAX_RATIO * run(plain)[0] for _ in range(3))


ROWS = 8000
ROW_HELPERS = """
struct Row { u8 a; u32 b; char name[61]; };
routine set(Row &row) { row.b = 1; }
routine maybe_set(Row &row) { if (g()) { return; } row.b = 1; }
"""

# A body has one of these for each row, whose index is #.
STATEMENTS = [
    "rows[#].a = 1; rows[#].b = 2; clear(rows[#].name);",
    "rows[#].b = 1; send(rows[#].a);",
    "Row r#; r#.b = 1; rows[#] = r#;",
    "set(rows[#]);",
    "maybe_set(rows[#]); rows[#].a = 1;",
    "if (g()) { rows[#].b = 1; } rows[#].a = 1;",
    "if (g()) { rows[#].b = 1; } else { rows[#].b = 2; }",
    "if (g()) { rows[#].a = 1; return; } rows[#].b = 1;",
    "if (g()) { if (g()) { return; } rows[#].a = 1; } rows[#].b = 1;",
]

# The body goes at the @.
SURROUNDINGS = [
    "@",
    "if (g()) { return; } @",
    "@ if (g()) { return; }",
    "if (g()) { @ }",
    "if (g()) { @ return; }",
    "if (g()) { if (g()) { return; } @ } else { return; }",
]


def slow_helpers():
    """Compares a long body in a helper with the same in place, less its returns."""
    for statement, around in itertools.product(STATEMENTS, SURROUNDINGS):
        body = around.replace("@", "\n".join(statement.replace("#", str(n)) for n in range(ROWS)))
        caller = f"routine f() {{ Row rows[{ROWS}]; @ send(rows); }}"
        helper = f"routine fill(Row &rows[{ROWS}]) {{ {body} }}"
        called = ROW_HELPERS + helper + caller.replace("@", "fill(rows);")
        if is_much_slower(called, ROW_HELPERS + caller.replace("@", body.replace("return;", ""))):
            yield f"a helper of `{around}`, with `{statement}`"


slow = list(slow_helpers())
if slow:
    sys.exit("\n".join([f"{len(slow)} files are too slow:"] + slow))
