#!/usr/bin/env python3
"""Checks that calls cost about as much as their statements would, by timing the built program,
$PROGRAM, on pairs of files."""
import itertools
import os
import resource
import subprocess
import sys

# This is far above what a call should add, and far below what a cost that's multiplied would.
MAX_RATIO = 6


def run(text, *options):
    """Returns the processor's time, and what was printed."""
    before = resource.getrusage(resource.RUSAGE_CHILDREN)
    done = subprocess.run(
        [os.environ["PROGRAM"], *options, "-"], input=text, capture_output=True, text=True)
    assert done.returncode in (0, 1), done.stderr
    after = resource.getrusage(resource.RUSAGE_CHILDREN)
    return after.ru_utime + after.ru_stime - before.ru_utime - before.ru_stime, done.stdout


def is_much_slower(text, plain, *options):
    # A busy machine can spoil one measurement, so a slow one is taken again.
    return all(run(text, *options)[0] > MAX_RATIO * run(plain, *options)[0] for _ in range(3))


ROWS = 8000
ROW_HELPERS = """
struct Row { u8 a; u32 b; char name[61]; };
routine set(Row &row) { row.b = 1; }
routine maybe_set(Row &row) { if (g()) { return; } row.b = 1; }
"""

# A body has one of these for each row, whose index is #.
STATEMENTS = [
    "rows[#].a = 1; rows[#].b = 2; clear(rows[#].name);",
    "rows[#].b = 1; send(rows[#].a);",
    "Row r#; r#.b = 1; rows[#] = r#;",
    "set(rows[#]);",
    "maybe_set(rows[#]); rows[#].a = 1;",
    "if (g()) { rows[#].b = 1; } rows[#].a = 1;",
    "if (g()) { rows[#].b = 1; } else { rows[#].b = 2; }",
    "if (g()) { rows[#].a = 1; return; } rows[#].b = 1;",
    "if (g()) { if (g()) { return; } rows[#].a = 1; } rows[#].b = 1;",
]

# The body goes at the @.
SURROUNDINGS = [
    "@",
    "if (g()) { return; } @",
    "@ if (g()) { return; }",
    "if (g()) { @ }",
    "if (g()) { @ return; }",
    "if (g()) { if (g()) { return; } @ } else { return; }",
]


def slow_helpers():
    """Compares a long body in a helper with the same in place, less its returns."""
    for statement, around in itertools.product(STATEMENTS, SURROUNDINGS):
        body = around.replace("@", "\n".join(statement.replace("#", str(n)) for n in range(ROWS)))
        caller = f"routine f() {{ Row rows[{ROWS}]; @ send(rows); }}"
        helper = f"routine fill(Row &rows[{ROWS}]) {{ {body} }}"
        called = ROW_HELPERS + helper + caller.replace("@", "fill(rows);")
        if is_much_slower(called, ROW_HELPERS + caller.replace("@", body.replace("return;", ""))):
            yield f"a helper of `{around}`, with `{statement}`"


CALLS = 400
LOG = """
struct Entry { u8 tag; u16 value; u8 flag; u32 time; };
struct Log { u32 count; Entry entries[16384]; };
"""

# Each of these needs 32,768 stores for a parameter if it's checked on its own.
DUMPS = [
    "routine dump(Log &log) { send(log); }",
    "routine dump(Log log) { send(log); }",
    "routine dump(Log &log) { if (g()) { return; } log.count = 1; send(log); }",
]

# Each pair is a helper, and a line that the caller repeats, whose index is #.
CALLERS = [
    ("", "dump(logs[0]);"),
    ("", "logs[#].count = 1; dump(logs[#]);"),
    ("", "if (g()) { dump(logs[#]); }"),
    ("routine relay(Log &log) { dump(log); }", "relay(logs[#]);"),
    ("routine relay(Log &log) { if (g()) { return; } dump(log); }", "relay(logs[#]);"),
    ("routine fresh() { Log log; clear(log); dump(log); }", "fresh();"),
]


def slow_marks():
    """Compares a public routine with an unmarked one and a twin of it that isn't called."""
    for dump, (helper, line) in itertools.product(DUMPS, CALLERS):
        calls = "\n".join(line.replace("#", str(n)) for n in range(CALLS))
        rest = f"{dump} {helper} routine f() {{ Log logs[{CALLS}]; clear(logs); {calls} }}"
        marked, twins = f"{LOG} public {rest}", f"{LOG} {dump.replace('dump', 'twin')} {rest}"
        if (is_much_slower(marked, twins)
                or is_much_slower(marked, twins, "--fix")
                or is_much_slower(run(marked, "--fix")[1], run(twins, "--fix")[1])):
            yield f"`public {dump}`, with `{helper}` and `{line}`"


slow = [*slow_helpers(), *slow_marks()]
if slow:
    sys.exit("\n".join([f"{len(slow)} files are too slow:"] + slow))
