#!/usr/bin/env python3
"""Compares the built program, $PROGRAM, with a C compiler, on made-up records.

Both assign the same fields of each record, and have to agree on which bytes are left.
"""
import os
import random
import re
import shutil
import subprocess
import sys

SCALARS = {
    "bool": "_Bool", "char": "char", "f32": "float", "f64": "double",
    **{f"u{bits}": f"uint{bits}_t" for bits in (8, 16, 32, 64)},
    **{f"i{bits}": f"int{bits}_t" for bits in (8, 16, 32, 64)},
}


def make_records(rng, count):
    """Returns the declarations in both languages, and the selectors of each record's numbers."""
    ours, theirs, numbers = [], [], {name: [""] for name in SCALARS}
    for index in range(count):
        name, our_fields, their_fields, selectors = f"R{index}", "", "", []
        small = [known for known in numbers if len(numbers[known]) <= 12]
        for field in range(rng.randint(1, 5)):
            kind = rng.choice(small if rng.random() < 0.3 else list(SCALARS))
            counts = [rng.randint(1, 3) for _ in range(rng.choice([0, 0, 0, 1, 2]))]
            declarator = f"f{field}" + "".join(f"[{n}]" for n in counts)
            our_fields += f"{kind} {declarator}; "
            their_fields += f"{SCALARS.get(kind, kind)} {declarator}; "
            items = [f".f{field}"]
            for n in counts:
                items = [f"{item}[{i}]" for item in items for i in range(n)]
            selectors += [item + inner for item in items for inner in numbers[kind]]

        form, is_packed = rng.choice(["struct", "struct", "union"]), rng.random() < 0.2
        ours.append(f"{'packed ' * is_packed}{form} {name} {{ {our_fields}}}")
        attribute = "__attribute__((packed))" * is_packed
        theirs.append(f"typedef {form} {attribute} {{ {their_fields}}} {name};")
        numbers[name] = selectors

    return ours, theirs, {name: numbers[name] for name in numbers if name not in SCALARS}


def left_by_c(declarations, assigned, max_align):
    lines = ["#include <stdint.h>", "#include <stdio.h>", "#include <string.h>"]
    lines += [f"#pragma pack({max_align})", *declarations, "int main(void) {"]
    for name, selectors in assigned.items():
        lines.append(f"{{ {name} v; memset(&v, 0, sizeof v);")
        lines += [f"memset(&v{selector}, 1, sizeof v{selector});" for selector in selectors]
        lines.append("for (size_t i = 0; i < sizeof v; i++)")
        lines.append(f'if (!((char *)&v)[i]) printf("{name} %zu\\n", i); }}')
    subprocess.run(
        ["cc", "-w", "-x", "c", "-o", "reference", "-"],
        input="\n".join(lines + ["}"]), text=True, check=True)
    output = subprocess.run(["./reference"], capture_output=True, text=True, check=True).stdout
    return {(name, int(offset)) for name, offset in map(str.split, output.splitlines())}


def left_by_program(declarations, assigned, max_align):
    lines = list(declarations)
    for name, selectors in assigned.items():
        stores = " ".join(f"v{selector} = 1;" for selector in selectors)
        lines.append(f"routine fill_{name}() {{ {name} v; {stores} send(v); }}")
    run = subprocess.run(
        [os.environ["PROGRAM"], "--max-align", str(max_align), "-"],
        input="\n".join(lines), capture_output=True, text=True)
    assert run.returncode == 1, run.stderr

    left = set()
    for line in run.stdout.splitlines():
        if header := re.match(r"<stdin>:\d+: in fill_(\w+),", line):
            name = header[1]
        elif label := re.match(r"  bytes? (\d+)(?:-(\d+))?:", line):
            left |= {(name, i) for i in range(int(label[1]), int(label[2] or label[1]) + 1)}
    return left


if not shutil.which("cc"):
    with open(os.environ["SKIP_FILE"], "w") as reason:
        reason.write("there's no C compiler")
    sys.exit(0)

for max_align in (1, 2, 4, 8):
    rng = random.Random(max_align)
    ours, theirs, numbers = make_records(rng, 200)
    assigned = {name: [s for s in numbers[name] if rng.random() < 0.6] for name in numbers}
    expected = left_by_c(theirs, assigned, max_align)
    found = left_by_program(ours, assigned, max_align)
    assert found == expected, f"--max-align {max_align}: {sorted(found ^ expected)[:10]}"
