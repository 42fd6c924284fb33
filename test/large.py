#!/usr/bin/env python3
# Runs huge numbers and long tables through the built program, $PROGRAM, and compares the answers
# with Python's own exact arithmetic.
import math
import random
import re
import sys
from fractions import Fraction

from program import run

if hasattr(sys, "set_int_max_str_digits"):
    sys.set_int_max_str_digits(0)

rng = random.Random(11)


def check(what, shape, entries, expected, duplicates=0, source="pari"):
    exit_code, output, messages = run(shape, "\n".join(entries), source=source)
    assert exit_code == 0, f"{what}: {messages[:300]}"
    for entry, found, wanted in zip(entries, output.splitlines(), expected):
        assert found == wanted, f"{what}: {entry[:200]} became {found[:200]}, not {wanted[:200]}"
    assert output.count("\n") == len(expected), f"{what}: the number of entries changed"
    assert messages.count("\n") == duplicates, f"{what}: wrong number of duplicates"


def digits(count):
    return "7" + "".join(rng.choices("0123456789", k=count - 1))


def arithmetic(depth):
    if depth == 0:
        return digits(rng.choice([1, 2, 19, 20, 40]))
    left, right = arithmetic(depth - 1), arithmetic(rng.randrange(depth))
    return rng.choice([
        f"{left} + {right}", f"{left} - {right}", f"{left}*{right}", f"{left}/{right}",
        f"(-{left})", f"(-({left})^{rng.randint(-2, 3)})",
    ])


def python_value(text):
    return eval(re.sub(r"\d+", r"Fraction(\g<0>)", text).replace("^", "**"))


number = digits(1_000_000)
wrapped = "\\\n".join(number[at:at + 78] for at in range(0, len(number), 78))
check("a million digits", "integer", [number, wrapped], [number, number], duplicates=1)

top, bottom, common = (int(digits(50_000)) for _ in range(3))
check("a huge fraction", "rational", [f"{top * common}/-{bottom * common}"],
      [str(Fraction(-top, bottom))])

values = {}
while len(values) < 2000:
    text = arithmetic(4)
    try:
        values[text] = str(python_value(text))
    except ZeroDivisionError:
        pass
check("arithmetic", "rational", list(values), list(values.values()),
      duplicates=len(values) - len(set(values.values())))

middle = " + ".join(f"{math.comb(1000, k)}*x^{k}" for k in range(999, 1, -1))
check("a high power", "polynomial(x)", ["(1 + x)^1000"], [f"x^1000 + {middle} + 1000*x + 1"])

terms = [f"{i * j}*x^{i}*y^{j}" for i in range(300, 1, -1) for j in range(300, 1, -1)]
check("many terms", "polynomial(x, y)", ["+".join(rng.sample(terms, len(terms)))],
      [" + ".join(terms)])

matrix = "[" + "; ".join(", ".join(digits(4) for _ in range(500)) for _ in range(500)) + "]"
check("a large matrix", "matrix(integer, 500, 500)", [matrix], [matrix])
with_commas = "[" + matrix.replace("; ", ",], [")[:-1] + ",],]"
check("last commas", "matrix(integer, 500, 500)", [with_commas], [matrix], source="sage")

lines = [f"-{n}*x" for n in range(2, 100_000)]
check("evenly indented polynomials", "polynomial(x)", ["  " + line for line in lines], lines)

curves = [f"[{n}, [1, -1, 0, -{digits(9)}, {digits(15)}], [[0]]]" for n in range(50_000)] * 2
check("a long table", "record(N: integer, a: list(integer, 5), torsion: list(point))",
      curves, curves, duplicates=50_000)

with open("rows.dialect", "w") as description:
    description.write("matrix = [_, _] [_, _]\nlist = <_, _>\ncomment = REM _ END\n")
numbers = range(100_000)
check("matrices that could run on", "matrix(integer)", [f"[{n}] [1]" for n in numbers],
      [f"[{n}; 1]" for n in numbers], source="rows.dialect")
check("a matrix that does run on", "list(matrix(integer))", ["<", *(f"[{n}]" for n in numbers), ">"],
      ["[[" + "; ".join(map(str, numbers)) + "]]"], source="rows.dialect")
check("a comment of near openings", "integer", ["REM " + "REM" * 1_000_000 + " END 1"], ["1"],
      source="rows.dialect")

# Whatever becomes of the entries, and however they're laid out, the last one's place is right.
count, width = 50_000, 200
for per_line in [1, 1000, count]:
    line, column = count // per_line, (per_line - 1) * width + 1
    for entry, wanted in [
        ("[1, 0];", f"stdin:{line}: duplicate of stdin:1"),
        ("[1, 0, 0];", f"stdin:{line}:{column}: the output's dialect has no way"),
        ("[1, 1/0];", f"stdin:{line}:7: division by zero"),  # The rest of its line is skipped.
    ]:
        table = (entry.ljust(width) * per_line + "\n") * line
        messages = run("point", table, source="gap", timeout=60)[2].splitlines()
        assert any(each.startswith(wanted) for each in messages[-2:]), f"{wanted}: {messages[-2:]}"
