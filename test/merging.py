#!/usr/bin/env python3
# Runs every character, long unordered lists and long tables with --key and --print through the built
# program, $PROGRAM, and compares the answers with Python's.
import random
from fractions import Fraction

from program import run

rng = random.Random(37)


def quoted(string, quote='"'):
    return quote + string.replace("\\", "\\\\").replace(quote, "\\" + quote) + quote


def listed(items):
    return "[" + ", ".join(map(str, items)) + "]"


characters = [chr(c) for c in range(32, 0x110000) if c != 127 and not 0xD800 <= c <= 0xDFFF]
everything = "".join(characters)
assert run("string", quoted(everything, "'"), source="sage") == (0, quoted(everything) + "\n", "")

strings = ["".join(rng.choices(characters[:200] + rng.sample(characters, 50), k=rng.randrange(4)))
           for _ in range(20_000)]
assert run("unordered(string)", listed(map(quoted, strings))) == (
    0, listed(map(quoted, sorted(strings))) + "\n", "")

numbers = [Fraction(rng.randint(-10**size, 10**size), rng.randint(1, 10**size))
           for size in rng.choices([1, 20, 40], k=50_000)]
assert run("unordered(rational)", listed(numbers)) == (0, listed(sorted(numbers)) + "\n", "")

# Every curve has the same conductor, and the last one has the first one's label too.
count = 300_000
curves = [f'["{n % (count - 1)}a1", 37, [1, -1, 0, {-n}, {n**3}], [[0, 0], [{n}, 1]]]\n'
          for n in range(count)]
messages = [f"stdin:{n}: conflict with stdin:1: same N; different label, a, gens\n"
            for n in range(2, count)]
messages.append(f"stdin:{count}: conflict with stdin:1: same N; different a, gens\n")
messages.append(f"stdin:{count}: conflict with stdin:1: same label; different a, gens\n")
shape = "record(label: string, N: integer, a: list(integer, 5), gens: unordered(point))"
assert run(shape, "".join(curves), "-k", "N", "-k", "N,a", "-k", "label") == (
    4, "".join(curves), "".join(messages))

# The rows still differ, and share their keys, when all that's printed of them is the same.
assert run(shape, "".join(curves), "-k", "N", "-k", "label", "-u", "-p", "N") == (
    4, "[37]\n" * count, "".join(messages))

# Fields that are left out are compared however large they are, and whatever characters they have.
digits = "".join(rng.choices("123456789", k=1_000_000))
rows = [f"[{number}, {quoted(everything)}, x^{2**56}*y^{2**56}, 11]\n"
        for number in [digits + "0", digits + "1", digits + "*10"]]
shape = "record(n: integer, s: string, f: polynomial(x, y), N: integer)"
assert run(shape, "".join(rows), "-u", "-p", "N") == (0, "[11]\n" * 2, "stdin:3: duplicate of stdin:1\n")
