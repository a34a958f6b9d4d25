#!/usr/bin/env python3
"""Builds packs from random descriptions that compare sequences, and holds each refusal and
extreme to a search of all inputs. For a longer search, pass the first seed and a count.
"""
import os
import random
import re
import shutil
import subprocess
import sys
from collections import Counter
from functools import cache
from itertools import product
from pathlib import Path

from judge import Facts, check_pack, corner, corner_text
from model import as_python
from shapes import sequence_has

NAMES = "xyz"
START = ["task cmp", "input", " line n q", " columns x y length q", " sequence z length q"]
NUMBER_LIMITS = ["0 <= n <= 4", "0 <= q <= 3"]

# Each of these keeps every item within 1 to 4, though often only through a comparison.
ITEM_LIMITS = [
    ["1 <= x <= y <= z <= n"],
    ["1 <= x < y <= n", "1 <= z <= 2"],
    ["n >= x >= z > 0", "z <= y <= 3"],
    ["1 <= y <= 3", "y <= x <= y+1", "2 <= z+1 <= n"],
]
ALL_ROWS = list(product(range(1, 5), repeat=3))
SHAPES = ["sorted", "distinct", "reversed", "constant", "permutation", "nearly_sorted 2"]


def random_limit(rng):
    one, other = rng.sample(NAMES, 2)
    plus, sign = rng.choice(["", "", "+1", "-1", "+2"]), rng.choice(["<=", "<", "=", ">", ">="])
    return rng.choice([
        f"{one} {sign} {other}{plus}",
        f"{one} <= {other}{plus}",
        rng.choice([f"{one}{plus} <= n", f"{one} <= q", f"{one}{plus} > 1"]),
        rng.choice(["q > 0", "n < 3", "q = 0"]),
        f"{one} is {rng.choice(SHAPES)}",
        f"{one} is sorted",
    ])


def names_in(limit):
    return re.findall(r"\b[xyz]\b", limit)


def compared_pairs(limits):
    sides = [[names_in(side) for side in re.split("[<=>]+", limit)] for limit in limits]
    pairs = [a + b for chain in sides for a, b in zip(chain, chain[1:]) if a and b]
    return sorted({tuple(sorted(pair)) for pair in pairs})


def shapes_tied_to(name, limits):
    tied = {name}
    for pair in compared_pairs(limits) * 2:
        if tied & set(pair):
            tied |= set(pair)
    return [limit for limit in limits if " is " in limit and limit[0] in tied]


def is_supported(limits):
    return all(
        len({limit[0] for limit in shapes}) <= 1 or {limit[5:] for limit in shapes} == {"sorted"}
        for shapes in (shapes_tied_to(name, limits) for name in NAMES)
    )


def meets(numbers, rows, limit):
    if " is " in limit:
        return sequence_has(limit[5:], [row[NAMES.index(limit[0])] for row in rows])
    if not names_in(limit):
        return eval(as_python(limit), {}, numbers)
    return all(eval(as_python(limit), {}, {**numbers, **dict(zip(NAMES, row))}) for row in rows)


def meets_all(numbers, rows, limits):
    return all(meets(numbers, rows, limit) for limit in limits)


def sequences_of(rows, pairs):
    found = {name: [row[at] for row in rows] for at, name in enumerate(NAMES)}
    return found | {f"{r}-{l}": [b - a for a, b in zip(found[l], found[r])] for l, r in pairs}


@cache
def shaped_lists(rows, length, shapes):
    return [chosen for chosen in product(rows, repeat=length) if meets_all({}, chosen, shapes)]


def inputs_of(limits):
    """Lists each choice of numbers with all the lists of rows that it allows. There are no choices
    if only the limits on items keep the sequences empty.
    """
    shapes = tuple(limit for limit in limits if " is " in limit)
    bounds = [limit for limit in limits if limit not in shapes]
    found, may_have_rows = [], False
    for n, q in product(range(5), range(4)):
        numbers = {"n": n, "q": q}
        if meets_all(numbers, [], bounds):
            may_have_rows |= q > 0
            rows = [row for row in ALL_ROWS if meets_all(numbers, [row], bounds)]
            if lists := shaped_lists(tuple(rows), q, shapes):
                found.append((numbers, lists))
    return [] if may_have_rows and not any(numbers["q"] for numbers, _ in found) else found


def read_input(lines):
    (n, q), *columns, z = lines
    assert len(columns) == len(z) == q
    return {"n": n, "q": q}, [(x, y, item) for (x, y), item in zip(columns, z)]


def check_written(limits, case, inputs, case_inputs):
    pairs = compared_pairs(limits)

    def facts_of(lines):
        numbers, rows = read_input(lines)
        written.append(rows)
        groups = {"1": meets_all(numbers, rows, limits)}
        cases = {"c": meets_all(numbers, rows, case)}
        return Facts(groups, cases, numbers, sequences_of(rows, pairs))

    written = []
    manifest, table = check_pack(Path("out"), facts_of)

    choices = [numbers for numbers, _ in inputs]
    every_row = set().union(*(rows for _, lists in inputs for rows in lists))
    values = {name: [numbers[name] for numbers in choices] for name in "nq"}
    values |= sequences_of(every_row, pairs)
    expected = {"all at max": corner_text(corner(max, choices))}
    for name, end in product(values, (min, max)):
        if values[name]:
            expected[f"{end.__name__} {name}"] = str(end(values[name]))
    expected["largest c"] = corner_text(corner(max, [numbers for numbers, _ in case_inputs]))
    assert {extreme: value for (_, extreme), value in table.items()} == expected, (table, expected)

    by_origin = {
        origin: rows for test, rows in zip(manifest["tests"], written) for origin in test["origins"]
    }
    for end, word in ((min, "lowest"), (max, "highest")):
        total = sum(map(sum, by_origin[f"group 1: largest, {word} items"]))
        assert total == end(sum(map(sum, rows)) for rows in inputs[-1][1]), word
        for l, r in pairs if every_row else []:
            extreme = f"{end.__name__} {r}-{l}"
            found = sequences_of(by_origin[f"group 1: largest, {extreme}"], pairs)[f"{r}-{l}"]
            enough = any if shapes_tied_to(l, limits) else all
            assert enough(str(value) == expected[extreme] for value in found), extreme


def check(seed):
    """Returns what became of the description."""
    rng = random.Random(seed)
    task = NUMBER_LIMITS + rng.choice(ITEM_LIMITS)
    group, case = ([random_limit(rng) for _ in range(rng.randrange(most))] for most in (5, 3))
    sections = [["limits", *task], ["group 1 points 1", *group], ["case c", *case]]
    Path("given.pack").write_text("\n".join(START + ["\n ".join(section) for section in sections]))
    command = [os.environ["PROGRAM"], "given.pack", "out", "--seed", str(seed)]
    run = subprocess.run(command, capture_output=True, text=True)

    found = []
    for place, limits in (("group 1", task + group), ("case c", task + group + case)):
        found.append(is_supported(limits) and inputs_of(limits))
        if not found[-1]:
            reason = "no input meets" if is_supported(limits) else "not supported"
            assert run.returncode == 1 and run.stderr.startswith(f"testpack: {place}"), run
            assert reason in run.stderr and not Path("out").exists(), run
            return reason

    assert run.returncode == 0, run
    check_written(task + group, case, *found)
    shutil.rmtree("out")
    return "built"


first, count = map(int, sys.argv[1:] or (0, 400))
outcomes = Counter()
for seed in range(first, first + count):
    try:
        outcomes[check(seed)] += 1
    except Exception:
        print(Path("given.pack").read_text(), file=sys.stderr)
        raise
print(dict(outcomes))
assert len(outcomes) == 3 and outcomes["built"] >= count / 2
