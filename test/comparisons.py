#!/usr/bin/env python3
"""Builds packs from random descriptions that compare sequences, and holds each refusal and
extreme to a search of all inputs. For a longer search, pass the first seed and a count.
"""
import random
import re
from functools import cache, partial
from itertools import product

from harness import build, chosen_seeds, numbers_by_line, search, true_table
from judge import Facts
from model import as_python, shape_of
from shapes import sequence_has

NAMES = "xyz"
START = ["task cmp", "input", " line n q", " columns x y length q", " sequence z length q"]
NUMBER_LIMITS = ["0 <= n <= 4", "0 <= q <= 3"]

# Each of these keeps every item within 1 to 4, though often only through a comparison.
ITEM_LIMITS = [
    ["1 <= x <= y <= z <= n"],
    ["1 <= x < y <= n", "1 <= z <= 2"],
    ["n >= x >= z > 0", "z <= y <= 3"],
    ["1 <= y <= 3", "y <= x <= y+1", "2 <= z+1 <= n"],
]
ALL_ROWS = list(product(range(1, 5), repeat=3))
SHAPES = ["sorted", "distinct", "reversed", "constant", "permutation", "nearly_sorted 2"]


def random_limit(rng):
    one, other = rng.sample(NAMES, 2)
    plus, sign = rng.choice(["", "", "+1", "-1", "+2"]), rng.choice(["<=", "<", "=", ">", ">="])
    return rng.choice([
        f"{one} {sign} {other}{plus}",
        f"{one} <= {other}{plus}",
        rng.choice([f"{one}{plus} <= n", f"{one} <= q", f"{one}{plus} > 1"]),
        rng.choice(["q > 0", "n < 3", "q = 0"]),
        f"{one} is {rng.choice(SHAPES)}",
        f"{one} is sorted",
    ])


@cache
def names_in(limit):
    return re.findall(r"\b[xyz]\b", limit)


def compared_pairs(limits):
    sides = [[names_in(side) for side in re.split("[<=>]+", limit)] for limit in limits]
    pairs = [a + b for chain in sides for a, b in zip(chain, chain[1:]) if a and b]
    return sorted({tuple(sorted(pair)) for pair in pairs})


def tied_to(name, pairs):
    """Returns the sequence, and those that the pairs join to it, directly or through others."""
    tied, fresh = set(), {name}
    while fresh:
        tied |= fresh
        fresh = {other for pair in pairs if tied & set(pair) for other in pair} - tied
    return tied


def shapes_tied_to(name, limits):
    """Returns a pair of a sequence and its shape for each shape within this sequence's tie."""
    tied = tied_to(name, compared_pairs(limits))
    shapes = [(names_in(limit)[0], shape_of(limit)) for limit in limits if shape_of(limit)]
    return [(owner, shape) for owner, shape in shapes if owner in tied]


def is_supported(limits):
    return all(
        len({owner for owner, _ in shapes}) <= 1 or all(shape == "sorted" for _, shape in shapes)
        for shapes in (shapes_tied_to(name, limits) for name in NAMES)
    )


def rows_meet(numbers, rows, limit):
    if shape := shape_of(limit):
        column = NAMES.index(names_in(limit)[0])
        return sequence_has(shape, [row[column] for row in rows])
    if not names_in(limit):
        return eval(as_python(limit), {}, numbers)
    return all(eval(as_python(limit), {}, {**numbers, **dict(zip(NAMES, row))}) for row in rows)


def rows_meet_all(numbers, rows, limits):
    return all(rows_meet(numbers, rows, limit) for limit in limits)


def sequences_of(rows, pairs):
    found = {name: [row[at] for row in rows] for at, name in enumerate(NAMES)}
    return found | {f"{r}-{l}": [b - a for a, b in zip(found[l], found[r])] for l, r in pairs}


@cache
def shaped_lists(rows, length, shapes):
    return [chosen for chosen in product(rows, repeat=length) if rows_meet_all({}, chosen, shapes)]


def all_inputs(limits):
    """Lists each choice of numbers with all the lists of rows that it allows. There are no choices
    if only the limits on items keep the sequences empty.
    """
    shapes = tuple(limit for limit in limits if shape_of(limit))
    bounds = [limit for limit in limits if limit not in shapes]
    found, may_have_rows = [], False
    for n, q in product(range(5), range(4)):
        numbers = {"n": n, "q": q}
        if rows_meet_all(numbers, [], bounds):
            may_have_rows |= q > 0
            rows = [row for row in ALL_ROWS if rows_meet_all(numbers, [row], bounds)]
            if lists := shaped_lists(tuple(rows), q, shapes):
                found.append((numbers, lists))
    return [] if may_have_rows and not any(numbers["q"] for numbers, _ in found) else found


def numbers_and_rows(lines):
    (n, q), *columns, z = lines
    assert len(columns) == len(z) == q
    return {"n": n, "q": q}, [(x, y, item) for (x, y), item in zip(columns, z)]


def facts_of(limits, case, lines):
    numbers, rows = numbers_and_rows(lines)
    groups = {"1": rows_meet_all(numbers, rows, limits)}
    cases = {"c": rows_meet_all(numbers, rows, case)}
    return Facts(groups, cases, numbers, sequences_of(rows, compared_pairs(limits)))


def check_extremes(pack, limits, inputs, case_inputs):
    pairs = compared_pairs(limits)
    every_row = set().union(*(rows for _, lists in inputs for rows in lists))
    choices, case_choices = ([numbers for numbers, _ in found] for found in (inputs, case_inputs))
    expected = true_table("1", choices, sequences_of(every_row, pairs), {"c": case_choices})
    assert pack.table == expected, (pack.table, expected)

    by_origin = {
        origin: numbers_and_rows(numbers_by_line(text))[1]
        for test, text in zip(pack.manifest["tests"], pack.inputs)
        for origin in test["origins"]
    }
    for end, word in ((min, "lowest"), (max, "highest")):
        total = sum(map(sum, by_origin[f"group 1: largest, {word} items"]))
        assert total == end(sum(map(sum, rows)) for rows in inputs[-1][1]), word
        for l, r in pairs if every_row else []:
            extreme = f"{end.__name__} {r}-{l}"
            found = sequences_of(by_origin[f"group 1: largest, {extreme}"], pairs)[f"{r}-{l}"]
            enough = any if shapes_tied_to(l, limits) else all
            assert enough(str(value) == expected["1", extreme] for value in found), extreme


def check(seed):
    """Returns what became of the description."""
    rng = random.Random(seed)
    task = NUMBER_LIMITS + rng.choice(ITEM_LIMITS)
    group, case = ([random_limit(rng) for _ in range(rng.randrange(most))] for most in (5, 3))
    sections = [["limits", *task], ["group 1 points 1", *group], ["case c", *case]]
    text = "\n".join(START + ["\n ".join(section) for section in sections])
    run = partial(build, text, partial(facts_of, task + group, case), ["--seed", str(seed)])

    found = []
    for place, limits in (("group 1", task + group), ("case c", task + group + case)):
        found.append(is_supported(limits) and all_inputs(limits))
        if not found[-1]:
            reason = "no input meets" if is_supported(limits) else "not supported"
            assert run(refusal=f"^testpack: {place}.*{reason}") is None, "not refused"
            return reason

    check_extremes(run(), task + group, *found)
    return "built"


outcomes = search(chosen_seeds(400), check)
print(dict(outcomes))
assert len(outcomes) == 3
