#!/usr/bin/env python3
"""Builds packs from random descriptions, and judges them by a model that shares no code with the
program. For a longer search, pass the first seed and the number of descriptions.
"""
import random
from collections import namedtuple
from itertools import product

from brute_force import SMALL_LIMITS, allowed_by
from harness import build, chosen_seeds, numbers_by_line, search, true_table
from judge import Facts
from model import LAYOUT, NUMBERS, SEQUENCES, meets_all, read_input

Description = namedtuple("Description", "seed limits groups cases samples", defaults=[()])
Case = namedtuple("Case", "count groups limits")

WIDE_LIMITS = [
    "n <= 20", "m <= 40", "k <= 25", "-2^63 <= p <= 2^63-1",
    "1 <= w <= 30", "-3 <= a <= 30", "1 <= x <= n", "-2^63 <= y <= 2^63-1",
]

TREE_SHAPES = ["path", "star", "caterpillar", "binary", "dag"]
GRAPH_SHAPES = ["loopless", "simple", "connected", "complete", "cycle", "tree", *TREE_SHAPES]
SEQUENCE_SHAPES = [
    "sorted", "reversed", "constant", "distinct", "permutation",
    "nearly_sorted 0", "nearly_sorted 2", "nearly_sorted 3",
]

# A limit's kind is drawn first, so that limits of one kind often meet.
LIMITS_BY_KIND = [
    ["n >= 3", "n < k", "k <= n", "m = k", "m > n + 1", "m <= 4", "k = 0", "1 <= p <= n", "p > m"],
    ["a > 1", "a < n", "a <= k - 2", "a = 2", "a <= p", "w <= m", "w >= 3", "x < k", "0 <= y < m"],
    [f"g is {shape}" for shape in GRAPH_SHAPES],
    [f"{name} is {shape}" for name in "gt" for shape in TREE_SHAPES],
    [f"a is {shape}" for shape in SEQUENCE_SHAPES],
    [f"{name} is {shape}" for name in SEQUENCES for shape in SEQUENCE_SHAPES],
]


def random_description(seed, limits):
    rng = random.Random(seed)

    def some_limits():
        return [rng.choice(rng.choice(LIMITS_BY_KIND)) for _ in range(rng.randrange(6))]

    groups = {name: some_limits() for name in ("1", "2")}
    cases = {
        name: Case(rng.randrange(3), rng.choice([[], [], [], ["2"], ["1", "2"]]), some_limits())
        for name in ("one", "other")
    }
    return Description(seed, limits, groups, cases)


def text_of(description):
    sections = [["task rnd"], [f"seed {description.seed}"], ["input", *LAYOUT]]
    sections.append(["limits", *description.limits])
    for name, limits in description.groups.items():
        sections.append([f"group {name} points 50", *limits])
    for name, case in description.cases.items():
        groups = " ".join(["groups", *case.groups]) if case.groups else ""
        sections.append([f"case {name} count {case.count} {groups}", *case.limits])
    sections += [["sample", *sample.splitlines()] for sample in description.samples]
    return "".join("\n  ".join(section) + "\n" for section in sections)


def facts_of(description, rows):
    parts = read_input(rows)
    assert meets_all(parts, description.limits), rows
    return Facts(
        groups={name: meets_all(parts, limits) for name, limits in description.groups.items()},
        cases={name: meets_all(parts, case.limits) for name, case in description.cases.items()},
        numbers={name: parts[name] for name in NUMBERS},
        sequences={name: parts[name] for name in SEQUENCES},
    )


def build_and_judge(description, refusal="no input meets"):
    return build(text_of(description), lambda rows: facts_of(description, rows), refusal=refusal)


def true_extremes(description):
    """Returns the value that each row of the table should have, or None if a refusal is due."""
    table = {}
    for group, limits in description.groups.items():
        choices, items = allowed_by(description.limits + limits)
        if not choices:
            return None

        cases = {}
        for name, case in description.cases.items():
            if group in case.groups or not case.groups:
                case_choices, _ = allowed_by(description.limits + limits + case.limits)
                if case_choices:
                    cases[name] = case_choices
                elif case.groups:
                    return None
        table |= true_table(group, choices, items, cases)

    extremes = {extreme for _, extreme in table}
    return table if all(f"largest {name}" in extremes for name in description.cases) else None


def compare_with_brute_force(description):
    expected, pack = true_extremes(description), build_and_judge(description)
    assert (pack is None) == (expected is None), "wrongly refused" if expected else "not refused"
    if pack:
        manifest, table, _ = pack
        assert table == expected, table.items() ^ expected.items()

        origins = [origin for test in manifest["tests"] for origin in test["origins"]]
        for group, (name, case) in product(description.groups, description.cases.items()):
            start = f"group {group}: case {name}, random"
            count = case.count if (group, f"largest {name}") in expected else 0
            assert sum(origin.startswith(start) for origin in origins) == count, start
    return pack


def nudged(rng, text):
    """Returns the input with one of its numbers moved by 1."""
    rows = [line.split() for line in text.splitlines()]
    row = rng.choice([row for row in rows if row])
    at = rng.randrange(len(row))
    row[at] = str(int(row[at]) + rng.choice([-1, 1]))
    return "".join(" ".join(row) + "\n" for row in rows)


def fits_a_group(description, text):
    try:
        facts = facts_of(description, numbers_by_line(text))
    except (AssertionError, StopIteration, ValueError):  # It breaks the layout or a task's limit.
        return False
    return any(facts.groups.values())


def try_samples(description):
    """Types in some of the pack's own inputs, and near misses of them, as its samples."""
    pack = build_and_judge(description)
    if pack:
        _, table, generated = pack
        rng = random.Random(description.seed)
        samples = rng.choices(generated, k=2)
        for text in [nudged(rng, rng.choice(generated)) for _ in range(8)]:
            if fits_a_group(description, text):
                samples.append(text)
            else:
                wrong = description._replace(samples=[text])
                assert build_and_judge(wrong, refusal="testpack: line ") is None, text

        rng.shuffle(samples)
        manifest, new_table, inputs = build_and_judge(description._replace(samples=samples))
        assert inputs == list(dict.fromkeys(samples + generated)) and new_table == table, samples
        for number, text in enumerate(samples, 1):
            assert f"sample {number}" in manifest["tests"][inputs.index(text)]["origins"], text
    return pack


def search_within(seeds, limits, check):
    search(seeds, lambda seed: "built" if check(random_description(seed, limits)) else "refused")


seeds = chosen_seeds(120)
search_within(seeds, WIDE_LIMITS, build_and_judge)
search_within(seeds, SMALL_LIMITS, compare_with_brute_force)
for limits in (WIDE_LIMITS, SMALL_LIMITS):
    search_within(seeds[:len(seeds) // 2], limits, try_samples)
