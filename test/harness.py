"""Runs the built program on random descriptions, for random_packs.py and comparisons.py."""
import os
import re
import shutil
import subprocess
import sys
from collections import Counter, namedtuple
from pathlib import Path

from judge import check_pack, corner, corner_text

GIVEN, FOLDER = Path("given.pack"), Path("out")

# The table has a value for each pair of a group and an extreme. The inputs are the files' texts.
Pack = namedtuple("Pack", "manifest table inputs")


def build(text, validator, options=(), refusal=None):
    """Returns the pack, once it has been judged, or None if the description is refused. It may be
    refused only with a message that has the pattern `refusal`.
    """
    GIVEN.write_text(text)
    command = [os.environ["PROGRAM"], GIVEN, FOLDER, *options]
    run = subprocess.run(command, capture_output=True, text=True)
    if run.returncode != 0:
        assert run.returncode == 1 and refusal and re.search(refusal, run.stderr, re.DOTALL), run
        assert not FOLDER.exists(), run
        return None

    manifest, table = check_pack(FOLDER, validator)
    inputs = [(FOLDER / test["file"]).read_text() for test in manifest["tests"]]
    shutil.rmtree(FOLDER)
    return Pack(manifest, table, inputs)


def numbers_by_line(text):
    return [list(map(int, line.split())) for line in text.splitlines()]


def true_table(group, choices, items, cases):
    """Returns the values that a group should have in the table, from a search of all its inputs:
    their choices of numbers, each sequence's items, and the choices that each built case allows.
    """
    numbers = {name: [choice[name] for choice in choices] for name in choices[0]}
    table = {(group, "all at max"): corner_text(corner(max, choices))}
    for name, values in (numbers | items).items():
        if values:
            table[group, f"min {name}"] = str(min(values))
            table[group, f"max {name}"] = str(max(values))
    for name, case_choices in cases.items():
        table[group, f"largest {name}"] = corner_text(corner(max, case_choices))
    return table


def chosen_seeds(usual_count):
    """The command line may give the first seed and a count."""
    first, count = map(int, sys.argv[1:] or (0, usual_count))
    return range(first, first + count)


def search(seeds, check):
    """Counts what `check` says became of each seed's description. Half have to be "built"."""
    outcomes = Counter()
    for seed in seeds:
        try:
            outcomes[check(seed)] += 1
        except Exception:
            print(f"Seed {seed} failed. The last description was:", file=sys.stderr)
            print(GIVEN.read_text(), file=sys.stderr)
            raise
    assert outcomes["built"] >= len(seeds) / 2, outcomes
    return outcomes
