"""Holds a written pack's manifest and table against what a validator finds in its inputs."""
import json
from collections import namedtuple

# What a validator returns for the rows of one input. Each field is a dict by name: whether the
# input meets each group's and each case's limits, each number's value, and each sequence's items.
# The differences of a compared pair count as one more sequence, with a name like "r-l".
Facts = namedtuple("Facts", "groups cases numbers sequences")


def check_pack(folder, validator):
    """Returns the manifest, and the table's value for each pair of a group and an extreme."""
    manifest = json.loads((folder / "manifest.json").read_text())
    tests = check_inputs(folder, manifest, validator)
    origins = {origin for test in manifest["tests"] for origin in test["origins"]}

    expected = []
    for group in manifest["groups"]:
        name = group["name"]
        members = {number: facts for number, facts in tests.items() if facts.groups[name]}
        assert group["tests"] == [manifest["tests"][number - 1]["file"] for number in members]
        cases = [
            case for case in tests[1].cases if f"group {name}: case {case}, largest" in origins
        ]
        expected += [(name, *row) for row in extremes_among(members, cases)]

    rows = [read_row(line) for line in (folder / "extremes.txt").read_text().splitlines()[1:]]
    assert rows == expected, [row for row in rows + expected if (row in rows) != (row in expected)]
    return manifest, {(group, extreme): value for group, extreme, value, _ in rows}


def check_inputs(folder, manifest, validator):
    """Returns the facts about each test, by its number."""
    files = [test["file"] for test in manifest["tests"]]
    saved = [path.relative_to(folder).as_posix() for path in folder.rglob("*") if path.is_file()]
    assert sorted(saved) == ["extremes.txt", *files, "manifest.json"]

    texts, tests = set(), {}
    for number, test in enumerate(manifest["tests"], 1):
        assert test["file"] == f"in/{manifest['task']}{number:03}.in"
        text = (folder / test["file"]).read_bytes()
        assert text not in texts and text.endswith(b"\n")
        texts.add(text)

        rows = [list(map(int, line.split(b" "))) if line else [] for line in text.splitlines()]
        facts = tests[number] = validator(rows)
        assert test["groups"] == [name for name, is_met in facts.groups.items() if is_met], test
        assert test["numbers"] == facts.numbers, test

        # An origin is like "sample 1", "group 2: smallest" or "group 2: case star, random 1".
        assert test["origins"] and test["groups"], test
        for origin in test["origins"]:
            if origin.startswith("sample "):
                continue
            _, group, kind, *rest = origin.split()
            assert facts.groups[group.rstrip(":")], test
            assert kind != "case" or facts.cases[rest[0].rstrip(",")], test

    return tests


def extremes_among(members, cases):
    """Yields the name, the value and the tests of each row that a group's own inputs call for."""
    first = next(iter(members.values()))
    for name in [*first.numbers, *first.sequences]:
        values = {
            number: [facts.numbers[name]] if name in facts.numbers else facts.sequences[name]
            for number, facts in members.items()
        }
        for end in (min, max):
            if any(values.values()):
                value = end(end(items) for items in values.values() if items)
                reaching = [number for number, items in values.items() if value in items]
                yield f"{end.__name__} {name}", str(value), reaching

    if len(first.numbers) > 1:
        yield "all at max", *largest_among(members)
    for case in cases:
        shaped = {number: facts for number, facts in members.items() if facts.cases[case]}
        yield f"largest {case}", *largest_among(shaped)


def largest_among(tests):
    largest = corner(max, [facts.numbers for facts in tests.values()])
    reaching = [number for number, facts in tests.items() if facts.numbers == largest]
    assert reaching, largest
    return corner_text(largest), reaching


def corner(end, choices):
    return {name: end(numbers[name] for numbers in choices) for name in choices[0]}


def corner_text(numbers):
    return " ".join(f"{name}={value}" for name, value in numbers.items())


def read_row(line):
    group, extreme, value, ranges = [cell.strip() for cell in line.split("  ") if cell]
    ends = [[int(end) for end in part.split("-")] for part in ranges.split(", ")]
    return group, extreme, value, [number for end in ends for number in range(end[0], end[-1] + 1)]
