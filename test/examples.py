#!/usr/bin/env python3
"""Builds the example packs, and judges the files as a contest's own validator would.

The validators are written from the examples' text, and share nothing with the program. Each returns
the groups that an input belongs to, and the values that it has under each name.
"""
import json
import os
import subprocess
from pathlib import Path

EXAMPLES = Path(__file__).resolve().parent.parent / "examples"


def roads(rows):
    (n, m, s), edges = rows[0], rows[1:]
    assert 2 <= n <= 10**5 and len(edges) == m <= 2 * 10**5 and 1 <= s <= n
    neighbors = {town: set() for town in range(1, n + 1)}
    for a, b, length in edges:
        assert a != b and b not in neighbors[a] and 1 <= length <= 10**9
        neighbors[a].add(b)
        neighbors[b].add(a)

    seen, waiting = {1}, [1]
    while waiting:
        fresh = neighbors[waiting.pop()] - seen
        seen |= fresh
        waiting += fresh
    assert len(seen) == n

    lengths = {length for _, _, length in edges}
    is_path = m == n - 1 and max(map(len, neighbors.values())) <= 2
    groups = {"1": n <= 100, "2": is_path, "3": lengths == {1}, "4": True}
    return groups, {"n": [n], "m": [m], "s": [s], "length": lengths}


def sorting(rows):
    (n, q), h, updates = rows[0], rows[1], rows[2:]
    assert 1 <= n == len(h) <= 2 * 10**5 and q == len(updates) <= 10**5
    assert 1 <= min(h) and max(h) <= 10**18
    assert all(1 <= place <= n and 1 <= height <= 10**18 for place, height in updates)

    is_permutation = sorted(h) == list(range(1, n + 1))
    groups = {"1": n <= 1000 and q <= 1000, "2": is_permutation and q == 0, "3": True}
    places, heights = [row[0] for row in updates], [row[1] for row in updates]
    return groups, {"n": [n], "q": [q], "h": h, "place": places, "height": heights}


def expand(ranges):
    ends = [part.rstrip(",").split("-") for part in ranges]
    return [number for end in ends for number in range(int(end[0]), int(end[-1]) + 1)]


def check(validator):
    folder = Path(validator.__name__)
    subprocess.run([os.environ["PROGRAM"], EXAMPLES / f"{folder}.pack", folder], check=True)
    manifest = json.loads((folder / "manifest.json").read_text())
    files = [test["file"] for test in manifest["tests"]]
    assert files == sorted(f"in/{name}" for name in os.listdir(folder / "in"))

    texts, members, reach = set(), {}, {}
    for number, test in enumerate(manifest["tests"], 1):
        text = (folder / test["file"]).read_bytes()
        assert text not in texts and text.endswith(b"\n")
        texts.add(text)
        groups, values = validator([list(map(int, line.split(b" "))) for line in text.splitlines()])
        assert test["groups"] == [name for name, is_met in groups.items() if is_met], test
        for name in test["groups"]:
            members.setdefault(name, []).append(number)
        reach[number] = {name: (min(items), max(items)) for name, items in values.items() if items}

    for group in manifest["groups"]:
        assert group["tests"] == [files[number - 1] for number in members[group["name"]]]

    for row in (folder / "extremes.txt").read_text().splitlines()[1:]:
        group, end, name, value, *tests = row.split()
        if end in ("min", "max"):
            ends = {number: reach[number].get(name, ()) for number in members[group]}
            assert int(value) == (min if end == "min" else max)(sum(ends.values(), ())), row
            assert expand(tests) == [number for number in ends if int(value) in ends[number]], row


check(roads)
check(sorting)
