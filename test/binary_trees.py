#!/usr/bin/env python3
"""Checks that a case's random binary trees are deep, and that all the others are balanced."""
import json
import os
import subprocess
from collections import defaultdict
from pathlib import Path

DESCRIPTION = """task t
input
  line n
  tree t vertices n
limits
  n = 10^4
  t is binary
group 1 points 100
case random count 5
"""


def farthest(neighbors, start):
    """Returns the vertex that is farthest from the start, and its distance."""
    reached = [(start, None, 0)]
    for vertex, parent, distance in reached:
        reached += [(other, vertex, distance + 1) for other in neighbors[vertex] if other != parent]
    return vertex, distance


def longest_path(file):
    neighbors = defaultdict(list)
    for u, v in map(str.split, file.read_text().splitlines()[1:]):
        neighbors[u].append(v)
        neighbors[v].append(u)
    assert max(map(len, neighbors.values())) == 3

    end, _ = farthest(neighbors, "1")
    return farthest(neighbors, end)[1]


Path("t.pack").write_text(DESCRIPTION)
summary = subprocess.check_output([os.environ["PROGRAM"], "t.pack", "out"], text=True)
assert summary == "group 1 (100 points): 8 tests\nwrote 8 inputs, and left out 0 repeats\n", summary

for test in json.loads(Path("out/manifest.json").read_text())["tests"]:
    edges = longest_path(Path("out", test["file"]))
    if ", random " in test["origins"][0]:
        assert edges > 100, (test, edges)
    else:
        assert edges == 13 + 12, (test, edges)  # The depths of the balanced tree's two halves.
