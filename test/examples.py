#!/usr/bin/env python3
"""Builds the example packs, and judges the files as a contest's own validator would.

The validators, and the largest sizes below, are written from the examples' text, and share nothing
with the program.
"""
import gc
import hashlib
import os
import subprocess
from pathlib import Path

from judge import Facts, check_pack

EXAMPLES = Path(__file__).resolve().parent.parent / "examples"


def roads(rows):
    (n, m, s), edges = rows[0], rows[1:]
    assert 2 <= n <= 10**5 and len(edges) == m <= 2 * 10**5 and 1 <= s <= n
    neighbors = {town: set() for town in range(1, n + 1)}
    for a, b, length in edges:
        assert a != b and b not in neighbors[a] and 1 <= length <= 10**9
        neighbors[a].add(b)
        neighbors[b].add(a)

    seen, waiting = {1}, [1]
    while waiting:
        fresh = neighbors[waiting.pop()] - seen
        seen |= fresh
        waiting += fresh
    assert len(seen) == n

    lengths = {length for _, _, length in edges}
    degrees = [len(others) for others in neighbors.values()]
    is_path = m == n - 1 and max(degrees) <= 2
    return Facts(
        groups={"1": n <= 100, "2": is_path, "3": lengths == {1}, "4": True},
        cases={
            "random": True,
            "long-path": is_path,
            "star": m == n - 1 == max(degrees) and n >= 10,
            "clique": min(degrees) == n - 1,
        },
        numbers={"n": n, "m": m, "s": s},
        sequences={"length": lengths},
    )


def sorting(rows):
    (n, q), h, updates = rows[0], rows[1], rows[2:]
    assert 1 <= n == len(h) <= 2 * 10**5 and q == len(updates) <= 10**5
    assert 1 <= min(h) and max(h) <= 10**18
    assert all(1 <= place <= n and 1 <= height <= 10**18 for place, height in updates)

    in_order = sorted(h)
    is_permutation = in_order == list(range(1, n + 1))
    is_distinct = len(set(h)) == n
    return Facts(
        groups={"1": n <= 1000 and q <= 1000, "2": is_permutation and q == 0, "3": True},
        cases={
            "almost": is_distinct and sum(a != b for a, b in zip(h, in_order)) <= 10,
            "falling": is_distinct and h == in_order[::-1],
            "few-values": max(h) <= 3,
        },
        numbers={"n": n, "q": q},
        sequences={
            "h": h,
            "place": [place for place, _ in updates],
            "height": [height for _, height in updates],
        },
    )


def ranges(rows):
    (n, q), a, queries = rows[0], rows[1], rows[2:]
    assert n == len(a) <= 10**5 and 1 <= q == len(queries) <= 10**5
    assert 1 <= min(a) and max(a) <= 10**9
    assert all(1 <= l <= r <= n for l, r in queries)

    starts, ends = map(list, zip(*queries))
    spans = {r - l for l, r in queries}
    is_sorted = starts == sorted(starts) and ends == sorted(ends)
    return Facts(
        groups={"1": n <= 1000 and q <= 1000, "2": max(spans) <= 10, "3": is_sorted, "4": True},
        cases={
            "random": True,
            "long": min(spans) >= 900,
            "every-start": len(set(starts)) == q and min(spans) > 0,
        },
        numbers={"n": n, "q": q},
        sequences={"a": a, "l": starts, "r": ends, "r-l": spans},
    )


def check(validator, points, corners):
    """Each corner gives some groups, a value, and all their extremes that have that value."""
    folder = Path(validator.__name__)
    subprocess.run([os.environ["PROGRAM"], EXAMPLES / f"{folder}.pack", folder], check=True)
    manifest, table = check_pack(folder, validator)
    assert [group["points"] for group in manifest["groups"]] == points
    assert {row: value for row, value in table.items() if "=" in value} == {
        (group, extreme): value
        for groups, value, extremes in corners
        for group in groups.split()
        for extreme in extremes
    }, table


gc.disable()  # The rows hold no cycles, and searching them for some doubles the time.
check(roads, [20, 15, 25, 40], [
    ("1", "n=100 m=4950 s=100", ["all at max", "largest random", "largest clique"]),
    ("1", "n=100 m=99 s=100", ["largest long-path", "largest star"]),
    ("2", "n=100000 m=99999 s=100000", ["all at max", "largest random", "largest long-path"]),
    ("3 4", "n=100000 m=200000 s=100000", ["all at max", "largest random"]),
    ("3 4", "n=100000 m=99999 s=100000", ["largest long-path", "largest star"]),
    ("4", "n=632 m=199396 s=632", ["largest clique"]),
])
check(sorting, [20, 30, 50], [
    ("1", "n=1000 q=1000",
     ["all at max", "largest almost", "largest falling", "largest few-values"]),
    ("2", "n=200000 q=0", ["all at max", "largest almost", "largest falling"]),
    ("3", "n=200000 q=100000",
     ["all at max", "largest almost", "largest falling", "largest few-values"]),
])
check(ranges, [20, 20, 20, 40], [
    ("1", "n=1000 q=1000", ["all at max", "largest random", "largest long"]),
    ("1", "n=1000 q=999", ["largest every-start"]),
    ("2", "n=100000 q=100000", ["all at max", "largest random"]),
    ("3 4", "n=100000 q=100000", ["all at max", "largest random", "largest long"]),
    ("4", "n=100000 q=99999", ["largest every-start"]),
])

assert Path("ranges/in/sum001.in").read_text() == "5 2\n3 1 4 1 5\n2 4\n1 5\n"

Path("no-sample.pack").write_text((EXAMPLES / "ranges.pack").read_text().partition("\nsample")[0])
subprocess.run([os.environ["PROGRAM"], "no-sample.pack", "no-sample"], check=True)

# Byte for byte, the first two packs are as they were before sequences could be compared, and the
# last as it was before there were samples.
for name, digest in [
    ("roads", "6d51e2b133533077"),
    ("sorting", "a7ac5a6d2d5908c2"),
    ("no-sample", "46a0af7defb92302"),
]:
    contents = b"".join(path.read_bytes() for path in sorted(Path(name).rglob("*.*")))
    assert hashlib.sha256(contents).hexdigest().startswith(digest), name
