"""A plain model of one layout with every kind of part, and of the limits that it can be given."""
import re
from functools import cache

from shapes import graph_shapes, sequence_has

LAYOUT = [
    "line n m",
    "graph g vertices n edges m weights w",
    "line k p",
    "sequence a length k",
    "tree t vertices n + 1",
    "columns x y length n - 1",
]
NUMBERS, SEQUENCES, GRAPHS = "nmkp", "waxy", "gt"


def read_input(rows):
    """Returns each number's value, each sequence's items and each graph's shapes, by name."""
    lines = iter(rows)
    n, m = next(lines)
    weighted = [next(lines) for _ in range(m)]
    k, p = next(lines)
    a = next(lines)
    tree = [next(lines) for _ in range(n)]
    columns = list(lines)

    edges = [(u, v) for u, v, _ in weighted]
    assert n >= 1 and m >= 0 and len(a) == k and len(columns) == n - 1
    assert all(1 <= end <= n for edge in edges for end in edge)
    assert all(1 <= end <= n + 1 for edge in tree for end in edge)
    parts = {
        "n": n, "m": m, "k": k, "p": p, "a": a,
        "w": [w for _, _, w in weighted],
        "x": [x for x, _ in columns],
        "y": [y for _, y in columns],
        "g": graph_shapes(n, edges),
        "t": graph_shapes(n + 1, tree),
    }
    assert "tree" in parts["t"]
    return parts


def meets_all(parts, limits):
    return all(meets(parts, limit) for limit in limits)


def meets(parts, limit):
    """A limit has one shape, or a chain of comparisons."""
    name, shape = subject_of(limit), shape_of(limit)
    if shape:
        return shape in parts[name] if name in GRAPHS else sequence_has(shape, parts[name])
    if name is None:
        return eval(as_python(limit), {}, parts)
    return all(eval(as_python(limit), {}, {**parts, name: item}) for item in set(parts[name]))


def shape_of(limit):
    """Returns the shape that a limit gives, or "" if it's a chain of comparisons."""
    return limit.partition(" is ")[2]


@cache
def subject_of(limit):
    """Returns the sequence or the graph that a limit is about, or None if it has only numbers."""
    return next((name for name in re.findall(r"\b[a-z]\b", limit) if name not in NUMBERS), None)


@cache
def as_python(comparisons):
    return compile(comparisons.replace(" = ", " == ").replace("^", "**"), comparisons, "eval")
