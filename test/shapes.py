"""The shapes as README.md defines them, written to be obvious. Vertices are numbered from 1."""
from collections import Counter
from itertools import combinations


def sequence_has(shape, items):
    name, *most = shape.split()
    in_order = sorted(items)
    if name == "nearly_sorted":
        return sum(a != b for a, b in zip(items, in_order)) <= int(most[0])
    return {
        "sorted": list(items) == in_order,
        "reversed": list(items) == in_order[::-1],
        "constant": len(set(items)) <= 1,
        "distinct": len(set(items)) == len(items),
        "permutation": in_order == list(range(1, len(items) + 1)),
    }[name]


def graph_shapes(n, edges):
    vertices = range(1, n + 1)
    pairs = sorted(tuple(sorted(edge)) for edge in edges)
    degrees = Counter(end for edge in edges for end in edge)
    spine = Counter(end for u, v in edges if min(degrees[u], degrees[v]) > 1 for end in (u, v))
    is_loopless = all(u != v for u, v in edges)
    is_connected = len({1} | reached_from(1, [*edges, *((v, u) for u, v in edges)])) == n
    is_tree = is_connected and len(edges) == n - 1
    shapes = {
        "loopless": is_loopless,
        "simple": is_loopless and len(set(pairs)) == len(pairs),
        "connected": is_connected,
        "complete": pairs == list(combinations(vertices, 2)),
        "cycle": is_connected and n >= 3 and set(degrees.values()) == {2},
        "dag": not any(vertex in reached_from(vertex, edges) for vertex in vertices),
        "tree": is_tree,
        "path": is_tree and list(degrees.values()).count(1) <= 2,
        "star": is_tree and any(all(center in edge for edge in edges) for center in vertices),
        "caterpillar": is_tree and all(degree <= 2 for degree in spine.values()),
        "binary": is_tree and all(degree <= 3 for degree in degrees.values()),
    }
    return frozenset(name for name, is_met in shapes.items() if is_met)


def reached_from(start, arrows):
    """Returns the vertices that are one or more arrows away."""
    reached, fresh = set(), {start}
    while fresh:
        fresh = {v for u, v in arrows if u in fresh} - reached
        reached |= fresh
    return reached
