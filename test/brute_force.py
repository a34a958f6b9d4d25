"""Finds what a list of limits allows in the model's layout, by trying every small input."""
from functools import cache
from itertools import combinations_with_replacement, product

from model import GRAPHS, NUMBERS, SEQUENCES, meets_all, subject_of
from shapes import graph_shapes

# Any list of limits has to include these, which keep it within the values that are tried below.
SMALL_LIMITS = [
    "n <= 4", "m <= 6", "k <= 4", "0 <= p <= 2",
    "1 <= w <= 3", "-1 <= a <= 4", "1 <= x <= n", "-1 <= y <= 2",
]
ALL_NUMBERS = list(product(range(1, 5), range(7), range(5), range(3)))
ALL_ITEMS = range(-1, 5)


def allowed_by(limits):
    """Returns each choice of numbers that some input has, and each sequence's possible items. There
    are no choices if only the limits on items keep some sequence empty.
    """
    choices, items = inputs_of(limits)
    empty = [name for name in SEQUENCES if not items[name]]
    if choices and empty:
        numbers_and_shapes = [limit for limit in limits if " is " in limit or not subject_of(limit)]
        _, loose = inputs_of(numbers_and_shapes)
        if any(loose[name] for name in empty):
            return [], {}
    return choices, items


def inputs_of(limits):
    about = {
        name: tuple(limit for limit in limits if subject_of(limit) == name)
        for name in [None, *SEQUENCES, *GRAPHS]
    }
    choices, items = [], {name: set() for name in SEQUENCES}
    for n, m, k, p in ALL_NUMBERS:
        numbers = dict(zip(NUMBERS, (n, m, k, p)))
        if not meets_all(numbers, about[None]):
            continue
        if not has_graph(n, m, about["g"]) or not has_graph(n + 1, n, (*about["t"], "t is tree")):
            continue

        lengths = {"w": m, "a": k, "x": n - 1, "y": n - 1}
        found = {name: items_of(name, lengths[name], about[name], numbers) for name in SEQUENCES}
        if None not in found.values():
            choices.append(numbers)
            items = {name: items[name] | found[name] for name in SEQUENCES}

    return choices, items


def has_graph(n, m, limits):
    wanted = {limit.split()[-1] for limit in limits}
    return any(wanted <= shapes for shapes in kinds_of_graph(n, m))


@cache
def kinds_of_graph(n, m):
    # Only a dag depends on direction, and if any directions give one, then low to high does.
    arrows = combinations_with_replacement(range(1, n + 1), 2)
    return {graph_shapes(n, edges) for edges in combinations_with_replacement(arrows, m)}


def items_of(name, length, limits, numbers):
    """Returns the items of all the sequences that meet the limits, or None if there are none."""
    shapes = tuple(limit for limit in limits if " is " in limit)
    bounds = [limit for limit in limits if limit not in shapes]
    values = tuple(item for item in ALL_ITEMS if meets_all({**numbers, name: [item]}, bounds))
    return items_of_shaped(name, length, values, shapes)


@cache
def items_of_shaped(name, length, values, shapes):
    found = [items for items in product(values, repeat=length) if meets_all({name: items}, shapes)]
    return set().union(*found) if found else None
