# testpack

Builds the test inputs for a programming contest problem from a short description, and puts each
test in every scoring group whose limits it meets.

    stet build -o tmp/testpack
    tmp/testpack examples/roads.pack tmp/roads
    tmp/testpack examples/sorting.pack tmp/sorting --seed 7

The folder has to be new or empty, and it appears whole or not at all. It holds:

- `in/dro001.in`, `in/dro002.in`, …: the inputs, no two of them alike
- `manifest.json`: each group's points and tests, and each test's numbers, groups and origins
- `extremes.txt`: the extremes of each group, and the tests that reach them

The exit code is 1 if the description is wrong or impossible, and 2 for a wrong command line or a
file that can't be read or written.

## A description

    task dro                  # starts each file's name
    seed 2027                 # optional

    input
      line n m
      graph g vertices n edges m weights w

    limits                    # for every test
      2 <= n <= 10^5
      m <= 2*10^5
      1 <= w <= 10^9
      g is simple connected

    group 1 points 30
      n <= 100
    group 2 points 70

    case random count 3
    case long-path groups 2
      g is path

Headings start at the margin, and their lines are indented. Declare a name before you use it.

| Line of `input` | In the file |
|-|-|
| `line n m k` | numbers on one line |
| `sequence a length n` | n items on one line |
| `columns x y length q` | q lines, each with an item of every sequence named |
| `graph g vertices n edges m` | m lines `u v`, with vertices from 1 to n |
| `tree t vertices n` | n - 1 such lines |

A graph or a tree may end with `weights w …`, which adds those sequences as further columns.

A **limit** is a chain of `<=`, `<`, `=`, `>` or `>=`. Its parts, like the sizes above, are constants
(`10^9+7`) or one number plus or minus a constant (`n-1`). A sequence's name stands for each of its
items, and their lower limit has to be a constant. Items can't be compared with other items, as in
`l <= r`. A limit can also give **shapes**, in any combination, as in `a is distinct sorted`.

| Graph | Means | Sequence | Means |
|-|-|-|-|
| `loopless` | no edge from a vertex to itself | `sorted` | never falls |
| `simple` | no loop, and no pair joined twice in either direction | `reversed` | never rises |
| `connected`, `complete`, `tree` | as usual, ignoring direction | `constant` | all equal |
| `cycle` | one ring of all the vertices, at least 3 | `distinct` | all different |
| `dag` | no cycle, reading `u v` as u → v | `permutation` | of 1 to its length |
| `path`, `star` | those trees | `nearly_sorted K` | sorting changes at most K places |
| `caterpillar` | a tree that's a path without its leaves | | |
| `binary` | a tree with at most 3 edges at each vertex | | |

## The tests that you get

Sizes are the numbers that count items, vertices or edges. Each **group** gets its smallest input,
and its largest with random, lowest and highest items. For each number, it also gets a large input
with that number as small as the other sizes allow, such as its sparsest and its densest graph.

Each **case** is built within the limits of each group: `count` times at a random size (once, by
default), and once at its largest. It skips a group that rules it out, and says so. With `groups`,
it's built for just those. If some numbers aren't sizes, each group and case also gets a full-size
test in which they're random.

Vertex labels, the order of edges and their directions are shuffled, though a `dag` stays one.

A group that no input fits is refused. So is a case that fits no group, or misses one that it names.
With `m > 4950` added to group 1 above, you get:

    testpack: group 1: no input meets all of these:
      line 12: g is simple connected
      line 15: n <= 100
      line 16: m > 4950

## What's proved, and what isn't

**Proved:**
- The checks for `simple`, `connected` and `tree` accept exactly those graphs, and whatever passes as
  a `path`, `star`, `caterpillar` or `binary` is a tree.
- The checks for `sorted`, `reversed`, `constant`, `distinct` and `permutation` accept exactly those
  sequences.
- A test is assigned to a group if, and only if, it passes the check for each limit of the task and
  of that group.
- The pack hands out a file to be saved only if it hasn't handed out the same text before.

**Checked on every run:** before it's written, each test is checked against its sizes and all the
limits that it was built for. If one failed, the program would stop and leave no pack.

**Only tested:** the rest of the shape checks; reading a description and working out its amounts;
that only impossible requests are refused (against lists of all small graphs and sequences); that
every extreme is reached; shuffling and repeatability; the text of the inputs, the manifest and the
table (against independent validators); and saving, with crashes and failing disks.
