# testpack

testpack builds the test inputs for a programming contest problem. You describe the input's layout,
its limits and the scoring groups. It writes seeded tests, including ones at the limits, and puts
each test in every group whose limits it meets.

## An example

This description is in `examples/towns.pack`:

    # There are n towns, joined into a tree by roads that each have a length.
    task tow

    input
      line n
      tree roads vertices n weights length

    limits
      2 <= n <= 1000
      1 <= length <= 100

    group 1 points 30
      n <= 5
    group 2 points 70

    case long-path
      roads is path

Build the program, and then give it the description and a new folder for the pack:

    stet build -o tmp/testpack
    tmp/testpack examples/towns.pack tmp/towns

It prints how many tests each group got. Group 2 has no limits of its own, so it has them all.

    group 1 (30 points): 6 tests
    group 2 (70 points): 11 tests
    wrote 11 inputs, and left out 1 repeat

The inputs are numbered, and no two are alike. This one, `tmp/towns/in/tow003.in`, is a path through
five towns, with its labels and its roads shuffled:

    5
    5 3 80
    2 5 42
    3 1 11
    4 1 29

`tmp/towns/manifest.json` gives each group's points and tests, and then each test's numbers, groups
and origins. It begins like this:

    {
      "task": "tow",
      "seed": 0,
      "groups": [
        {
          "name": "1",
          "points": 30,
          "tests": [
            "in/tow001.in",
            "in/tow002.in",

`tmp/towns/extremes.txt` is a table of each group's extremes, and the tests that reach them. These
are its rows for group 1:

    group  extreme            value   tests
    1      min n              2       1
    1      max n              5       3-6
    1      min length         1       1, 5
    1      max length         100     6
    1      largest long-path  n=5     3, 5

The same description always gives the same pack. For other random tests, add `--seed 7`, or any
other number. There are three larger descriptions in `examples/`.

## What you can rely on

It's **proved** that a test is in a group exactly if it meets every limit of the task and of that
group, such as that its graph is a tree or has no repeated edge. It's also proved that no input is
written twice, and that the manifest lists the right tests for each group.

Building a test isn't proved. Instead, each generated test is **checked on every run** against the
limits that it was built for, before it's written.

Reading the description, turning the tests into text and saving them are **only tested**, and the
proofs rely on those steps. It's also only tested that the extremes are the true ones, that
shuffling hides how a test was built, and that a possible request isn't called impossible.
[The last section](#whats-proved-and-whats-only-tested) has the details.

## Writing a description

This description has a weighted graph, two groups and two cases:

    task dro                  # starts each file's name
    seed 2027                 # optional

    input
      line n m
      graph g vertices n edges m weights w

    limits                    # for every test
      2 <= n <= 10^5
      m <= 2*10^5
      1 <= w <= 10^9
      g is simple connected

    group 1 points 30
      n <= 100
    group 2 points 70

    case random count 3
    case long-path groups 2
      g is path

Headings start at the margin, and their lines are indented. Declare a name before you use it.

| Line of `input` | In the file |
|-|-|
| `line n m k` | numbers on one line |
| `sequence a length n` | n items on one line |
| `columns x y length q` | q lines, each with an item of every sequence named |
| `graph g vertices n edges m` | m lines `u v`, with vertices from 1 to n |
| `tree t vertices n` | n - 1 such lines |

A graph or a tree may end with `weights w …`, which adds those sequences as further columns.

A **limit** is a chain of `<=`, `<`, `=`, `>` or `>=`. Its parts, like the sizes above, are constants
(`10^9+7`) or one number plus or minus a constant (`n-1`). A sequence's name stands for each of its
items, and may have a constant added or subtracted too (`l+5 <= n`). A number can't be their lower
limit, as in `r = n`. A limit can also give **shapes**, in any combination, as in
`a is distinct sorted`.

| Graph | Means | Sequence | Means |
|-|-|-|-|
| `loopless` | no edge from a vertex to itself | `sorted` | never falls |
| `simple` | no loop, and no pair joined twice in either direction | `reversed` | never rises |
| `connected`, `complete`, `tree` | as usual, ignoring direction | `constant` | all equal |
| `cycle` | one ring of all the vertices, at least 3 | `distinct` | all different |
| `dag` | no cycle, reading `u v` as u → v | `permutation` | of 1 to its length |
| `path`, `star` | those trees | `nearly_sorted K` | sorting changes at most K places |
| `caterpillar` | a tree that's a path without its leaves | | |
| `binary` | a tree with at most 3 edges at each vertex | | |

Two sequences that are declared with the same length may be **compared**, including columns and
weights, as in `1 <= l <= r <= n` or `r <= l+10`. The comparison holds at each place, or row, and
limits carry through it: `1 <= l < r <= n` limits both on both sides, and a row needs n >= 2.

Sequences are **tied** if comparisons join them, directly or through others. Among tied sequences,
either one alone has shapes, and then any shapes, or several do and their only shape is `sorted`.
Any other mix, in a group or in a case within one, is refused as "not supported", with exit code 1
and the lines of those shapes, even if some input would meet it.

Each **sample** from the statement is a section of its own, anywhere after `input`:

    sample
      3 2
      1 2 7
      3 2 5

Its lines are one whole input, in plain decimal integers of 64 bits. Comments, blank lines and extra
spaces are ignored, so type no line for an empty sequence. It's a mistake, reported with its line's
number, if a line has too few or too many numbers or anything else, names a vertex that the graph
doesn't have, or is one too many. For a missing line, you get the heading's number. But if a line at
the margin that isn't a heading cuts the sample short, you get that line's, and are told to indent.

## The tests that you get

The samples come first, in the order typed, with the origins "sample 1", "sample 2" and so on. Their
files are laid out like the others, and nothing in them is shuffled. Like any test, a sample is in
just the groups whose limits it meets, is listed in the table where it reaches an extreme, and is
written once if it's repeated. One that breaks the task's limits, or fits no group, is refused.

Sizes are the numbers that count items, vertices or edges. Each **group** gets its smallest input,
with the lowest items, and its largest with random, lowest and highest items. For each number, it
also gets a "least" test: a large input with that number as small as the other sizes allow, and
random items, such as its sparsest and its densest graph. That's left out if it has the largest
input's numbers, or if it has the smallest's and they give no sequence more than 10 items.

Take each pair that the task's or the group's limits compare directly, with l for the one declared
first. Unless they're always empty, the table has the rows `min r-l` and `max r-l`, and the group
gets a test for each at its largest numbers. Every row of that test has the difference, or at least
one row if a tied sequence has shapes.

Random rows favour neither end: each row that the limits allow is about as likely as any other, so
with `1 <= l <= r <= n`, l averages n/3 and r 2n/3. They're in random order unless a shape orders
them. If several tied sequences are `sorted`, each is sorted by itself, which evens out their
differences: with many rows and `r <= l+10`, most have r-l near 5.

Each **case** is built within the limits of each group: `count` times at a random size (once, by
default), and once at its largest. It skips a group that rules it out, and says so. With `groups`,
it's built for just those. If some numbers aren't sizes, each group and case also gets a full-size
test in which they're random.

In the tests that a case's `count` asks for, a `binary` graph has a random shape, unless it's also a
`path`, `star` or `caterpillar`. Any binary tree can come up, and at 10^4 vertices its longest path
usually has several hundred edges. In every other test, including a case's largest and its full-size
test, such a graph is the balanced tree.

Vertex labels, the order of edges and their directions are shuffled, so vertex 1 needn't be a root
or the end of a path. A `dag`'s edges follow a random order of its vertices, except that a
`dag path` is one long chain. A graph with few edges may have up to 2^30 vertices. Its labels are
spread at random over all of them, at no extra cost.

## Refusals

If a description is refused, you're told why, and nothing is written.

A group that no input fits is refused. So is a case that fits no group, or misses one that it names.
With `m > 4950` added to group 1 of the task `dro` above, you get:

    testpack: group 1: no input meets all of these:
      line 12: g is simple connected
      line 15: n <= 100
      line 16: m > 4950

Limits on items, including comparisons, can also rule out a group, or a case within one. They do if
its numbers and shapes would let some sequence have an item, but no input has one there, as with
`5 <= w` and `w <= 3`. A sequence that the numbers already make empty, as `m = 0` does, may have
such limits.

Limits that allow a size above 2^30 are refused too. So are limits that leave room for a graph with
more than 2^30 edges, if it can't be settled quickly whether one fits. That can happen when a
`complete` graph's edges are tied to another graph's, as in `j = m+6`, with about 10^6 vertices or
more allowed. It never happens if you state a limit of at most 2^30 for each graph's edges.

## The folder and the exit code

The folder has to be new or empty, and the pack appears in it whole or not at all.

The exit code is 1 if the description is wrong, impossible or not supported, and 2 for a wrong
command line or a file that can't be read or written. If only the printed summary is lost, the pack
is kept, and the code is 101, or 141 for a closed pipe.

Name the folder itself, inside one that exists, and not `.` or a link. A run that's killed leaves
`.partial-tree-of-NAME` beside it, which only you can enter, and which the next run for that folder
removes.

An empty folder has to be your own. It keeps its group, its permission bits and its ACL, including
the default ACL that it passes on, whatever your umask. The files in it get the group and the
permissions of any file that you'd make there, so with umask 077 and no default ACL, only you can
read them. The run is refused with exit code 2, and the folder is left as it was, if:

- you can't give a folder that group or its set-group-ID bit, as when you aren't in the group
- its ACL or permission bits can't be copied, as with any ACL on macOS
- its owner may not read, write and enter it, unless that's root
- its name has more than 238 bytes
- a `.partial-tree-of-NAME` beside it can't safely be removed or reused
- it's made, removed or given other permissions while the tests are being built

## What's proved, and what's only tested

The program reads a description, makes the pack's tests as numbers in memory, and saves them as
files. The proofs cover the middle step, in every run that finishes. All the rules below rely on
three things that are only tested:

- The description is read correctly, including its limits and samples.
- Each test is turned into the right text, and the folder gets the whole pack and nothing else.
- Only impossible requests are refused, apart from those that are too large or not supported.

**Proved:**

| What holds | What's only tested |
|-|-|
| A graph passes the check for a shape exactly if it has that shape. A tree has no loop, repeated edge or cycle. | That a `path`, `cycle` or `caterpillar` is one line, ring or spine. The proof says that it's connected, with the right numbers of edges at each vertex. |
| A sequence passes the check for a shape exactly if it has that shape, including the count for `nearly_sorted`. | |
| A test is in a group exactly if it meets every limit of the task and of that group. Comparisons hold in every row. | |
| Each group gets a test at the smallest numbers that were found for it, one at the largest, and one for each extreme difference that was found. | That those are the true extremes, and that the group gets its other tests, such as the random ones. |
| For each number, a group gets a test that's built with random items, at the "least" numbers that were found, unless they're the smallest input's and no sequence has more than 10 items. | That those numbers are right, and that the items do come out random. |
| A case gets its largest test in each group that it names, and in any other that it's built for. | That this is the true largest, and which groups a case without `groups` skips. |
| A test is left out only as a repeat, which is a file with the same SHA-256. No input or file name is used twice, and the numbering has no gaps. | |
| The samples are the first tests, in order and without repeats. Each meets the task's limits, and those of at least one group. | |
| `manifest.json` has each group with its points, and each test. A group's list of tests and a test's list of groups are both right. | A test's numbers and origins. |
| The tests that are picked for a row of `extremes.txt` are exactly those of its group that reach its extreme. For "largest CASE", they meet the case's limits too. Each extreme difference that was found has a row. | That a row's value is the true extreme, that some test reaches it, and that each sequence has its rows. Also printing the table, with its values and its ranges such as `3-5`. |

**Checked on every run:** building a test isn't proved. Before it's written, each generated test is
checked against its sizes, and all the limits and any difference that it was built for. And before a
graph is ruled not to be a `dag`, the cycle that was found is checked against its edges. If either
check failed, the program would stop and leave no pack.

**What the tests cover:**
- Unit tests cover reading a description and its amounts.
- Validators in Python, which share no code with the program, judge the written packs. For the three
  larger examples and 240 random descriptions of one layout, they hold each file to the group and
  the case that it came from, and work out the manifest's lists and the whole table from the files.
- Searches of all small inputs confirm that only impossible requests are refused, and that each
  extreme is the true one. So do the exact sizes of two complete graphs whose edges are tied.
- For 400 random descriptions with comparisons, a search of all inputs confirms the refusals, the
  extremes, the lowest and the highest tests, and the rows of each difference's test.
- A sample's file is compared with the numbers typed, and adding samples may change no generated
  test. 120 random descriptions are tried, with their own inputs and near misses of them as samples.
- Statistical tests on fixed seeds check that random rows favour neither end. Others check that
  shuffling hides how paths, stars, caterpillars, binary and random trees are built, and the order
  and directions of a `dag`.
- For every shape with up to 2^30 vertices, memory has to follow the size of the files. Such a
  graph's labels have to be spread evenly.
- Tests check where a random binary tree is built, how deep it is, and that each one of up to 10
  vertices comes up.
- A seed has to give the same pack each time, and the three larger examples' packs, without samples,
  may never change. The example at the top of this page has to run as shown.
- Saving is tried with crashes, failing disks and two runs at once.
- On Linux, an empty folder has to keep who may enter it, for 220 random mixes of groups, modes,
  ACLs and umasks. An unfinished or killed run's tests have to be private.
