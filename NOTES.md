# Notes

## Rules that must always hold
1. Every property that I ask for holds exactly: my trees are connected, and my simple graphs have no
   loops or repeated edges. That goes for samples too: one that breaks the task's limits is refused.
2. A test is in every group whose limits it meets, and in no other. It meets a comparison of two
   sequences only if every one of its rows does.
3. If I ask for something impossible, I'm told why, and nothing is written. If it's possible, I get
   it, unless it may be too large to build, or breaks rule 8 or 9. A search that gave up never
   counts as finding nothing.
4. No two input files are the same.
5. Every group has tests at its limits, and the table lists only extremes that a test really
   reaches. Each one, of a number, an item or a difference, is the true one: no input of the group
   goes past it.
6. The same description and seed always give the same pack. One that an earlier version accepted
   gives the pack that it gave then, byte for byte. There are two exceptions. A generated test
   may differ if it has a graph of more than 10^6 vertices, and more than ten times as many vertices
   as edges. And a pack may gain a "least" test with the smallest input's numbers, which renumbers
   the later tests.
7. I get a whole pack or none, and no file of mine is lost.
8. Limits on items never silently leave a group or a case with only empty sequences. If its numbers
   and shapes would let a sequence have an item, and no input has one there, it's impossible.
   Comparisons of sequences count as limits on items.
9. Among sequences that comparisons tie together, one may have any shapes, or several may be just
   `sorted`. Any other mix is refused as "not supported". It's never called impossible, and never
   skips a case.
10. A sample's file has exactly the numbers that I typed, in that order. The samples come first, in
    the order typed, and each is in at least one group.
11. Adding a sample changes the contents of no generated test.
12. Writing a pack into my empty folder never changes who can enter it. Nobody who couldn't enter it
    can read a test, even during a run or after a killed one.

## Other rules
- Numbers are signed 64-bit integers. In each group, every number and sequence needs a lower and an
  upper limit, stated or implied. A size above 2^30, the graph library's limit, is refused, and one
  input has to fit in memory.
- Time and memory follow the size of the files, however large a graph's vertex numbers are. But a
  generated graph of up to 10^6 vertices has them all shuffled, for rule 6, which takes up to about
  20 ms and 16 MB however few its edges are.
- A graph has at least one vertex. A sequence may be empty, unless a limit forbids it, and then it
  meets every limit on its items.
- Rule 8 counts the limits on every sequence's items. If `a` has length n and `b` has length n - 3,
  then `a is distinct` with `1 <= a <= 3` is refused, as it leaves `b` no item.
- A sequence can't be compared with itself. Lengths are the same if they're the same amount: a
  tree's weights match `length n-1`, but `length n` never matches `length q`, even with `n = q`.
- In a chain, only neighbours are compared directly, so `x < y < z` has no rows for `z-x`. Pairs
  come in the order that their sequences were declared. A difference may need more than 64 bits.
- A mix of shapes that isn't supported is refused even if the case's other limits rule the group
  out.
- If a tied sequence is `distinct`, a random row that repeats one of its items gets an unused one,
  drawn evenly. So as the rows use up its values, its average moves toward the middle.
- Drawing a binary tree's random shape changes nothing else in its test.
- A sample that's typed twice, or that's also generated, is one file with all those origins, at the
  first one's place. The others count as repeats, so "sample 3" may be file 002.
- In a sample, `+5` and `1_000` are mistakes. `007` is written as `7`, and `-0` as `0`.
- If a sample's number makes a size negative, or gives a graph no vertices or more than 2^30, the
  line with that number is at fault.
- The manifest is plain JSON, and an input is one file, shared by its groups.
- An extreme is what all of a group's limits allow together. With `n <= 100` and `m <= 10^6`, a simple
  graph's largest m is 4950, and that's not an error.
- A graph that isn't `simple` may have repeated edges, and loops too unless a shape rules them out.
- A caterpillar's spine has about half of its vertices. A sequence that's `reversed` and
  `nearly_sorted` is built constant, unless it's `distinct`.
- From the 1000th test on, names have more digits, so take the order from the manifest.
- Vertex 1 is shuffled like any other, so it's not an end of a path or the root of a binary tree.
- Adding a case or a group leaves the contents of the other tests alone, but may renumber them.
- The seed is 0 unless one is given. Points needn't add up to 100.
- Files count as the same if their SHA-256 is.
- An empty folder is replaced by one with the same access, and loses its other extended attributes.
  Its access is last compared just before the pack is synced, so a change after that is undone.
