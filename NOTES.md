# Notes

## Rules that must always hold
1. Every property that I ask for holds exactly: my trees are connected, and my simple graphs have no
   loops or repeated edges. That goes for samples too: one that breaks the task's limits is refused.
2. A test is in every group whose limits it meets, and in no other. It meets a comparison of two
   sequences only if every one of its rows does.
3. I get what I ask for, or I'm told why not and nothing is written. A well-formed request is
   refused in just these cases:
   - It's impossible. That includes a group or a case whose numbers and shapes would let a sequence
     have an item, if limits on items or comparisons leave no input with one there.
   - It may be too large to build. A search that gave up never counts as finding nothing.
   - Its mix of shapes is "not supported". Among sequences that comparisons tie together, one may
     have any shapes, or several may be just `sorted`. Any other mix is never called impossible, and
     never skips a case, even if the case's other limits rule the group out.
4. No two input files are the same.
5. Every group has tests at its limits, and the table lists only extremes that a test really
   reaches. Each one, of a number, an item or a difference, is the true one: no input of the group
   goes past it.
6. The same description and seed always give the same pack. Every later version gives today's pack
   for them, byte for byte.
7. I get a whole pack or none, and no file of mine is lost.
8. A sample's file has exactly the numbers that I typed, in that order. The samples come first, in
   the order typed, and each is in at least one group.
9. Adding a sample, a case or a group leaves the contents of the other tests alone, though it may
   renumber them.
10. Writing a pack into my empty folder never changes who can enter it. Nobody who couldn't enter it
    can read a test, even during a run or after a killed one.

## Other rules

**Limits**
- Numbers are signed 64-bit integers. In each group, every number and sequence needs a lower and an
  upper limit, stated or implied.
- A graph has at least one vertex. One that isn't `simple` may have repeated edges, and loops too
  unless a shape rules them out.
- A sequence may be empty, unless a limit forbids it, and then it meets every limit on its items.
- One sequence's limits may not leave another empty either. If `a` has length n and `b` has length
  n - 3, then `a is distinct` with `1 <= a <= 3` is refused, as it leaves `b` no item.
- A sequence can't be compared with itself. Lengths are the same if they're the same amount: a
  tree's weights match `length n-1`, but `length n` never matches `length q`, even with `n = q`.
- The seed is 0 unless one is given. Points needn't add up to 100.

**Samples**
- `+5` and `1_000` are mistakes. `007` is written as `7`, and `-0` as `0`.
- If a number makes a size negative, or gives a graph no vertices or more than 2^30, the line with
  that number is at fault.
- A sample that's typed twice, or that's also generated, is one file with all those origins, at the
  first one's place. The others count as repeats, so "sample 3" may be file 002.
- If a sample fits no group, each group names the first line that it breaks. But if one of its
  numbers is too large for the group, a graph's shapes aren't blamed. If it breaks no other line,
  I'm told how large that number can be.

**Generated tests**
- A caterpillar's spine has about half of its vertices.
- A sequence that's `reversed` and `nearly_sorted` is built constant, unless it's `distinct`.
- If a tied sequence is `distinct`, a random row that repeats one of its items gets an unused one,
  drawn evenly. So as the rows use up its values, its average moves toward the middle.
- One input has to fit in memory. Time and memory follow the size of the files, however large a
  graph's vertex numbers are. But a generated graph of up to 10^6 vertices has them all shuffled,
  which takes up to about 20 ms and 16 MB however few its edges are.

**The pack**
- An extreme is what all of a group's limits allow together. With `n <= 100` and `m <= 10^6`, a
  simple graph's largest m is 4950, and that's not an error.
- In a chain, only neighbours are compared directly, so `x < y < z` has no rows for `z-x`. Pairs
  come in the order that their sequences were declared. A difference may need more than 64 bits.
- From the 1000th test on, names have more digits, so take the order from the manifest.
- An empty folder is replaced by one with the same access, and loses its other extended attributes.
  Its access is last compared just before the pack is synced, so a change after that is undone.
