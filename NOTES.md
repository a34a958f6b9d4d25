# Notes

## Open questions
- SPEC.md names no judge. The manifest is plain JSON, and an input is one file that several groups
  may list. SIO2's names (`abc1a.in`) tie a file to one group, so they would need copies.
- SPEC.md doesn't say what "nearly sorted" means. Here it's that at most K items differ from the
  item that sorting would put in their place.

## Rules that must always hold
1. Every property that I ask for holds exactly: my trees are connected, and my simple graphs have no
   loops or repeated edges.
2. A test is in every group whose limits it meets, and in no other.
3. If I ask for something impossible, I'm told why, and nothing is written. If it's possible, I get it.
4. No two input files are the same.
5. Every group has tests at its limits, and the table lists only extremes that a test really reaches.
6. The same description and seed always give the same pack.
7. I get a whole pack or none, and no file of mine is lost.
