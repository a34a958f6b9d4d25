# Reviews

## 2027-01-08, at 57b4a06

One bug, of time and memory. No wrong pack, panic or lost file was seen.

### Bug: a small graph with large vertex numbers takes minutes and gigabytes

    task t
    input
      line n m
      graph g vertices n edges m
    limits
      2 <= n <= 10^9
      1 <= m <= 10^5
      g is simple
    group 1 points 30
      n <= 1000
    group 2 points 70
    case random count 3

**The right answer** is the pack, in about a second and with little memory. Such limits are usual in
a problem that tests renumbering the vertices. They're within the 2^30 that README.md allows, and no
input has more than 10^5 edges, or 2 MB, so each easily fits in memory, as NOTES.md asks.

**The program** wrote the pack, of 16 inputs and 11 MB, in 126 s and with 7.6 GB of memory, which is
more than many laptops have free. It gave no warning.

| Change to the description | Time | Memory |
|-|-|-|
| none | 126 s | 7.6 GB |
| `m <= 5`, only group 2, and no case: 176 bytes of inputs in all | 51 s | 7.6 GB |
| `n <= 10^8` | 12 s | 765 MB |
| `n <= 10^8`, and `g is simple dag` (not tried at 10^9) | 45 s | 2.7 GB |
| `n <= 10^6` | 0.3 s | 16 MB |

### For the owner to decide

README.md or NOTES.md gives each of these, so they aren't counted as bugs. Each was tried, and could
let a wrong solution score, or mislead a coach.

- **A sample can miss a group, without a word.** A sample with n = 3 isn't in a group with `n <= 2`,
  so a solution that fails it gets that group's points. This is NOTES.md's first open question.
- **The sparsest graph may have only the lowest weights.** With `n = 1000`, `m <= 5000`,
  `1 <= w <= 10^9`, `g is simple connected` and no case, the only tree has every weight 1. The table
  still shows `min m` as reached.
- **A path doesn't start at vertex 1.** With n = 10^5, the largest path was 52,844 edges deep from
  vertex 1. A problem that's rooted there can't ask for its deepest tree.
- **`reversed nearly_sorted 4` gives a constant sequence,** such as twelve times 69. A coach may well
  mean "nearly reversed" by it, and isn't told.
- **Two `sorted` columns have almost no long ranges.** With `1 <= l <= r <= n` and n = q = 10^5, the
  longest range seen in the largest random test was about 0.42 n. Only the `max r-l` test goes
  further.
- **Names don't sort in order from the 1000th test on.** `t1000.in` comes before `t101.in`.
- **Points needn't add up to 100.** Groups of 30 and 60 points pass without a word.

One message could mislead. If a sample is pasted with its lines at the margin, the mistake is given
as "the sample is missing a line", at the heading, and nothing is said of indenting.

### What was tried

- About 39,000 random descriptions, with mixed layouts, several groups and cases, and values at both
  ends of 64 bits. A new validator checked the 24,000 packs: each file's layout and task limits, its
  groups and numbers in the manifest, and the table's `min` and `max` rows. Three of each pack's
  files were then typed as samples, with tabs, CRLF and comments. They came first, and no test
  changed.
- About 25,000 descriptions made to fit an input that was drawn first, and typed as a sample. None
  was refused, apart from rules 8 and 9 and constants that add up to more than 64 bits.
- 2,500 descriptions against the program from before samples, and 2,500 against the one from before
  comparisons. The packs were the same, byte for byte.
- Samples with odd numbers and spaces, impossible sizes, and lines missing or left over.
- Trees of 10^6 vertices, a dag of 4.5 million edges, 10^6 rows of six tied columns, and a case with
  `count 10000`. Each took under 10 s, and the rows' averages were as README.md says.
- Folders that are links, in use, missing, the current one or oddly named. Descriptions from a pipe
  or a link, empty or not UTF-8, and a pack's own files as descriptions. Two runs at once, a killed
  run and then another, and a summary that can't be printed.

## 2027-01-08, a second review, at ee2f2b5

One new bug, in who may read a pack. No wrong pack, panic or lost file was seen. The code hasn't
changed since the review above, so its bug is still open.

### Bug: an empty folder that's kept for the jury ends up open to a different group

With umask 022, as a user whose primary group isn't `staff`:

    mkdir jury
    chgrp staff jury
    chmod 2770 jury
    testpack examples/roads.pack jury

**The right answer** is a pack that the same people can reach as could reach the folder, or else a
refusal. README.md invites an empty folder, and doesn't say that its access changes. Tests are secret
until the contest, and this is the usual way to share them among coaches alone.

**The program** exited with 0 and no warning. The folder now had the user's primary group, and mode
750, with readable files in it. So the other coaches are locked out, and everyone in the primary
group can read the tests. That's a leak wherever pupils share that group, as with `users`.

| The empty folder | After the run |
|-|-|
| group `staff`, mode 2770, 770 or 750 | the primary group, mode 750 |
| mode 700, with an ACL that lets one other user read | no ACL, mode 750: that user is out, and the group is in |
| mode 700 | mode 700, which is right |

This was seen in the folder's group, mode and ACL. Reading it as another user wasn't tried. A new
folder inside one with group `staff` and mode 2770 does get `staff`.

### For the owner to decide

README.md or NOTES.md gives each of these, so they aren't counted as bugs.

- **Other limits can shrink a group or a case, and only the table shows it.** A group with
  `n <= 10^5`, under a task's stale `n <= 10^4`, stops at 10^4. A case with `a is constant`, asked for
  by name in a group with `a is distinct`, is built only with n = 1. The summary mentions neither.
- **A forgotten limit on edges costs gigabytes, with no warning.** `2 <= n <= 10^4` and
  `g is simple connected`, with no limit on m, took 3.7 GB of memory for a pack of 488 MB. By that
  rate, n = 4*10^4 is still under 2^30 edges and would need about 60 GB. That wasn't tried.

Two refusals could puzzle a coach. `0 <= a < 2^63` gives "a number doesn't fit", though
`a <= 2^63-1` works. A file in Windows-1250 is refused whole as not UTF-8, even if its only Polish
letters are in a comment.

### What was tried

- 12,000 random descriptions of a weighted graph with a parameter, with mixed shapes, groups and
  cases, against a new search of all inputs of up to 5 vertices and edges. It agreed on all 4,008
  refusals. For the packs, it agreed on the skipped cases, each test's groups, each case's tests, the
  smallest, largest, "least" and full-size tests, the groups' counts and every row of the table.
  Adding a group and a case to each changed no other test.
- The rows of 263 random ties of 2 to 5 columns, some with a shape that orders them, against the
  exact even spread. No column's average was off by 1% of its range. Nor did a chain of 9 columns
  with 10^6 rows favour an end.
- 45 limits as they might be pasted or mistyped, such as `2e5`, `200 000`, `10⁵` and `1<<20`. Each
  was read rightly or refused with its line. Also names with quotes and Polish or wide letters, odd
  seeds, and descriptions in UTF-16, with CR line ends or pasted twice.
- Many of one thing: 100 groups with 20 cases, 60 numbers, 26 tied columns, 20,000 samples,
  `count 300000` and a permutation of 10^7. Each took under 30 s. Ten groups with seven cases, on
  trees of 5*10^5 vertices, took 76 s for a pack of 1.3 GB.
- A write that fails midway, Ctrl-C and another run, a pack inside a pack, umask 077, and a link or
  a file in the place of `.partial-tree-of-NAME`, or a link inside it. No file of the user's was lost.
