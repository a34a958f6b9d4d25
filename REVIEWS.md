# Reviews

## 2027-01-08, at 57b4a06

One bug, of time and memory. No wrong pack, panic or lost file was seen.

### Bug: a small graph with large vertex numbers takes minutes and gigabytes

    task t
    input
      line n m
      graph g vertices n edges m
    limits
      2 <= n <= 10^9
      1 <= m <= 10^5
      g is simple
    group 1 points 30
      n <= 1000
    group 2 points 70
    case random count 3

**The right answer** is the pack, in about a second and with little memory. Such limits are usual in
a problem that tests renumbering the vertices. They're within the 2^30 that README.md allows, and no
input has more than 10^5 edges, or 2 MB, so each easily fits in memory, as NOTES.md asks.

**The program** wrote the pack, of 16 inputs and 11 MB, in 126 s and with 7.6 GB of memory, which is
more than many laptops have free. It gave no warning.

| Change to the description | Time | Memory |
|-|-|-|
| none | 126 s | 7.6 GB |
| `m <= 5`, only group 2, and no case: 176 bytes of inputs in all | 51 s | 7.6 GB |
| `n <= 10^8` | 12 s | 765 MB |
| `n <= 10^8`, and `g is simple dag` (not tried at 10^9) | 45 s | 2.7 GB |
| `n <= 10^6` | 0.3 s | 16 MB |

### For the owner to decide

README.md or NOTES.md gives each of these, so they aren't counted as bugs. Each was tried, and could
let a wrong solution score, or mislead a coach.

- **A sample can miss a group, without a word.** A sample with n = 3 isn't in a group with `n <= 2`,
  so a solution that fails it gets that group's points. This is NOTES.md's first open question.
- **The sparsest graph may have only the lowest weights.** With `n = 1000`, `m <= 5000`,
  `1 <= w <= 10^9`, `g is simple connected` and no case, the only tree has every weight 1. The table
  still shows `min m` as reached.
- **A path doesn't start at vertex 1.** With n = 10^5, the largest path was 52,844 edges deep from
  vertex 1. A problem that's rooted there can't ask for its deepest tree.
- **`reversed nearly_sorted 4` gives a constant sequence,** such as twelve times 69. A coach may well
  mean "nearly reversed" by it, and isn't told.
- **Two `sorted` columns have almost no long ranges.** With `1 <= l <= r <= n` and n = q = 10^5, the
  longest range seen in the largest random test was about 0.42 n. Only the `max r-l` test goes
  further.
- **Names don't sort in order from the 1000th test on.** `t1000.in` comes before `t101.in`.
- **Points needn't add up to 100.** Groups of 30 and 60 points pass without a word.

One message could mislead. If a sample is pasted with its lines at the margin, the mistake is given
as "the sample is missing a line", at the heading, and nothing is said of indenting.

### What was tried

- About 39,000 random descriptions, with mixed layouts, several groups and cases, and values at both
  ends of 64 bits. A new validator checked the 24,000 packs: each file's layout and task limits, its
  groups and numbers in the manifest, and the table's `min` and `max` rows. Three of each pack's
  files were then typed as samples, with tabs, CRLF and comments. They came first, and no test
  changed.
- About 25,000 descriptions made to fit an input that was drawn first, and typed as a sample. None
  was refused, apart from rules 8 and 9 and constants that add up to more than 64 bits.
- 2,500 descriptions against the program from before samples, and 2,500 against the one from before
  comparisons. The packs were the same, byte for byte.
- Samples with odd numbers and spaces, impossible sizes, and lines missing or left over.
- Trees of 10^6 vertices, a dag of 4.5 million edges, 10^6 rows of six tied columns, and a case with
  `count 10000`. Each took under 10 s, and the rows' averages were as README.md says.
- Folders that are links, in use, missing, the current one or oddly named. Descriptions from a pipe
  or a link, empty or not UTF-8, and a pack's own files as descriptions. Two runs at once, a killed
  run and then another, and a summary that can't be printed.
