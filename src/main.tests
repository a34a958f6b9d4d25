// These tests run the real main on a simulated machine.
import file_details
import json
import server/scenarios {
  CommandResult, check_all_or_nothing, check_concurrent, read_file, run_command, write_file,
}
import ./manifest { Manifest }

// Every input here is forced, whatever the seed.
const counting = """
  task cnt
  input
    line n
    sequence a length n
  limits
    1 <= n <= 4
    a is sorted permutation
  group 1 points 30
    n <= 2
  group 2 points 70
  case three
    n = 3

  """

const trees = "task drz\nseed 5\ninput\n line n\n tree t vertices n\ngroup 1 points 100\n n = 30\n"

fn with_tool(scene: fn()) {
  scenarios.run(main, autostart: false, files: [("counting", counting), ("trees", trees)], scene)
}

// Runs the tool once, on a description with this text.
fn run_on(text: Str) -> CommandResult {
  write_file("given", text)
  run_command("given out")
}

fn printed(lines: [Str]) -> CommandResult { CommandResult { stdout: lines.join("\n") + "\n" } }

fn refused(lines: [Str], exit_code: Int = 1) -> CommandResult {
  CommandResult { exit_code, stderr: "testpack: " + lines.join("\n") + "\n" }
}

fn saved_manifest() -> Manifest {
  json.decode<Manifest>(read_file("out/manifest.json") else "")
}

// Returns the table's rows, with one space between their cells.
fn saved_table() -> List<Text> {
  (read_file("out/extremes.txt") else "").lines().map(line => line.words().list().join(" "))
}

test "a whole pack is written" with scenarios {
  with_tool(() => {
    expect run_on(counting) == printed([
      "group 1 (30 points): 2 tests",
      "  without case three, as no input meets all of these:",
      "    line 9: n <= 2",
      "    line 12: n = 3",
      "group 2 (70 points): 4 tests",
      "wrote 4 inputs, and left out 6 repeats",
    ])

    expect [1, 2, 3, 4, 5].filter_map(number => read_file("out/in/cnt00{number}.in"))
      == ["1\n1\n", "2\n1 2\n", "3\n1 2 3\n", "4\n1 2 3 4\n"]

    saved = saved_manifest()
    expect saved.groups.map(group => (group.points, group.tests.size)) == [(30, 2), (70, 4)]
    expect saved.groups[0].tests == ["in/cnt001.in", "in/cnt002.in"]
    expect saved.tests[0] == manifest.TestEntry {
      file: "in/cnt001.in",
      numbers: Map.of_pairs([("n", 1)]),
      groups: ["1", "2"],
      origins: ["group 1: smallest", "group 2: smallest"],
    }
  })
}

test "the table names the tests that reach each extreme" with scenarios {
  with_tool(() => {
    expect run_on(counting).exit_code == 0
    expect read_file("out/extremes.txt") == """
      group  extreme        value  tests
      1      min n          1      1
      1      max n          2      2
      1      min a          1      1-2
      1      max a          2      2
      2      min n          1      1
      2      max n          4      4
      2      min a          1      1-4
      2      max a          4      4
      2      largest three  n=3    3

      """
  })
}

test "--seed overrides the description's" with scenarios {
  with_tool(() => {
    for arguments in ["a", "b --seed 5", "c --seed 6"] {
      expect run_command("trees {arguments}").exit_code == 0
    }

    expect read_file("a/in/drz001.in") == read_file("b/in/drz001.in")
    expect read_file("a/in/drz001.in") != read_file("c/in/drz001.in")
  })
}

test "a refused description writes nothing" with scenarios {
  with_tool(() => {
    // The layout gives t only n - 1 edges, so this line is a conflict by itself.
    expect run_on(trees + " t is cycle")
      == refused(["group 1: no input meets all of these:", "  line 8: t is cycle"])
    expect run_on(trees + "group") == refused(["line 8: expected a name"])
    expect run_command("x out") == refused(["\"x\": no such file or folder"], exit_code: 2)
    expect read_file("out/manifest.json") is none and read_file("out/in/drz001.in") is none
  })
}

test "a folder that is in use is left alone" with scenarios {
  with_tool(() => {
    write_file("out/notes", "mine")
    expect run_command("counting out").exit_code == 2
    expect read_file("out/notes") == "mine" and read_file("out/manifest.json") is none
  })
}

// Makes `out`, an empty folder that's shared with group 50.
fn make_shared_folder(mode: Int = 0o2770) {
  file_details.make_folder("out", 0o700)
  file_details.chown("out", none, 50)
  file_details.chmod("out", mode)
}

fn group_and_mode(path: Path) -> (Int, Int)? {
  file_details.metadata(path, follow: false).map(found => (found.group, found.mode))
}

test "an empty folder keeps its group and its permission bits" with scenarios {
  with_tool(() => {
    make_shared_folder()
    expect run_command("trees out").exit_code == 0 and read_file("out/in/drz001.in") is not none
    expect group_and_mode("out") == (50, 0o2770)
  })
}

test "a folder whose access can't be kept is left as it was" with scenarios {
  with_tool(() => {
    (mode, reason) = each(
      (0o2770, "you aren't allowed to give a folder its group"),
      (0o550, "its owner isn't allowed to read, write and enter it"),
    )
    make_shared_folder(mode)
    file_details.chown("out", 1000, none)
    scenarios.main_host().edit_disk(disk => {
      disk.user = 1000
      disk.group = 1000
    })

    expect run_command("trees out")
      == refused(["out: can't keep who may enter it, as {reason}"], exit_code: 2)
    expect group_and_mode("out") == (50, mode) and io.list_names("out").is_empty()
    expect group_and_mode(".partial-tree-of-out") is none
  })
}

test "whatever fails, there is a whole pack or none" with scenarios {
  with_tool(() => {
    if each(false, true) { make_shared_folder() }
    check_all_or_nothing("trees out")
  })
}

test "two runs at once don't mix their packs" with scenarios {
  with_tool(() => {
    if each(false, true) { make_shared_folder() }
    check_concurrent("trees out", "counting out", busy: ["busy"])
  })
}

// What follows this starts at line 9, in group 1.
const weighted = "task t\ninput\n line n\n tree t vertices n weights w\n"
  + "limits\n 1 <= n <= 1000\n 5 <= w <= 100\ngroup 1 points 40\n"

const no_item_in = "no input meets all of these and has an item in"

test "a group whose item limits clash is refused, unless it's meant to have no items"
    with scenarios {
  with_tool(() => {
    expect run_on(weighted + " w <= 3\ngroup 2 points 60")
      == refused(["group 1: {no_item_in} `w`:", "  line 7: 5 <= w <= 100", "  line 9: w <= 3"])
    expect run_on(weighted + " w <= 3\n n = 1\ngroup 2 points 60") == printed([
      "group 1 (40 points): 1 test",
      "group 2 (60 points): 4 tests",
      "wrote 4 inputs, and left out 4 repeats",
    ])
  })
}

test "a case whose item limits clash skips the group, or is refused" with scenarios {
  with_tool(() => {
    start = weighted + " w <= 10\ngroup 2 points 60\n"
    reason = "{no_item_in} `w`:\n  line 9: w <= 10\n  line 12: w >= 50"
    expect run_on(start + "case heavy groups 1\n w >= 50")
      == refused(["case heavy in group 1: {reason}"])

    nowhere = run_on(start + "case heavy\n w >= 500")
    expect nowhere.exit_code == 1 and nowhere.stderr.contains("case heavy fits no group")

    skipped = run_on(start + "case heavy\n w >= 50")
    expect skipped.exit_code == 0
    expect skipped.stdout.contains("without case heavy, as {reason.replace("\n", "\n  ")}\ngroup 2")
  })
}

test "the refusal names a column whose own limits clash" with scenarios {
  with_tool(() => {
    start = "task t\ninput\n line q\n columns x y length q\n"
      + "limits\n 0 <= q <= 100\n 1 <= x <= 10^9\n 1 <= y <= 10^9\ngroup 1 points 100\n"
    expect run_on(start + " x <= 0\n y <= 0")
      == refused(["group 1: {no_item_in} `x`:", "  line 7: 1 <= x <= 10^9", "  line 10: x <= 0"])
    expect run_on(start + " y <= 0")
      == refused(["group 1: {no_item_in} `y`:", "  line 8: 1 <= y <= 10^9", "  line 10: y <= 0"])
  })
}

test "one sequence's item limits may not leave another empty" with scenarios {
  with_tool(() => {
    text = "task t\ninput\n line n\n sequence a length n\n sequence b length n - 3\n"
      + "group 1 points 100\n n <= 9\n b = 1\n 1 <= a <= 3\n a is distinct"
    expect run_on(text) == refused([
      "group 1: {no_item_in} `b`:",
      "  line 9: 1 <= a <= 3",
      "  line 10: a is distinct",
    ])
  })
}

test "item limits that only some numbers can meet are accepted" with scenarios {
  with_tool(() => {
    text = "task t\ninput\n line n k\n sequence a length n\n"
      + "limits\n 0 <= n <= 1\n k = n\n 1 <= a <= k\ngroup 1 points 100"
    expect run_on(text)
      == printed(["group 1 (100 points): 2 tests", "wrote 2 inputs, and left out 3 repeats"])
  })
}

// What follows this starts at line 10.
const queries = "task t\ninput\n line n q\n sequence a length n\n columns l r length q\n"
  + "limits\n 1 <= n <= 1000\n 1 <= q <= 1000\n 1 <= a <= 10^9\n"

test "comparing sequences of different lengths is a mistake" with scenarios {
  with_tool(() => {
    expect run_on(queries + " 1 <= l <= r <= n\n a <= r\ngroup 1 points 100")
      == refused(["line 11: `a` and `r` can't be compared, as their declared lengths differ"])
  })
}

test "comparisons that leave no row are refused, unless there are meant to be none" with scenarios {
  with_tool(() => {
    start = "task t\ninput\n line n q\n columns l r length q\n"
      + "limits\n 1 <= n <= 1000\n 0 <= q <= 1000\n 1 <= l <= r <= n\ngroup 1 points 40\n"
    chain = "  line 8: 1 <= l <= r <= n"
    expect run_on(start + " n <= 5\n l+5 <= r\ngroup 2 points 60")
      == refused(["group 1: {no_item_in} `l`:", chain, "  line 10: n <= 5", "  line 11: l+5 <= r"])

    clash = each("r < l", "l + 2^63-1 < r - 2^63")
    expect run_on(start + " {clash}")
      == refused(["group 1: {no_item_in} `l`:", chain, "  line 10: {clash}"])
    expect run_on(start + " {clash}\n q > 0") == refused([
      "group 1: no input meets all of these:",
      chain,
      "  line 10: {clash}",
      "  line 11: q > 0",
    ])
    expect run_on(start + " {clash}\n q = 0").exit_code == 0
  })
}

test "a case whose comparisons clash skips the group" with scenarios {
  with_tool(() => {
    text =
      queries + " 1 <= l <= r <= n\ngroup 1 points 40\n l = r\ngroup 2 points 60\ncase long\n l < r"
    expect run_on(text).stdout.contains(
      "without case long, as no input meets all of these:\n"
        + "    line 8: 1 <= q <= 1000\n    line 12: l = r\n    line 15: l < r\ngroup 2"
    )
  })
}

test "a mix of shapes that isn't supported is never called impossible, and never skips a case"
    with scenarios {
  with_tool(() => {
    (heading, place) = each(("", "group 1"), ("case falling", "case falling in group 1"))
    shapes = each("l is distinct reversed", "l is sorted distinct", "l is nearly_sorted 0")
    more = each("", "n > 1000", "r < l")
    ran = run_on(
      queries
        + " 1 <= l <= r <= n\n a is distinct\ngroup 2 points 60\n"
        + "group 1 points 40\n r is sorted\n{heading}\n {shapes}\n {more}"
    )
    expect ran.exit_code == 1 and ran.stdout == ""
    expect ran.stderr.starts_with("testpack: {place}: this mix of shapes is not supported")
    expect ran.stderr.ends_with(":\n  line 14: r is sorted\n  line 16: {shapes}\n")
  })
}

test "each compared pair gets two more tests" with scenarios {
  with_tool(() => {
    weights = "task t\ninput\n line n\n tree t vertices n weights x y z\n"
      + "limits\n 2 <= n <= 1000\n 1 <= x < y < z <= 10^18\n"
    expect run_on(each(queries + " 1 <= l <= r <= n\n", weights) + "group 1 points 100")
      == printed(["group 1 (100 points): 8 tests", "wrote 8 inputs, and left out 0 repeats"])
  })
}

test "the tests of differences are left out if they're repeats" with scenarios {
  with_tool(() => {
    text = "task t\ninput\n line n q\n columns l r length q\n"
      + "limits\n 1 <= n <= 2\n q = 3\n 1 <= l < r <= n\ngroup 1 points 100"
    expect run_on(text)
      == printed(["group 1 (100 points): 1 test", "wrote 1 input, and left out 6 repeats"])
    expect read_file("out/in/t001.in") == "2 3\n1 2\n1 2\n1 2\n"
  })
}

test "the tests of differences join other groups, and the table lists them" with scenarios {
  with_tool(() => {
    text = queries
      + " n = 1000\n q = 1000\n 1 <= l <= r <= n\n"
      + "group 1 points 30\n {each("l = r", "r <= l")}\ngroup 2 points 70"
    expect run_on(text) == printed([
      "group 1 (30 points): 6 tests",
      "group 2 (70 points): 8 tests",
      "wrote 8 inputs, and left out 4 repeats",
    ])

    expect saved_manifest().tests[6..]
        .map(test => "{test.origins[0]} is in {test.groups.join(" ")}")
      == ["group 2: largest, min r-l is in 1 2", "group 2: largest, max r-l is in 2"]
    expect saved_table().last_items(3)
      == ["2 min r-l 0 1-7", "2 max r-l 999 8", "2 all at max n=1000 q=1000 1-8"]
  })
}

test "a shape limits the numbers through a comparison" with scenarios {
  with_tool(() => {
    text = "task t\ninput\n line n q\n sequence a length n\n columns l r length q\n"
      + "limits\n 1 <= n <= 5\n 1 <= q <= 100\n a = 0\n"
      + " l is permutation sorted\n r = l+1\n r <= n\ngroup 1 points 100"
    expect run_on(text)
      == printed(["group 1 (100 points): 3 tests", "wrote 3 inputs, and left out 4 repeats"])
    expect read_file("out/in/t002.in") == "5 4\n0 0 0 0 0\n1 2\n2 3\n3 4\n4 5\n"
  })
}

// What follows this starts at line 12.
const ranges = queries + " 1 <= l <= r <= n\ngroup 1 points 100\n"

test "a sample comes first, and the generated tests follow unchanged" with scenarios {
  with_tool(() => {
    expect run_on(ranges + "sample\n 5 2\n 3 1 4 1 5\n 2 4\n 1 5")
      == printed(["group 1 (100 points): 9 tests", "wrote 9 inputs, and left out 0 repeats"])
    expect read_file("out/in/t001.in") == "5 2\n3 1 4 1 5\n2 4\n1 5\n"

    write_file("plain", ranges)
    expect run_command("plain before").exit_code == 0
    for number in 1..=8 {
      expect read_file("out/in/t00{number + 1}.in") == read_file("before/in/t00{number}.in")
    }
  })
}

const roads = "task t\ninput\n line n m\n graph g vertices n edges m weights w\n"
  + "sample\n 3 2\n 1 2 7\n 3 2 5\n"
  + "limits\n 2 <= n <= 1000\n m <= 2000\n 1 <= w <= 10^9\n g is simple connected\n"
  + "group 1 points 30\n n <= 50\ngroup 2 points 70\n"
  + "sample\n 4 4\n 1 2 1\n 2 3 10\n 3 4 100\n 4 1 1000000000\n"

test "a sample's graph isn't shuffled" with scenarios {
  with_tool(() => {
    expect run_on(roads) == printed([
      "group 1 (30 points): 7 tests",
      "group 2 (70 points): 12 tests",
      "wrote 12 inputs, and left out 1 repeat",
    ])
    expect read_file("out/in/t001.in") == "3 2\n1 2 7\n3 2 5\n"
    expect read_file("out/in/t002.in") == "4 4\n1 2 1\n2 3 10\n3 4 100\n4 1 1000000000\n"
  })
}

test "a sample is scored only in the groups whose limits it meets" with scenarios {
  with_tool(() => {
    expect run_on(roads.replace("n <= 50", each("n <= 3", "w <= 7", "g is path"))).exit_code == 0

    saved = saved_manifest()
    expect saved.groups.map(group => group.tests[..2].join(" "))
      == ["in/t001.in in/t003.in", "in/t001.in in/t002.in"]
    expect saved.tests[1] == manifest.TestEntry {
      file: "in/t002.in",
      numbers: Map.of_pairs([("n", 4), ("m", 4)]),
      groups: ["2"],
      origins: ["sample 2"],
    }
  })
}

test "a sample's file is laid out like the others" with scenarios {
  with_tool(() => {
    text = "task t\ninput\n line n\n sequence a length n\n line k\n"
      + "limits\n 0 <= n <= 1000\n -10^18 <= k <= 10^18\n -10^9 <= a <= 10^9\ngroup 1 points 100\n"
      + "sample   # no items\n 0\n -7\n"
      + "sample\n 3\n\n # the list\n -4    0  12\n 1000000000000000000  # k\n"
    expect run_on(text)
      == printed(["group 1 (100 points): 9 tests", "wrote 9 inputs, and left out 0 repeats"])
    expect read_file("out/in/t001.in") == "0\n\n-7\n"
    expect read_file("out/in/t002.in") == "3\n-4 0 12\n1000000000000000000\n"
  })
}

test "a repeated sample is written once, and the table lists it at its extremes" with scenarios {
  with_tool(() => {
    ran = run_on(counting + "sample\n 4\n 1 2 3 4\n".repeat(2) + "sample\n 2\n 1 2")
    expect ran.stdout.ends_with("wrote 4 inputs, and left out 9 repeats\n")
    expect [1, 2, 3, 4, 5].filter_map(number => read_file("out/in/cnt00{number}.in"))
      == ["4\n1 2 3 4\n", "2\n1 2\n", "1\n1\n", "3\n1 2 3\n"]

    saved = saved_manifest()
    expect saved.tests[0].origins[..3] == ["sample 1", "sample 2", "group 2: largest"]
    expect saved.tests[1].origins[..2] == ["sample 3", "group 1: largest"]
    expect saved_table().filter(row => row.contains("max n")) == ["1 max n 2 2", "2 max n 4 1"]
  })
}

test "a wrong sample names the line at fault, and nothing is written" with scenarios {
  with_tool(() => {
    expect run_on(ranges + "sample\n 5 2\n 3 1 4 1\n 2 4\n 1 5")
      == refused(["line 14: expected 5 numbers for `a`, and not 4"])
    expect run_on(ranges + "sample\n 2 1\n 3 10^9\n 1 2")
      == refused(["line 14: `10^9` isn't a plain decimal integer of 64 bits"])
    expect run_on(ranges + "sample\n 5 2\n 3 1 4 1 5\n 2 4\n 1 5\n 3 3")
      == refused(["line 17: the sample has a line too many"])
    expect run_on(ranges + "sample\n 2 1\n 8 9\n 1 2\nsample\n 5 2\n 3 1 4 1 5\n 2 4\ncase random")
      == refused(["line 16: the sample is missing a line for `l r`"])
    expect run_on(ranges + "sample\n 2 1\n 8 9\n 2 1") == refused([
      "line 12: sample 1 fits no group:",
      "in group 1, it breaks line 10: 1 <= l <= r <= n",
    ])

    text = "task t\ninput\n line n m\n graph g vertices n edges m\n"
      + "limits\n 1 <= n <= 1000\n 0 <= m <= 1000\ngroup 1 points 100\nsample\n 3 2\n 1 2\n 0 2"
    expect run_on(text) == refused(["line 12: `g` has no vertex 0, only 1 to 3"])
    expect read_file("out/manifest.json") is none and read_file("out/in/t001.in") is none
  })
}

test "a sample may have a billion vertices" with scenarios {
  with_tool(() => {
    text = "task t\ninput\n line n m\n graph g vertices n edges m\n"
      + "limits\n 2 <= n <= 10^9\n 1 <= m <= 1000\n g is simple dag\n"
      + "group 1 points 30\n g is path\ngroup 2 points 70\n"
      + "sample\n 1000000000 2\n 1000000000 7\n 7 1"
    expect run_on(text) == printed([
      "group 1 (30 points): 2 tests",
      "group 2 (70 points): 6 tests",
      "wrote 6 inputs, and left out 1 repeat",
    ])
  })
}

const sparse_roads = "task t\ninput\n line n m\n graph g vertices n edges m weights w\n"
  + "limits\n m <= 5000\n 1 <= w <= 10^9\n g is simple connected\n"

test "the sparsest graph gets random weights, though it has the smallest input's numbers"
    with scenarios {
  with_tool(() => {
    expect run_on(sparse_roads + " n = 1000\ngroup 1 points 100")
      == printed(["group 1 (100 points): 5 tests", "wrote 5 inputs, and left out 0 repeats"])

    expect saved_manifest().tests[4].origins == ["group 1: largest, least m"]

    lines = (read_file("out/in/t005.in") else "").lines()
    expect lines[0] == "1000 999"
    expect Set.of(lines[1..].filter_map(line => line.words().last())).size > 990
  })
}

test "the smallest input still stands for a least test of up to 10 items" with scenarios {
  with_tool(() => {
    groups = " 11 <= n <= 12\ngroup 1 points 40\n n = 11\ngroup 2 points 60\n n = 12"
    expect run_on(sparse_roads + groups) == printed([
      "group 1 (40 points): 4 tests",
      "group 2 (60 points): 5 tests",
      "wrote 9 inputs, and left out 0 repeats",
    ])
  })
}

test "a sample that's pasted at the margin is told to be indented" with scenarios {
  with_tool(() => {
    start = "task t\ninput\n  line n\n  sequence a length n\n"
      + "limits\n  1 <= n <= 5\n  1 <= a <= 9\ngroup 1 points 100\nsample\n"
    (lines, line) = each(("3\n1 2 3\n", 10), ("  3\n1 2 3\n", 11))
    expect run_on(start + lines) == refused(["line {line}: a sample's lines must be indented"])
  })
}

test "a number that's written another way gets its limit quoted, and an example" with scenarios {
  with_tool(() => {
    limit = "1 <= n <= {each("200 000", "1e5", "200,000")}"
    text = "task t\ninput\n  line n\n  sequence a length n\n"
      + "limits\n  {limit}  # from the statement\n  1 <= a <= 9\ngroup 1 points 100\n"
    expect run_on(text) == refused([
      "line 6: expected <=, <, =, > or >= in `{limit}`. "
        + "Numbers are written like `200000` or `2*10^5`",
    ])
  })
}
