// What the command does with the samples that a coach types.
import server/scenarios { read_file, run_command, write_file }
import /src/main {
  counting, printed, queries, refused, run_on, saved_manifest, saved_table, up_to_three, with_tool,
}
import /src/manifest

// What follows this starts at line 12.
const ranges = queries + " 1 <= l <= r <= n\ngroup 1 points 100\n"

const roads = "task t\ninput\n line n m\n graph g vertices n edges m weights w\n"
  + "sample\n 3 2\n 1 2 7\n 3 2 5\n"
  + "limits\n 2 <= n <= 1000\n m <= 2000\n 1 <= w <= 10^9\n g is simple connected\n"
  + "group 1 points 30\n n <= 50\ngroup 2 points 70\n"
  + "sample\n 4 4\n 1 2 1\n 2 3 10\n 3 4 100\n 4 1 1000000000\n"

test "a sample comes first, and the generated tests follow unchanged" with scenarios {
  with_tool(() => {
    expect run_on(ranges + "sample\n 5 2\n 3 1 4 1 5\n 2 4\n 1 5")
      == printed(["group 1 (100 points): 9 tests", "wrote 9 inputs, and left out 0 repeats"])
    expect read_file("out/in/t001.in") == "5 2\n3 1 4 1 5\n2 4\n1 5\n"

    write_file("plain", ranges)
    expect run_command("plain before").exit_code == 0
    for number in 1..=8 {
      expect read_file("out/in/t00{number + 1}.in") == read_file("before/in/t00{number}.in")
    }
  })
}

test "a sample's graph isn't shuffled" with scenarios {
  with_tool(() => {
    expect run_on(roads) == printed([
      "group 1 (30 points): 7 tests",
      "group 2 (70 points): 12 tests",
      "wrote 12 inputs, and left out 1 repeat",
    ])
    expect read_file("out/in/t001.in") == "3 2\n1 2 7\n3 2 5\n"
    expect read_file("out/in/t002.in") == "4 4\n1 2 1\n2 3 10\n3 4 100\n4 1 1000000000\n"
  })
}

test "a sample's file is laid out like the others" with scenarios {
  with_tool(() => {
    text = "task t\ninput\n line n\n sequence a length n\n line k\n"
      + "limits\n 0 <= n <= 1000\n -10^18 <= k <= 10^18\n -10^9 <= a <= 10^9\ngroup 1 points 100\n"
      + "sample   # no items\n 0\n -7\n"
      + "sample\n 3\n\n # the list\n -4    0  12\n 1000000000000000000  # k\n"
    expect run_on(text)
      == printed(["group 1 (100 points): 9 tests", "wrote 9 inputs, and left out 0 repeats"])
    expect read_file("out/in/t001.in") == "0\n\n-7\n"
    expect read_file("out/in/t002.in") == "3\n-4 0 12\n1000000000000000000\n"
  })
}

test "a sample is scored only in the groups whose limits it meets" with scenarios {
  with_tool(() => {
    expect run_on(roads.replace("n <= 50", each("n <= 3", "w <= 7", "g is path"))).exit_code == 0

    saved = saved_manifest()
    expect saved.groups.map(group => group.tests[..2].join(" "))
      == ["in/t001.in in/t003.in", "in/t001.in in/t002.in"]
    expect saved.tests[1] == manifest.TestEntry {
      file: "in/t002.in",
      numbers: Map.of_pairs([("n", 4), ("m", 4)]),
      groups: ["2"],
      origins: ["sample 2"],
    }
  })
}

test "a repeated sample is written once, and the table lists it at its extremes" with scenarios {
  with_tool(() => {
    ran = run_on(counting + "sample\n 4\n 1 2 3 4\n".repeat(2) + "sample\n 2\n 1 2")
    expect ran.stdout.ends_with("wrote 4 inputs, and left out 9 repeats\n")
    expect [1, 2, 3, 4, 5].filter_map(number => read_file("out/in/cnt00{number}.in"))
      == ["4\n1 2 3 4\n", "2\n1 2\n", "1\n1\n", "3\n1 2 3\n"]

    saved = saved_manifest()
    expect saved.tests[0].origins[..3] == ["sample 1", "sample 2", "group 2: largest"]
    expect saved.tests[1].origins[..2] == ["sample 3", "group 1: largest"]
    expect saved_table().filter(row => row.contains("max n")) == ["1 max n 2 2", "2 max n 4 1"]
  })
}

test "repeated samples count among the repeats" with scenarios {
  with_tool(() => {
    samples = "sample\n 3\n 1 2 3\n".repeat(2) + "sample\n 1\n 1"
    expect run_on(up_to_three.replace("n <= 3", "n <= 4") + samples) == printed([
      "group 1 (40 points): 2 tests",
      "group 2 (60 points): 4 tests",
      "wrote 4 inputs, and left out 7 repeats",
    ])
  })
}

test "a sample may have a billion vertices" with scenarios {
  with_tool(() => {
    text = "task t\ninput\n line n m\n graph g vertices n edges m\n"
      + "limits\n 2 <= n <= 10^9\n 1 <= m <= 1000\n g is simple dag\n"
      + "group 1 points 30\n g is path\ngroup 2 points 70\n"
      + "sample\n 1000000000 2\n 1000000000 7\n 7 1"
    expect run_on(text) == printed([
      "group 1 (30 points): 2 tests",
      "group 2 (70 points): 6 tests",
      "wrote 6 inputs, and left out 1 repeat",
    ])
  })
}

test "a wrong sample names the line at fault, and nothing is written" with scenarios {
  with_tool(() => {
    expect run_on(ranges + "sample\n 5 2\n 3 1 4 1\n 2 4\n 1 5")
      == refused(["line 14: expected 5 numbers for `a`, and not 4"])
    expect run_on(ranges + "sample\n 2 1\n 3 10^9\n 1 2")
      == refused(["line 14: `10^9` isn't a plain decimal integer of 64 bits"])
    expect run_on(ranges + "sample\n 5 2\n 3 1 4 1 5\n 2 4\n 1 5\n 3 3")
      == refused(["line 17: the sample has a line too many"])
    expect run_on(ranges + "sample\n 2 1\n 8 9\n 1 2\nsample\n 5 2\n 3 1 4 1 5\n 2 4\ncase random")
      == refused(["line 16: the sample is missing a line for `l r`"])
    expect run_on(ranges + "sample\n 2 1\n 8 9\n 2 1") == refused([
      "line 12: sample 1 fits no group:",
      "in group 1, it breaks line 10: 1 <= l <= r <= n",
    ])

    text = "task t\ninput\n line n m\n graph g vertices n edges m\n"
      + "limits\n 1 <= n <= 1000\n 0 <= m <= 1000\ngroup 1 points 100\nsample\n 3 2\n 1 2\n 0 2"
    expect run_on(text) == refused(["line 12: `g` has no vertex 0, only 1 to 3"])
    expect read_file("out/manifest.json") is none and read_file("out/in/t001.in") is none
  })
}

test "a sample with too many vertices is told how many it may have" with scenarios {
  with_tool(() => {
    text = "task t\ninput\n line n m\n graph g vertices n edges m\n"
      + "limits\n m <= 20\n g is connected\ngroup 1 points 100\nsample\n 50 1\n 1 2"
    expect run_on(text)
      == refused(["line 9: sample 1 fits no group:", "in group 1, `n` can be at most 21"])
  })
}

test "a line at the margin after a whole sample is taken for a wrong heading" with scenarios {
  with_tool(() => {
    expect run_on(up_to_three + "sample\n 2\n 1 2\n3") == refused([
      "line 14: expected task, seed, input, limits, group, case or sample. Other lines are indented",
    ])
  })
}

test "a sample that's pasted at the margin is told to be indented" with scenarios {
  with_tool(() => {
    start = "task t\ninput\n  line n\n  sequence a length n\n"
      + "limits\n  1 <= n <= 5\n  1 <= a <= 9\ngroup 1 points 100\nsample\n"
    (lines, line) = each(("3\n1 2 3\n", 10), ("  3\n1 2 3\n", 11))
    expect run_on(start + lines) == refused(["line {line}: a sample's lines must be indented"])
  })
}
