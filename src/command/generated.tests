// Which tests the command generates at a group's extremes.
import server/scenarios { read_file, run_command, write_file }
import /src/main { printed, queries, run_on, saved_manifest, saved_table, with_tool }

const sparse_roads = "task t\ninput\n line n m\n graph g vertices n edges m weights w\n"
  + "limits\n m <= 5000\n 1 <= w <= 10^9\n g is simple connected\n"

test "a tree with a parameter gets its smallest, largest, least and full-size tests"
    with scenarios {
  with_tool(() => {
    text = "task t\ninput\n line n k\n tree t vertices n\n"
      + "limits\n 1 <= k <= n <= 1000\ngroup 1 points 100"
    write_file("given", text)
    expect run_command("given out --seed 7")
      == printed(["group 1 (100 points): 4 tests", "wrote 4 inputs, and left out 0 repeats"])
  })
}

test "the sparsest graph gets random weights, though it has the smallest input's numbers"
    with scenarios {
  with_tool(() => {
    expect run_on(sparse_roads + " n = 1000\ngroup 1 points 100")
      == printed(["group 1 (100 points): 5 tests", "wrote 5 inputs, and left out 0 repeats"])

    expect saved_manifest().tests[4].origins == ["group 1: largest, least m"]

    lines = (read_file("out/in/t005.in") else "").lines()
    expect lines[0] == "1000 999"
    expect Set.of(lines[1..].filter_map(line => line.words().last())).size > 990
  })
}

test "the smallest input still stands for a least test of up to 10 items" with scenarios {
  with_tool(() => {
    groups = " 11 <= n <= 12\ngroup 1 points 40\n n = 11\ngroup 2 points 60\n n = 12"
    expect run_on(sparse_roads + groups) == printed([
      "group 1 (40 points): 4 tests",
      "group 2 (60 points): 5 tests",
      "wrote 9 inputs, and left out 0 repeats",
    ])
  })
}

test "each compared pair gets two more tests" with scenarios {
  with_tool(() => {
    weights = "task t\ninput\n line n\n tree t vertices n weights x y z\n"
      + "limits\n 2 <= n <= 1000\n 1 <= x < y < z <= 10^18\n"
    expect run_on(each(queries + " 1 <= l <= r <= n\n", weights) + "group 1 points 100")
      == printed(["group 1 (100 points): 8 tests", "wrote 8 inputs, and left out 0 repeats"])
  })
}

test "the tests of differences are left out if they're repeats" with scenarios {
  with_tool(() => {
    text = "task t\ninput\n line n q\n columns l r length q\n"
      + "limits\n 1 <= n <= 2\n q = 3\n 1 <= l < r <= n\ngroup 1 points 100"
    expect run_on(text)
      == printed(["group 1 (100 points): 1 test", "wrote 1 input, and left out 6 repeats"])
    expect read_file("out/in/t001.in") == "2 3\n1 2\n1 2\n1 2\n"
  })
}

test "the tests of differences join other groups, and the table lists them" with scenarios {
  with_tool(() => {
    text = queries
      + " n = 1000\n q = 1000\n 1 <= l <= r <= n\n"
      + "group 1 points 30\n {each("l = r", "r <= l")}\ngroup 2 points 70"
    expect run_on(text) == printed([
      "group 1 (30 points): 6 tests",
      "group 2 (70 points): 8 tests",
      "wrote 8 inputs, and left out 4 repeats",
    ])

    expect saved_manifest().tests[6..]
        .map(test => "{test.origins[0]} is in {test.groups.join(" ")}")
      == ["group 2: largest, min r-l is in 1 2", "group 2: largest, max r-l is in 2"]
    expect saved_table().last_items(3)
      == ["2 min r-l 0 1-7", "2 max r-l 999 8", "2 all at max n=1000 q=1000 1-8"]
  })
}

test "a shape limits the numbers through a comparison" with scenarios {
  with_tool(() => {
    text = "task t\ninput\n line n q\n sequence a length n\n columns l r length q\n"
      + "limits\n 1 <= n <= 5\n 1 <= q <= 100\n a = 0\n"
      + " l is permutation sorted\n r = l+1\n r <= n\ngroup 1 points 100"
    expect run_on(text)
      == printed(["group 1 (100 points): 3 tests", "wrote 3 inputs, and left out 4 repeats"])
    expect read_file("out/in/t002.in") == "5 4\n0 0 0 0 0\n1 2\n2 3\n3 4\n4 5\n"
  })
}
