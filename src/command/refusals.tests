// Which descriptions the command refuses, and what it says. Wrong samples are in samples.tests.
import server/scenarios { read_file, run_command }
import /src/main { printed, queries, refused, run_on, trees, up_to_three, with_tool }

// What follows this starts at line 9, in group 1.
const weighted = "task t\ninput\n line n\n tree t vertices n weights w\n"
  + "limits\n 1 <= n <= 1000\n 5 <= w <= 100\ngroup 1 points 40\n"

const no_item_in = "no input meets all of these and has an item in"

test "a refused description writes nothing" with scenarios {
  with_tool(() => {
    // The layout gives t only n - 1 edges, so this line is a conflict by itself.
    expect run_on(trees + " t is cycle")
      == refused(["group 1: no input meets all of these:", "  line 8: t is cycle"])
    expect run_on(trees + "group") == refused(["line 8: expected a name"])
    expect run_command("x out") == refused(["\"x\": no such file or folder"], exit_code: 2)
    expect read_file("out/manifest.json") is none and read_file("out/in/drz001.in") is none
  })
}

test "a number that's written another way gets its limit quoted, and an example" with scenarios {
  with_tool(() => {
    limit = "1 <= n <= {each("200 000", "1e5", "200,000")}"
    text = "task t\ninput\n  line n\n  sequence a length n\n"
      + "limits\n  {limit}  # from the statement\n  1 <= a <= 9\ngroup 1 points 100\n"
    expect run_on(text) == refused([
      "line 6: expected <=, <, =, > or >= in `{limit}`. "
        + "Numbers are written like `200000` or `2*10^5`",
    ])
  })
}

test "comparing sequences of different lengths is a mistake" with scenarios {
  with_tool(() => {
    expect run_on(queries + " 1 <= l <= r <= n\n a <= r\ngroup 1 points 100")
      == refused(["line 11: `a` and `r` can't be compared, as their declared lengths differ"])
  })
}

test "a sequence without a lower limit is refused" with scenarios {
  with_tool(() => {
    text = "task t\ninput\n line n\n sequence a length n\n"
      + "limits\n 1 <= n <= 10\n a <= 100\ngroup 1 points 100"
    expect run_on(text)
      == refused(["group 1: `a` needs a lower and an upper limit, within 64 bits"])
  })
}

test "a case that fits no group is refused" with scenarios {
  with_tool(() => {
    clash = "no input meets all of these:\n  line 6: 1 <= n <= 3\n  line 12: n = 4"
    expect run_on(up_to_three + "case four\n n = 4")
      == refused(["case four fits no group:", "in group 1, {clash}", "in group 2, {clash}"])
  })
}

test "a group whose item limits clash is refused, unless it's meant to have no items"
    with scenarios {
  with_tool(() => {
    expect run_on(weighted + " w <= 3\ngroup 2 points 60")
      == refused(["group 1: {no_item_in} `w`:", "  line 7: 5 <= w <= 100", "  line 9: w <= 3"])
    expect run_on(weighted + " w <= 3\n n = 1\ngroup 2 points 60") == printed([
      "group 1 (40 points): 1 test",
      "group 2 (60 points): 4 tests",
      "wrote 4 inputs, and left out 4 repeats",
    ])
  })
}

test "a case whose item limits clash skips the group, or is refused" with scenarios {
  with_tool(() => {
    start = weighted + " w <= 10\ngroup 2 points 60\n"
    reason = "{no_item_in} `w`:\n  line 9: w <= 10\n  line 12: w >= 50"
    expect run_on(start + "case heavy groups 1\n w >= 50")
      == refused(["case heavy in group 1: {reason}"])

    nowhere = run_on(start + "case heavy\n w >= 500")
    expect nowhere.exit_code == 1 and nowhere.stderr.contains("case heavy fits no group")

    skipped = run_on(start + "case heavy\n w >= 50")
    expect skipped.exit_code == 0
    expect skipped.stdout.contains("without case heavy, as {reason.replace("\n", "\n  ")}\ngroup 2")
  })
}

test "the refusal names a column whose own limits clash" with scenarios {
  with_tool(() => {
    start = "task t\ninput\n line q\n columns x y length q\n"
      + "limits\n 0 <= q <= 100\n 1 <= x <= 10^9\n 1 <= y <= 10^9\ngroup 1 points 100\n"
    expect run_on(start + " x <= 0\n y <= 0")
      == refused(["group 1: {no_item_in} `x`:", "  line 7: 1 <= x <= 10^9", "  line 10: x <= 0"])
    expect run_on(start + " y <= 0")
      == refused(["group 1: {no_item_in} `y`:", "  line 8: 1 <= y <= 10^9", "  line 10: y <= 0"])
  })
}

test "one sequence's item limits may not leave another empty" with scenarios {
  with_tool(() => {
    text = "task t\ninput\n line n\n sequence a length n\n sequence b length n - 3\n"
      + "group 1 points 100\n n <= 9\n b = 1\n 1 <= a <= 3\n a is distinct"
    expect run_on(text) == refused([
      "group 1: {no_item_in} `b`:",
      "  line 9: 1 <= a <= 3",
      "  line 10: a is distinct",
    ])
  })
}

test "item limits that only some numbers can meet are accepted" with scenarios {
  with_tool(() => {
    text = "task t\ninput\n line n k\n sequence a length n\n"
      + "limits\n 0 <= n <= 1\n k = n\n 1 <= a <= k\ngroup 1 points 100"
    expect run_on(text)
      == printed(["group 1 (100 points): 2 tests", "wrote 2 inputs, and left out 3 repeats"])
  })
}

test "comparisons that leave no row are refused, unless there are meant to be none" with scenarios {
  with_tool(() => {
    start = "task t\ninput\n line n q\n columns l r length q\n"
      + "limits\n 1 <= n <= 1000\n 0 <= q <= 1000\n 1 <= l <= r <= n\ngroup 1 points 40\n"
    chain = "  line 8: 1 <= l <= r <= n"
    expect run_on(start + " n <= 5\n l+5 <= r\ngroup 2 points 60")
      == refused(["group 1: {no_item_in} `l`:", chain, "  line 10: n <= 5", "  line 11: l+5 <= r"])

    clash = each("r < l", "l + 2^63-1 < r - 2^63")
    expect run_on(start + " {clash}")
      == refused(["group 1: {no_item_in} `l`:", chain, "  line 10: {clash}"])
    expect run_on(start + " {clash}\n q > 0") == refused([
      "group 1: no input meets all of these:",
      chain,
      "  line 10: {clash}",
      "  line 11: q > 0",
    ])
    expect run_on(start + " {clash}\n q = 0").exit_code == 0
  })
}

test "a case whose comparisons clash skips the group" with scenarios {
  with_tool(() => {
    text =
      queries + " 1 <= l <= r <= n\ngroup 1 points 40\n l = r\ngroup 2 points 60\ncase long\n l < r"
    expect run_on(text).stdout.contains(
      "without case long, as no input meets all of these:\n"
        + "    line 8: 1 <= q <= 1000\n    line 12: l = r\n    line 15: l < r\ngroup 2"
    )
  })
}

test "a mix of shapes that isn't supported is never called impossible, and never skips a case"
    with scenarios {
  with_tool(() => {
    (heading, place) = each(("", "group 1"), ("case falling", "case falling in group 1"))
    shapes = each("l is distinct reversed", "l is sorted distinct", "l is nearly_sorted 0")
    more = each("", "n > 1000", "r < l")
    ran = run_on(
      queries
        + " 1 <= l <= r <= n\n a is distinct\ngroup 2 points 60\n"
        + "group 1 points 40\n r is sorted\n{heading}\n {shapes}\n {more}"
    )
    expect ran.exit_code == 1 and ran.stdout == ""
    expect ran.stderr.starts_with("testpack: {place}: this mix of shapes is not supported")
    expect ran.stderr.ends_with(":\n  line 14: r is sorted\n  line 16: {shapes}\n")
  })
}
