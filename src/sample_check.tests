import ./plan { refusal, two_groups }

test "a sample has to fit some group, but needn't fit them all, or any case" {
  sample = each("4 3\n 1 2\n 3 2\n 3 4", "4 4\n 1 2\n 3 2\n 3 4\n 4 1")
  expect refusal(two_groups + "sample\n {sample}\ncase big\n n > 9") == "accepted"
}

test "a sample that breaks one of the task's limits is refused" {
  (sample, limit) = each(
    ("2 1\n 1 2", "line 6: 4 <= n <= 50"),
    ("51 0", "line 6: 4 <= n <= 50"),
    ("4 2\n 1 2\n 3 4", "line 7: g is simple connected"),
    ("4 4\n 1 2\n 2 3\n 3 4\n 2 1", "line 7: g is simple connected"),
    ("4 4\n 1 2\n 2 3\n 3 4\n 4 4", "line 7: g is simple connected"),
  )
  expect refusal(two_groups + "sample\n 4 3\n 1 2\n 2 3\n 3 4\nsample\n {sample}")
    == "line 17: sample 2 fits no group:\n"
      + "in group 1, it breaks {limit}\nin group 2, it breaks {limit}"
}

test "a sample's tree has to be one" {
  text = "task t\ninput\n line n\n tree t vertices n\nsample\n 3\n 1 2\n 2 1\n"
    + "group 1 points 1\n n <= 9"
  expect refusal(text)
    == "line 5: sample 1 fits no group:\nin group 1, it breaks line 4: tree t vertices n"
}

test "a sample that falls between the groups is refused" {
  text = "task t\ninput\n line n\nsample\n 5\n"
    + "group a points 1\n 1 <= n < 5\ngroup b points 1\n 5 < n <= 9"
  expect refusal(text) == """
    line 4: sample 1 fits no group:
    in group a, it breaks line 7: 1 <= n < 5
    in group b, it breaks line 9: 5 < n <= 9
    """
}

test "a sample that's too large is blamed for a number, and not for its graph's shapes" {
  text = "task t\ninput\n line n m\n graph g vertices n edges m\nsample\n 1000000000 1\n 1 2\n"
    + "group 1 points 1\n g is dag connected\n m <= 100"
  expect refusal(text) == "line 5: sample 1 fits no group:\nin group 1, `n` can be at most 101"
  expect refusal(text + "\n n <= 50").ends_with("it breaks line 11: n <= 50")
}
