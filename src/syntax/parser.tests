const every_part = """
  task drz  # Drzewo
  seed 7
  input
    line n q
    sequence a length n
    tree t vertices n weights w c
    graph g vertices n edges q
    columns x y length q

  limits
    1 <= n <= 10^5  # as in the statement
  group 1 points 40
    t is path
  group duże points 60
  case długa-ścieżka count 3 groups 1 duże
    a is nearly_sorted 2
  """

fn mistake(text: Str) -> Text {
  _ = parse(text) catch e { return e.message }
  "accepted"
}

test "every part of a description is read" {
  description = parse(every_part)
  expect description.task == "drz" and description.seed == 7
  expect description.layout.parts
    == [:line([0, 1]), :sequence(0), :edges(0, [1, 2]), :edges(1, []), :columns([3, 4])]
  expect description.layout.sequences.map(slot => slot.length.value([10, 4])) == [10, 9, 9, 4, 4]
  expect description.limits.map(limit => "{limit.line}: {limit.text}")
    == ["6: tree t vertices n weights w c", "11: 1 <= n <= 10^5"]
  expect description.groups.map(group => "{group.name} {group.points} {group.limits.size}")
    == ["1 40 1", "duże 60 0"]

  case = description.cases[0]
  expect case.name == "długa-ścieżka" and case.count == 3 and case.groups == ["1", "duże"]
  expect case.limits[0].rules == [:sequence_is(0, :nearly_sorted(2))]
}

test "a file from Windows reads the same" {
  expect parse("\u{feff}" + every_part.replace("\n", "\r\n")) == parse(every_part)
}

test "a mistake names its line" {
  expect mistake("task a\ntask b") == "line 2: `task` is given twice"
  expect mistake("task a/../b") == "line 1: unexpected `/../b`"
  expect mistake("input\n line n\n tree t vertices n weights t") == "line 3: `t` is declared twice"
  expect mistake("input\n sequence a length n") == "line 2: `n` isn't declared as a number above"
  expect mistake("group 1") == "line 1: expected `points`"
  expect mistake("group 1 points -5") == "line 1: expected a number from 0 to 2^56"
  expect mistake("group 1 points 5\ngroup 1 points 5") == "line 2: group 1 is given twice"
  expect mistake("case a\ncase a") == "line 2: case a is given twice"
  expect mistake("case a groups 9") == "line 1: there is no group 9 above"
  expect mistake(" n <= 5").starts_with("line 1: an indented line")
  expect mistake("limits\nn <= 5").ends_with("Other lines are indented")
}

test "of several mistakes, the first is reported" {
  later = each("stray", "group", "task b", "limits\n m <= 5", "sample")
  expect mistake("stray\n{later}").starts_with("line 1: expected task,")
  expect mistake("task a b\n indented\n{later}") == "line 1: unexpected `b`"
  expect mistake("task a\n indented\n{later}").starts_with("line 2: an indented line")
  expect mistake("input\n line n n\n{later}") == "line 2: `n` is declared twice"
  expect mistake("task a\nstray\n indented\n{later}").starts_with("line 2: expected task,")
}

test "a description needs a task, an input and a group" {
  expect mistake("") == "the description has no task"
  expect mistake("task a") == "the description has no input"
  expect mistake("task a\ninput\n line n") == "the description has no group"
}

test "a damaged description is read or refused, without a panic" (position: u16, byte: u8) {
  var bytes = copy every_part.bytes
  bytes[Int(position) % bytes.size] = byte
  _ = mistake(bytes.utf8_lossy())
}

test "a declared number isn't called undeclared where a constant is needed" {
  expect mistake("input\n line n k\n sequence a length n\nlimits\n a is nearly_sorted k")
    == "line 5: expected a constant, and not `k`"
}

test "wherever a constant is needed, any name is refused for not being one" {
  place = each("seed", "group 1 points", "case c count", "limits\n a is nearly_sorted")
  name = each("n", "a", "unknown")
  amount = each("{name}", "{name} - 1", "1 + {name}", "-{name}", "2*{name}", "2^{name}")
  expect mistake("input\n line n\n sequence a length n\n{place} {amount}").cut(':').1
    == " expected a constant, and not `{name}`"
}

test "a column may be called length" {
  expect mistake("task t\ninput\n line m\n columns from to length length m\ngroup 1 points 1")
    == "accepted"
}

test "a word of the syntax can name any part, and changes nothing else" {
  word = each(
    "task seed input limits group case sample line sequence columns graph tree".words().list()
      + "length vertices edges weights is sorted path".words().list()
  )
  template = """
    task t
    input
      line A B
      sequence C length A
      columns D E F length B
      graph G vertices A edges B weights H I
      tree J vertices B weights K
    group 1 points 1
      A <= B
      E <= B
      1 <= H <= A
      F is sorted
      G is path
    """
  plain = parse(template)
  renamed = parse(template.replace(each("A B C D E F G H I J K".words().list()), word))
  expect renamed.layout.parts == plain.layout.parts
  expect renamed.layout.sizes().map(size => size.1) == plain.layout.sizes().map(size => size.1)
  expect renamed.groups[0].limits.map(limit => limit.rules)
    == plain.groups[0].limits.map(limit => limit.rules)
}
