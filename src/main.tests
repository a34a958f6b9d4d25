// Runs the real main on a simulated machine. The tests here are of a pack as a whole, and those in
// command/ share these descriptions and helpers.
import io
import json
import server/scenarios { CommandResult, read_file, run_command, write_file }
import ./manifest { Manifest }

// Every input here is forced, whatever the seed.
pub const counting = """
  task cnt
  input
    line n
    sequence a length n
  limits
    1 <= n <= 4
    a is sorted permutation
  group 1 points 30
    n <= 2
  group 2 points 70
  case three
    n = 3

  """

// Only three inputs meet this. What follows it starts at line 11.
pub const up_to_three = "task t\ninput\n line n\n sequence a length n\n"
  + "limits\n 1 <= n <= 3\n a is sorted permutation\n"
  + "group 1 points 40\n n <= 2\ngroup 2 points 60\n"

pub const trees =
  "task drz\nseed 5\ninput\n line n\n tree t vertices n\ngroup 1 points 100\n n = 30\n"

// What follows this starts at line 10.
pub const queries = "task t\ninput\n line n q\n sequence a length n\n columns l r length q\n"
  + "limits\n 1 <= n <= 1000\n 1 <= q <= 1000\n 1 <= a <= 10^9\n"

pub fn with_tool(scene: fn()) {
  scenarios.run(main, autostart: false, files: [("counting", counting), ("trees", trees)], scene)
}

// Runs the tool once, on a description with this text. A run that's refused may add no file.
pub fn run_on(text: Str) -> CommandResult {
  write_file("given", text)
  before = io.list_names(".")
  ran = run_command("given out")
  expect ran.exit_code == 0 or io.list_names(".") == before
  ran
}

pub fn printed(lines: [Str]) -> CommandResult { CommandResult { stdout: lines.join("\n") + "\n" } }

pub fn refused(lines: [Str], exit_code: Int = 1) -> CommandResult {
  CommandResult { exit_code, stderr: "testpack: " + lines.join("\n") + "\n" }
}

pub fn saved_manifest() -> Manifest {
  json.decode<Manifest>(read_file("out/manifest.json") else "")
}

// Returns the table's rows, with one space between their cells.
pub fn saved_table() -> List<Text> {
  (read_file("out/extremes.txt") else "").lines().map(line => line.words().list().join(" "))
}

test "a whole pack is written" with scenarios {
  with_tool(() => {
    expect run_on(counting) == printed([
      "group 1 (30 points): 2 tests",
      "  without case three, as no input meets all of these:",
      "    line 9: n <= 2",
      "    line 12: n = 3",
      "group 2 (70 points): 4 tests",
      "wrote 4 inputs, and left out 6 repeats",
    ])

    expect [1, 2, 3, 4, 5].filter_map(number => read_file("out/in/cnt00{number}.in"))
      == ["1\n1\n", "2\n1 2\n", "3\n1 2 3\n", "4\n1 2 3 4\n"]

    saved = saved_manifest()
    expect saved.groups.map(group => (group.points, group.tests.size)) == [(30, 2), (70, 4)]
    expect saved.groups[0].tests == ["in/cnt001.in", "in/cnt002.in"]
    expect saved.tests[0] == manifest.TestEntry {
      file: "in/cnt001.in",
      numbers: Map.of_pairs([("n", 1)]),
      groups: ["1", "2"],
      origins: ["group 1: smallest", "group 2: smallest"],
    }
  })
}

test "a case that's at a group's largest numbers only adds repeats" with scenarios {
  with_tool(() => {
    expect run_on(up_to_three + "case three\n n = 3") == printed([
      "group 1 (40 points): 2 tests",
      "  without case three, as no input meets all of these:",
      "    line 9: n <= 2",
      "    line 12: n = 3",
      "group 2 (60 points): 3 tests",
      "wrote 3 inputs, and left out 7 repeats",
    ])
  })
}

test "the table names the tests that reach each extreme" with scenarios {
  with_tool(() => {
    expect run_on(counting).exit_code == 0
    expect read_file("out/extremes.txt") == """
      group  extreme        value  tests
      1      min n          1      1
      1      max n          2      2
      1      min a          1      1-2
      1      max a          2      2
      2      min n          1      1
      2      max n          4      4
      2      min a          1      1-4
      2      max a          4      4
      2      largest three  n=3    3

      """
  })
}

test "--seed overrides the description's" with scenarios {
  with_tool(() => {
    for arguments in ["a", "b --seed 5", "c --seed 6"] {
      expect run_command("trees {arguments}").exit_code == 0
    }

    expect read_file("a/in/drz001.in") == read_file("b/in/drz001.in")
    expect read_file("a/in/drz001.in") != read_file("c/in/drz001.in")
  })
}
