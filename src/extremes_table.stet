// The table of which tests exercise each extreme of each group.
import unicode
import ./extremes { Target }
import ./pack { File, Pack }

const file_name = "extremes.txt"

pub fn file(pack: Pack) -> File {
  heading: List<List<Text>> = [["group", "extreme", "value", "tests"]]
  File { name: file_name, text: unicode.format_table(heading + rows_of(pack), []) }
}

fn rows_of(pack: Pack) -> List<List<Text>> {
  // Each extreme has one row, with its own group and its own tests.
  claim result.size == pack.extremes.size
  claim every at, extreme in pack.extremes {
    result[at] is [group, name, _, tests]
      and pack.description.groups.get(extreme.group)?.name == group
      and name == extreme.name
      and tests == as_ranges(tests_reaching(pack, at))
  }

  var rows = List<List<Text>>()
  for at, extreme in pack.extremes {
    rows.push([
      pack.description.groups[extreme.group].name,
      extreme.name,
      value_text(extreme.target, pack.description.layout.numbers),
      as_ranges(tests_reaching(pack, at)),
    ])
  }

  rows
}

// Returns the numbers of the tests to list in one row.
fn tests_reaching(pack: Pack, row: Size) -> List<Int> {
  proved require row < pack.extremes.size

  // A test is listed exactly if it's in the row's group and its input reaches the extreme.
  spec extreme = pack.extremes[row]
  claim every test in pack.tests.values() {
    if extreme.target.is_reached_by(test.input) returns is_reached {
      result.has(test.number) == (test.groups.has(extreme.group) and is_reached)
    }
  }

  claim every number in result { 1 <= number <= pack.tests.size }

  var numbers = List<Int>()
  for _, test in pack.tests {
    if test.extremes.has(row) { numbers.push(test.number) }
  }

  prove every test in pack.tests.values() { numbers.has(test.number) == test.extremes.has(row) }
  numbers
}

fn value_text(target: Target, names: [Text]) -> Text {
  match target {
    :number(_, value) | :item(_, value) => "{value}"
    :difference(difference) => "{difference.value}"
    :corner(numbers, _) => List.filled_by(names.size, at => "{names[at]}={numbers[at]}").join(" ")
  }
}

fn as_ranges(rising: [Int]) -> Text {
  runs_of(rising)
    .map(((first, last)) => if first == last { "{first}" } else { "{first}-{last}" })
    .join(", ")
}

spec fn is_in_a_run(number: Int, runs: [(Int, Int)]) -> Bool {
  any run in runs { run.0 <= number <= run.1 }
}

// Returns the first and the last of each run of consecutive numbers.
fn runs_of(rising: [Int]) -> List<(Int, Int)> {
  // A range never takes in a test that isn't listed, and never drops one that is.
  claim every number: Int { is_in_a_run(number, result) == rising.has(number) }

  var runs = List<(Int, Int)>(), start = 0
  for at, last in rising {
    invariant start <= at and (start == at or at < rising.size)
    invariant every next in start..min(at + 1, rising.size) {
      rising[next] == rising[start] + next - start
    }

    invariant every number: Int { is_in_a_run(number, runs) == rising[..start].has(number) }

    if rising.get(at + 1) == last + 1 { continue }

    prove every number in rising[start]..=last {
      rising[start + number - rising[start]] == number and rising[..at + 1].has(number)
    }

    runs.push((rising[start], last))
    start = at + 1
  }

  runs
}

expect as_ranges([1, 3, 4, 5, 7, 8]) == "1, 3-5, 7-8"
