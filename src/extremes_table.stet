// The table of which tests exercise each extreme of each group.
import unicode
import ./extremes { Target }
import ./pack { File, Pack }

const file_name = "extremes.txt"

pub fn file(pack: Pack) -> File {
  var rows: List<List<Text>> = [["group", "extreme", "value", "tests"]]
  tests = pack.tests.values()
  for at, extreme in pack.extremes {
    rows.push([
      pack.description.groups[extreme.group].name,
      extreme.name,
      value_text(extreme.target, pack.description.layout.numbers),
      as_ranges(tests.filter(test => test.extremes.has(at)).map(test => test.number)),
    ])
  }

  File { name: file_name, text: unicode.format_table(rows, []) }
}

fn value_text(target: Target, names: [Text]) -> Text {
  match target {
    :number(_, value) | :item(_, value) => "{value}"
    :corner(numbers, _) => List.filled_by(names.size, at => "{names[at]}={numbers[at]}").join(" ")
  }
}

fn as_ranges(rising: [Int]) -> Text {
  var ranges = List<Text>(), start = 0
  for at, number in rising {
    if rising.get(at + 1) == number + 1 { continue }

    ranges.push(if start == at { "{number}" } else { "{rising[start]}-{number}" })
    start = at + 1
  }

  ranges.join(", ")
}

expect as_ranges([1, 3, 4, 5, 7, 8]) == "1, 3-5, 7-8"
