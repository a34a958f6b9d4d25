// The scoring manifest, which tells a judge the points and the tests of each group.
import json { Json }
import ./pack { File, Pack }

const file_name = "manifest.json"

pub data Manifest { task: Text, seed: Int, groups: List<GroupEntry>, tests: List<TestEntry> }
pub data GroupEntry { name: Text, points: Int, tests: List<Text> }
pub data TestEntry { file: Text, numbers: Map<Text, Int>, groups: List<Text>, origins: List<Text> }

pub Manifest is Json

pub fn file(pack: Pack) -> File {
  File { name: file_name, text: json.pretty(json.encode(manifest_of(pack))) + "\n" }
}

fn manifest_of(pack: Pack) -> Manifest {
  description = pack.description
  var manifest = Manifest { task: description.task, seed: description.seed, groups: [], tests: [] }
  for at, group in description.groups {
    tests = pack.tests_in(at).map(test => test.file)
    manifest.groups.push(GroupEntry { name: group.name, points: group.points, tests })
  }

  for _, test in pack.tests {
    var numbers = Map<Text, Int>()
    for at, name in description.layout.numbers { numbers[name] = test.numbers[at] }
    groups = test.groups.map(at => description.groups[at].name)
    manifest.tests.push(TestEntry { file: test.file, numbers, groups, origins: test.origins })
  }

  manifest
}
