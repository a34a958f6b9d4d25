// The scoring manifest, which tells a judge the points and the tests of each group.
import json { Json }
import ./pack { File, Pack, Test }

part proofs/manifest

const file_name = "manifest.json"

pub data Manifest { task: Text, seed: Int, groups: List<GroupEntry>, tests: List<TestEntry> }
pub data GroupEntry { name: Text, points: Int, tests: List<Text> }
pub data TestEntry { file: Text, numbers: Map<Text, Int>, groups: List<Text>, origins: List<Text> }

pub Manifest is Json

pub fn file(pack: Pack) -> File {
  proved require pack.description.has_distinct_group_names()
  claim json.means(result.text, manifest_of(pack))

  File { name: file_name, text: json.pretty(json.encode(manifest_of(pack))) + "\n" }
}

spec fn GroupEntry.describes(self, pack: Pack, group: Int) -> Bool {
  pack.description.groups.get(group) is some(declared)
    and @name == declared.name
    and @points == declared.points
    and @tests == pack.tests.values().filter(test => test.groups.has(group)).map(test => test.file)
}

spec fn TestEntry.describes(self, pack: Pack, test: Test) -> Bool {
  @file == test.file
    and @origins == test.origins
    and @groups.size == test.groups.size
    and every at, group in test.groups { pack.description.groups.get(group)?.name == @groups[at] }
}

fn manifest_of(pack: Pack) -> Manifest {
  proved require pack.description.has_distinct_group_names()
  claim result.groups.size == pack.description.groups.size
    and every at, entry in result.groups { entry.describes(pack, at) }
  claim result.tests.size == pack.tests.size
    and every at, test in pack.tests.values() { result.tests[at].describes(pack, test) }

  // Whichever list a judge reads, it scores a file in just the groups whose limits its input meets.
  claim every number, test in pack.tests.values() {
    every at, group in pack.description.groups {
      is_met = pack.description.groups_of(test.input).has(at)
      result.groups[at].tests.has(test.file) == is_met
        and result.tests[number].groups.has(group.name) == is_met
    }
  } by {
    a_group_lists_its_tests(pack, result.groups[at], at, number)
    a_test_lists_its_groups(pack, result.tests[number], test, at)
  }

  description = pack.description
  var manifest = Manifest { task: description.task, seed: description.seed, groups: [], tests: [] }
  for at, group in description.groups {
    invariant manifest.groups.size == at
      and every done, entry in manifest.groups { entry.describes(pack, done) }

    tests = pack.tests_in(at).map(test => test.file)
    manifest.groups.push(GroupEntry { name: group.name, points: group.points, tests })
  }

  manifest.tests = pack.tests.values().map(test => test_entry(pack, test))
  manifest
}

fn test_entry(pack: Pack, test: Test) -> TestEntry {
  claim result.describes(pack, test)

  var numbers = Map<Text, Int>()
  for at, name in pack.description.layout.numbers { numbers[name] = test.numbers[at] }
  groups = test.groups.map(at => pack.description.groups[at].name)
  TestEntry { file: test.file, numbers, groups, origins: test.origins }
}
