// An entry names tests and groups, and names are never shared, so it can't be misread.
part of manifest

proof fn a_group_lists_its_tests(pack: Pack, entry: GroupEntry, group: Int, at: Int) {
  require entry.describes(pack, group), 0 <= at < pack.tests.size

  spec test = pack.tests.values()[at]
  claim entry.tests.has(test.file) == test.groups.has(group)
}

proof fn a_test_lists_its_groups(pack: Pack, entry: TestEntry, test: Test, group: Int) {
  require entry.describes(pack, test), pack.description.has_distinct_group_names()
  require 0 <= group < pack.description.groups.size
  claim entry.groups.has(pack.description.groups[group].name) == test.groups.has(group)
}
