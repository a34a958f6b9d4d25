// Numbers the tests, and keeps one of each. A pack remembers only facts about its tests, so just
// one input has to be in memory at a time.
import sha256
import ./description { Description, Sample }
import ./extremes { Extreme }
import ./layout { Input, Layout }
import ./plan { GroupPlan }
import ./recipes { Recipe }

pub data Test {
  number: Int,
  file: Text,
  numbers: List<Int>,
  groups: List<Int>,        // Positions in the description's groups.
  extremes: List<Int>,      // Positions in the pack's extremes.
  origins: List<Text>,      // Every sample and recipe that gave this input.
  input: ProofOnly<Input>,  // What its file holds. It takes no memory.
}

pub data File { name: Text, text: Text }

// The tests are in order, and each one's key is the SHA-256 of its file.
pub type Pack {
  pub readonly description: Description,
  pub readonly extremes: List<Extreme>,
  pub readonly tests: Map<[u8; 32], Test>,
}
  // The numbering has no gaps, and no two tests share a file name.
  claim every at, test in @tests.values() {
    test.number == at + 1 and test.file == numbered_file(@description.task, at + 1)
  }
  claim @tests.values().all_distinct(test => test.file)
  // What a test says of itself is true of the input in its file.
  claim every digest, test in @tests {
    digest == sha256.sha256(@description.layout.render(test.input))
  }
  claim every test in @tests.values() {
    test.numbers == test.input.numbers and test.groups == @description.groups_of(test.input)
  }
  claim every test in @tests.values() {
    every at, extreme in @extremes {
      if extreme.target.is_reached_by(test.input) returns is_reached {
        test.extremes.has(at) == (test.groups.has(extreme.group) and is_reached)
      }
    }
  }

spec fn numbered_file(task: Str, number: Int) -> [u8] {
  "in/".bytes + task.bytes + zero_padded(number, 3) + ".in".bytes
}

pub fn Pack.new(take description: Description, take extremes: List<Extreme>) -> Pack {
  Pack { description, extremes, tests: Map() }
}

spec fn Pack.has_file(self, text: Str) -> Bool { @tests.has(sha256.sha256(text)) }

// Returns the file to write, or none if an earlier test has the same one.
pub fn Pack.add(edit self, origin: Str, input: Input) -> File? {
  // No file is handed out twice: it was new, it's now known, and nothing is ever forgotten.
  claim if result is some(file) { not (old self).has_file(file.text) and @has_file(file.text) }
  claim every digest, earlier in old @tests {
    @tests.get(digest) is some(kept)
      and kept.file == earlier.file
      and kept.groups == earlier.groups
      and identical(kept.input, earlier.input)
  }

  // Only a repeat is left out, and the pack gains no test but the one whose file is returned.
  claim (result is none) == (old self).has_file(@description.layout.render(input))
  claim @tests.keys()
    == (old @tests).keys() + if result is some(file) { [sha256.sha256(file.text)] } else { [] }
  claim identical(@description, old @description) and identical(@extremes, old @extremes)

  // A file is listed with the groups of the input that it holds.
  claim if result is some(file) {
    file.text == @description.layout.render(input)
      and @tests.get(sha256.sha256(file.text)) is some(added)
      and added.file == file.name
      and added.input == input
      and added.groups == @description.groups_of(input)
  }

  text = @description.layout.render(input)
  digest = sha256.sha256(text)
  if edit @tests.get(digest) is some(earlier) {
    earlier.origins.push(origin)
    return none
  }

  number = @tests.size + 1
  file = "in/{@description.task}{number.zero_pad(3)}.in"
  groups = @description.groups_of(input)
  exercised = @extremes_of(input, groups)
  @tests[digest] = Test {
    number,
    file,
    numbers: input.numbers,
    groups,
    extremes: exercised,
    origins: [origin],
    input: proof_only(input),
  }

  File { name: file, text }
}

// A test exercises an extreme only for a group that it's in.
fn Pack.extremes_of(self, input: Input, groups: [Int]) -> List<Int> {
  claim every at, extreme in @extremes {
    result.has(at) == (groups.has(extreme.group) and extreme.target.is_reached_by(input))
  }

  var found = List<Int>()
  for at, extreme in @extremes {
    if groups.has(extreme.group) and extreme.target.is_reached_by(input) { found.push(at) }
  }

  found
}

pub fn Pack.tests_in(self, group: Int) -> List<Test> {
  claim every test: Test {
    result.has(test) == (@tests.values().has(test) and test.groups.has(group))
  }

  @tests.values().filter(test => test.groups.has(group))
}

spec fn Pack.has_test_for(self, recipe: Recipe) -> Bool {
  @has_file(@description.layout.render(recipe.build(@description.layout)))
}

// The digests of the samples' files, in the order typed and without repeats.
spec fn digests_of(samples: [Sample], layout: Layout) -> [[u8; 32]] {
  last = samples.last() else return []
  earlier = digests_of(samples[..samples.size - 1], layout)
  digest = sha256.sha256(layout.render(last.input))
  if earlier.has(digest) { earlier } else { earlier + [digest] }
}

// The file has the name of one of the tests, and holds that test's input.
pub spec fn Pack.lists(self, file: File) -> Bool {
  @tests.get(sha256.sha256(file.text)) is some(test)
    and test.file == file.name
    and file.text == @description.layout.render(test.input)
}

// Each file that was handed over is a test's, and each test's file was handed over.
spec fn Pack.matches_handed_files(self) -> Bool {
  (every hand_over(file, _) returned _ { @lists(file) }) and every test in @tests.values() {
    any hand_over(file, _) returned _ { file.name == test.file }
  }
}

// Where a test comes from. A sample is named by its position in the description.
type Source = sample(Size) | recipe(Recipe)

fn list_sources(description: Description, plans: [GroupPlan]) -> List<Source> {
  claim every at in 0..description.samples.size {
    result.get(at) is some(:sample(place)) and place == at
  }

  claim every plan in plans {
    every recipe in recipes.list(plan, description.seed) {
      any source in result { source is :recipe(listed) and identical(listed, recipe) }
    }
  }

  List.filled_by(description.samples.size, at => Source.sample(at)) + plans.flat_map(
    plan => recipes.list(plan, description.seed).map(recipe => Source.recipe(recipe))
  )
}

// Adds the samples, then builds every planned test, and passes each new file to `write`.
pub fn generate<E>(description: Description, plans: [GroupPlan], write: fn(File) fails E) -> Pack {
  // No input is written twice, and no file is written over another.
  claim before hand_over(file, _) {
    every hand_over(earlier, _) returned _ {
      earlier.text != file.text and earlier.name != file.name
    }
  }

  // No planned test is lost, and the pack has just the tests that were written.
  claim if succeeds {
    every plan in plans {
      every recipe in recipes.list(plan, description.seed) { result.has_test_for(recipe) }
    }
  }

  claim if succeeds { result.matches_handed_files() }
  claim if succeeds {
    identical(result.description, description) and result.extremes == extremes.list(plans)
  }

  // No sample is lost either, and they come first.
  spec typed = digests_of(description.samples, description.layout)
  claim if succeeds { result.tests.keys().starts_with(typed) }

  sources = list_sources(description, plans)
  var pack = Pack(description, extremes.list(plans))
  for at, source in sources {
    invariant pack.matches_handed_files()
    invariant every done in sources[..at] {
      if done is :recipe(recipe) { pack.has_test_for(recipe) }
    }

    invariant if at <= description.samples.size {
      pack.tests.keys() == digests_of(description.samples[..at], description.layout)
    } else {
      pack.tests.keys().starts_with(typed)
    }

    added = match source {
      :sample(place) => pack.add("sample {place + 1}", description.samples[place].input)
      :recipe(recipe) => pack.add(recipe.origin, recipe.build(description.layout))
    }

    if added is some(file) { hand_over(file, write) }
  }

  pack
}

// Claims can name this function's calls, and not a parameter's, so call `write` only from here.
fn hand_over<E>(file: File, write: fn(File) fails E) { write(file) }
