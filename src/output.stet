// Saves a pack as a folder, which appears whole or not at all.
import file_trees { TreeWriter }
import system
import ./access
import ./description { Description }
import ./extremes_table
import ./manifest
import ./pack { File, Pack }
import ./plan { GroupPlan }

pub fn save(folder: Path, description: Description, plans: [GroupPlan]) -> Pack {
  proved require description.has_distinct_group_names()

  // The folder gets each test's input under that test's name, and this pack's two reports.
  claim if succeeds {
    every test in result.tests.values() {
      any write(_, file) returned _ { file.name == test.file and result.lists(file) }
    }
  }

  claim if succeeds {
    any write(_, file) returned _ { file == manifest.file(result) }
  }

  claim if succeeds {
    any write(_, file) returned _ { file == extremes_table.file(result) }
  }

  options = system.TreeOptions {
    max_total_bytes: Size.largest(),
    max_entries: Size.largest(),
    mode: 0o666,
    allow_empty_target: true,
  }

  var saved = Pack(description, [])
  file_trees.save_tree_with(folder, options, tree => {
    prepared = access.prepare_tree(folder)
    tree.add_folder("in")
    saved = pack.generate(description, plans, file => write(edit tree, file))
    write(edit tree, manifest.file(saved))
    write(edit tree, extremes_table.file(saved))
    prepared.confirm(folder)
  })

  saved
}

fn write(edit tree: TreeWriter, file: File) { tree.add_file(file.name, add => add(file.text)) }
