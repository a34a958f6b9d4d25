// Keeps who may enter an empty folder. The file_trees library builds a tree in a private folder,
// and then puts it in the empty one's place, so the tree has to be given the same access.
import file_details
import io
import system { Disk }
import unix { FileControl, FileInfo, Process }

const root_user = 0

// Why a folder's access can't be kept.
pub table Problem    | reason: Str {
  owner_lacks_rights | "its owner isn't allowed to read, write and enter it"
  foreign_group      | "you aren't allowed to give a folder its group"
  not_copied         | "its permission bits or its ACL can't be copied"
  long_name          | "its name is too long"
  leftover           | "a `.partial-tree-of-` folder beside it has to be removed by hand"
  changed            | "it was made, removed or given other permissions during the run"
}

// The ACLs, by the names of their attributes, are a folder's own and the one that it passes on.
data Access { user: Int, group: Int, mode: Int, acls: Map<Text, List<u8>> }

// An unfinished tree, and the access that it was given. Both are none for a new folder.
pub type PreparedTree { tree: io.Folder? = none, access: Access? = none }

// Call this inside `file_trees.save_tree_with`, before anything is added to the tree. Its files
// then inherit a group and an ACL as they would in the folder itself.
pub fn prepare_tree(folder: Path) -> PreparedTree {
  original = open_if_there(folder) else return PreparedTree {}
  tree = open_tree(folder)
  access = copy_access(original, tree) catch io.Error { reason: :denied | :unsupported, .. } {
    fail Problem.not_copied
  }

  PreparedTree { tree, access }
}

// Call this once the tree is filled.
pub fn PreparedTree.confirm(self, folder: Path) {
  // A tree that's still empty is a killed run's, and not the one that will be saved.
  if @tree is some(tree) and tree.list_names().is_empty() { fail Problem.leftover }

  // A long run mustn't undo a change that was made meanwhile, such as closing the folder.
  if open_if_there(folder).map(found => access_of(found)) != @access { fail Problem.changed }
}

fn open_if_there(folder: Path) -> io.Folder? {
  io.Folder.open_to_read(folder) catch io.Error { reason: :missing, .. } { none }
}

fn access_of(folder: io.Folder) -> Access {
  names = file_details.attributes(folder) catch io.Error { reason: :unsupported, .. } { [] }
  var acls = Map<Text, List<u8>>()
  for name in names.filter(name => name.starts_with("system.")).map(name => name.utf8_lossy()) {
    :ok(acl) = FileInfo.get_attribute(folder.handle, name) else fail Problem.not_copied
    acls[name] = acl
  }

  found = file_details.metadata_of(folder)
  Access { user: found.user, group: found.group, mode: found.mode, acls }
}

// Returns the access that both folders now have.
fn copy_access(from: io.Folder, to: io.Folder) -> Access {
  wanted = access_of(from)
  if wanted.mode & 0o700 != 0o700 and wanted.user != root_user { fail Problem.owner_lacks_rights }

  // Someone outside the group could lose an inherited set-group-ID bit by copying, and couldn't
  // set it again. But only Linux shows that the ACLs match.
  if access_of(to) == wanted and Process.system() is :linux { return wanted }

  // This copies the group and the folder's own ACL, but not the one that it passes on.
  _ = file_details.copy_permissions(from, to)
  copied = access_of(to)
  if copied.group != wanted.group { fail Problem.foreign_group }
  for name in copied.acls.keys() + wanted.acls.keys() {
    if copied.acls.get(name) == wanted.acls.get(name) { continue }

    // An empty ACL removes one that the tree has inherited.
    acl = wanted.acls.get(name) else []
    :done = FileControl.set_attribute(to.handle, name, acl) else fail Problem.not_copied
  }

  // The system may drop a bit without a word, so read it all back.
  file_details.set_metadata(to, mode: wanted.mode)
  if access_of(to) != wanted { fail Problem.not_copied }
  wanted
}

// The tree is the one subfolder of `.partial-tree-of-NAME`, beside the folder. If a killed run's
// leftover has that name and has to stay, this run's is inside it, by the same name.
fn open_tree(folder: Path) -> io.Folder {
  name = folder.name() else fail io.error(folder, :invalid)
  stage_name = ".partial-tree-of-{system.decode_file_name(name.bytes)}"
  var stage = open_beside(folder, stage_name)
  while stage.exists(stage_name) { stage = stage.subfolder(stage_name) }

  [entry] = stage.list().filter(entry => entry.stat.kind is :folder) else fail Problem.leftover
  tree = stage.subfolder(entry.name)
  if not tree.list_names().is_empty() { fail Problem.leftover }
  tree
}

// The program may reach nothing else in the folder's parent, so it can't be opened as a whole.
fn open_beside(folder: Path, name: Str) -> io.Folder {
  parent = match take FileInfo.open_parent(folder, :manage) {
    :ok(opened) => opened
    :failed(reason) => fail io.error(folder, reason)
  }

  match take Disk.open(parent.entry(system.raw_name_bytes(name)), :manage, :private) {
    :ok(opened) => file_details.folder_of(io.File.of(opened, name))
    // The library hashes a name that's too long.
    :failed(:missing | :invalid) => fail Problem.long_name
    :failed(reason) => fail io.error(folder, reason)
  }
}
