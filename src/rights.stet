// An empty output folder is replaced by a new one, so that the files all appear at once. This gives
// the new one its group and permissions beforehand, so that no crash can leave it with others.
import file_details
import io
import system { Disk }
import unix { FileControl, FileInfo }

// The new folder can't be given the old one's rights.
pub data NotKept {}

data Rights { group: Int, mode: Int, access_lists: Map<Text, List<u8>> }

fn rights_of(folder: io.Folder) -> Rights {
  var access_lists = Map<Text, List<u8>>()
  for attribute in file_details.attributes(folder) {
    if attribute.utf8() is some(name) and name.starts_with("system.") {
      :ok(list) = FileInfo.get_attribute(folder.handle, name) else fail NotKept {}
      access_lists[name] = list
    }
  }

  found = file_details.metadata_of(folder)
  Rights { group: found.group, mode: found.mode, access_lists }
}

// `file_trees.save_tree_with` fills a new folder somewhere inside this one, which is beside
// `target`. It takes another name if this one would be too long.
fn open_stage(target: Path) -> io.Folder {
  claim never uses files except [FileInfo.open_parent, Disk.open, file_details.folder_of]

  name = concat([".partial-tree-of-", (target.name() else fail NotKept {}).bytes])
  :ok(parent) = FileInfo.open_parent(target, :manage) else fail NotKept {}
  :ok(handle) = Disk.open(parent.below(name), :manage, :default) else fail NotKept {}
  file_details.folder_of(io.File.of(handle, "the unfinished folder"))
}

fn give(wanted: Rights, folder: io.Folder) {
  claim never uses files except [files.read, FileControl.set_attribute, file_details.set_metadata]

  if rights_of(folder) == wanted { return }
  for name, list in wanted.access_lists {
    :done = FileControl.set_attribute(folder.handle, name, list) else fail NotKept {}
  }

  file_details.set_metadata(folder, mode: wanted.mode, group: wanted.group)

  // The system may drop a set-group-ID bit silently, or pass on the parent's access lists.
  if rights_of(folder) != wanted { fail NotKept {} }
}

// Call this while the existing folder `target` is being saved over, before the first file, which
// then gets the group and the access lists that it would in the old folder.
pub fn keep(target: Path) {
  claim never uses files except [files.read, open_stage, give]
  claim if succeeds { give returned _ }

  {
    wanted = rights_of(io.Folder.open_to_read(target))
    if (wanted.mode & 0o700) != 0o700 { fail NotKept {} }  // It couldn't be filled.

    // The new folder is still empty. Any other empty one was left by a crash, and is never used.
    stage = open_stage(target)
    empty = stage
      .walk(enter: _ => true)
      .filter(entry => entry.stat.kind is :folder and stage.list_names(entry.name).is_empty())
    if empty.is_empty() { fail NotKept {} }
    for entry in empty { give(wanted, stage.subfolder(entry.name)) }
  } catch io.Error(_) {
    fail NotKept {}
  }
}
