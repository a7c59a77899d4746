// The folder that a census works in. Whenever it's stopped, the folder has a checkpoint and every
// file that the checkpoint names.
import file_trees
import io
import ./checkpoint { Checkpoint }
import ./folder_files {
  Damaged, WrongFolder, checkpoint_name, is_working_file, path_in, remove_file,
}

// `saved_files` has the working files that the checkpoint on disk names.
pub type Workspace { folder: Path, lock: io.Lock, saved_files: List<Text> = [] }

// Returns the checkpoint to go on from, which is `beginning` if the folder is empty or missing.
pub fn Workspace.open(folder: Path, take beginning: Checkpoint) -> (Workspace, Checkpoint) {
  // It never takes over another puzzle's folder, or one that has other files and no checkpoint.
  claim if succeeds { result.1.puzzle == old beginning.puzzle }
  claim before Workspace.save(_, saved) {
    saved.puzzle == old beginning.puzzle and any io.list_names(listed) returned names {
      listed == folder and names.all(name => file_trees.is_unfinished(name))
    }
  }

  // Resuming takes no space, so the runs that filled a disk can always be cleared out.
  claim before Workspace.save(_, _) { Checkpoint.decode never called }

  // It goes on from the checkpoint that it read, which is durable by then, and keeps its files.
  claim if succeeds { result.1.is_in(result.0.saved_files) }
  claim if succeeds {
    Workspace.save returned _
      or any Checkpoint.decode(_) returned some(found) { identical(found, result.1) }
  }

  claim before Workspace.keep_only(_, names) {
    io.save returned _
      or (io.sync(folder) returned _
        and any Checkpoint.decode(_) returned some(found) { found.is_in(names) })
  }

  // A census that's too old isn't resumed, and nothing is cleared out of its folder.
  claim if succeeds { Workspace.save returned _ or not result.1.stage.is_too_old() }
  claim before Workspace.keep_only(_, _) {
    io.save returned _
      or any Checkpoint.decode(_) returned some(found) { not found.stage.is_too_old() }
  }

  // Nor is one that was begun without a route, if one is wanted.
  claim if succeeds and (old beginning).trail is not none { result.1.trail is not none }
  claim before Workspace.keep_only(_, _) {
    io.save returned _
      or (old beginning).trail is none
      or any Checkpoint.decode(_) returned some(found) { found.trail is not none }
  }

  make_folder(folder)
  lock = io.lock("{folder}/", 0s) catch io.Error { reason: :busy, .. } { fail WrongFolder.in_use }
  var workspace = Workspace { folder, lock }
  names = io.list_names(folder)
  if not names.has(checkpoint_name) {
    if not names.all(name => file_trees.is_unfinished(name)) { fail WrongFolder.other_files }
    workspace.save(beginning)
    return (workspace, beginning)
  }

  // A larger puzzle than this one mightn't fit in memory, so it's refused without being decoded.
  file = io.open(path_in(folder, checkpoint_name))
  size = checkpoint.size_after_stage(file) else fail Damaged { name: checkpoint_name }
  if size > beginning.encode().size { fail WrongFolder.other_puzzle }

  found = Checkpoint.decode(file.read_all()) else fail Damaged { name: checkpoint_name }
  if found.puzzle != beginning.puzzle { fail WrongFolder.other_puzzle }
  if beginning.wants_route() and not found.wants_route() { fail WrongFolder.no_route }
  if found.stage.is_too_old() { fail WrongFolder.too_old }

  io.sync(folder)  // Its writer may have died before its name was durable.
  workspace.keep_only(found.file_names())
  (workspace, found)
}

// `notes` and `notes/..` are refused if that's a plain file. `notes/work` fails in the same way,
// but it's only a folder that can't be made.
fn make_folder(folder: Path) {
  io.make_folders(folder) catch e {
    ends_with_dots = folder.name() is none
    if e.reason is :not_folder and (ends_with_dots or io.exists(folder)) {
      fail WrongFolder.not_folder
    }

    fail e
  }
}

// Replaces the checkpoint, and removes every working file that it doesn't name. Its counts have to
// be synced.
pub fn Workspace.save(edit self, checkpoint: Checkpoint) {
  // The runs and their names are durable before the checkpoint is, and that's before any removal.
  claim before io.save(_, _, _) { io.sync_all returned _ and io.sync returned _ }
  claim before Workspace.release(_, _) { io.save returned _ }
  claim before io.save(_, _, _) { Workspace.check_folder returned _ }

  // Every file that the checkpoint needs is among those that are synced, and those that are kept.
  claim before io.save(path, contents, durable) {
    durable
      and contents == checkpoint.encode()
      and path == path_in(old @folder, "checkpoint")
      and any Checkpoint.file_names(listed) returned names {
        listed == checkpoint and checkpoint.is_in(names) and any io.sync_all(paths) returned _ {
          every name in names { paths.has(path_in(old @folder, name)) }
        }
      }
  }

  claim before Workspace.release(workspace, _) { checkpoint.is_in(workspace.saved_files) }
  claim if succeeds { checkpoint.is_in(@saved_files) }

  names = checkpoint.file_names()
  io.sync_all(names.map(name => path_in(@folder, name)))
  io.sync(@folder)
  @check_folder()
  io.save(path_in(@folder, checkpoint_name), checkpoint.encode())
  @keep_only(names)
}

// Takes the working files that the checkpoint on disk names, and removes the rest.
fn Workspace.keep_only(edit self, take names: List<Text>) {
  claim before Workspace.release(workspace, _) { workspace.saved_files == old names }
  claim @saved_files == old names

  @saved_files = names
  @release(io.list_names(@folder))
  io.sync(@folder)  // After the last save, nothing would remove a run that came back.
}

// Removes those of these working files that the checkpoint doesn't need. The rest go at a later
// save.
pub fn Workspace.release(self, names: [Text]) {
  claim before remove_file(_, name) { name.ends_with(".census") and not @saved_files.has(name) }

  claim before remove_file(_, _) { Workspace.check_folder returned _ }

  @check_folder()
  for name in names {
    if is_working_file(name) and not @saved_files.has(name) { remove_file(@folder, name) }
  }
}

// Files are reached by the folder's path, which may by now lead to one that isn't locked.
fn Workspace.check_folder(self) {
  locked = match Disk.stat_file(@lock.file) {
    :ok(stat) => stat
    :failed(reason) => fail io.error(@folder, reason)
  }

  found = io.stat(@folder) else fail WrongFolder.replaced
  if not found.is_same_file(locked) { fail WrongFolder.replaced }
}
