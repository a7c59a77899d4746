// The folder that a census works in. Whenever it's stopped, the folder has a checkpoint and every
// file that the checkpoint names.
import file_trees
import io
import ./checkpoint { Checkpoint }
import ./runs { Damaged }

pub const checkpoint_name = "checkpoint"

pub table WrongFolder | reason: Str {
  in_use              | "is in use by another census"
  other_files         | "isn't empty, and has no census in it"
  other_puzzle        | "has the census of a different puzzle"
}

// `saved_files` has the runs that the checkpoint on disk names.
pub type Workspace { folder: Path, _lock: io.Lock, saved_files: List<Text> = [] }

// Returns the checkpoint to go on from, which is `beginning` if the folder is empty or missing.
pub fn Workspace.open(folder: Path, take beginning: Checkpoint) -> (Workspace, Checkpoint) {
  io.make_folders(folder)
  lock = io.lock("{folder}/", 0s) catch io.Error { reason: :busy, .. } { fail WrongFolder.in_use }
  var workspace = Workspace { folder, _lock: lock }, checkpoint = beginning
  names = io.list_names(folder)
  if names.has(checkpoint_name) {
    found = Checkpoint.decode(io.read("{folder}/{checkpoint_name}"))
      else fail Damaged { name: checkpoint_name }
    if found.puzzle != checkpoint.puzzle { fail WrongFolder.other_puzzle }
    checkpoint = found
  } else if not names.all(name => file_trees.is_unfinished(name)) {
    fail WrongFolder.other_files
  }

  // An old checkpoint is saved again too, as its writer may have died before it was durable.
  workspace.save(checkpoint)
  (workspace, checkpoint)
}

// Replaces the checkpoint, and removes every run that it doesn't name. Its counts have to be
// synced.
pub fn Workspace.save(edit self, checkpoint: Checkpoint) {
  // The runs and their names are durable before the checkpoint is, and that's before any removal.
  claim before io.save(_, _, _) { io.sync_all returned _ and io.sync returned _ }
  claim before Workspace.release(_, _) { io.save returned _ }

  names = checkpoint.stage.file_names()
  var paths = List<Path>()
  for name in names { paths.push("{@folder}/{name}") }
  io.sync_all(paths)
  io.sync(@folder)
  io.save("{@folder}/{checkpoint_name}", checkpoint.encode())
  @saved_files = names
  @release(io.list_names(@folder))
  io.sync(@folder)  // After the last save, nothing would remove a run that came back.
}

// Removes those of these runs that the checkpoint doesn't need. The rest go at a later save.
pub fn Workspace.release(self, names: [Text]) {
  claim before runs.remove_file(_, name) {
    name.ends_with(".census") and not @saved_files.has(name)
  }

  for name in names {
    if runs.is_run_file(name) and not @saved_files.has(name) { runs.remove_file(@folder, name) }
  }
}
