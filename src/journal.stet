// A file that's added to in place: the counts, or the trail. Every other file is written just once.
//
// A copy of the folder that's made of hard links shares it, and such a copy may be made at any
// time. So before each change, it looks whether the file has another name.
import crc
import file_details
import io
import ./folder_files { WrongFolder, draft_name, path_in }

// How much of a journal a checkpoint vouches for. Anything after that is left from lost work.
pub data Mark { size: Size = 0, checksum: u32 = 0 }

// Returns the mark that covers these next bytes too.
pub fn mark_after(mark: Mark, added: [u8]) -> Mark {
  Mark { size: mark.size + added.size, checksum: crc.crc32(mark.checksum, added) }
}

pub type Journal { folder: Path, name: Text, pub readonly file: io.File }

pub fn Journal.open(folder: Path, name: Str, create: Bool) -> Journal {
  claim before io.open_to_write(path) { path == path_in(folder, name) }
  claim if succeeds { result.folder == folder and result.name == name }

  Journal { folder, name, file: io.open_to_write(path_in(folder, name), create) }
}

pub fn Journal.create_new(folder: Path, name: Str) -> Journal {
  Journal { folder, name, file: io.create_new(path_in(folder, name), none) }
}

// Frees the disk that lost work takes, unless the file is shared. So it never needs any space.
pub fn Journal.trim_to(self, size: Size) {
  claim before io.File.resize(file, _) { last is_shared(file) returned false }

  if not is_shared(@file) { @file.resize(size) }
}

// Adds to the first `size` bytes, which are all that's needed of the file.
pub fn Journal.add_after(edit self, size: Size, added: [u8]) {
  // It writes only to a file that had no other name just now, or to one that it has just made.
  claim before io.File.write_at(file, _, _) {
    last is_shared(file) returned false or io.create_new returned file
  }

  if is_shared(@file) { @file = @replace_by_copy(size) }
  @file.write_at(size, added)
}

fn is_shared(file: io.File) -> Bool {
  claim if succeeds {
    any file_details.metadata_of<io.File>(asked) returned found {
      asked == file and result == (found.links > 1)
    }
  }

  file_details.metadata_of(file).links > 1
}

// Gives the file's name to a copy of its first `size` bytes, and returns that. The draft is a
// working file, so it's cleared out if the copying is cut short.
fn Journal.replace_by_copy(self, size: Size) -> io.File {
  claim before io.rename(from, to, durable) {
    durable and from == path_in(@folder, "older-1.census") and to == path_in(@folder, @name)
  }

  (path, draft_path) = (path_in(@folder, @name), path_in(@folder, draft_name))
  @check_name()
  draft = io.create_new(draft_path, path)
  var copied = 0
  @file.read_with(0, size, chunk => {
    draft.write_at(copied, chunk)
    copied += chunk.size
  })

  draft.sync()
  @check_name()
  io.rename(draft_path, path)
  draft
}

// The folder's path may by now lead to another census.
fn Journal.check_name(self) {
  found = io.stat(path_in(@folder, @name)) else fail WrongFolder.replaced
  if not found.is_same_file(@file.stat()) { fail WrongFolder.replaced }
}
