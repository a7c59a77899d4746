import system { FakeDisk }

with Fs, Disk, FileInfo, FileControl = FakeDisk.new()

fn started() -> Journal {
  io.make_folders("work")
  var journal = Journal.create_new("work", "counts")
  journal.add_after(0, "kept, lost")
  journal
}

test "a hard link that's made while a journal is open keeps its bytes, each time" {
  var journal = started()
  file_details.make_hard_link("work/counts", "first")
  journal.trim_to(4)
  journal.add_after(4, "!")
  file_details.make_hard_link("work/counts", "second")
  journal.add_after(5, "?")
  expect io.read_text("first") == "kept, lost" and io.read_text("second") == "kept!"
  expect io.read_text("work/counts") == "kept!?" and io.list_names("work") == ["counts"]
}

test "a journal doesn't replace the file of a folder that has taken the place of its own" {
  var journal = started()
  file_details.make_hard_link("work/counts", "link")
  io.rename("work", "moved")
  io.make_folders("work")
  io.save("work/counts", "theirs")
  expect journal.add_after(4, "!") fails WrongFolder.replaced
  expect io.read_text("work/counts") == "theirs" and io.list_names("work") == ["counts"]
}
