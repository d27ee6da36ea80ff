import system { FakeDisk }

test "only visible .json files are players" with Fs, Disk, FileInfo, FileControl = FakeDisk.new() {
  for name in ["ann.json", ".hidden.json", "notes.txt"] { Fs.files["players/{name}"] = [] }
  expect all(io.Folder.open_to_edit("players")) == ["ann"]
}
