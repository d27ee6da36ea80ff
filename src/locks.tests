import system { FakeDisk }

test "a lock on a file that has been replaced doesn't count"
    with Fs, Disk, FileInfo, FileControl = FakeDisk.new() {
  Fs.files["players/ann.json"] = "old".bytes
  players = io.Folder.open_to_edit("players")
  stale = players.open("ann.json")
  io.save("players/ann.json", "old")
  expect not try_lock(players, "ann.json", stale)
}
