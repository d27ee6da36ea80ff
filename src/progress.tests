import system { FakeDisk }
import tasks

test "progress is saved each second, and puts those players last"
    with Fs, Disk, FileInfo, FileControl = FakeDisk.new() {
  io.make_folders("players/.compensate")
  players = io.Folder.open_to_edit("players")
  names: List<Text> = ["ann", "bo", "cy", "di"]
  var killed = load(players, "jan-7", names)
  killed.add(players, "ann")
  _ = tasks.sleep(1s)
  killed.add(players, "bo")
  killed.add(players, "cy")
  expect load(players, "jan-7", names).unpaid_first(names) == ["cy", "di", "ann", "bo"]
  expect load(players, "jan-8", names).unpaid_first(names) == names
}
