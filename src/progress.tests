import system { FakeDisk }
import tasks

test "progress is saved each second, and puts those players last"
    with Fs, Disk, FileInfo, FileControl = FakeDisk.new() {
  io.make_folders("players/.compensate")
  players = io.Folder.open_to_edit("players")
  names: List<Text> = ["ann", "bo", "cy", "di"]
  var killed = load(players, "jan-7")
  killed.add(players, "ann")
  _ = tasks.sleep(1s)
  killed.add(players, "bo")
  killed.add(players, "cy")
  expect load(players, "jan-7").unpaid_first(names) == ["cy", "di", "ann", "bo"]
  expect load(players, "jan-8").unpaid_first(names) == names
}

test "a line that can't be a name is left out, and a name counts once"
    with Fs, Disk, FileInfo, FileControl = FakeDisk.new() {
  Fs.files["players/.compensate/jan-7.progress"] = "zed\r\n\n../x\n.y\na/b\nzed\nbo\nann".bytes
  expect load(io.Folder.open_to_edit("players"), "jan-7").paid_except(["bo"]) == ["ann", "zed"]
}

test "a file that can't be read for now is kept, and a damaged one is replaced"
    with Fs, Disk, FileInfo, FileControl = FakeDisk.new() {
  is_damaged = each(false, true)
  Fs.files["players/.compensate/jan-7.progress"] = if is_damaged { [0xff] } else { "ann\n".bytes }
  players = io.Folder.open_to_edit("players")
  if not is_damaged { Fs.read.answer_next(:failed(:other)) }
  var so_far = load(players, "jan-7")
  so_far.add(players, "bo")
  so_far.save(players)
  expect load(players, "jan-7").paid_except([]) == [if is_damaged { "bo" } else { "ann" }]
}
