import file_details
import json
import system { FakeDisk }

const ann = `{"slots": 1, "inventory": []}`

fn disk() -> FakeDisk {
  var fake = FakeDisk.new()
  for name in ["ann.json", ".hidden.json", "notes.txt"] { fake.files["players/{name}"] = ann.bytes }
  fake
}

with Fs, Disk, FileInfo, FileControl = disk()

fn players() -> io.Folder { io.Folder.open_to_edit("players") }

fn add_slot() -> Outcome {
  update(players(), "jan-7", "ann", (edit found) => {
    found.slots += 1
    true
  })
}

test "a change is saved" {
  expect add_slot() is :changed(_)
  expect player.parse(io.read("players/ann.json")).slots == 2
}

test "a file that's in use is left alone until it's free" {
  way = each("flock", "shared flock", "fcntl", "open")
  game = if way.contains("flock") {
    players().open("ann.json")
  } else {
    io.open_to_write("players/ann.json")
  }

  if way.contains("flock") { game.lock(shared: way == "shared flock") }
  if way == "fcntl" { expect Disk.lock(game.handle, 0, 1, :exclusive) is :done }

  expect add_slot() is :busy
  expect update(players(), "jan-7", "ann", _ => false) is :unchanged(_)
  expect io.read_text("players/ann.json") == ann

  _ = take game
  expect add_slot() is :changed(_)
}

// `Disk.lock` takes no larger offset or count.
type Offset = Int where 0 <= it <= 1 << 62
type Length = Int where 1 <= it <= 1 << 61

test "a read lock on any part of a file makes it busy" (at: Offset, count: Length) {
  game = players().open("ann.json")
  expect Disk.lock(game.handle, at, count, :shared) is :done
  expect add_slot() is :busy
  expect update(players(), "jan-7", "ann", _ => false) is :unchanged(_)
  expect io.read_text("players/ann.json") == ann

  expect Disk.lock(game.handle, at, count, :unlock) is :done
  expect add_slot() is :changed(_)
}

test "what the game saves between the first look and the lock is kept" {
  var is_first_look = true
  outcome = update(players(), "jan-7", "ann", (edit found) => {
    if is_first_look {
      io.save("players/ann.json", ann.replace("1", "7")) catch _ { panic("the disk works") }
    }

    is_first_look = false
    found.slots += 1
    true
  })

  expect outcome is :changed(_) and load(players(), "ann")?.slots == 8
}

// Makes a change, and calls `job` once the file has been locked and read.
fn add_slot_during(job: fn() fails io.Error) -> Outcome {
  var looks = 0
  update(players(), "jan-7", "ann", (edit found) => {
    looks += 1
    if looks == 2 {
      job() catch _ { panic("the disk works") }
    }

    found.slots += 1
    true
  })
}

test "a file that's restored after it was read isn't saved over" {
  backup = ann.replace("1", "7")
  expect add_slot_during(() => io.save("players/ann.json", backup)) is :busy
  expect io.read_text("players/ann.json") == backup
}

test "a file that's deleted or archived after it was read isn't made again" {
  is_archived = each(false, true)
  outcome = add_slot_during(() => {
    if is_archived { io.rename("players/ann.json", "ann.json") }
    io.remove("players/ann.json")
  })

  expect outcome is :busy
  expect io.list_names("players") == [".hidden.json", "notes.txt"]
}

test "a disk that can't swap still saves, and still notices a restore" {
  Fs.supports_swaps = false
  expect add_slot_during(() => io.save("players/ann.json", ann.replace("1", "7"))) is :busy
  expect add_slot() is :changed(_) and load(players(), "ann")?.slots == 8
  expect io.list_names("players") == [".hidden.json", "ann.json", "notes.txt"]
}

test "a save keeps a file's owner, group and mode" {
  file_details.chown("players/ann.json", 7, 8)
  file_details.chmod("players/ann.json", 0o660)
  expect add_slot() is :changed(_)
  expect file_details.metadata("players/ann.json", false) is some(after)
    and (after.user, after.group, after.mode) == (7, 8, 0o660)
}

test "a user who can't keep a file's group saves it only if that makes no difference" {
  mode = each(0o660, 0o644)
  file_details.chmod("players/ann.json", mode)
  file_details.chown("players/ann.json", 7, 8)
  file_details.chown("players", 7, 7)
  Fs.user = 7
  Fs.group = 7
  if mode == 0o660 {
    expect add_slot() fails io.Error { reason: :denied, .. }
    expect io.read_text("players/ann.json") == ann
  } else {
    expect add_slot() is :changed(_)
  }

  expect file_details.metadata("players/ann.json", false)?.mode == mode
}

test "a symbolic link is refused, and its target is left alone" {
  file_details.make_symlink("ann.json", "players/bo.json")
  expect update(players(), "jan-7", "bo", _ => true) fails io.Error { reason: :link, .. }
  expect io.read_text("players/ann.json") == ann
}

test "a half-written file is busy while it's locked, and damaged after that" {
  io.save("players/ann.json", `{"slo`)
  game = players().open("ann.json")
  game.lock()
  expect add_slot() is :busy
  game.unlock()
  expect add_slot() fails json.Error { .. }
}

test "a full disk leaves the file as it was" {
  Fs.free_bytes = 0
  expect add_slot() fails io.Error { reason: :full, .. }
  expect io.read_text("players/ann.json") == ann
}
