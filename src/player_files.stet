// Changes players' files while the game is running. No other module writes to them.
import io
import system { Disk }
import ./drafts
import ./locks { has_name, try_fcntl, try_flock }
import ./player { Player }
import ./player_names { file_name_of }

// The cases hold the player as they are afterward.
pub type Outcome = changed(Player) | unchanged(Player) | busy

// The game may be halfway through a write, so a file isn't called damaged until it's been locked.
spec fn failed_with_lock() -> Bool {
  lock failed _
    or LockedFile.shut_out_readers failed _
    or LockedFile.load failed _
    or LockedFile.save failed _
}

// Returns none if the player is busy and can't be read. Only a file that can't be read is locked.
pub fn load(players: io.Folder, name: Str) -> Player? {
  claim if fails { failed_with_lock() }

  if peek(players, name) is some(found) { return found }
  var locked = try lock(players, name)
  locked.load()
}

// Reads a player with no lock, so a failure says nothing about their file.
fn peek(players: io.Folder, name: Str) -> Player? {
  claim if result is some(found) {
    any io.Folder.read(folder, path, _) returned contents {
      identical(folder, players) and path == "{name}.json" and was_parsed(contents, found)
    }
  }

  player.parse(players.read(file_name_of(name))) catch _ { none }
}

spec fn was_parsed(contents: [u8], found: Player) -> Bool {
  any player.parse(source) returned parsed { source == contents and identical(parsed, found) }
}

// Says what `update` would do, and saves nothing. A player is busy only if they can't be read.
pub fn preview(players: io.Folder, name: Str, change: fn(edit Player) -> Bool) -> Outcome {
  claim if fails { failed_with_lock() }

  var found = load(players, name) else return :busy
  if change(edit found) { :changed(found) } else { :unchanged(found) }
}

// Saves the player if `change` returns true, which may be called twice. The gift and its receipt
// are in one file, so a single swap makes both or neither. `id` is the campaign that's being run.
pub fn update(players: io.Folder, id: Str, name: Str, change: fn(edit Player) -> Bool) -> Outcome {
  claim if fails { failed_with_lock() }

  // A file is saved at most once, and only after it was locked.
  claim drafts.replace.calls.size <= 1
  claim before drafts.replace(_, _, original, _) {
    try_lock(file_name: original.name) returned true
  }

  claim if succeeds { (result is :changed(_)) == (drafts.replace returned true) }
  claim never uses files except [
    files.read,
    io.File.lock,
    Disk.lock,
    io.Folder.open_to_write,
    drafts.replace,
  ]

  // It's opened to write only for a lock's sake, and is never made.
  claim before io.Folder.open_to_write(_, _, create, _, _) { not create }

  // Only an exclusive fcntl lock shuts out all others, so one is taken before the file is read.
  claim before LockedFile.load(_) {
    any Disk.lock(_, at, count, mode) returned :done {
      at == 0 and count == 1 << 61 and mode is :exclusive
    }
  }

  // It's read and saved under the same locks.
  claim lock.calls.size <= 1
  claim before LockedFile.save(locked, _, _, _) {
    locked.name == name
      and any LockedFile.load(from) returned _ {
        from.name == name and identical(from.file, locked.file)
      }
  }

  // The outcome has a player who was read from this name's file, or saved to it.
  claim if succeeds and result is :unchanged(found) { was_read(name, found) }
  claim if succeeds and result is :changed(found) { was_saved(name, found) }

  // A player who needs nothing isn't locked or waited for.
  var first_look = peek(players, name)
  if edit first_look is some(seen) and not change(edit seen) { return :unchanged(seen) }

  var locked = lock(players, name) else return :busy
  _exclusive = locked.shut_out_readers(players) else return :busy
  var found = locked.load()
  if not change(edit found) { return :unchanged(found) }
  if locked.save(players, id, found) { :changed(found) } else { :busy }
}

pub spec fn was_read(name: Str, found: Player) -> Bool {
  (any peek(_, from) returned some(loaded) { from == name and identical(loaded, found) })
    or any LockedFile.load(locked) returned loaded {
      locked.name == name and identical(loaded, found)
    }
}

pub spec fn was_saved(name: Str, found: Player) -> Bool {
  any LockedFile.save(locked, _, _, saved) returned true {
    locked.name == name and identical(saved, found)
  }
}

// A player's file, whose locks are held for as long as this value lives.
pub type LockedFile {
  pub readonly name: Text,
  file: io.File,
  contents: List<u8> = [],  // as `load` read them
}

// Returns none if the player is busy.
fn lock(players: io.Folder, name: Str) -> LockedFile? {
  claim if succeeds and result is some(locked) {
    locked.name == name
      and locked.file.name == players.name_of("{name}.json")
      and any try_lock(_, _, file) returned true { identical(file, locked.file) }
  }

  file_name = file_name_of(name)
  file = players.open(file_name)
  if not try_lock(players, file_name, file) { return none }
  LockedFile { name, file }
}

// Trades the shared fcntl lock for an exclusive one, which lasts until the result is closed. That
// takes a descriptor that's open for writing, so it can't come before `try_lock` has looked for
// those. Returns none if the player is busy.
fn LockedFile.shut_out_readers(self, players: io.Folder) -> io.File? {
  file_name = file_name_of(@name)
  writable = players.open_to_write(file_name, create: false) catch e {
    if e.reason is :busy | :missing { return none }
    fail e
  }

  _ = try_fcntl(@file, :unlock)
  if not try_fcntl(writable, :exclusive) { return none }
  if has_name(players, file_name, writable) and writable.stat().is_same_file(@file.stat()) {
    writable
  } else {
    none
  }
}

fn LockedFile.load(edit self) -> Player {
  claim if succeeds {
    any io.File.read_all(file, _) returned contents {
      file.name == @file.name and was_parsed(contents, result)
    }
  }

  @contents = @file.read_all()
  player.parse(@contents)
}

// Returns false if the file has been changed, replaced or taken away since it was read.
fn LockedFile.save(self, players: io.Folder, id: Str, found: Player) -> Bool {
  claim if succeeds and result { drafts.replace returned true }
  claim before drafts.replace(folder, _, original, contents) {
    identical(folder, players)
      and original.name == "{@name}.json"
      and original.contents == @contents
      and any Player.file_text(written) returned text {
        identical(written, found) and contents == text.bytes
      }
  }

  file_name = file_name_of(@name)
  original = drafts.Original { name: file_name, file: @file, contents: @contents }
  drafts.replace(players, id, original, found.file_text())
}

// Returns false if another program is using the file. The locks last until `file` is closed.
fn try_lock(players: io.Folder, file_name: Str, file: io.File) -> Bool {
  claim if succeeds and result { io.File.lock returned _ and Disk.lock returned :done }
  claim before io.File.lock(locked, _, is_shared) { identical(locked, file) and not is_shared }
  claim if succeeds and result {
    any io.Folder.is_open_for_writing(_, path) returned is_open {
      path == file_name and is_open != true
    }
  }

  if not try_flock(file) { return false }

  // On Linux, flock and fcntl locks don't see each other, so this takes one of each.
  if not try_fcntl(file, :shared) { return false }

  // What a program writes through an open descriptor after the save would go to the old file.
  if players.is_open_for_writing(file_name) == true { return false }

  has_name(players, file_name, file)
}
