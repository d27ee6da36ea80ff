// Reads and changes one player's file while the game is running. `update` is the only way to change
// a player. It locks their file by locks.stet, and replaces it by drafts.stet.
import io
import system { Disk }
import ./drafts { Original }
import ./locks
import ./player { Player }
import ./player_names { file_name_of }

// The cases hold the player as they are afterward.
pub type Outcome = changed(Player) | unchanged(Player) | busy

// The game may be halfway through a write, so a file isn't called damaged until it's been locked.
spec fn failed_with_lock() -> Bool {
  file_name_of failed _
    or locks.open_locked failed _
    or locks.shut_out_readers failed _
    or Original.read failed _
    or player_in failed _
    or save failed _
}

spec fn was_locked(file_name: Str, file: io.File) -> Bool {
  any locks.open_locked(_, opened) returned some(locked) {
    opened == file_name and identical(locked, file)
  }
}

// Returns none if the player is busy and can't be read. Only a file that can't be read is locked.
pub fn load(players: io.Folder, name: Str) -> Player? {
  claim if fails { failed_with_lock() }
  claim before Original.read(file_name, file) { was_locked(file_name, file) }

  if peek(players, name) is some(found) { return found }
  file_name = file_name_of(name)
  file = try locks.open_locked(players, file_name)
  player_in(Original.read(file_name, file))
}

// Reads a player with no lock, so a failure says nothing about their file.
fn peek(players: io.Folder, name: Str) -> Player? {
  claim if result is some(found) {
    any io.Folder.read(folder, path, _) returned contents {
      identical(folder, players) and path == "{name}.json" and was_parsed(contents, found)
    }
  }

  player.parse(players.read(file_name_of(name))) catch _ { none }
}

spec fn was_parsed(contents: [u8], found: Player) -> Bool {
  any player.parse(source) returned parsed { source == contents and identical(parsed, found) }
}

// Says what `update` would do, and saves nothing. A player is busy only if they can't be read.
pub fn preview(players: io.Folder, name: Str, change: fn(edit Player) -> Bool) -> Outcome {
  claim if fails { failed_with_lock() }

  var found = load(players, name) else return :busy
  if change(edit found) { :changed(found) } else { :unchanged(found) }
}

// Saves the player if `change` returns true, which may be called twice. The gift and its receipt
// are in one file, so a single swap makes both or neither. `id` is the campaign that's being run.
pub fn update(players: io.Folder, id: Str, name: Str, change: fn(edit Player) -> Bool) -> Outcome {
  claim if fails { failed_with_lock() }

  // A file is saved at most once, and only after it was locked.
  claim drafts.replace.calls.size <= 1
  claim before drafts.replace(_, _, original, _) {
    locks.try_lock(file_name: original.file_name) returned true
  }

  claim if succeeds { (result is :changed(_)) == (drafts.replace returned true) }
  claim never uses files except [
    files.read,
    io.File.lock,
    Disk.lock,
    io.Folder.open_to_write,
    drafts.replace,
  ]

  // It's opened to write only for a lock's sake, and is never made.
  claim before io.Folder.open_to_write(_, _, create, _, _) { not create }

  claim before Original.read(file_name, file) { was_locked(file_name, file) }

  // Only an exclusive fcntl lock shuts out all others, so one is taken before the file is read.
  claim before Original.read(_, _) {
    any Disk.lock(_, at, count, mode) returned :done {
      at == 0 and count == 1 << 61 and mode is :exclusive
    }
  }

  // It's read and saved under the same locks.
  claim locks.open_locked.calls.size <= 1
  claim before save(_, _, original, _) {
    is_file_of(name, original)
      and was_locked(original.file_name, original.file)
      and any Original.read(_, _) returned made { identical(made, original) }
      and any player_in(from) returned _ { identical(from, original) }
  }

  // The outcome has a player who was read from this name's file, or saved to it.
  claim if succeeds and result is :unchanged(found) { was_read(name, found) }
  claim if succeeds and result is :changed(found) { was_saved(name, found) }

  // A player who needs nothing isn't locked or waited for.
  var first_look = peek(players, name)
  if edit first_look is some(seen) and not change(edit seen) { return :unchanged(seen) }

  file_name = file_name_of(name)
  file = locks.open_locked(players, file_name) else return :busy
  _exclusive = locks.shut_out_readers(players, file_name, file) else return :busy
  original = Original.read(file_name, file)
  var found = player_in(original)
  if not change(edit found) { return :unchanged(found) }
  if save(players, id, original, found) { :changed(found) } else { :busy }
}

pub spec fn is_file_of(name: Str, original: Original) -> Bool {
  original.file_name == "{name}.json"
}

spec fn was_read(name: Str, found: Player) -> Bool {
  (any peek(_, from) returned some(loaded) { from == name and identical(loaded, found) })
    or any player_in(original) returned loaded {
      is_file_of(name, original) and identical(loaded, found)
    }
}

spec fn was_saved(name: Str, found: Player) -> Bool {
  any save(_, _, original, saved) returned true {
    is_file_of(name, original) and identical(saved, found)
  }
}

fn player_in(original: Original) -> Player {
  claim if succeeds { was_parsed(original.contents, result) }

  player.parse(original.contents)
}

// Returns false if the file has been changed, replaced or taken away since it was read.
fn save(players: io.Folder, id: Str, original: Original, found: Player) -> Bool {
  claim if succeeds and result { drafts.replace returned true }
  claim before drafts.replace(folder, _, replaced, contents) {
    identical(folder, players)
      and identical(replaced, original)
      and any Player.file_text(written) returned text {
        identical(written, found) and contents == text.bytes
      }
  }

  drafts.replace(players, id, original, found.file_text())
}
