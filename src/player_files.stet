// Changes players' files while the game is running. No other module writes to them.
import io
import system { Disk }
import ./player { Player }
import ./roster

// The cases hold the player as they are afterward.
pub type Outcome = changed(Player) | unchanged(Player) | busy

// Returns the name of every player who has a file.
pub fn names(players: io.Folder) -> List<Text> {
  var found = List<Text>()
  for file_name in players.list_names() {
    if file_name.strip_suffix(".json") is some(name) and roster.is_player_name(name) {
      found.push(name)
    }
  }

  found
}

pub fn load(players: io.Folder, name: Str) -> Player { player.parse(players.read("{name}.json")) }

// Says what `update` would do if the player weren't busy. It takes no lock, and saves nothing.
pub fn preview(players: io.Folder, name: Str, change: fn(edit Player) -> Bool) -> Outcome {
  var found = load(players, name)
  if change(edit found) { :changed(found) } else { :unchanged(found) }
}

// Saves the player if `change` returns true, which may be called twice. The gift and its receipt
// are in one file, so a single rename makes both or neither.
pub fn update(players: io.Folder, name: Str, change: fn(edit Player) -> Bool) -> Outcome {
  // A file is saved at most once, and only after it was locked.
  claim io.Folder.save.calls.size <= 1
  claim before io.Folder.save(_, saved, _, _, _) { try_lock(file_name: saved) returned true }
  claim if succeeds { (result is :changed(_)) == (io.Folder.save returned _) }

  // A player who needs nothing isn't locked or waited for. If this look fails, the game may be
  // halfway through a write, so only the read under the lock can say that the file is damaged.
  first_look = preview(players, name, change) catch _ { Outcome.busy }
  if first_look is :unchanged(_) { return first_look }

  file_name = "{name}.json"
  file = players.open(file_name)
  if not try_lock(players, file_name, file) { return :busy }

  var found = player.parse(file.read_all())
  if not change(edit found) { return :unchanged(found) }
  players.save(file_name, found.file_text())
  _ = take file  // This releases the locks, so it has to follow the save.
  :changed(found)
}

// Returns false if another program is using the file. The locks last until `file` is closed.
fn try_lock(players: io.Folder, file_name: Str, file: io.File) -> Bool {
  claim if succeeds and result { io.File.lock returned _ and Disk.lock returned :done }

  file.lock(wait: 0s) catch io.Error { reason: :busy, .. } { return false }

  // On Linux, flock and fcntl locks don't see each other, so this takes one of each.
  match Disk.lock(file.handle, 0, 1 << 61, :shared) {
    :done => {}
    :failed(:busy) => return false
    :failed(reason) => fail file.error(reason)
  }

  // What a program writes through an open descriptor after the save would go to the old file.
  if players.is_open_for_writing(file_name) == true { return false }

  // If someone saved between the open and the lock, this has locked a file that's been replaced.
  players.stat(file_name) is some(current) and current.is_same_file(file.stat())
}
