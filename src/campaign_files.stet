// The tool's own files for each campaign, in a hidden folder beside the players' files.
import error
import io

const folder = ".compensate"

pub fn path(id: Str, extension: Str) -> Text { "{folder}/{id}.{extension}" }

// Keeps other runs of this campaign out, until the result is closed.
pub fn lock(players: io.Folder, id: Str, wait: Duration) -> io.File {
  players.make_folders(folder)
  file = players.open_to_write(path(id, "lock"))
  file.lock(wait) catch io.Error { reason: :busy, .. } {
    fail error.other("another run of campaign {id} is under way")
  }

  file
}
