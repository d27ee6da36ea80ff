// The tool's own files for each campaign, in a hidden folder beside the players' files.
import error
import io
import ./drafts
import ./locks { try_flock }

const folder = ".compensate"

pub fn path(id: Str, extension: Str) -> Text { "{folder}/{id}.{extension}" }

// Keeps other runs of this campaign out, until the result is closed.
pub fn lock(players: io.Folder, id: Str, wait: Duration) -> io.File {
  players.make_folders(folder)
  file = players.open_to_write(path(id, "lock"))
  if not try_flock(file, wait) {
    fail error.other("another run of campaign {id} is under way")
  }

  drafts.remove_leftover(players, id)
  file
}

pub fn has_begun(players: io.Folder, id: Str) -> Bool { players.exists(path(id, "lock")) }

// Receipts protect only those who were paid. This mark keeps a mistaken gift from the rest.
pub fn mark_recalled(players: io.Folder, id: Str) {
  players.make_folders(folder)
  players.save(path(id, "recalled"), "")
}

pub fn fail_if_recalled(players: io.Folder, id: Str) {
  if players.exists(path(id, "recalled")) { fail recalled_error(id) }
}

pub fn recalled_error(id: Str) -> error.Error {
  error.other("campaign {id} has been recalled, so a new gift needs a new id")
}
