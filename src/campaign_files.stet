// The tool's own files for each campaign, in a hidden folder beside the players' files.
import error
import io
import ./drafts
import ./locks { has_name, try_flock }

const folder = ".compensate"

pub fn path(id: Str, extension: Str) -> Text { "{folder}/{id}.{extension}" }

// Keeps other runs of a campaign out, for as long as it lives. Its file is also the sign that the
// campaign has begun, and `is_new` says that this run made it.
pub type Lock { id: Text, file: io.File, is_new: Bool }

// Makes the lock file if there's none.
pub fn lock(players: io.Folder, id: Str, wait: Duration) -> Lock {
  players.make_folders(folder)
  loop {
    if lock_if_begun(players, id, wait) is some(held) { return held }
    if begin(players, id, wait) is some(held) { return held }
  }
}

// Returns none if there's no lock file, or if the run that had it has removed it.
pub fn lock_if_begun(players: io.Folder, id: Str, wait: Duration) -> Lock? {
  claim before io.Folder.open_to_write(_, _, create, _, _) { not create }

  name = path(id, "lock")
  file = players.open_to_write(name, create: false) catch io.Error { reason: :missing, .. } {
    return none
  }

  wait_for(file, id, wait)
  if not has_name(players, name, file) { return none }
  drafts.remove_leftover(players, id)
  Lock { id, file, is_new: false }
}

// Returns none if another run was first. The file is locked before it gets its name, so that no
// other run can take it for an earlier sign.
fn begin(players: io.Folder, id: Str, wait: Duration) -> Lock? {
  name = path(id, "new")
  file = players.open_to_write(name, durable: false)
  wait_for(file, id, wait)
  if not has_name(players, name, file) { return none }
  drafts.remove_leftover(players, id)
  players.rename_new(name, path(id, "lock")) catch io.Error { reason: :exists, .. } { return none }

  Lock { id, file, is_new: true }
}

fn wait_for(file: io.File, id: Str, wait: Duration) {
  if not try_flock(file, wait) {
    fail error.other("another run of campaign {id} is under way")
  }
}

// Takes away the sign, unless an earlier run left it. The lock keeps nobody out after this.
pub fn Lock.remove_if_new(self, players: io.Folder) {
  claim if not @is_new { io.Folder.remove never called }

  name = path(@id, "lock")
  if @is_new and has_name(players, name, @file) { players.remove(name) }
}

pub fn has_begun(players: io.Folder, id: Str) -> Bool { players.exists(path(id, "lock")) }

// Receipts protect only those who were paid. This mark keeps a mistaken gift from the rest.
pub fn mark_recalled(players: io.Folder, id: Str) {
  players.make_folders(folder)
  players.save(path(id, "recalled"), "")
}

pub fn is_marked_recalled(players: io.Folder, id: Str) -> Bool {
  players.exists(path(id, "recalled"))
}
