// Says whether a campaign is known in a folder, and whether it has been recalled.
//
// It's known if it has a lock file, or any player has its receipt. It's recalled if it has a
// recall's mark, or any such receipt is recalled. The tool's own files come first, since they're
// quick to look at. The receipts back them up, since those files may have been deleted.
import error
import io
import ./campaign_files { Lock }
import ./player { Receipt }
import ./player_files
import ./player_names
import ./progress
import ./report { say }

// A mistyped id mustn't pay everyone again, or look like a recall that succeeded.
pub table Job | refuses_unknown: Bool | refuses_recalled: Bool {
  grant       | false                 | true
  amend       | true                  | true
  recall      | true                  | false
}

// Fails unless the campaign's standing allows the job.
pub fn check(players: io.Folder, id: Str, job: Job) {
  check_with(players, id, job, () => campaign_files.has_begun(players, id))
}

// Checks for an amend, and locks the campaign. The lock file is a sign only once it's held, since a
// running grant may yet remove it.
pub fn check_and_lock(players: io.Folder, id: Str) -> Lock {
  var held: Lock? = none
  check_with(players, id, :amend, () => {
    held = campaign_files.lock_if_begun(players, id, 0s)
    held is not none
  })

  held else campaign_files.lock(players, id, 0s)
}

fn check_with<E>(players: io.Folder, id: Str, job: Job, has_lock_file: fn() -> Bool fails E) {
  if job.refuses_recalled { fail_if_marked(players, id) }
  if not job.refuses_unknown or has_lock_file() { return }

  names = player_names.all(players)
  if not has_any_receipt(players, id, names) {
    progress.say_who_is_away(players, id, names)
    fail error.other("found no sign of campaign {id} in this folder")
  }

  if job.refuses_recalled { fail_if_any_recalled(players, id, names) }
}

fn has_any_receipt(players: io.Folder, id: Str, names: [Text]) -> Bool {
  for name in names {
    loaded = player_files.load(players, name) catch e {
      say("{name}: {e}")
      continue
    }

    match loaded {
      some(found) => if found.receipts.has(id) { return true }
      none => say("{name}: busy, and couldn't be read")
    }
  }

  false
}

// A recall can begin at any time, so a grant or an amend asks this again before each player.
pub fn fail_if_marked(players: io.Folder, id: Str) {
  if campaign_files.is_marked_recalled(players, id) { fail recalled_error(id) }
}

// A recall may have reached only some players, so this looks at each of these.
pub fn fail_if_any_recalled(players: io.Folder, id: Str, names: [Text]) {
  claim if succeeds {
    every name in names { shows_no_recall(name, id) }
  }

  for name in names {
    // A file that can't be read is reported when its turn comes.
    found = player_files.load(players, name) catch _ { continue }
    if found?.receipts.get(id) is some(receipt) { fail_if_recalled(receipt, id) }
  }
}

// The player's file was looked at, and either couldn't be read or had no recalled receipt.
pub spec fn shows_no_recall(name: Str, id: Str) -> Bool {
  player_files.load(name: name) failed _ or any player_files.load(_, loaded) returned found {
    loaded == name and found?.receipts.get(id)?.recalled != true
  }
}

pub fn fail_if_recalled(receipt: Receipt, id: Str) {
  if receipt.recalled { fail recalled_error(id) }
}

fn recalled_error(id: Str) -> error.Error {
  error.other("campaign {id} has been recalled, so a new gift needs a new id")
}
