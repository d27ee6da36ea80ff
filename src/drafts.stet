// Replaces a file only if it's still as it was read, even by a job that takes no lock.
//
// A rename would replace whatever has the name, or make the name again. So the new contents go in a
// draft, which is swapped with the file. That fails if the file is gone, and can be undone if it
// turns out to be another.
import file_details
import io
import system { Disk }
import unix { FileControl }
import ./locks { has_name, try_fcntl, try_flock }

// An open file, with the name and the contents that it had when it was read.
pub type Original {
  pub readonly file_name: Str,
  pub readonly file: read io.File,
  pub readonly contents: List<u8>,
}

pub fn Original.read(file_name: Str, file: io.File) -> Original {
  claim if succeeds {
    result.file_name == file_name
      and identical(result.file, file)
      and any io.File.read_all(from, _) returned contents {
        from.name == file.name and contents == result.contents
      }
  }

  Original { file_name, file, contents: file.read_all() }
}

// Each campaign has one name for its drafts, so that its next run can find what a kill has left.
// Whoever holds the lock of the file that's there may use the name.
fn draft_name(id: Str) -> Text { ".compensate-{id}.draft" }

pub fn remove_leftover(players: io.Folder, id: Str) {
  name = draft_name(id)
  left = players.open(name) catch io.Error { reason: :missing, .. } { return }
  if try_flock(left) and has_name(players, name, left) { players.remove(name, durable: false) }
}

// Returns false if the original has changed, or another run is using the draft. The caller holds
// the original's locks. The new contents are on the disk when this returns true.
pub fn replace(players: io.Folder, id: Str, original: Original, contents: [u8]) -> Bool {
  claim never uses files except [
    files.read,
    io.File.lock,
    Disk.lock,
    io.Folder.create_new,
    file_details.copy_permissions,
    io.File.add,
    io.File.sync,
    put_in_place,
    io.Folder.remove,
    io.Folder.sync,
  ]

  // Only a new, hidden file is written, and it's whole and on the disk before it takes the name.
  claim io.File.add.calls.size <= 1
  claim before io.Folder.create_new(_, path, _, _, _) { path.starts_with(".compensate") }
  claim before io.File.add(file, added) {
    added == contents
      and any io.Folder.create_new(_, _, _, _, _) returned made { identical(made, file) }
  }

  claim before put_in_place(folder, path, replaced) {
    identical(folder, players)
      and replaced.file_name == original.file_name
      and io.Folder.create_new(path: path) returned _
      and io.File.add returned _
      and io.File.sync returned _
  }

  claim if succeeds and result { put_in_place returned true and io.Folder.sync returned _ }

  name = draft_name(id)
  remove_leftover(players, id)
  draft = players.create_new(
    name,
    replacing: original.file_name,
  ) catch io.Error { reason: :exists, .. } {
    return false
  }

  // The game mustn't use the new file while the swap may still be undone.
  if not (try_flock(draft) and try_fcntl(draft, :exclusive) and has_name(players, name, draft)) {
    return false
  }

  is_replaced = {
    keep_group(original, draft)
    draft.add(contents)
    draft.sync()
    put_in_place(players, name, original)
  } catch e {
    players.remove(name, durable: false) catch _ {}  // The first failure says more.
    fail e
  }

  players.remove(name, durable: false)
  players.sync()
  is_replaced
}

// If this user can't give a draft the original's group, the game could lose its access.
fn keep_group(original: Original, draft: io.File) {
  if file_details.metadata_of(draft).group == file_details.metadata_of(original.file).group {
    return
  }

  if not file_details.copy_permissions(original.file, draft) { fail original.file.error(:denied) }
}

fn put_in_place(players: io.Folder, draft: Str, original: Original) -> Bool {
  claim never uses files except [files.read, swap, io.Folder.rename]
  claim before swap(_, a, b) { a == draft and b == original.file_name }
  claim before io.Folder.rename(_, from, to, _, _) {
    from == draft and to == original.file_name and swap returned false
  }

  // A swap is left to stand only if what it took out was the original.
  claim if succeeds and swap returned true {
    result == (Original.is_at(name: draft) returned true and swap.calls.size == 1)
      and (result or swap.calls.size == 2)
  }

  claim if succeeds and result { swap returned true or io.Folder.rename returned _ }

  if not original.is_at(players, original.file_name) { return false }
  is_swapped = swap(players, draft, original.file_name) catch io.Error { reason: :missing, .. } {
    return false
  }

  // On a disk that can't swap, a last look has to do.
  if not is_swapped {
    if not has_name(players, original.file_name, original.file) { return false }
    players.rename(draft, original.file_name, durable: false)
    return true
  }

  is_original = original.is_at(players, draft) catch e {
    _ = swap(players, draft, original.file_name)
    fail e
  }

  if not is_original { _ = swap(players, draft, original.file_name) }
  is_original
}

fn Original.is_at(self, players: io.Folder, name: Str) -> Bool {
  has_name(players, name, @file) and @file.read_all() == @contents
}

// Returns false if the disk can't swap. `Folder.swap` would refuse, since both files are open for
// writing, as their fcntl locks need.
fn swap(players: io.Folder, a: Str, b: Str) -> Bool {
  claim never uses files except [FileControl.swap_in]

  (from, to) = (system.raw_name_bytes(a), system.raw_name_bytes(b))
  match FileControl.swap_in(players.handle, from, players.handle, to) {
    :done => true
    :unsupported => false
    :failed(reason) => fail players.error(b, reason)
  }
}
